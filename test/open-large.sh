#!/bin/sh
# Times `open` with 2,000 drivers, five years of split shifts and 1,000 open duties, which have 28
# different times between them.
set -e

duties() {
  awk -v first="$1" -v last="$2" -v days="$3" 'BEGIN {
    print "driver,date,sign_on,sign_off"
    split("31 28 31 30 31 30 31 31 30 31 30 31", lengths)
    for (year = 2021; year <= last; year++) for (month = 1; month <= 12; month++) {
      for (day = 1; day <= lengths[month] + (month == 2 && year % 4 == 0); day++) {
        count++
        if (year < first || days-- <= 0) continue
        date = sprintf(",%d-%02d-%02d,", year, month, day)
        for (driver = 1; driver <= 2000; driver++) {
          if ((count + driver) % 7 < 5) print "D" driver date "06:00,10:00\nD" driver date "14:00,18:00"
        }
      }
    }
  }'
}

duties 2021 2025 1826 > actuals.csv
duties 2026 2026 28 > roster.csv

# The absences are recorded while the ledger is small, and the earlier days are loaded last.
"$PROGRAM" init "$(dirname "$0")/../example/limits.json" --zone Europe/London > out
grep -e '^driver' -e 2025-12-31 actuals.csv > eve.csv
"$PROGRAM" actuals eve.csv > out
"$PROGRAM" roster roster.csv > out
for number in $(seq 50); do "$PROGRAM" away "D$number" 2026-01-04 2026-01-17 > out; done
grep -qx 'Open duties: 1000' out
"$PROGRAM" actuals actuals.csv > out
grep -q '2021-01-01 to 2025-12-31' out

started=$(date +%s)
"$PROGRAM" open > open
seconds=$(($(date +%s) - started))
test "$seconds" -lt 10 || { echo "open took $seconds seconds"; exit 1; }
test "$(grep -c '^2026.*, .*, ' open)" -eq 1000

"$PROGRAM" cover 2026-01-10 14:00 18:00 > out
best=$(grep -A 3 '^Can take it' out | sed 1d | cut -d ' ' -f 1 | paste -s -d , - | sed 's/,/, /g')
test "$(grep '^2026-01-10 14:00' open | cut -c 34- | sort -u)" = "$best"
