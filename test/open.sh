#!/bin/sh
# Times `open` with 200 drivers, a year of split shifts and 100 open duties. Everyone else is off
# duty at those times, so that no driver can be ruled out cheaply.
set -e

duties() {
  awk -v year="$1" -v months="$2" 'BEGIN {
    print "driver,date,sign_on,sign_off"
    split("31 28 31 30 31 30 31 31 30 31 30 31", lengths)
    for (month = 1; month <= months; month++) for (day = 1; day <= lengths[month]; day++) {
      count++
      for (driver = 1; driver <= 200; driver++) {
        row = sprintf("D%d,%d-%02d-%02d,", driver, year, month, day)
        if (driver <= 5) print row "11:0" driver ",13:00"
        else if ((count + driver) % 7 < 5) print row "06:00,10:00\n" row "14:00,18:00"
      }
    }
  }'
}

duties 2025 12 > actuals.csv
duties 2026 1 > roster.csv

"$PROGRAM" init "$(dirname "$0")/../example/limits.json" --zone Europe/London > out
"$PROGRAM" actuals actuals.csv > out
"$PROGRAM" roster roster.csv > out
for driver in D1 D2 D3 D4 D5; do "$PROGRAM" away "$driver" 2026-01-01 2026-01-20 > out; done
grep -qx 'Open duties: 100' out

started=$(date +%s)
"$PROGRAM" open > open
test $(($(date +%s) - started)) -lt 10
test "$(grep -c '^2026.*, .*, ' open)" -eq 100

"$PROGRAM" cover 2026-01-10 11:03 13:00 > out
best=$(grep -A 3 '^Can take it' out | sed 1d | cut -d ' ' -f 1 | paste -s -d , - | sed 's/,/, /g')
grep -qx "2026-01-10 11:03 to 13:00  D3    $best" open
"$PROGRAM" assign "${best%%,*}" 2026-01-10 11:03 13:00 > out
grep -qx 'Taken from D3.' out
"$PROGRAM" back D1 2026-01-01 > out
grep -qx 'Open duties: 79' out
