#!/bin/sh
# Times `open` with 2,000 drivers, five years of split shifts and 1,000 open duties, which have 28
# different times between them.
set -e
. "$(dirname "$0")/helpers.sh"

# The weekly pattern has already run for this many days.
duties() {
  echo driver,date,sign_on,sign_off
  awk -v earlier="$1" '{
    for (driver = 1; driver <= 2000; driver++) {
      if ((earlier + NR + driver) % 7 >= 5) continue
      row = "D" driver "," $0 ","
      print row "06:00,10:00\n" row "14:00,18:00"
    }
  }'
}

dates 2021 2025 | duties 0 > actuals.csv
dates 2026 2026 | head -n 28 | duties 1826 > roster.csv

# The absences are recorded while the ledger is small, and the earlier days are loaded last.
start_ledger
grep -e '^driver' -e 2025-12-31 actuals.csv > eve.csv
"$PROGRAM" actuals eve.csv > out
"$PROGRAM" roster roster.csv > out
for number in $(seq 50); do "$PROGRAM" away "D$number" 2026-01-04 2026-01-17 > out; done
grep -qx 'Open duties: 1000' out
"$PROGRAM" actuals actuals.csv > out
grep -q '2021-01-01 to 2025-12-31' out

time_open 1000
expect_open_matches_cover 2026-01-10 14:00 18:00
