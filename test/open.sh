#!/bin/sh
# Times `open` with 200 drivers, a year of split shifts and 100 open duties. Everyone else is off
# duty at those times, so that no driver can be ruled out cheaply.
set -e
. "$(dirname "$0")/helpers.sh"

duties() {
  echo driver,date,sign_on,sign_off
  awk '{
    for (driver = 1; driver <= 200; driver++) {
      row = "D" driver "," $0 ","
      if (driver <= 5) print row "11:0" driver ",13:00"
      else if ((NR + driver) % 7 < 5) print row "06:00,10:00\n" row "14:00,18:00"
    }
  }'
}

dates 2025 2025 | duties > actuals.csv
dates 2026 2026 | head -n 31 | duties > roster.csv

start_ledger
"$PROGRAM" actuals actuals.csv > out
"$PROGRAM" roster roster.csv > out
for driver in D1 D2 D3 D4 D5; do "$PROGRAM" away "$driver" 2026-01-01 2026-01-20 > out; done
grep -qx 'Open duties: 100' out

time_open 100
expect_open_matches_cover 2026-01-10 11:03 13:00
grep -qx "2026-01-10 11:03 to 13:00  D3    $best" open

"$PROGRAM" assign "${best%%,*}" 2026-01-10 11:03 13:00 > out
grep -qx 'Taken from D3.' out
"$PROGRAM" back D1 2026-01-01 > out
grep -qx 'Open duties: 79' out
