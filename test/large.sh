#!/bin/sh
# Runs every command on a year of split shifts for 500 drivers. Set DRIVERS and YEARS for more.
set -e
. "$(dirname "$0")/helpers.sh"
drivers=${DRIVERS:-500}
years=${YEARS:-1}

# Odd drivers work six days a week with no time to spare, so their debts pile up unpaid.
duties() {
  echo driver,date,sign_on,sign_off
  awk -v drivers="$drivers" '{
    for (driver = 1; driver <= drivers; driver++) {
      weekday = (NR + driver) % 7
      if (weekday >= 5 + driver % 2) continue
      row = "D" driver "," $0 ","
      if (weekday == 0) print row "13:00,21:00"
      else print row "06:00,10:00\n" row "14:00,19:00"
    }
  }'
}

dates $((2026 - years)) 2025 | duties > actuals.csv
dates 2026 2026 | head -n 31 | duties > roster.csv

start_ledger
"$PROGRAM" actuals actuals.csv > out
tr -d , < out | grep -q ": $(($(wc -l < actuals.csv) - 1)) duties"
"$PROGRAM" roster roster.csv --from 2026-01-01 --to 2026-12-31 > out
"$PROGRAM" roster roster.csv --last > out

# Every odd driver has an overdue debt, and no even one has.
for command in debts due; do
  "$PROGRAM" "$command" > out
  grep OVERDUE out | cut -d ' ' -f 1 | sort -u > overdue
  test "$(grep -c '[13579]$' overdue)" -eq $(((drivers + 1) / 2))
  test "$(wc -l < overdue)" -eq $(((drivers + 1) / 2))
done

"$PROGRAM" cover 2026-01-17 09:00 12:00 > out
test "$(grep -c '^D[0-9]' out)" -eq "$drivers"
first=$(sed -n '/^Can take it/{n;p;}' out | cut -d ' ' -f 1)
"$PROGRAM" assign "$first" 2026-01-17 09:00 12:00 > out
"$PROGRAM" hours > out
test "$(grep -c '^D[0-9]' out)" -eq "$drivers"
"$PROGRAM" breaches > out
"$PROGRAM" driver D1 > out

# Once they're off the roster, D2 can be forgotten, but D1's overdue debts keep him in the ledger.
grep -v '^D[12],' roster.csv > without.csv
"$PROGRAM" roster without.csv --replace > out
"$PROGRAM" forget D1 2> err && exit 1
grep -q 'overdue debt' err
"$PROGRAM" hours | grep -v '^D2 ' > others
"$PROGRAM" forget D2 > out
tr -d , < out | grep -qx "Forgot D2 and $(grep -c '^D2,' actuals.csv) worked duties."
"$PROGRAM" hours | cmp - others
