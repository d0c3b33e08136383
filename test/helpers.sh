# What the scripts on large ledgers share. It has no #! line, so it isn't run as a test.

# Prints each date from the start of one year to the end of another.
dates() {
  awk -v first="$1" -v last="$2" 'BEGIN {
    split("31 28 31 30 31 30 31 31 30 31 30 31", lengths)
    for (year = first; year <= last; year++) for (month = 1; month <= 12; month++) {
      for (day = 1; day <= lengths[month] + (month == 2 && year % 4 == 0); day++) {
        printf "%d-%02d-%02d\n", year, month, day
      }
    }
  }'
}

start_ledger() {
  "$PROGRAM" init "$(dirname "$0")/../example/limits.json" --zone Europe/London > out
}

# Saves what `open` prints in the file open. It has to take under ten seconds, and to name three
# drivers for this many duties.
time_open() {
  started=$(date +%s)
  "$PROGRAM" open > open
  seconds=$(($(date +%s) - started))
  test "$seconds" -lt 10 || { echo "open took $seconds seconds"; exit 1; }
  test "$(grep -c '^2026.*, .*, ' open)" -eq "$1"
}

# Takes a date, a sign-on and a sign-off. Each row for that shift in the file open has to name the
# first three drivers that `cover` does. They're left in $best.
expect_open_matches_cover() {
  "$PROGRAM" cover "$1" "$2" "$3" > out
  best=$(grep -A 3 '^Can take it' out | sed 1d | cut -d ' ' -f 1 | paste -s -d , - | sed 's/,/, /g')
  test "$(grep "^$1 $2 to $3" open | cut -c 34- | sort -u)" = "$best"
}
