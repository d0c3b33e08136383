// Tests `hours`, `breaches` and `driver`.
import server/scenarios { write_file }
import ./scenes {
  busy_heading, export_heading, header, output, with_busy_week, with_example, with_export,
}

test "rolling hours are carried forward as days are loaded" with scenarios {
  with_example(() => {
    expect output("hours") == """
      Actual times to 2026-06-10, roster to 2026-06-18.

      Driver  Last 7 days (limit 60:00)  Last 14 days (limit 120:00)
      Ann     54:00                      80:00
      Bo      44:30                      71:30
      Cy      40:00                      64:10
      Dee     32:00                      56:00

      """
    _ = output("actuals thursday.csv")
    expect output("hours").contains("Ann     58:00                      93:00")
  })
}

test "rolling hours are real time across a clock change" with scenarios {
  with_export(() => {
    expect output("hours") == export_heading + """
      Driver  Last 7 days (limit 60:00)  Last 14 days (limit 120:00)
      Ann     40:30                      40:30
      Bo      33:00                      33:00
      Cy      50:00                      50:00
      Di      5:00                       8:00

      """
  })
}

test "a breach is loaded, listed and still owed, until it's corrected" with scenarios {
  with_example(() => {
    expect output("breaches").ends_with("No limit is broken.\n")
    write_file("late.csv", header + "Bo,2026-06-11,14:00,22:00\n")
    _ = output("actuals late.csv")
    expect output("breaches").lines()[3..] == [
      "Bo      rostered  a rest of 8:00, under the limit of 9:00 (2026-06-11 22:00 to 2026-06-12 06:00)",
    ]
    expect output("debts").contains("Bo      3:00   2026-06-11 22:00 (daily)")
    _ = output("actuals thursday.csv --replace")
    expect output("breaches").ends_with("No limit is broken.\n")
    expect output("debts").contains("Bo      0:45   2026-06-11 19:45 (daily)")
  })
}

test "breaches lists a rostered period beside a worse one that was worked" with scenarios {
  with_busy_week(() => {
    expect output("breaches") == busy_heading + """
      Driver  As        Breach
      Ann     worked    66:00 on duty in 7 days, over the limit of 60:00 (2026-05-30 18:00 to 2026-06-06 18:00)
      Ann     rostered  65:00 on duty in 7 days, over the limit of 60:00 (2026-06-01 17:00 to 2026-06-08 17:00)

      """
  })
}

test "a driver's statement shows what each rest counted for" with scenarios {
  with_example(() => {
    lines = output("driver cy").lines()
    expect lines[2..6] == [
      "Cy's rest                             Length  Kind       Requires  Short by  Repays",
      "2026-06-01 17:00 to 2026-06-02 15:00  22:00   daily      11:00",
      "2026-06-02 23:10 to 2026-06-03 09:00  9:50    daily      11:00     1:10",
      "2026-06-03 17:00 to 2026-06-04 09:00  16:00   daily      11:00               1:10",
    ]
    expect lines.last()
      == "1:10  2026-06-02 23:10 (daily)  2026-06-10 09:00  settled  2026-06-04 04:00 to 05:10"
  })
}

test "a statement shows a repayment that waited for an absence to end" with scenarios {
  with_export(() => {
    expect output("driver bo") == export_heading + """
      Bo's rest                             Length  Kind       Requires  Short by  Repays
      2026-10-19 22:00 to 2026-10-20 07:00  9:00    daily      11:00     2:00
      2026-10-20 15:00 to 2026-10-23 08:00  65:00   weekly     45:00               2:00
      2026-10-23 16:00 to 2026-10-24 22:00  30:00   undecided  45:00
      2026-10-25 06:00 to 2026-10-26 00:00  18:00   undecided  45:00

      Owed  For the rest from         Due by            Status  Repayment
      2:00  2026-10-19 22:00 (daily)  2026-10-27 06:00  taken   2026-10-23 00:00 to 02:00

      """
  })
}
