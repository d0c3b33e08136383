// Tests `debts` and `due`.
import server/scenarios
import ./scenes { busy_heading, export_heading, output, with_busy_week, with_example, with_export }

test "debts lists what's open, and settled debts on request" with scenarios {
  with_example(() => {
    open = """
      Actual times to 2026-06-10, roster to 2026-06-18.

      Driver  Owed   For the rest from          Due by            Status     Repayment
      Ann     2:00   2026-06-01 21:00 (daily)   2026-06-09 06:00  OVERDUE    none
      Ann     10:00  2026-06-06 19:00 (weekly)  2026-06-22 06:00  unplanned  none
      Ann     10:00  2026-06-13 19:00 (weekly)  2026-06-29 06:00  unplanned  none
      Bo      1:30   2026-06-09 20:30 (daily)   2026-06-17 06:00  planned    2026-06-14 16:00 to 17:30

      """
    expect output("debts") == open
    expect output("debts --all")
      == open
        + "Cy      1:10   2026-06-02 23:10 (daily)   2026-06-10 09:00  settled    2026-06-04 04:00 to 05:10\n"
  })
}

test "an overdue debt stays listed when time off is only planned" with scenarios {
  with_example(() => {
    _ = output("roster later.csv --from 2026-06-19 --to 2026-06-30")
    expect output("debts").contains("OVERDUE  2026-06-19 06:00 to 08:00 (late)")
    expect output("due --days 0").contains("(planned late, for 2026-06-19)")
  })
}

test "due lists the time off that the roster lacks, soonest first" with scenarios {
  with_example(() => {
    expect output("due --days 14") == """
      Actual times to 2026-06-10, roster to 2026-06-18.

      Driver  By                        Needs
      Ann     2026-06-09 06:00 OVERDUE  2:00 back, in a daily rest of 13:00 or a weekly one of 47:00
      Ann     2026-06-21 06:00          to begin a weekly rest
      Bo      2026-06-21 06:00          to begin a weekly rest
      Cy      2026-06-21 09:00          to begin a weekly rest
      Ann     2026-06-22 06:00          10:00 back, in a daily rest of 21:00 or a weekly one of 55:00

      """
    expect output("due").lines() == output("due --days 14").lines()[..4]
  })
}

test "due --days says who has to begin or complete a weekly rest by then" with scenarios {
  with_export(() => {
    expect output("due --days 2") == export_heading + """
      Driver  By                Needs
      Cy      2026-10-26 06:00  to stay off until then, to complete a weekly rest
      Ann     2026-10-27 05:00  to begin a weekly rest

      """
  })
}

test "due allows for limits that are about to rise" with scenarios {
  with_busy_week(() => {
    expect output("due") == busy_heading + """
      Driver  By                Needs
      Yılmaz  2026-06-12 14:00  to begin a weekly rest
      Çelik   2026-06-13 09:00  to begin a weekly rest
      Ann     2026-06-14 08:00  to begin a weekly rest
      Yılmaz  2026-06-14 08:00  1:00 back, in a daily rest of 13:00 or a weekly one of 49:00

      """
  })
}
