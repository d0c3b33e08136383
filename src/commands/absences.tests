// Tests `away`, `back` and `absences`.
import server/scenarios { write_file }
import ./scenes {
  absence_rows, example_heading, expect_refused, export_heading, header, output, roster_eve,
  with_example, with_export,
}

test "absences that overlap or adjoin become one, and don't extend the roster" with scenarios {
  with_example(() => {
    expect output("absences") == example_heading + "Nobody is away.\n"
    expect output("away dee 2026-10-25 2026-10-25") == "Dee is away 2026-10-25 to 2026-10-25.\n"
    _ = output("away Dee 2026-06-20 2026-06-22")
    _ = output("away Dee 2026-06-22 2026-06-24")
    expect output("away Dee 2026-06-25 2026-06-25") == "Dee is away 2026-06-25 to 2026-06-25.\n"
    _ = output("away Dee 2026-06-27 2026-06-28")
    _ = output("away Bo 2026-07-01 9999-12-31")
    expect output("absences") == example_heading + """
      Driver  First day   Last day
      Bo      2026-07-01  9999-12-31
      Dee     2026-06-20  2026-06-25
      Dee     2026-06-27  2026-06-28
      Dee     2026-10-25  2026-10-25

      """
  })
}

test "back removes a day and the rest of its absence, and no other" with scenarios {
  with_example(() => {
    _ = output("away Dee 2026-06-20 2026-06-24")
    _ = output("away Dee 2026-06-26 2026-06-28")
    expect output("back dee 2026-06-22") == "Dee is back on 2026-06-22.\n"
    expect absence_rows() == ["Dee 2026-06-20 2026-06-21", "Dee 2026-06-26 2026-06-28"]
    _ = output("back Dee 2026-06-20")
    expect absence_rows() == ["Dee 2026-06-26 2026-06-28"]
  })
}

test "a wrong absence is refused, and changes nothing" with scenarios {
  with_example(() => {
    _ = output("away Dee 2026-06-20 2026-06-24")
    expect_refused("away Zed 2026-06-20 2026-06-24", "there's no driver named Zed")
    expect_refused("back Zed 2026-06-20", "there's no driver named Zed")
    expect_refused("away Dee 2026-06-24 2026-06-23", "the last day can't be before the first")
    expect_refused("back Dee 2026-06-19", "Dee isn't away on 2026-06-19")
    expect_refused("back Dee 2026-06-25", "Dee isn't away on 2026-06-25")
  })
}

test "days with actual times need --replace, and absences that have ended --all" with scenarios {
  with_example(() => {
    advice = "this may change what's owed for days already worked. If that's right, add --replace"
    expect_refused("away Dee 2026-06-10 2026-06-12", advice)
    _ = output("away Dee 2026-06-11 2026-06-11")
    _ = output("away Dee 2026-06-08 2026-06-10 --replace")
    expect absence_rows() == ["Dee 2026-06-08 2026-06-11"]
    expect_refused("back Dee 2026-06-10", advice)
    _ = output("back Dee 2026-06-11")
    expect output("absences") == example_heading + "Nobody is away.\n"
    expect absence_rows("--all") == ["Dee 2026-06-08 2026-06-10"]
    _ = output("back Dee 2026-06-10 --replace")
    expect absence_rows("--all") == ["Dee 2026-06-08 2026-06-09"]
  })
}

test "a backdated absence is listed with --all" with scenarios {
  with_export(() => {
    expect output("absences --all") == export_heading + """
      Driver  First day   Last day
      Bo      2026-10-21  2026-10-22

      """
  })
}

test "no load changes an absence, even one that removes all of a driver's duties" with scenarios {
  with_example(() => {
    roster_eve()
    _ = output("away Eve 2026-06-11 2026-06-30")
    _ = output("roster roster.csv --last --replace")
    _ = output("actuals thursday.csv")
    expect absence_rows() == ["Eve 2026-06-11 2026-06-30"]
  })
}

test "away, back and roster count the whole roster's open duties, if there are any" with scenarios {
  with_example(() => {
    // Bo has a split shift on each day.
    expect output("away Bo 2026-06-11 2026-06-12")
      == "Bo is away 2026-06-11 to 2026-06-12.\nOpen duties: 4\n"
    expect output("away Ann 2026-06-19 2026-06-19").ends_with("Open duties: 4\n")
    expect output("roster later.csv")
      == "Loaded the roster for 2026-06-19: 1 duty.\nOpen duties: 5\n"
    expect output("back Bo 2026-06-11") == "Bo is back on 2026-06-11.\nOpen duties: 1\n"
    expect output("back Ann 2026-06-19") == "Ann is back on 2026-06-19.\n"
  })
}

test "breaches and rests leave out open duties, until the driver is back" with scenarios {
  with_example(() => {
    write_file("late.csv", header + "Bo,2026-06-11,14:00,22:00\n")
    _ = output("actuals late.csv")
    (rests, breach) = (output("driver Bo"), output("breaches"))
    _ = output("away Bo 2026-06-12 2026-06-12")
    expect output("breaches").ends_with("No limit is broken.\n")
    expect output("driver Bo").contains("2026-06-11 22:00 to 2026-06-15 ")
    _ = output("back Bo 2026-06-12")
    expect (output("driver Bo"), output("breaches")) == (rests, breach)
    expect breach.contains("a rest of 8:00")
  })
}

test "an absence may cost a planned repayment, or with --replace a settled one" with scenarios {
  with_example(() => {
    settled = "settled    2026-06-04 04:00 to 05:10"
    _ = output("away Bo 2026-06-14 2026-06-14")
    expect output("debts").contains("2026-06-17 06:00  planned    2026-06-15 00:00 to 01:30")
    _ = output("away Bo 2026-06-15 2026-06-18")
    expect output("debts").contains("2026-06-17 06:00  unplanned  none")
    expect output("due").contains("Bo      2026-06-17 06:00          1:30 back")
    expect output("debts --all").contains(settled)

    _ = output("away Cy 2026-06-04 2026-06-10 --replace")
    expect output("debts")
      .contains("Cy      1:10   2026-06-02 23:10 (daily)   2026-06-10 09:00  OVERDUE")
    _ = output("back Cy 2026-06-04 --replace")
    expect output("debts --all").contains(settled)
  })
}
