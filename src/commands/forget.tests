// Tests `forget`.
import server/scenarios { write_file }
import ./scenes { expect_refused, header, output, roster_eve, with_example, with_leaver }

test "a driver who has left is forgotten, and is new if he's loaded again" with scenarios {
  with_leaver(() => {
    expect_refused("forget Bo", "Bo still has a duty on the roster: 2026-06-15 09:00 to 15:00")
    expect output("forget cy") == "Forgot Cy and 3 worked duties.\n"
    expect output("cover 2026-06-18 08:00 16:00") == """
      Actual times to 2026-06-14, roster to 2026-06-21.

      Open shift: 2026-06-18 08:00 to 16:00

      Can take it  7-day hours  Notes
      Bo           26:00

      Can't take it  Why
      Ann            on duty 2026-06-18 08:00 to 16:00

      """
    expect output("roster later.csv")
      == "Loaded the roster for 2026-06-22: 1 duty.\nNew drivers: CY\n"
    expect output("debts --all").ends_with("No rest is owed.\n")
    expect output("absences --all").ends_with("Nobody is away.\n")
    expect not output("driver Cy").contains("2026-06-0")
  })
}

test "no report or command knows a forgotten driver" with scenarios {
  with_leaver(() => {
    _ = output("back Cy 2026-06-15")
    _ = output("away Cy 2026-06-10 2026-06-11 --replace")
    _ = output("away Ann 2026-06-18 2026-06-18")
    listings = ["debts --all", "hours", "absences --all", "open", "cover 2026-06-18 08:00 16:00"]
    for command in listings { expect output(command).contains("Cy") }
    _ = output("forget Cy")
    for command in listings { expect not output(command).contains("Cy") }
    for command in [
      "driver Cy",
      "assign Cy 2026-06-18 08:00 16:00",
      "away Cy 2026-06-18 2026-06-18",
      "back Cy 2026-06-10 --replace",
      "forget Cy",
    ] {
      expect_refused(command, "there's no driver named Cy")
    }
  })
}

test "forget counts each half of a split shift, and may count one duty or none" with scenarios {
  with_example(() => {
    split_shift = "Abe,2026-05-31,06:00,10:00\nAbe,2026-05-31,13:00,17:00\n"
    write_file("may.csv", header + split_shift + "Fay,2026-05-31,06:00,14:00\n")
    _ = output("actuals may.csv")
    roster_eve()
    _ = output("away Eve 2026-06-11 2026-06-30")
    _ = output("roster roster.csv --last --replace")
    expect output("forget Abe") == "Forgot Abe and 2 worked duties.\n"
    expect output("forget Fay") == "Forgot Fay and 1 worked duty.\n"
    expect output("forget Eve") == "Forgot Eve and 0 worked duties.\n"
  })
}

test "forget gives the earliest duty on the roster, even if it's open or was added last"
    with scenarios {
  with_leaver(() => {
    _ = output("assign Bo 2026-06-15 06:00 08:00")
    message = "Bo still has a duty on the roster: 2026-06-15 06:00 to 08:00"
    expect_refused("forget bo", message)
    _ = output("away Bo 2026-06-15 {each("2026-06-15", "9999-12-31")}")
    expect_refused("forget bo", message)
  })
}

test "a driver with an overdue debt isn't forgotten until it's settled" with scenarios {
  with_leaver(() => {
    _ = output("away Cy 2026-06-03 2026-06-14 --replace")
    expect_refused(
      "forget Cy",
      "Cy has an overdue debt of 1:00 due by 2026-06-09 08:00 that isn't settled. Only time off that isn't recorded as away can settle it",
    )
    expect output("debts").contains("2026-06-09 08:00  OVERDUE")
    _ = output("back Cy 2026-06-14 --replace")
    expect output("forget Cy") == "Forgot Cy and 3 worked duties.\n"
  })
}

test "a debt that isn't overdue yet is forgotten with its driver" with scenarios {
  with_example(() => {
    write_file("ann.csv", header + "Ann,2026-06-11,06:00,14:00\n")
    _ = output("roster ann.csv --last --replace")
    _ = output("away Bo 2026-06-11 9999-12-31")
    expect output("debts").contains("2026-06-17 06:00  unplanned  none")
    _ = output("forget Bo")
    expect not (output("debts --all") + output("due")).contains("Bo")

    // Ann's debt is overdue, but her duty is given first.
    expect_refused("forget Ann", "Ann still has a duty on the roster: 2026-06-11 06:00 to 14:00")
  })
}

test "the last driver can be forgotten, and the days and limits stay" with scenarios {
  with_example(() => {
    write_file("abe.csv", header + "Abe,2026-06-01,06:00,14:00\n")
    _ = output("init limits.json --zone UTC --ledger new")
    expect_refused("forget Abe --ledger new", "there's no driver named Abe")
    _ = output("actuals abe.csv --ledger new")
    history = output("limits --ledger new")
    _ = output("forget Abe --ledger new")
    expect output("hours --ledger new")
      == "Actual times to 2026-06-01, no roster beyond.\n\nThere are no drivers.\n"
    expect output("limits --ledger new") == history
  })
}
