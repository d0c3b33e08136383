// Tests `actuals` and `roster`.
import server/scenarios { run_command, write_file }
import ./scenes { expect_refused, header, output, rows, set_today, with_busy_week, with_example }

test "a day's load names the rostered drivers that it lacks" with scenarios {
  with_example(() => {
    expect output("actuals thursday.csv") == """
      Loaded actual times for 2026-06-11: 2 duties.
      Rostered but not in the file, so counted as resting: Cy

      """
  })
}

test "a mistyped --to can't turn rostered days into days off for everyone" with scenarios {
  with_example(() => {
    set_today("2026-06-18")
    command = "actuals thursday.csv --from 2026-06-11 --to 2026-06-17"
    expect_refused(
      command,
      "2026-06-12 has rostered duties, but none in this file, so it would become a day off for everyone. If that's right, add --replace",
    )
    expect output("debts").contains("2026-06-09 06:00  OVERDUE")
    expect output("{command} --replace")
      .starts_with("Loaded actual times for 2026-06-11 to 2026-06-17: 2 duties.\n")
    expect output("debts").ends_with("No rest is owed.\n")
  })
}

test "--last undoes a mistyped --to, and the dropped days repay nothing" with scenarios {
  with_example(() => {
    expected = output("debts --all")
    _ = output("roster roster.csv --from 2026-06-11 --to 2026-07-18")
    _ = output("roster roster.csv")
    expect output("debts --all") != expected
    expect output("roster roster.csv --last")
      == "Loaded the roster for 2026-06-11 to 2026-06-18: 36 duties.\n"
    expect output("debts --all") == expected

    _ = output("roster later.csv")
    expect_refused(
      "roster roster.csv --last",
      "this would remove or change Ann's duty of 2026-06-19 10:00 to 18:00. If that's right, add --replace",
    )
    _ = output("roster roster.csv --last --replace")
    expect output("debts --all") == expected
    expect run_command("actuals thursday.csv --last").exit_code == 2
  })
}

test "a character that can't be seen doesn't make a second driver" with scenarios {
  with_example(() => {
    write_file("pasted.csv", header + "Dee\u{200b},2026-06-19,06:00,14:00\n")
    _ = output("roster pasted.csv")
    expect_refused(
      "assign Dee 2026-06-19 07:00 13:00",
      "Dee can't take it: on duty 2026-06-19 06:00 to 14:00",
    )
  })
}

test "a Turkish name in capitals can't be booked twice" with scenarios {
  with_example(() => {
    write_file("may.csv", header + "Yılmaz,2026-05-31,08:00,16:00\n")
    write_file("capitals.csv", header + "YILMAZ,2026-06-19,08:00,16:00\n")
    _ = output("actuals may.csv")
    _ = output("roster capitals.csv")
    expect_refused(
      "assign Yılmaz 2026-06-19 09:00 15:00",
      "Yılmaz can't take it: on duty 2026-06-19 08:00 to 16:00",
    )
  })
}

test "actual times may spell Turkish names a third way, but can't empty a day unasked"
    with scenarios {
  with_busy_week(() => {
    write_file(
      "monday.csv",
      header
        + rows("Ann", 6, [8], "08:00,17:00")
        + rows("Yilmaz", 6, [8], "08:00,21:00")
        + rows("Çelik", 6, [8], "09:00,17:00"),
    )
    monday = "actuals monday.csv --from 2026-06-08 --to 2026-06-09"
    expect_refused(
      monday,
      "2026-06-09 has rostered duties, but none in this file, so it would become a day off for everyone. If that's right, add --replace",
    )
    expect output("{monday} --replace")
      == "Loaded actual times for 2026-06-08 to 2026-06-09: 3 duties.\n"
  })
}
