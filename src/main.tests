// These tests run the real main on a simulated machine.
import bytes
import codec
import server/scenarios {
  check_all_or_nothing, check_concurrent, read_file, read_file_bytes, run_command, write_file,
}
import ./commands/scenes {
  Depot, absence_rows, expect_refused, header, limits_json, output, roster_eve, rows, with_example,
  with_leaver, with_new_ledger,
}

fn saved_ledger() -> Ledger {
  saved = read_file_bytes("rest-owed.ledger") else panic("there's no ledger")
  bytes.try_decode<Ledger>(saved) else panic("it isn't a ledger")
}

test "bad input is refused, and changes nothing" with scenarios {
  with_example(() => {
    write_file("bad.csv", header + "Ann,2026-06-11,06:00,14:00\nBo,2026-06-11,06:00,25:00\n")
    expect_refused(
      "actuals bad.csv",
      "bad.csv: sign_off: must be a time from 00:00 to 23:59, on line 3",
    )
    expect_refused("actuals nowhere.csv", "\"nowhere.csv\": no such file or folder")
    expect_refused(
      "actuals roster.csv",
      "2026-06-18 isn't over yet, so load its times as roster for now",
    )
    expect_refused(
      "roster later.csv --from 2026-06-20 --to 2026-06-19",
      "give both --from and --to, with the earlier day as --from",
    )
    expect_refused("init limits.json --zone UTC", "rest-owed.ledger already exists")
    expect_refused(
      "init limits.json --zone Mars --ledger x",
      "Mars isn't a time zone, as Europe/London is",
    )
    expect run_command("actuals").exit_code == 2
  })
}

test "a missing or damaged ledger is never replaced by an empty one" with scenarios {
  with_example(() => {
    expect_refused(
      "actuals thursday.csv --ledger x",
      "there's no ledger at x. Start one with init, or name one with --ledger",
    )
    expect read_file("x") is none
    write_file("rest-owed.ledger", "nonsense")
    expect_refused("actuals thursday.csv", "rest-owed.ledger is damaged, or isn't a ledger")
  })
}

test "a driver who was saved under two such spellings is read as one" with scenarios {
  with_example(() => {
    expected = output("driver Bo")
    var ledger = saved_ledger()
    edit bo = ledger.drivers.get("bo") else panic("Bo isn't in it")
    (worked, planned) = (bo.worked.split_off(5), bo.planned.split_off(5))
    ledger.drivers["b\u{ad}o"] = ledgers.Driver { name: "B\u{ad}o", worked, planned }
    write_file("rest-owed.ledger", bytes.encode(ledger))
    expect output("driver Bo") == expected
    expect output("hours").lines().size == 7
  })
}

test "a ledger with two Turkish spellings has one driver, with all that both had" with scenarios {
  with_example(() => {
    _ = output("away Bo 2026-06-12 2026-06-12")
    _ = output("away Bo 2026-06-20 2026-06-21")
    var ledger = saved_ledger()
    var bo = ledger.drivers.swap_remove("bo") else panic("Bo isn't in it")
    bo.name = "Yılmaz"
    ledger.drivers["yılmaz"] = bo
    write_file("whole", bytes.encode(ledger))

    ledger.drivers["yılmaz"] = ledgers.Driver {
      name: "Yılmaz",
      worked: bo.worked.split_off(5),
      planned: bo.planned.split_off(5),
      away: spans.Timeline.of(bo.away.spans[..1]),
    }

    ledger.drivers["yilmaz"] = ledgers.Driver {
      ..bo,
      name: "YILMAZ",
      away: spans.Timeline.of(bo.away.spans[1..]),
    }

    write_file("rest-owed.ledger", bytes.encode(ledger))
    for command in ["hours", "absences", "open", "driver YİLMAZ"] {
      expect output(command) == output("{command} --ledger whole")
    }
  })
}

// Ann overruns by a minute. Cy's weekly rest begins a day late, and Di's a minute after that. Ed
// works for eleven days, and Bo's week is still open.
fn hard_weeks() -> Text {
  week = [18, 19, 20, 21, 22, 23, 24]
  [
    header,
    rows("Ann", 5, week[..4], "08:00,17:00"),
    "Ann,2026-05-22,14:00,23:00\nAnn,2026-05-23,08:00,17:01\nAnn,2026-05-24,17:00,23:00\n",
    rows("Ann", 5, [25, 26, 27, 28, 29], "14:00,22:00"),
    rows("Ann", 6, [1, 2, 3, 4, 5, 8, 9, 10, 11, 12], "14:00,22:00"),
    rows("Bo", 6, [8, 9, 11, 12, 13], "08:00,17:00"),
    rows("Cy", 5, week, "08:00,17:00") + "Cy,2026-05-25,04:00,08:00\n",
    rows("Di", 5, week, "08:00,17:00") + "Di,2026-05-25,04:00,08:01\n",
    "Ed,2026-05-18,08:00,15:00\nEd,2026-05-19,08:00,16:00\n",
    rows("Ed", 5, [20, 21, 22, 23, 24, 25, 26, 27, 28], "08:00,17:00"),
  ].join("")
}

test "missed and open weeks are reported, on a roster whose end was moved back" with scenarios {
  limits = limits_json.replace("days\": 14 }", "days\": 2 }")
  with_new_ledger(Depot { today: "2026-06-14", zone: "UTC", limits }, () => {
    write_file("actuals.csv", hard_weeks())
    write_file(
      "roster.csv",
      header
        + rows("Ann", 6, [15, 16, 17, 18, 19], "14:00,22:00")
        + rows("Bo", 6, [14, 15, 18, 19], "08:00,17:00"),
    )
    expect output("actuals actuals.csv --from 2026-05-18 --to 2026-06-13")
      == "Loaded actual times for 2026-05-18 to 2026-06-13: 54 duties.\nNew drivers: Ann, Bo, Cy, Di, Ed\n"
    expect output("roster roster.csv --from 2026-06-14 --to 2026-07-21")
      == "Loaded the roster for 2026-06-14 to 2026-07-21: 9 duties.\n"
    expect output("roster roster.csv --from 2026-06-14 --to 2026-06-21 --last")
      == "Loaded the roster for 2026-06-14 to 2026-06-21: 9 duties.\n"
    expect output("debts --all") == """
      Actual times to 2026-06-13, roster to 2026-06-21.

      Driver  Owed   For the rest from          Due by            Status     Repayment
      Ann     21:01  2026-05-23 17:01 (weekly)  2026-05-26 17:00  OVERDUE    none
      Ann     2:00   2026-05-22 23:00 (daily)   2026-05-30 08:00  settled    2026-05-25 10:00 to 12:00
      Bo      6:00   2026-06-09 17:00 (weekly)  2026-06-13 08:00  unplanned  2026-06-17 14:00 to 20:00 (late)
      Di      30:00  2026-05-23 17:00 (weekly)  2026-05-26 08:00  settled    2026-05-27 05:01 to 2026-05-28 11:01 (late)
      Ed      28:00  2026-05-18 15:00 (weekly)  2026-05-21 08:00  settled    2026-05-30 14:00 to 2026-05-31 18:00 (late)

      """
    expect output("due") == """
      Actual times to 2026-06-13, roster to 2026-06-21.

      Driver  By                        Needs
      Ann     2026-05-26 17:00 OVERDUE  21:01 back, in a daily rest of 32:01 or a weekly one of 66:01
      Bo      2026-06-13 08:00          6:00 back, in a daily rest of 17:00 or a weekly one of 51:00 (planned late, for 2026-06-17)

      """
    expect output("cover 2026-06-20 14:00 23:00") == """
      Actual times to 2026-06-13, roster to 2026-06-21.

      Open shift: 2026-06-20 14:00 to 23:00

      Can take it  7-day hours  Notes
      Bo           45:00        shortens a weekly rest, which may make a debt
      Ann          49:00        shortens a weekly rest, which may make a debt
      Cy           9:00         has no rostered duties
      Di           9:00         has no rostered duties
      Ed           9:00         has no rostered duties

      Nobody is ruled out.

      """
    expect output("assign Bo 2026-06-21 10:00 18:00") == """
      Added 2026-06-21 10:00 to 18:00 to Bo's roster.
      Note: shortens a weekly rest, which may make a debt
      The roster ends too soon to check the rest that follows it.

      """
  })
}

// Ann's weekend is seven hours short, and her roster then cuts Monday night by two.
fn write_depot() {
  write_file(
    "actuals.csv",
    [
      header,
      rows("Ann", 6, [8, 9, 10, 11, 12], "08:00,17:00") + "Ann,2026-06-13,14:00,23:00\n",
      rows("Bo", 6, [8, 9, 12], "09:00,15:00"),
      rows("Cy", 6, [8, 12], "09:00,15:00"),
      rows("Di", 6, [11, 12], "09:00,15:00"),
      rows("Ed", 6, [12], "09:00,15:00"),
    ].join(""),
  )
  write_file(
    "roster.csv",
    [
      header,
      "Ann,2026-06-15,13:00,23:00\n",
      rows("Ann", 6, [16, 17, 18, 19, 22, 23, 24, 25, 26], "08:00,17:00"),
      rows("Bo", 6, [15, 16, 19, 22, 23, 26], "09:00,15:00"),
      rows("Cy", 6, [15, 19, 22, 26], "09:00,15:00"),
      rows("Di", 6, [18, 19, 25, 26], "09:00,15:00"),
      rows("Ed", 6, [19, 26], "09:00,15:00"),
    ].join(""),
  )
}

test "a sick driver's duties are listed and covered, and her debts wait for her" with scenarios {
  with_new_ledger(Depot { today: "2026-06-15" }, () => {
    write_depot()
    heading = "Actual times to 2026-06-14, roster to 2026-06-28.\n\n"
    expect output("actuals actuals.csv --from 2026-06-08 --to 2026-06-14")
      == "Loaded actual times for 2026-06-08 to 2026-06-14: 14 duties.\nNew drivers: Ann, Bo, Cy, Di, Ed\n"
    expect output("roster roster.csv --from 2026-06-15 --to 2026-06-28")
      == "Loaded the roster for 2026-06-15 to 2026-06-28: 26 duties.\n"
    expect output("open") == heading + "No duty is open.\n"
    expect output("away Ann 2026-06-17 2026-06-21")
      == "Ann is away 2026-06-17 to 2026-06-21.\nOpen duties: 3\n"
    expect output("open") == heading + """
      Open duty                  Away  Can take it
      2026-06-17 08:00 to 17:00  Ann   Ed, Cy, Di
      2026-06-18 08:00 to 17:00  Ann   Ed, Cy, Bo
      2026-06-19 08:00 to 17:00  Ann   nobody

      """
    expect output("assign Ed 2026-06-18 08:00 17:00")
      == "Added 2026-06-18 08:00 to 17:00 to Ed's roster.\nTaken from Ann.\n"
    expect output("back Ann 2026-06-19") == "Ann is back on 2026-06-19.\nOpen duties: 1\n"
    expect output("debts") == heading + """
      Driver  Owed  For the rest from          Due by            Status   Repayment
      Ann     2:00  2026-06-15 23:00 (daily)   2026-06-23 08:00  planned  2026-06-19 00:00 to 02:00
      Ann     7:00  2026-06-13 23:00 (weekly)  2026-06-29 13:00  planned  2026-06-21 14:00 to 21:00

      """
  })
}

test "a driver who has left is forgotten, and is new if he's loaded again" with scenarios {
  with_leaver(() => {
    expect_refused("forget Bo", "Bo still has a duty on the roster: 2026-06-15 09:00 to 15:00")
    expect output("forget cy") == "Forgot Cy and 3 worked duties.\n"
    expect output("cover 2026-06-18 08:00 16:00") == """
      Actual times to 2026-06-14, roster to 2026-06-21.

      Open shift: 2026-06-18 08:00 to 16:00

      Can take it  7-day hours  Notes
      Bo           26:00

      Can't take it  Why
      Ann            on duty 2026-06-18 08:00 to 16:00

      """
    expect output("roster later.csv")
      == "Loaded the roster for 2026-06-22: 1 duty.\nNew drivers: CY\n"
    expect output("debts --all").ends_with("No rest is owed.\n")
    expect output("absences --all").ends_with("Nobody is away.\n")
    expect not output("driver Cy").contains("2026-06-0")
  })
}

test "no report or command knows a forgotten driver" with scenarios {
  with_leaver(() => {
    _ = output("back Cy 2026-06-15")
    _ = output("away Cy 2026-06-10 2026-06-11 --replace")
    _ = output("away Ann 2026-06-18 2026-06-18")
    listings = ["debts --all", "hours", "absences --all", "open", "cover 2026-06-18 08:00 16:00"]
    for command in listings { expect output(command).contains("Cy") }
    _ = output("forget Cy")
    for command in listings { expect not output(command).contains("Cy") }
    for command in [
      "driver Cy",
      "assign Cy 2026-06-18 08:00 16:00",
      "away Cy 2026-06-18 2026-06-18",
      "back Cy 2026-06-10 --replace",
      "forget Cy",
    ] {
      expect_refused(command, "there's no driver named Cy")
    }
  })
}

test "forget counts each half of a split shift, and may count one duty or none" with scenarios {
  with_example(() => {
    split_shift = "Abe,2026-05-31,06:00,10:00\nAbe,2026-05-31,13:00,17:00\n"
    write_file("may.csv", header + split_shift + "Fay,2026-05-31,06:00,14:00\n")
    _ = output("actuals may.csv")
    roster_eve()
    _ = output("away Eve 2026-06-11 2026-06-30")
    _ = output("roster roster.csv --last --replace")
    expect output("forget Abe") == "Forgot Abe and 2 worked duties.\n"
    expect output("forget Fay") == "Forgot Fay and 1 worked duty.\n"
    expect output("forget Eve") == "Forgot Eve and 0 worked duties.\n"
  })
}

test "forget gives the earliest duty on the roster, even if it's open or was added last"
    with scenarios {
  with_leaver(() => {
    _ = output("assign Bo 2026-06-15 06:00 08:00")
    message = "Bo still has a duty on the roster: 2026-06-15 06:00 to 08:00"
    expect_refused("forget bo", message)
    _ = output("away Bo 2026-06-15 {each("2026-06-15", "9999-12-31")}")
    expect_refused("forget bo", message)
  })
}

test "a driver with an overdue debt isn't forgotten until it's settled" with scenarios {
  with_leaver(() => {
    _ = output("away Cy 2026-06-03 2026-06-14 --replace")
    expect_refused(
      "forget Cy",
      "Cy has an overdue debt of 1:00 due by 2026-06-09 08:00 that isn't settled. Only time off that isn't recorded as away can settle it",
    )
    expect output("debts").contains("2026-06-09 08:00  OVERDUE")
    _ = output("back Cy 2026-06-14 --replace")
    expect output("forget Cy") == "Forgot Cy and 3 worked duties.\n"
  })
}

test "a debt that isn't overdue yet is forgotten with its driver" with scenarios {
  with_example(() => {
    write_file("ann.csv", header + "Ann,2026-06-11,06:00,14:00\n")
    _ = output("roster ann.csv --last --replace")
    _ = output("away Bo 2026-06-11 9999-12-31")
    expect output("debts").contains("2026-06-17 06:00  unplanned  none")
    _ = output("forget Bo")
    expect not (output("debts --all") + output("due")).contains("Bo")

    // Ann's debt is overdue, but her duty is given first.
    expect_refused("forget Ann", "Ann still has a duty on the roster: 2026-06-11 06:00 to 14:00")
  })
}

test "the last driver can be forgotten, and the days and limits stay" with scenarios {
  with_example(() => {
    write_file("abe.csv", header + "Abe,2026-06-01,06:00,14:00\n")
    _ = output("init limits.json --zone UTC --ledger new")
    expect_refused("forget Abe --ledger new", "there's no driver named Abe")
    _ = output("actuals abe.csv --ledger new")
    history = output("limits --ledger new")
    _ = output("forget Abe --ledger new")
    expect output("hours --ledger new")
      == "Actual times to 2026-06-01, no roster beyond.\n\nThere are no drivers.\n"
    expect output("limits --ledger new") == history
  })
}

// Ann worked on 10 June, and is rostered for the next day.
const ledger_before_absences = """
  hMcloMa11iv3gvRhkpobwPHEAYKzCbATGwD9xAEbYPfEAWJDYW5ug98weuiv7kNBbm6hAiQf9GEbXPvEARtA+cQB
  oQIkH/RhG7z1xAEboPPEAUNVVEOCWSJJ3oZ+R1NPRp3urBP0IPWDGCdiMfNTRDk6MDBFMTE6MDAHRTEzOjAwRDQ6
  MDCDGCdiMfNTRTI0OjAwRTQ1OjAwDkYxNDQ6MDCiAhskYdoHRTYwOjAwDkYxMjA6MDBg
  """

test "a ledger that was saved before there were absences opens, and takes one" with scenarios {
  with_example(() => {
    write_file("rest-owed.ledger", codec.from_base64(ledger_before_absences) else panic("a typo"))
    expect output("driver Ann").contains("2026-06-10 17:00 to 2026-06-11 08:00  15:00   daily")
    expect output("absences --all").ends_with("Nobody is away.\n")
    _ = output("away Ann 2026-06-12 2026-06-13")
    expect absence_rows() == ["Ann 2026-06-12 2026-06-13"]
  })
}

// Dee can take either of the two shifts, but not both.
const changes: [Str] = [
  "actuals thursday.csv",
  "roster later.csv",
  "roster roster.csv --last",
  "assign Dee 2026-06-12 05:00 12:00",
  "assign Dee 2026-06-12 14:00 21:00",
]

test "two commands at once act as if one ran after the other" with scenarios {
  (first, second) = (each(changes), each(changes))
  with_example(() => check_concurrent(first, second))
}

// Cy's duty of 12 June is open, and Dee can take it.
test "absences and the cover for them act one after the other too" with scenarios {
  other =
    each("back Cy 2026-06-12", "away Dee 2026-06-12 2026-06-12", "away Cy 2026-06-13 2026-06-15")
  with_example(() => {
    _ = output("away Cy 2026-06-12 2026-06-12")
    check_concurrent("assign Dee 2026-06-12 09:00 17:00", other)
  })
}

test "forget and another change to that driver act one after the other" with scenarios {
  other = each("assign Cy 2026-06-18 08:00 16:00", "roster later.csv", "forget Cy")
  with_leaver(() => {
    _ = output("back Cy 2026-06-15")
    check_concurrent("forget Cy", other)
  })
}

test "whatever fails, the ledger is the old one or the new one" with scenarios {
  with_example(() => check_all_or_nothing("actuals thursday.csv"))
}
