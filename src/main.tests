// Tests what every command relies on: refusing bad input, reading saved ledgers and changing them
// safely. The tests of each command are in commands/.
import bytes
import codec
import server/scenarios {
  check_all_or_nothing, check_concurrent, read_file, read_file_bytes, run_command, write_file,
}
import ./spans
import ./commands/scenes { absence_rows, expect_refused, header, output, with_example, with_leaver }

test "bad input is refused, and changes nothing" with scenarios {
  with_example(() => {
    write_file("bad.csv", header + "Ann,2026-06-11,06:00,14:00\nBo,2026-06-11,06:00,25:00\n")
    expect_refused(
      "actuals bad.csv",
      "bad.csv: sign_off: must be a time from 00:00 to 23:59, on line 3",
    )
    expect_refused("actuals nowhere.csv", "\"nowhere.csv\": no such file or folder")
    expect_refused(
      "actuals roster.csv",
      "2026-06-18 isn't over yet, so load its times as roster for now",
    )
    expect_refused(
      "roster later.csv --from 2026-06-20 --to 2026-06-19",
      "give both --from and --to, with the earlier day as --from",
    )
    expect_refused("init limits.json --zone UTC", "rest-owed.ledger already exists")
    expect_refused(
      "init limits.json --zone Mars --ledger x",
      "Mars isn't a time zone, as Europe/London is",
    )
    expect run_command("actuals").exit_code == 2
  })
}

test "a missing or damaged ledger is never replaced by an empty one" with scenarios {
  with_example(() => {
    expect_refused(
      "actuals thursday.csv --ledger x",
      "there's no ledger at x. Start one with init, or name one with --ledger",
    )
    expect read_file("x") is none
    write_file("rest-owed.ledger", "nonsense")
    expect_refused("actuals thursday.csv", "rest-owed.ledger is damaged, or isn't a ledger")
  })
}

fn saved_ledger() -> Ledger {
  saved = read_file_bytes("rest-owed.ledger") else panic("there's no ledger")
  bytes.try_decode<Ledger>(saved) else panic("it isn't a ledger")
}

test "a driver who was saved under two such spellings is read as one" with scenarios {
  with_example(() => {
    expected = output("driver Bo")
    var ledger = saved_ledger()
    edit bo = ledger.drivers.get("bo") else panic("Bo isn't in it")
    (worked, planned) = (bo.worked.split_off(5), bo.planned.split_off(5))
    ledger.drivers["b\u{ad}o"] = ledgers.Driver { name: "B\u{ad}o", worked, planned }
    write_file("rest-owed.ledger", bytes.encode(ledger))
    expect output("driver Bo") == expected
    expect output("hours").lines().size == 7
  })
}

test "a ledger with two Turkish spellings has one driver, with all that both had" with scenarios {
  with_example(() => {
    _ = output("away Bo 2026-06-12 2026-06-12")
    _ = output("away Bo 2026-06-20 2026-06-21")
    var ledger = saved_ledger()
    var bo = ledger.drivers.swap_remove("bo") else panic("Bo isn't in it")
    bo.name = "Yılmaz"
    ledger.drivers["yılmaz"] = bo
    write_file("whole", bytes.encode(ledger))

    ledger.drivers["yılmaz"] = ledgers.Driver {
      name: "Yılmaz",
      worked: bo.worked.split_off(5),
      planned: bo.planned.split_off(5),
      away: spans.Timeline.of(bo.away.spans[..1]),
    }

    ledger.drivers["yilmaz"] = ledgers.Driver {
      ..bo,
      name: "YILMAZ",
      away: spans.Timeline.of(bo.away.spans[1..]),
    }

    write_file("rest-owed.ledger", bytes.encode(ledger))
    for command in ["hours", "absences", "open", "driver YİLMAZ"] {
      expect output(command) == output("{command} --ledger whole")
    }
  })
}

// Ann worked on 10 June, and is rostered for the next day.
const ledger_before_absences = """
  hMcloMa11iv3gvRhkpobwPHEAYKzCbATGwD9xAEbYPfEAWJDYW5ug98weuiv7kNBbm6hAiQf9GEbXPvEARtA+cQB
  oQIkH/RhG7z1xAEboPPEAUNVVEOCWSJJ3oZ+R1NPRp3urBP0IPWDGCdiMfNTRDk6MDBFMTE6MDAHRTEzOjAwRDQ6
  MDCDGCdiMfNTRTI0OjAwRTQ1OjAwDkYxNDQ6MDCiAhskYdoHRTYwOjAwDkYxMjA6MDBg
  """

test "a ledger that was saved before there were absences opens, and takes one" with scenarios {
  with_example(() => {
    write_file("rest-owed.ledger", codec.from_base64(ledger_before_absences) else panic("a typo"))
    expect output("driver Ann").contains("2026-06-10 17:00 to 2026-06-11 08:00  15:00   daily")
    expect output("absences --all").ends_with("Nobody is away.\n")
    _ = output("away Ann 2026-06-12 2026-06-13")
    expect absence_rows() == ["Ann 2026-06-12 2026-06-13"]
  })
}

// Dee can take either of the two shifts, but not both.
const changes: [Str] = [
  "actuals thursday.csv",
  "roster later.csv",
  "roster roster.csv --last",
  "assign Dee 2026-06-12 05:00 12:00",
  "assign Dee 2026-06-12 14:00 21:00",
]

test "two commands at once act as if one ran after the other" with scenarios {
  set_time_limit(120s)
  (first, second) = (each(changes), each(changes))
  with_example(() => check_concurrent(first, second))
}

// Cy's duty of 12 June is open, and Dee can take it.
test "absences and the cover for them act one after the other too" with scenarios {
  other =
    each("back Cy 2026-06-12", "away Dee 2026-06-12 2026-06-12", "away Cy 2026-06-13 2026-06-15")
  with_example(() => {
    _ = output("away Cy 2026-06-12 2026-06-12")
    check_concurrent("assign Dee 2026-06-12 09:00 17:00", other)
  })
}

test "forget and another change to that driver act one after the other" with scenarios {
  other = each("assign Cy 2026-06-18 08:00 16:00", "roster later.csv", "forget Cy")
  with_leaver(() => {
    _ = output("back Cy 2026-06-15")
    check_concurrent("forget Cy", other)
  })
}

test "whatever fails, the ledger is the old one or the new one" with scenarios {
  with_example(() => check_all_or_nothing("actuals thursday.csv"))
}
