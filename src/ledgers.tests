import random
import time
import ./samples { at, shift, usual_agreement }

// Each duty is a driver, a day, and the hours of sign-on and sign-off.
fn sheet(duties: [(Str, Int, Int, Int)]) -> Sheet {
  rows = duties.map(((name, day, sign_on, sign_off)) => {
    "{name},1970-01-{(day + 1).zero_pad(2)},{sign_on}:00,{sign_off}:00\n"
  })

  sheets.parse(rows.join(""))
}

const later = 1_000_000

// Day 2 has been worked, and days 3 and 4 are on the roster.
fn started() -> Ledger {
  var ledger = Ledger { zone_name: "UTC", agreement: usual_agreement() }
  _ = ledger.load_actuals(sheet([("Ann", 2, 14, 22), ("Bo", 2, 6, 14)]), later, :no_replace)
  file = sheet([("Ann", 3, 9, 17), ("Bo", 3, 6, 14), ("Ann", 4, 5, 9)])
  _ = ledger.load_roster(file, :no_replace)
  ledger
}

test "actual times take the place of that day's roster" {
  var ledger = started()
  expect ledger.load_actuals(sheet([("ann", 3, 7, 17), ("Cy", 3, 6, 14)]), later, :no_replace)
    == Receipt {
      days: shift(3, 0, 24),
      duty_count: 2,
      new_drivers: ["Cy"],
      missing_drivers: ["Bo"],
    }

  expect ledger.driver("ANN") == Driver {
    name: "Ann",
    worked: [shift(2, 14, 22), shift(3, 7, 17)],
    planned: [shift(4, 5, 9)],
  }

  expect ledger.horizon() == Horizon { actual_end: at(4, 0), roster_end: at(5, 0) }
}

test "loading the same file twice changes nothing" {
  var ledger = started()
  _ = ledger.load_actuals(sheet([("Ann", 2, 14, 22), ("Bo", 2, 6, 14)]), later, :no_replace)
  expect ledger == started()
}

test "a loaded duty is removed only on request" {
  var ledger = started()
  expect ledger.load_actuals(sheet([("Ann", 2, 14, 22)]), later, :no_replace) fails Problem { .. }
  expect ledger.load_roster(sheet([("Ann", 3, 9, 17)]), :no_replace) fails Problem { .. }
  expect ledger == started()
  _ = ledger.load_actuals(sheet([("Ann", 2, 14, 22)]), later, :may_replace)
  _ = ledger.load_roster(sheet([("Ann", 3, 9, 17)]), :may_replace)
  expect ledger.drivers.keys() == ["ann"]
  expect ledger.horizon() == started().horizon()
}

// The clocks go back in London on day 2.
fn october(day: Int) -> time.Date { time.Date.of(2026, 10, 23 + day) else panic("not a date") }

fn october_days(first: Int, last: Int) -> sheets.DateRange {
  sheets.DateRange { first: october(first), last: october(last) }
}

// Each row is a driver, one of five days, and the line of CSV for a duty on that day.
fn random_october_rows(edit rng: random.Rng) -> List<(Text, Int, Text)> {
  var rows = List<(Text, Int, Text)>()
  for day in 0..5 {
    for name in ["Ann", "Bo"] {
      if rng.below(3) == 0 {
        times = ["00:00,12:00", "09:00,12:00", "23:30,00:00"][rng.below(3)]
        rows.push((name, day, "{name},{october(day)},{times}\n"))
      }
    }
  }

  rows
}

test "actual times need --replace just when they'd leave a rostered day with no work" {
  var rng = random.new(1), seen = Map<Int?, Int>()
  zone_name = each("Europe/London", "Pacific/Auckland")
  (calendar, real_clock) = (Calendar(zone_name), 100_000_000)
  for _ in 0..300 {
    (planned, worked) = (random_october_rows(edit rng), random_october_rows(edit rng))
    (day_away, last) = (rng.below(5), rng.below(5))
    var ledger = Ledger { zone_name, agreement: usual_agreement() }
    eve = sheets.parse("Ann,{october(-1)},09:00,12:00\n", october_days(-1, -1), zone_name)
    roster = sheets.parse(planned.map(row => row.2).join(""), october_days(0, 4), zone_name)
    _ = ledger.load_actuals(eve, real_clock, :no_replace)
    _ = ledger.load_roster(roster, :no_replace)
    ledger.add_absence("Ann", calendar.days(october(day_away), october(day_away)), :no_replace)
    emptied = planned
      .filter(((name, day, _)) => day <= last and not (name == "Ann" and day == day_away))
      .map(((_, day, _)) => day)
      .first_where(day => worked.all(row => row.1 != day))
    seen.increment(emptied)

    lines = worked.filter(row => row.1 <= last).map(row => row.2)
    file = sheets.parse(lines.join(""), october_days(0, last), zone_name)
    var expected = copy ledger, refusal = ""
    if emptied is none { _ = expected.load_actuals(file, real_clock, :may_replace) }
    _ = ledger.load_actuals(file, real_clock, :no_replace) catch problem {
      refusal = problem.message
    }

    expect refusal.cut(' ').0 == (emptied.map(day => "{october(day)}") else "")
    expect ledger == expected
  }

  expect seen.size == 6
}

test "no day can be skipped" {
  var ledger = started()
  file = sheet([("Ann", each(0, 4), 6, 14)])
  expect ledger.load_actuals(file, later, :may_replace) fails Problem { .. }
  expect ledger.load_roster(sheet([("Ann", 6, 6, 14)]), :may_replace) fails Problem { .. }
}

test "earlier history can be added, and brings its debts" {
  var ledger = started()
  _ = ledger.load_actuals(sheet([("Bo", 1, 13, 21)]), later, :no_replace)
  expect ledger.account(ledger.driver("Bo")).debts.map(debt => debt.minutes) == [120]
}

test "actual times can't reach into the future" {
  var ledger = started()
  file = sheet([("Ann", 3, 6, 14)])
  expect ledger.load_actuals(file, at(4, 0) - 1, :no_replace) fails Problem { .. }
  expect ledger.load_actuals(sheet([("Ann", 3, 20, 2)]), at(4, 1), :no_replace) fails Problem { .. }
  _ = ledger.load_actuals(file, at(4, 0), :no_replace)
}

test "a roster never changes what was worked" {
  var ledger = started()
  expect ledger.load_roster(sheet([("Ann", 2, 6, 14)]), :may_replace) fails Problem { .. }
  file = sheet([("Ann", 2, 6, 14), ("Cy", 2, 6, 14), ("Ann", 3, 6, 14)])
  expect ledger.load_roster(file, :may_replace) == Receipt { days: shift(3, 0, 24), duty_count: 1 }
  expect ledger.driver("Ann").worked == [shift(2, 14, 22)]
}

test "a night that overran into the next rostered duty is accepted" {
  var ledger = started()
  _ = ledger.load_actuals(sheet([("Ann", 3, 22, 6)]), later, :no_replace)
  expect ledger.account(ledger.driver("Ann")).work.spans == [shift(2, 14, 22), shift(3, 22, 33)]
}

test "an assigned shift joins one driver's roster, and a refused one changes nothing" {
  var ledger = started()
  expect ledger.assign("bo", shift(3, 13, 15)).verdict is :refused(_) and ledger == started()
  expect ledger.assign(" BO", shift(4, 6, 14)).verdict is :suggested(_)
  expect ledger.driver("Bo").planned == [shift(3, 6, 14), shift(4, 6, 14)]
  expect ledger.driver("Ann") == started().driver("Ann")
}

test "a last roster drops the days after it, and their duties only on request" {
  var ledger = started()
  _ = ledger.load_roster(sheet([("Cy", 5, 6, 14)]), :no_replace)
  short = sheet([("Ann", 3, 9, 17), ("Bo", 3, 6, 14)])
  _ = ledger.load_roster(short, :may_replace)
  expect ledger.horizon().roster_end == at(6, 0)
  loaded = copy ledger
  expect ledger.load_roster(short, :no_replace, :drop_later_days) fails Problem { .. }
  expect ledger == loaded
  expect ledger.load_roster(short, :may_replace, :drop_later_days)
    == Receipt { days: shift(3, 0, 24), duty_count: 2 }
  expect ledger.horizon() == Horizon { actual_end: at(3, 0), roster_end: at(4, 0) }
  expect ledger.drivers_by_name().map(driver => driver.planned)
    == [[shift(3, 9, 17)], [shift(3, 6, 14)]]
  expect ledger.load_roster(sheet([("Cy", 5, 6, 14)]), :may_replace) fails Problem { .. }
}

test "a last roster keeps its own last night, may add days, and can't drop worked ones" {
  var ledger = started()
  file = sheet([("Ann", 2, 14, 22)])
  expect ledger.load_roster(file, :may_replace, :drop_later_days) fails Problem { .. }
  _ = ledger.load_roster(sheet([("Ann", 5, 22, 6)]), :no_replace, :drop_later_days)
  expect ledger.horizon().roster_end == at(6, 0)
  expect ledger.driver("Ann").planned == [shift(3, 9, 17), shift(4, 5, 9), shift(5, 22, 30)]
}

test "a day that the clocks skip is no absence" {
  var ledger = Ledger { ..started(), zone_name: "Pacific/Apia" }
  day = time.Date.of(2011, 12, 30) else panic("not a date")
  days = ledger.calendar().days(day, day)
  expect ledger.add_absence("Ann", days, :may_replace) fails Problem { .. }
}

fn Ledger.open_shifts(self) -> List<Span> { @open_duties().map(open => open.shift) }

test "a planned duty is open if it signs on during an absence, and a worked one never is" {
  var ledger = started()
  file = sheet([("Ann", 5, 22, 6), ("Ann", 6, 22, 6), ("Ann", 7, 22, 6)])
  _ = ledger.load_roster(file, :no_replace)
  ledger.add_absence("Ann", shift(6, 0, 24), :no_replace)
  ledger.add_absence("Ann", shift(2, 0, 24), :may_replace)
  expect ledger.open_shifts() == [shift(6, 22, 30)]
  expect ledger.account(ledger.driver("Ann")).work.spans
    == [shift(2, 14, 22), shift(3, 9, 17), shift(4, 5, 9), shift(5, 22, 30), shift(7, 22, 30)]
}

test "an absence opens a duty at its first midnight, and not at its last" {
  var ledger = started()
  ledger.add_absence("Bo", shift(5, 0, 24), :no_replace)
  _ = ledger.load_roster(sheet([("Bo", 5, 0, 6), ("Bo", 6, 0, 6)]), :no_replace)
  expect ledger.open_shifts() == [shift(5, 0, 6)]
}

test "a roster replaces or drops an open duty only on request" {
  var ledger = started()
  ledger.add_absence("Ann", shift(4, 0, 24), :no_replace)
  (file, later_days) = each(
    (sheet([("Bo", 4, 5, 9)]), LaterDays.keep_later_days),
    (sheet([("Ann", 3, 9, 17), ("Bo", 3, 6, 14)]), LaterDays.drop_later_days),
  )
  expect ledger.load_roster(file, :no_replace, later_days) fails Problem { .. }
  expect ledger.open_shifts() == [shift(4, 5, 9)]
  _ = ledger.load_roster(file, :may_replace, later_days)
  expect ledger.open_shifts() == []
}

test "actual times drop open duties, and don't name a driver for those alone" {
  var ledger = started()
  for name in ["Ann", "Bo"] { ledger.add_absence(name, shift(3, 0, 24), :no_replace) }
  file = sheet([("Cy", 3, 6, 14), ("Cy", 4, 6, 14)])
  expect ledger.load_actuals(file, later, :no_replace).missing_drivers == ["Ann"]
  expect ledger.open_shifts() == []
}

test "assign takes an open duty only for its exact times, and from the first driver by name" {
  var ledger = started()
  names = ["Zed", "cy", "Dee", "Abe"]
  _ = ledger.load_roster(sheet(names.map(name => (name, 5, 8, 16))), :no_replace)
  _ = ledger.load_roster(sheet([("Eve", 6, 8, 16), ("Fay", 6, 8, 16)]), :no_replace)
  for name in names[..3] { ledger.add_absence(name, shift(5, 0, 24), :no_replace) }
  expect ledger.open_duties().map(open => open.driver) == ["cy", "Dee", "Zed"]
  expect ledger.assign("Abe", shift(5, 8, 16))
    == Assignment { verdict: :refused(:on_duty(shift(5, 8, 16))) }
  expect ledger.assign("Eve", each(shift(5, 8, 15), shift(5, 9, 16)))
    is Assignment { verdict: :suggested(_), taken_from: none }
  expect ledger.assign("Fay", shift(5, 8, 16)).taken_from == "cy"
  expect ledger.open_duties().map(open => open.driver) == ["Dee", "Zed"]

  ledger.end_absence("cy", at(5, 0), :no_replace)
  expect ledger.driver("cy").planned == [] and ledger.driver("Abe").planned == [shift(5, 8, 16)]
}
