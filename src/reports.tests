// Checks what's printed against the accounts, which model.tests compares with the model.
import random
import ./accounts { Horizon }
import ./ledgers { Loaded }
import ./limits { Agreement, Limits, RestRule, RollingLimit }
import ./rosters { limits_at, pick, random_agreement, random_duties, random_limits }
import ./samples { at, hours, shift, shifts, usual_agreement, usual_limits }

fn ledger_of(agreement: Agreement, horizon: Horizon, duties: [(Text, List<Span>)]) -> Ledger {
  var ledger = Ledger { zone_name: "UTC", agreement, loaded: Loaded { start: 0, horizon } }
  for (name, own) in duties {
    ledger.drivers[name.lower_ascii()] = Driver {
      name,
      worked: own.filter(duty => duty.start < horizon.actual_end),
      planned: own.filter(duty => duty.start >= horizon.actual_end),
    }
  }

  ledger
}

fn random_ledger(edit rng: random.Rng) -> Ledger {
  agreement = random_agreement(edit rng)
  actual_end = rng.between(1, 8000)
  horizon = Horizon { actual_end, roster_end: actual_end + rng.between(1, 3000) }
  var duties = List<(Text, List<Span>)>()
  for name in ["Cy", "Ann", "Dee", "Bo"] {
    duties.push((name, random_duties(edit rng, agreement, rng.below(300), horizon.roster_end)))
  }

  ledger_of(agreement, horizon, duties)
}

// Returns the cells of each row of the table whose first title is given, or none if it isn't there.
fn rows_under(report: Str, title: Str) -> List<List<Text>> {
  var rows = List<List<Text>>()
  lines = report.lines()
  first = lines.find_where(line => line.starts_with(title)) else return rows
  for line in lines[first + 1..] {
    if line.is_empty() { break }
    rows.push(line.split_text("  ").filter_map(cell => {
      if cell.is_blank() { none } else { "{cell.trim()}" }
    }))
  }

  rows
}

test "debts and due print an overdue debt, however old it is" {
  days = each(9, 61, 400, 4000)
  duties = shifts(List.filled_by(days - 1, day => day + 1), 7, 20) + [shift(0, 14, 22)]
  horizon = Horizon { actual_end: at(days, 0), roster_end: at(days + 7, 0) }
  ledger = ledger_of(usual_agreement(), horizon, [("Ann", duties)])

  // Each weekly rest that she missed is owed too.
  owed = rows_under(debt_list(ledger, each(false, true)), "Driver")
  expect owed.filter(row => row[1] != "34:00").map(row => row[..5].join("|"))
    == ["Ann|2:00|1970-01-01 22:00 (daily)|1970-01-09 07:00|OVERDUE"]
  needs = rows_under(time_off(ledger, 0), "Driver")
  expect needs.filter(row => not row[2].starts_with("34:00")).map(row => row[..2].join("|"))
    == ["Ann|1970-01-09 07:00 OVERDUE"]
}

test "due counts a deadline that falls just as the actual times end, or as its own days do" {
  duties = shifts([1, 2, 3, 4, 5, 6, 7], 7, 20) + [shift(0, 14, 22)]
  horizon = Horizon { actual_end: at(8, 7), roster_end: at(8, 7) }
  expect time_off(ledger_of(usual_agreement(), horizon, [("Ann", duties)]), 0)
    .contains("1970-01-09 07:00 OVERDUE")

  first_day = Horizon { actual_end: at(1, 0), roster_end: at(1, 0) }
  ledger = ledger_of(usual_agreement(), first_day, [("Bo", [shift(0, 0, 8)])])
  expect time_off(ledger, 5).contains("1970-01-07 00:00  to begin a weekly rest")
  expect time_off(ledger, 4).contains("Nobody needs")
}

test "debts prints each debt once, and due each that's overdue or unplanned and near" {
  var rng = random.new(1), seen = Set<Status>()
  for _ in 0..300 {
    ledger = random_ledger(edit rng)
    (calendar, now) = (ledger.calendar(), ledger.horizon().actual_end)
    var all = List<Text>(), pressing = List<Text>()
    for name in ["Ann", "Bo", "Cy", "Dee"] {
      account = ledger.account(ledger.driver(name))
      for debt in account.debts {
        (owed, due) = (hours_text(debt.minutes), calendar.time_text(debt.deadline))
        status = account.status(debt)
        seen.add(status)
        all.push("{name} {owed} {due} {status.name.replace("overdue", "OVERDUE")}")
        if status is :overdue { pressing.push("{name} {due} OVERDUE {owed}") }
        if status is :unplanned and debt.deadline <= now + 24 * 60 {
          pressing.push("{name} {due} {owed}")
        }
      }
    }

    for includes_settled in [false, true] {
      rows = rows_under(debt_list(ledger, includes_settled), "Driver")
      expect rows.map(row => "{row[0]} {row[1]} {row[3]} {row[4]}")
        == all.filter(line => includes_settled or not line.ends_with("settled"))
    }

    rows = rows_under(time_off(ledger, 1), "Driver")
    expect rows.map(row => row[1]).is_sorted()
    expect rows
        .filter(row => row[2].contains(" back"))
        .map(row => "{row[0]} {row[1]} {row[2].cut(' ').0}")
        .sorted()
      == pressing.sorted()
  }

  expect seen.size == Status.all.size
}

test "cover prints each driver once, on the side that their verdict gives, and the best first" {
  var rng = random.new(2), able_count = 0
  for _ in 0..1000 {
    ledger = random_ledger(edit rng)
    horizon = ledger.horizon()
    start = rng.between(horizon.actual_end, horizon.roster_end - 1)
    open = Span { start, end: start + rng.between(1, 30) }
    var able = List<((Bool, Int, Int, Int), Text)>(), unable = List<Text>()
    for name in ["Ann", "Bo", "Cy", "Dee"] {
      driver = ledger.driver(name)
      duties = driver.worked + driver.planned
      schedule = cover.Schedule { duties, away: driver.away, agreement: ledger.agreement, horizon }
      :suggested(effects) = cover.assess(schedule, open) else {
        unable.push(name)
        continue
      }

      week = open.end - 7 * 24 * 60
      rank = (
        driver.planned.is_empty(),
        effects.new_debts.sum(debt => debt.minutes),
        effects.new_debts.size
          + effects.moved_repayments.size
          + if effects.shortens_weekly_rest { 1 } else { 0 },
        duties.sum(duty => max(min(duty.end, open.end) - max(duty.start, week), 0)),
      )
      able.push((rank, name))
    }

    report = cover_list(ledger, open)
    expect rows_under(report, "Can take it").map(row => row[0]) == able.sorted().map(each => each.1)
    expect rows_under(report, "Can't take it").map(row => row[0]) == unable
    able_count += able.size
  }

  expect 500 <= able_count <= 3500
}

const cut_note = "shortens a weekly rest, which may make a debt"

// Weeks are counted here, and not matched up as `cover` does.
test "a shift in a weekly rest is noted just when that week no longer has one" {
  set_time_limit(120s)
  var rng = random.new(3), seen = Map<Bool, Int>()
  for _ in 0..3000 {
    ledger = random_ledger(edit rng)
    horizon = ledger.horizon()
    start = max(horizon.roster_end - rng.between(1, 1000), horizon.actual_end)
    open = Span { start, end: start + rng.between(1, 30) }
    for row in rows_under(cover_list(ledger, open), "Can take it") {
      driver = ledger.driver(row[0])
      had = ledger.account(driver).rests.filter(rest => rest.role is :weekly)
      left = Account.of(driver.duties() + [open], driver.away, ledger.agreement, horizon).rests
      is_lost = had.find_where(rest => rest.span.overlaps(open)) is some(week)
        and left.count(rest => rest.role is :weekly) <= week
      expect row[row.size - 1].ends_with(cut_note) == is_lost
      seen.increment(is_lost)
    }
  }

  expect seen.size == 2 and seen.values().all(count => count >= 100)
}

test "a shift that would hide a debt, or risk its repayment, is refused with that debt" {
  debt = Debt { rest: shift(0, 0, 44), role: :weekly, minutes: 60, deadline: at(21, 44) }
  expect refusal_text(:hides_debt(debt), Calendar("UTC"))
    == "the roster would end too soon to check the debt of 1:00 due by 1970-01-23 20:00"
  expect refusal_text(:risks_repayment(debt), Calendar("UTC"))
    == "a short weekly rest could take the planned repayment of 1:00 due by 1970-01-23 20:00"
}

test "due, hours and cover go by revised limits" {
  var agreement = usual_agreement()
  agreement.revise(at(0, 0), Limits {
    ..usual_limits(),
    daily_rest: RestRule { ordinary: hours(12), shortest: hours(9), repay_within_days: 2 },
    weekly_rest: RestRule { ordinary: hours(50), shortest: hours(30), repay_within_days: 21 },
    longest_working_week: hours(48),
    rolling_hours: [RollingLimit { days: 2, most: hours(30) }],
  })

  horizon = Horizon { actual_end: at(2, 0), roster_end: at(3, 0) }
  ledger = ledger_of(agreement, horizon, [
    ("Ann", [shift(0, 14, 22), shift(1, 7, 20)]),
    ("Bo", shifts([1, 2], 8, 16)),
  ])
  expect rows_under(time_off(ledger, 7), "Driver").map(row => row.join("|")) == [
    "Ann|1970-01-04 02:00|to stay off until then, to complete a weekly rest",
    "Ann|1970-01-04 07:00|3:00 back, in a daily rest of 15:00 or a weekly one of 53:00",
    "Bo|1970-01-04 08:00|to begin a weekly rest",
  ]
  expect rolling_hours(ledger).lines()[2..4]
    == ["Driver  Last 2 days (limit 30:00)", "Ann     21:00"]
  expect cover_list(ledger, shift(2, 8, 13)).contains("The roster ends too soon")
}

// Tries every minute at which the rest could begin. No limits start after `last_revised`.
fn expected_advice(debt: Debt, driver: Driver, ledger: Ledger) -> Text {
  now = ledger.horizon().actual_end
  first = driver.worked.last()?.end else now
  last_revised = ledger.agreement.revisions.last()?.from else 0
  var daily = 0, weekly = 0
  for minute in first..=max(first, last_revised) {
    if minute > first and minute >= debt.deadline and debt.deadline > now { break }
    rules = limits_at(ledger.agreement, minute)
    daily = max(daily, rules.daily_rest.ordinary.minutes + debt.minutes)
    weekly = max(weekly, rules.weekly_rest.ordinary.minutes + debt.minutes)
  }

  "daily rest of {hours_text(daily)} or a weekly one of {hours_text(weekly)}"
}

test "due asks for the least that repays a debt, whenever the rest begins" {
  set_time_limit(120s)
  var rng = random.new(7), seen = Map<(Bool, Bool), Int>()
  for _ in 0..1000 {
    var ledger = random_ledger(edit rng)
    ledger.drivers.retain((key, _) => key == "ann")
    (ann, now) = (ledger.driver("Ann"), ledger.horizon().actual_end)

    // New limits start within a minute of a time that decides whether they count.
    moments = ledger.account(ann).debts.last_items(3).map(debt => debt.deadline)
      + [now, ann.worked.last()?.end else now]
    ledger.agreement.revise(pick(edit rng, moments) + rng.between(-1, 1), random_limits(edit rng))

    owed = ledger.account(ann).pressing_debts(now + 7 * 24 * 60)
    rows = rows_under(time_off(ledger, 7), "Driver").filter(row => row[2].contains(" back"))
    expect rows.size == owed.size
    for at, debt in owed {
      expect rows[at][2].contains(expected_advice(debt, ann, ledger))
      seen.increment((debt.deadline <= now, ann.worked.is_empty()))
    }
  }

  expect seen.size == 3 and seen.values().all(count => count >= 5)
}

test "breaches prints the worst period for each rolling limit, and says which were worked" {
  rolling_hours: List<RollingLimit> = [
    RollingLimit { days: 2, most: hours(20) },
    RollingLimit { days: 3, most: hours(30) },
  ]
  agreement = Agreement { original: Limits { ..usual_limits(), rolling_hours } }
  horizon = Horizon { actual_end: at(2, 0), roster_end: at(3, 0) }
  ledger = ledger_of(agreement, horizon, [("Ann", shifts([0, 1], 6, 18) + [shift(2, 6, 13)])])
  expect rows_under(breach_list(ledger), "Driver")
      .map(row => "{row[1]}: {row[2].cut(',').0}")
      .sorted()
    == [
      "rostered: 24:00 on duty in 2 days",
      "rostered: 31:00 on duty in 3 days",
      "worked: 24:00 on duty in 2 days",
    ]
}

test "a worse breach that was worked doesn't hide one that can still be prevented" {
  rolling_hours: List<RollingLimit> = [RollingLimit { days: 7, most: hours(60) }]
  agreement = Agreement { original: Limits { ..usual_limits(), rolling_hours } }
  horizon = Horizon { actual_end: at(7, 0), roster_end: at(9, 0) }
  duties = shifts([0, 1, 2, 3, 4, 5], 7, 18) + shifts([7, 8], 8, 17)
  expect rows_under(breach_list(ledger_of(agreement, horizon, [("Ann", duties)])), "Driver")
      .map(row => "{row[1]}: {row[2].cut(',').0}")
    == ["worked: 66:00 on duty in 7 days", "rostered: 65:00 on duty in 7 days"]
}

fn are_rivals(a: Breach, b: Breach) -> Bool {
  (a.kind, b.kind) == (:rolling_hours, :rolling_hours)
    and a.span.minutes() == b.span.minutes()
    and a.span.overlaps(b.span)
}

// Picks the worst breach, or the first in a tie, strikes out its rivals, and goes on with the rest.
fn worst_of(found: [Breach]) -> List<Breach> {
  worst = found.min_by(breach => -breach.minutes) else return []
  [worst] + worst_of(found.filter(breach => breach != worst and not are_rivals(breach, worst)))
}

test "breaches picks among the worked ones and the rostered ones, each as if alone" {
  var rng = random.new(6), rival_count = 0
  for _ in 0..1000 {
    ledger = random_ledger(edit rng)
    var expected = List<List<Text>>()
    for driver in ledger.drivers_by_name() {
      found = ledger.account(driver).breaches
      with_no_roster = ledger.account(Driver { ..driver, planned: [] }).breaches
      worked = worst_of(found.filter(breach => with_no_roster.has(breach)))
      rostered = worst_of(found.filter(breach => not with_no_roster.has(breach)))
      rival_count += rostered.count(breach => worked.any(other => are_rivals(breach, other)))
      listed = Set.of(found).keys().filter(breach => worked.has(breach) or rostered.has(breach))
      for breach in listed.sorted_by(each => (each.span.start, -each.minutes)) {
        source: Text = if worked.has(breach) { "worked" } else { "rostered" }
        expected.push([driver.name, source, breach_text(breach, ledger.calendar())])
      }
    }

    expect rows_under(breach_list(ledger), "Driver") == expected
  }

  expect rival_count >= 100
}

// Weekly debts have to be repaid within two days. Bo's day off is six hours short, and his week
// closes at 05:00 on day 9.
fn bo_ledger(actual_end: Int, later: List<Span>) -> Ledger {
  weekly_rest = RestRule { ..usual_limits().weekly_rest, repay_within_days: 2 }
  agreement = Agreement { original: Limits { ..usual_limits(), weekly_rest } }
  horizon = Horizon { actual_end, roster_end: at(10, 0) }
  ledger_of(agreement, horizon, [("Bo", shifts([0, 1, 3, 4, 5], 8, 17) + later)])
}

test "a weekly debt that an empty roster would take away is listed, but not as OVERDUE" {
  expect debt_list(bo_ledger(at(6, 0), []), true).ends_with("No rest is owed.\n")
  ledger = bo_ledger(at(6, 0), shifts([6, 7, 8, 9], 8, 20))
  expect rows_under(debt_list(ledger, false), "Driver").map(row => row[..5].join("|"))
    == ["Bo|6:00|1970-01-02 17:00 (weekly)|1970-01-06 08:00|unplanned"]
  expect rows_under(time_off(ledger, 0), "Driver").map(row => row[1]) == ["1970-01-06 08:00"]
  expect not statement(ledger, "Bo").contains("OVERDUE")
}

test "a weekly debt is OVERDUE in every report from the minute that its week closes" {
  (now, is_overdue) = each((at(9, 5) - 1, false), (at(9, 5), true))
  ledger = bo_ledger(now, shifts([6, 7, 8, 9], 8, 21))
  for report in [debt_list(ledger, false), time_off(ledger, 0), statement(ledger, "Bo")] {
    expect report.lines().count(line => line.contains("6:00 ") and line.contains("OVERDUE"))
      == if is_overdue { 1 } else { 0 }
  }
}

// There are more drivers than `open` names, and some have nothing left on the roster.
fn ledger_with_absences(edit rng: random.Rng) -> Ledger {
  var ledger = random_ledger(edit rng)
  (now, end) = (ledger.horizon().actual_end, ledger.horizon().roster_end)
  for name in ["Fay", "Ed", "Hal", "Gus"] {
    duties = random_duties(edit rng, ledger.agreement, rng.below(now), rng.between(now, end))
    ledger.drivers[name.lower_ascii()] =
      ledger_of(ledger.agreement, ledger.horizon(), [(name, duties)]).driver(name)
  }

  for _ in 0..3 {
    start = rng.between(now - 200, end)
    name = ledger.drivers_by_name()[rng.below(8)].name
    ledger.add_absence(name, Span { start, end: start + rng.between(1, 600) }, :may_replace)
  }

  ledger
}

test "open prints each open duty in order, with the first three drivers that cover prints" {
  set_time_limit(120s)
  var rng = random.new(4), seen = Map<Int, Int>()
  for _ in 0..600 {
    ledger = ledger_with_absences(edit rng)
    var expected = List<(Int, Text, Text, Text)>()
    for _, driver in ledger.drivers {
      for duty in driver.planned {
        if driver.away.spans.all(days => duty.start < days.start or duty.start >= days.end) {
          continue
        }

        able = rows_under(cover_list(ledger, duty), "Can take it").map(row => row[0])
        best = if able.is_empty() { "nobody" } else { able.first_items(3).join(", ") }
        expected.push((duty.start, driver.name, ledger.calendar().span_text(duty), best))
        seen.increment(min(able.size, 4))
      }
    }

    expect rows_under(open_list(ledger), "Open duty").map(row => row.join("|"))
      == expected.sorted().map(((_, name, times, best)) => "{times}|{name}|{best}")
  }

  expect seen.size == 5 and seen.values().all(count => count >= 20)
}

test "open duties with the same times each have a row, and a longer one is judged apart" {
  horizon = Horizon { actual_end: at(1, 0), roster_end: at(7, 0) }
  var ledger = ledger_of(usual_agreement(), horizon, [
    ("Ann", [shift(2, 8, 12)]),
    ("Bo", [shift(2, 8, 16)]),
    ("Cy", [shift(2, 8, 12)]),
    ("Dee", [shift(2, 14, 18)]),
  ])
  for name in ["Ann", "Bo", "Cy"] { ledger.add_absence(name, shift(2, 0, 24), :no_replace) }
  expect rows_under(open_list(ledger), "Open duty").map(row => row[1..].join("|"))
    == ["Ann|Dee", "Bo|nobody", "Cy|Dee"]
}

test "a driver's reports are as if her open duties had never been rostered" {
  var rng = random.new(5)
  for _ in 0..200 {
    ledger = ledger_with_absences(edit rng)
    var without = copy ledger
    for _, edit driver in without.drivers {
      for days in driver.away.spans {
        driver.planned.retain(duty => duty.start < days.start or duty.start >= days.end)
      }
    }

    start = rng.between(ledger.horizon().actual_end, ledger.horizon().roster_end - 1)
    open = Span { start, end: start + rng.between(1, 30) }
    expect cover_list(ledger, open) == cover_list(without, open)
    expect debt_list(ledger, true) == debt_list(without, true)
    expect time_off(ledger, 7) == time_off(without, 7)
    expect breach_list(ledger) == breach_list(without)
    expect rolling_hours(ledger) == rolling_hours(without)
  }
}
