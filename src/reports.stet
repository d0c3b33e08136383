// Words what the commands print.
import unicode
import ./accounts { Account, Status, is_given_back }
import ./breaches { Breach }
import ./calendars { Calendar }
import ./candidates { Candidate, RuledOut }
import ./cover { Effects, Refusal }
import ./debts { Debt }
import ./ledgers { Driver, Ledger, Receipt }
import ./limits { hours_text }
import ./needs { Need, RestMinutes }
import ./rests { Rest }
import ./spans { Span, minutes_per_day }

pub fn receipt(what: Str, loaded: Receipt, calendar: Calendar) -> Text {
  first = calendar.date(loaded.days.start)
  last = calendar.date(loaded.days.end - 1)
  days = if first == last { "{first}" } else { "{first} to {last}" }
  "Loaded {what} for {days}: {loaded.duty_count.with_noun("duty", "duties")}.\n"
    + names_line("New drivers", loaded.new_drivers)
    + names_line("Rostered but not in the file, so counted as resting", loaded.missing_drivers)
}

fn names_line(label: Str, names: [Text]) -> Text {
  if names.is_empty() { "" } else { "{label}: {names.sorted().join(", ")}\n" }
}

pub fn open_count(ledger: Ledger) -> Text {
  count = ledger.open_duties().size
  if count == 0 { "" } else { "Open duties: {count}\n" }
}

pub fn limit_history(ledger: Ledger) -> Text {
  calendar = ledger.calendar()
  var text = "From the start:\n{ledger.agreement.original.json_text()}\n"
  for revision in ledger.agreement.revisions {
    text += "\nFrom {calendar.date(revision.from)}:\n{revision.limits.json_text()}\n"
  }

  text
}

// Every report begins by saying how far the records go, so that stale ones are noticed.
fn heading(ledger: Ledger) -> Text {
  calendar = ledger.calendar()
  horizon = ledger.horizon()
  roster = if horizon.roster_end > horizon.actual_end {
    "roster to {calendar.date(horizon.roster_end - 1)}"
  } else {
    "no roster beyond"
  }

  "Actual times to {calendar.date(horizon.actual_end - 1)}, {roster}.\n\n"
}

fn table_text(titles: List<Text>, rows: List<List<Text>>, if_empty: Str) -> Text {
  claim rows.is_empty() or result == unicode.format_table([titles] + rows, [])

  if rows.is_empty() { "{if_empty}\n" } else { unicode.format_table([titles] + rows, []) }
}

const debt_titles: List<Text> = ["Owed", "For the rest from", "Due by", "Status", "Repayment"]

fn debt_cells(debt: Debt, status: Status, calendar: Calendar) -> List<Text> {
  [
    hours_text(debt.minutes),
    "{calendar.time_text(debt.rest.start)} ({debt.role.name})",
    calendar.time_text(debt.deadline),
    if status is :overdue { "OVERDUE" } else { status.name },
    repayment_text(debt, calendar),
  ]
}

fn repayment_text(debt: Debt, calendar: Calendar) -> Text {
  block = debt.repayment else return "none"
  calendar.span_text(block) + if debt.is_repaid_in_time() { "" } else { " (late)" }
}

pub fn debt_list(ledger: Ledger, includes_settled: Bool) -> Text {
  claim if succeeds {
    result
      == heading(ledger)
        + table_text(["Driver"] + debt_titles, debt_rows(ledger, includes_settled), nothing_owed)
  }

  rows = debt_rows(ledger, includes_settled)
  heading(ledger) + table_text(["Driver"] + debt_titles, rows, nothing_owed)
}

const nothing_owed = "No rest is owed."

fn debt_rows(ledger: Ledger, includes_settled: Bool) -> List<List<Text>> {
  claim if succeeds {
    every _, driver in ledger.drivers {
      shows_debts(result, driver, ledger.account(driver), ledger.calendar())
    }
  }

  calendar = ledger.calendar()
  drivers = ledger.drivers_by_name()
  var rows = List<List<Text>>()
  for at, driver in drivers {
    invariant every done in drivers[..at] {
      shows_debts(rows, done, ledger.account(done), calendar)
    }

    rows += own_debt_rows(driver, ledger.account(driver), includes_settled, calendar)
  }

  rows
}

fn own_debt_rows(
  driver: Driver,
  account: Account,
  includes_settled: Bool,
  calendar: Calendar,
) -> List<List<Text>> {
  claim shows_debts(result, driver, account, calendar)

  listed = if includes_settled { copy account.debts } else { account.open_debts() }
  listed.map(debt => debt_row(driver, debt, account, calendar))
}

fn debt_row(driver: Driver, debt: Debt, account: Account, calendar: Calendar) -> List<Text> {
  [driver.name] + debt_cells(debt, account.status(debt), calendar)
}

// However old a debt is, it has a row until the driver has really had the time off.
spec fn shows_debts(
  rows: [List<Text>],
  driver: Driver,
  account: Account,
  calendar: Calendar,
) -> Bool {
  every debt in account.debts {
    is_given_back(debt, account) or rows.has(debt_row(driver, debt, account, calendar))
  }
}

pub fn time_off(ledger: Ledger, days: u16) -> Text {
  calendar = ledger.calendar()
  rows = needs.by_deadline(ledger, days).map(need => need_cells(need, calendar))
  nobody = "Nobody needs more time off in the next {days_text(days)}."
  heading(ledger) + table_text(["Driver", "By", "Needs"], rows, nobody)
}

fn need_cells(need: Need, calendar: Calendar) -> List<Text> {
  warning = if need.is_overdue { " OVERDUE" } else { "" }
  advice: Text = match need.time_off {
    :repayment(debt, needed) => repayment_advice(debt, needed, calendar)
    :begin_weekly_rest => "to begin a weekly rest"
    :complete_weekly_rest => "to stay off until then, to complete a weekly rest"
  }

  [need.driver, calendar.time_text(need.deadline) + warning, advice]
}

fn repayment_advice(debt: Debt, needed: RestMinutes, calendar: Calendar) -> Text {
  (daily, weekly) = (hours_text(needed.daily), hours_text(needed.weekly))
  advice = "{hours_text(debt.minutes)} back, in a daily rest of {daily} or a weekly one of {weekly}"
  block = debt.repayment else return advice
  "{advice} (planned late, for {calendar.date(block.start)})"
}

fn breach_text(breach: Breach, calendar: Calendar) -> Text {
  hours = hours_text(breach.minutes)
  found = match breach.kind {
    :short_rest => "a rest of {hours}, under"
    :long_day => "a working day of {hours}, over"
    :long_week => "{hours} with no weekly rest, over"
    :rolling_hours =>
      "{hours} on duty in {days_text(breach.span.minutes() / minutes_per_day)}, over"
  }

  "{found} the limit of {breach.limit} ({calendar.span_text(breach.span)})"
}

fn days_text(count: Int) -> Text { count.with_noun("day", "days") }

pub fn refusal_text(refusal: Refusal, calendar: Calendar) -> Text {
  match refusal {
    :away(days) => "away {calendar.date(days.start)} to {calendar.date(days.end - 1)}"
    :on_duty(duty) => "on duty {calendar.span_text(duty)}"
    :breaks_limit(breach) => breach_text(breach, calendar)
    :loses_repayment(debt) => "would lose the planned repayment of {debt.due_text(calendar)}"
    :makes_unrepaid_debt(debt) =>
      "no rostered break would repay a new debt of {debt.due_text(calendar)}"
    :hides_debt(debt) =>
      "the roster would end too soon to check the debt of {debt.due_text(calendar)}"
    :risks_repayment(debt) =>
      "a short weekly rest could take the planned repayment of {debt.due_text(calendar)}"
  }
}

fn effect_notes(effects: Effects, calendar: Calendar) -> List<Text> {
  added = effects.new_debts.map(debt => {
    "new debt of {hours_text(debt.minutes)}, repaid {repayment_text(debt, calendar)}"
  })

  moved = effects.moved_repayments.map(debt => {
    "repayment of {hours_text(debt.minutes)} moves to {repayment_text(debt, calendar)}"
  })

  var notes = added + moved
  if effects.shortens_weekly_rest { notes.push("shortens a weekly rest, which may make a debt") }
  notes
}

pub fn assignment(
  ledger: Ledger,
  name: Str,
  shift: Span,
  effects: Effects,
  taken_from: Text?,
) -> Text {
  calendar = ledger.calendar()
  notes = effect_notes(effects, calendar).map(note => "Note: {note}\n")
  "Added {calendar.span_text(shift)} to {name}'s roster.\n"
    + (taken_from.map(absent => "Taken from {absent}.\n") else "")
    + notes.join("")
    + roster_end_warning(ledger, shift)
}

pub fn cover_list(ledger: Ledger, shift: Span) -> Text {
  ledger.check_open_shift(shift)
  calendar = ledger.calendar()
  found = candidates.for_shift(ledger, shift)
  able_table = table_text(
    ["Can take it", "7-day hours", "Notes"],
    found.able.map(each => candidate_cells(each, calendar)),
    "Nobody can take it.",
  )
  refusals = found.unable.map(each => refusal_cells(each, calendar))
  unable_table = table_text(["Can't take it", "Why"], refusals, "Nobody is ruled out.")
  "{heading(ledger)}{shift_heading(ledger, shift)}\n{able_table}\n{unable_table}"
}

fn shift_heading(ledger: Ledger, shift: Span) -> Text {
  "Open shift: {ledger.calendar().span_text(shift)}\n" + roster_end_warning(ledger, shift)
}

fn roster_end_warning(ledger: Ledger, shift: Span) -> Text {
  if ledger.shows_rest_after(shift) { return "" }
  "The roster ends too soon to check the rest that follows it.\n"
}

fn candidate_cells(candidate: Candidate, calendar: Calendar) -> List<Text> {
  warnings: List<Text> = if candidate.is_unrostered { ["has no rostered duties"] } else { [] }
  notes = warnings + effect_notes(candidate.effects, calendar)
  [candidate.name, hours_text(candidate.minutes), notes.join("; ")]
}

fn refusal_cells(driver: RuledOut, calendar: Calendar) -> List<Text> {
  [driver.name, refusal_text(driver.refusal, calendar)]
}

pub fn open_list(ledger: Ledger) -> Text {
  calendar = ledger.calendar()
  open_duties = ledger.open_duties()
  shifts = Set.of(open_duties.map(open => open.shift)).keys()
  var best = Map<Span, Text>()
  for at, able in candidates.best_for_each(ledger, shifts) {
    names = able.map(each => each.name)
    best[shifts[at]] = if names.is_empty() { "nobody" } else { names.join(", ") }
  }

  var rows = List<List<Text>>()
  for open in open_duties {
    rows.push([calendar.span_text(open.shift), open.driver, best[open.shift]])
  }

  heading(ledger) + table_text(["Open duty", "Away", "Can take it"], rows, "No duty is open.")
}

pub fn absence_list(ledger: Ledger, includes_ended: Bool) -> Text {
  calendar = ledger.calendar()
  now = ledger.horizon().actual_end
  var rows = List<List<Text>>()
  for driver in ledger.drivers_by_name() {
    for days in driver.away.spans.filter(days => includes_ended or days.end > now) {
      rows.push([driver.name, "{calendar.date(days.start)}", "{calendar.date(days.end - 1)}"])
    }
  }

  heading(ledger) + table_text(["Driver", "First day", "Last day"], rows, "Nobody is away.")
}

pub fn rolling_hours(ledger: Ledger) -> Text {
  now = ledger.horizon().actual_end
  rules = ledger.agreement.at(now).rolling_hours
  var rows = List<List<Text>>()
  for driver in ledger.drivers_by_name() {
    account = ledger.account(driver)
    rows.push(
      [driver.name] + rules.map(rule => hours_text(account.minutes_on_duty(rule.days, now)))
    )
  }

  titles = rules.map(rule => "Last {days_text(rule.days)} (limit {rule.most})")
  heading(ledger) + table_text(["Driver"] + titles, rows, "There are no drivers.")
}

pub fn breach_list(ledger: Ledger) -> Text {
  calendar = ledger.calendar()
  var rows = List<List<Text>>()
  for driver in ledger.drivers_by_name() {
    found = ledger.account(driver).breaches
    for listed in breaches.for_report(found, driver.worked, ledger.agreement) {
      source: Text = if listed.is_worked { "worked" } else { "rostered" }
      rows.push([driver.name, source, breach_text(listed.breach, calendar)])
    }
  }

  heading(ledger) + table_text(["Driver", "As", "Breach"], rows, "No limit is broken.")
}

pub fn statement(ledger: Ledger, name: Str) -> Text {
  calendar = ledger.calendar()
  driver = ledger.driver(name)
  account = ledger.account(driver)
  rest_table = table_text(
    ["{driver.name}'s rest", "Length", "Kind", "Requires", "Short by", "Repays"],
    account.rests.map(rest => rest_cells(rest, account.debts, calendar)),
    "There are no rests.",
  )
  debt_rows = account.debts.map(debt => debt_cells(debt, account.status(debt), calendar))
  "{heading(ledger)}{rest_table}\n{table_text(debt_titles, debt_rows, "No rest has been cut short.")}"
}

fn rest_cells(rest: Rest, all_debts: [Debt], calendar: Calendar) -> List<Text> {
  owed = all_debts.filter(debt => debt.rest == rest.span)
  repaid = all_debts.filter(debt => debt.repayment is some(block) and rest.span.contains(block))
  [
    calendar.span_text(rest.span),
    hours_text(rest.span.minutes()),
    rest.role.name,
    "{rest.rule.ordinary}",
    amounts_text(owed),
    amounts_text(repaid),
  ]
}

fn amounts_text(listed: [Debt]) -> Text { listed.map(debt => hours_text(debt.minutes)).join(" + ") }
