// Words what the commands print.
import unicode
import ./accounts { Account, Status }
import ./calendars { Calendar }
import ./debts { Debt }
import ./ledgers { Ledger, Receipt }
import ./limits { hours_text }
import ./spans { minutes_per_day }

pub fn receipt(what: Str, loaded: Receipt, calendar: Calendar) -> Text {
  first = calendar.date(loaded.days.start)
  last = calendar.date(loaded.days.end - 1)
  days = if first == last { "{first}" } else { "{first} to {last}" }
  "Loaded {what} for {days}: {loaded.duty_count.with_noun("duty", "duties")}.\n"
    + names_line("New drivers", loaded.new_drivers)
    + names_line("Rostered but not in the file, so counted as resting", loaded.absent)
}

fn names_line(label: Str, names: [Text]) -> Text {
  if names.is_empty() { "" } else { "{label}: {names.join(", ")}\n" }
}

// Every report begins by saying how far the records go, so that stale ones are noticed.
fn heading(ledger: Ledger) -> Text {
  calendar = ledger.calendar()
  horizon = ledger.horizon()
  roster = if horizon.roster_end > horizon.actual_end {
    "roster to {calendar.date(horizon.roster_end - 1)}"
  } else {
    "no roster beyond"
  }

  "Actual times to {calendar.date(horizon.actual_end - 1)}, {roster}.\n\n"
}

fn table_text(titles: List<Text>, rows: List<List<Text>>, if_empty: Str) -> Text {
  if rows.is_empty() { "{if_empty}\n" } else { unicode.format_table([titles] + rows, []) }
}

const debt_titles: List<Text> = ["Owed", "For the rest from", "Due by", "Status", "Repayment"]

fn debt_cells(debt: Debt, status: Status, calendar: Calendar) -> List<Text> {
  [
    hours_text(debt.minutes),
    "{calendar.time_text(debt.rest.start)} ({debt.role.name})",
    calendar.time_text(debt.deadline),
    if status is :overdue { "OVERDUE" } else { status.name },
    repayment_text(debt, calendar),
  ]
}

fn repayment_text(debt: Debt, calendar: Calendar) -> Text {
  block = debt.repayment else return "none"
  calendar.span_text(block) + if debt.is_repaid_in_time() { "" } else { " (late)" }
}

pub fn debt_list(ledger: Ledger, includes_settled: Bool) -> Text {
  calendar = ledger.calendar()
  var rows = List<List<Text>>()
  for driver in ledger.drivers_by_name() {
    account = ledger.account(driver)
    listed = if includes_settled { copy account.debts } else { account.open_debts() }
    for debt in listed {
      rows.push([driver.name] + debt_cells(debt, account.status(debt), calendar))
    }
  }

  heading(ledger) + table_text(["Driver"] + debt_titles, rows, "No rest is owed.")
}

// Time off that the roster doesn't yet give in time.
data Need { driver: Text, deadline: Int, description: Text }

pub fn time_off(ledger: Ledger, days: u16) -> Text {
  calendar = ledger.calendar()
  now = ledger.horizon().actual_end
  until = now + Int(days) * minutes_per_day
  rules = ledger.agreement.at(now)
  var needs = List<Need>()
  for driver in ledger.drivers_by_name() {
    account = ledger.account(driver)
    for debt in account.pressing_debts(until) {
      daily = hours_text(rules.daily_rest.ordinary.minutes + debt.minutes)
      weekly = hours_text(rules.weekly_rest.ordinary.minutes + debt.minutes)
      var description =
        "{hours_text(debt.minutes)} back, in a daily rest of {daily} or a weekly one of {weekly}"
      if debt.repayment is some(block) {
        description += " (planned late, for {calendar.date(block.start)})"
      }

      needs.push(Need { driver: driver.name, deadline: debt.deadline, description })
    }

    for deadline in account.weekly_rests_due(ledger.agreement).filter(due => due <= until) {
      needs.push(Need { driver: driver.name, deadline, description: "to begin a weekly rest" })
    }
  }

  var rows = List<List<Text>>()
  for need in needs.sorted_by(need => need.deadline) {
    warning = if need.deadline <= now { " OVERDUE" } else { "" }
    rows.push([need.driver, calendar.time_text(need.deadline) + warning, need.description])
  }

  nobody = "Nobody needs more time off in the next {Int(days).with_noun("day", "days")}."
  heading(ledger) + table_text(["Driver", "By", "Needs"], rows, nobody)
}
