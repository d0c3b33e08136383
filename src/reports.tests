// Checks what's printed against the accounts, which model.tests compares with the model.
import random
import ./accounts { Horizon }
import ./ledgers { Loaded }
import ./rosters { random_agreement, random_duties }
import ./samples { at, shift, shifts, usual_agreement }

fn ledger_of(agreement: Agreement, horizon: Horizon, duties: [(Text, List<Span>)]) -> Ledger {
  var ledger = Ledger { zone_name: "UTC", agreement, loaded: Loaded { start: 0, horizon } }
  for (name, own) in duties {
    ledger.drivers[name.lower_ascii()] = Driver {
      name,
      worked: own.filter(duty => duty.start < horizon.actual_end),
      planned: own.filter(duty => duty.start >= horizon.actual_end),
    }
  }

  ledger
}

fn random_ledger(edit rng: random.Rng) -> Ledger {
  agreement = random_agreement(edit rng)
  actual_end = rng.between(1, 8000)
  horizon = Horizon { actual_end, roster_end: actual_end + rng.between(1, 3000) }
  var duties = List<(Text, List<Span>)>()
  for name in ["Cy", "Ann", "Dee", "Bo"] {
    duties.push((name, random_duties(edit rng, agreement, rng.below(300), horizon.roster_end)))
  }

  ledger_of(agreement, horizon, duties)
}

// Returns the cells of each row of the table whose first title is given, or none if it isn't there.
fn rows_under(report: Str, title: Str) -> List<List<Text>> {
  var rows = List<List<Text>>()
  lines = report.lines()
  first = lines.find_where(line => line.starts_with(title)) else return rows
  for line in lines[first + 1..] {
    if line.is_empty() { break }
    rows.push(line.split_text("  ").filter_map(cell => {
      if cell.is_blank() { none } else { "{cell.trim()}" }
    }))
  }

  rows
}

test "debts and due print an overdue debt, however old it is" {
  days = each(9, 61, 400, 4000)
  duties = shifts(List.filled_by(days - 1, day => day + 1), 7, 20) + [shift(0, 14, 22)]
  horizon = Horizon { actual_end: at(days, 0), roster_end: at(days + 7, 0) }
  ledger = ledger_of(usual_agreement(), horizon, [("Ann", duties)])
  expect rows_under(debt_list(ledger, each(false, true)), "Driver").map(row => row[..5].join("|"))
    == ["Ann|2:00|1970-01-01 22:00 (daily)|1970-01-09 07:00|OVERDUE"]
  expect rows_under(time_off(ledger, 0), "Driver").map(row => row[..2].join("|"))
    == ["Ann|1970-01-09 07:00 OVERDUE"]
}

test "debts prints each debt once, and due each that's overdue or unplanned and near" {
  var rng = random.new(1), seen = Set<Status>()
  for _ in 0..300 {
    ledger = random_ledger(edit rng)
    (calendar, now) = (ledger.calendar(), ledger.horizon().actual_end)
    var all = List<Text>(), pressing = List<Text>()
    for name in ["Ann", "Bo", "Cy", "Dee"] {
      account = ledger.account(ledger.driver(name))
      for debt in account.debts {
        (owed, due) = (hours_text(debt.minutes), calendar.time_text(debt.deadline))
        status = account.status(debt)
        seen.add(status)
        all.push("{name} {owed} {due} {status.name.replace("overdue", "OVERDUE")}")
        if status is :overdue { pressing.push("{name} {due} OVERDUE {owed}") }
        if status is :unplanned and debt.deadline <= now + 24 * 60 {
          pressing.push("{name} {due} {owed}")
        }
      }
    }

    for includes_settled in [false, true] {
      rows = rows_under(debt_list(ledger, includes_settled), "Driver")
      expect rows.map(row => "{row[0]} {row[1]} {row[3]} {row[4]}")
        == all.filter(line => includes_settled or not line.ends_with("settled"))
    }

    rows = rows_under(time_off(ledger, 1), "Driver")
    expect rows.map(row => row[1]).is_sorted()
    expect rows
        .filter(row => row[2].contains(" back"))
        .map(row => "{row[0]} {row[1]} {row[2].cut(' ').0}")
        .sorted()
      == pressing.sorted()
  }

  expect seen.size == Status.all.size
}
