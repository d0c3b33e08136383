// Removes a driver who has left.
part of ledgers

// Removes the driver, and returns the record that he had.
pub fn Ledger.forget(edit self, name: Str) -> Driver {
  claim if fails { identical(self, old self) }
  claim if succeeds {
    (old @drivers).get(sheets.driver_key(name)) == result
      and not @drivers.has(sheets.driver_key(name))
  }

  // Everyone else's debts and hours are worked out from just these, which stay as they were.
  claim identical(self, Ledger { ..old self, drivers: @drivers })
  claim every key: Text {
    key == sheets.driver_key(name) or @drivers.get(key) == (old @drivers).get(key)
  }

  // No duty goes from the roster, and no overdue debt from the reports.
  claim every key: Text { planned_for(@drivers, key) == planned_for(old @drivers, key) }
  claim if succeeds { not (old self).account(result).is_in_arrears() }

  // Nothing else keeps a driver in the ledger.
  claim if (old @drivers).get(sheets.driver_key(name)) is some(was) and was.planned.is_empty() {
    if (old self).account(was) returns account and not account.is_in_arrears() { succeeds }
  }

  claim if (old self).holds_only_loaded_days() { @holds_only_loaded_days() }

  driver = @driver(name)
  if driver.planned.min_by(duty => duty.start) is some(first) {
    duty = @calendar().span_text(first)
    fail Problem { message: "{driver.name} still has a duty on the roster: {duty}" }
  }

  // An overdue debt has to stay visible until it's settled, and would go with his duties.
  if @account(driver).arrears().min_by(debt => debt.deadline) is some(debt) {
    owed = debt.due_text(@calendar())
    advice = "Only time off that isn't recorded as away can settle it"
    fail Problem {
      message: "{driver.name} has an overdue debt of {owed} that isn't settled. {advice}",
    }
  }

  forgotten = sheets.driver_key(name)
  @drivers.retain((key, _) => key != forgotten)
  driver
}
