// The terms that the claims of several of the ledger's parts use. They restate the code on purpose,
// so that a slip there can't change the claims too.
part of ledgers

spec fn counted_duties(driver: Driver) -> [Span] {
  driver.worked + driver.planned.filter(duty => not driver.away.has(duty.start))
}

spec fn Ledger.knows(self, minute: Int) -> Bool {
  @loaded is some(loaded) and loaded.start <= minute < loaded.horizon.roster_end
}

spec fn Ledger.has_actuals(self, minute: Int) -> Bool {
  @loaded is some(loaded) and loaded.start <= minute < loaded.horizon.actual_end
}

// A duty on any other day would turn the unknown time beside it into a rest.
spec fn Ledger.holds_only_loaded_days(self) -> Bool {
  (@loaded is not some(loaded) or loaded.start <= loaded.horizon.actual_end) and every key: Text {
    (every duty in worked_by(@drivers, key) { @has_actuals(duty.start) })
      and every duty in planned_for(@drivers, key) {
        @knows(duty.start) and not @has_actuals(duty.start)
      }
  }
}

spec fn worked_by(drivers: Map<Text, Driver>, key: Str) -> [Span] {
  if drivers.get(key) is some(driver) { driver.worked } else { [] }
}

spec fn planned_for(drivers: Map<Text, Driver>, key: Str) -> [Span] {
  if drivers.get(key) is some(driver) { driver.planned } else { [] }
}

spec fn absences_of(drivers: Map<Text, Driver>, key: Str) -> [Span] {
  if drivers.get(key) is some(driver) { driver.away.spans } else { [] }
}

spec fn is_away(drivers: Map<Text, Driver>, key: Str, minute: Int) -> Bool {
  any days in absences_of(drivers, key) { days.start <= minute < days.end }
}

spec fn have_same_absences(a: Map<Text, Driver>, b: Map<Text, Driver>) -> Bool {
  every key: Text { absences_of(a, key) == absences_of(b, key) }
}

spec fn have_same_duties(a: Map<Text, Driver>, b: Map<Text, Driver>) -> Bool {
  every key: Text {
    worked_by(a, key) == worked_by(b, key) and planned_for(a, key) == planned_for(b, key)
  }
}
