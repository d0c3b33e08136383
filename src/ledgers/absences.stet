// Records days away, and finds the duties that they leave open.
part of ledgers

pub fn Ledger.add_absence(edit self, name: Str, days: Span, consent: Consent) {
  claim if fails { identical(self, old self) }
  claim identical(self, Ledger { ..old self, drivers: @drivers })
  claim have_same_duties(@drivers, old @drivers)
  claim every key: Text {
    every minute: Int {
      if succeeds {
        is_away(@drivers, key, minute)
          == (is_away(old @drivers, key, minute)
            or (key == sheets.driver_key(name) and days.start <= minute < days.end))
      }
    }
  }

  claim if succeeds and consent is :no_replace {
    @loaded is some(loaded) and days.start >= loaded.horizon.actual_end
  }

  var driver = @driver(name)
  if days.minutes() == 0 { fail Problem { message: "the depot's clocks skip that day" } }
  if consent is :no_replace { refuse_backdating(days.start, @horizon().actual_end) }
  driver.away = Timeline.of(driver.away.spans + [days])
  @drivers[sheets.driver_key(name)] = driver
}

// The driver is back on the day that starts at `from`.
pub fn Ledger.end_absence(edit self, name: Str, from: Int, consent: Consent) {
  claim if fails { identical(self, old self) }
  claim identical(self, Ledger { ..old self, drivers: @drivers })
  claim have_same_duties(@drivers, old @drivers)
  claim every key: Text {
    every minute: Int {
      if succeeds {
        is_away(@drivers, key, minute) == any days in absences_of(old @drivers, key) {
          days.start <= minute < days.end
            and not (key == sheets.driver_key(name) and days.start <= from <= minute)
        }
      }
    }
  }

  claim if succeeds and consent is :no_replace {
    @loaded is some(loaded) and from >= loaded.horizon.actual_end
  }

  var driver = @driver(name)
  if not driver.away.has(from) {
    fail Problem { message: "{driver.name} isn't away on {@calendar().date(from)}" }
  }

  if consent is :no_replace { refuse_backdating(from, @horizon().actual_end) }
  driver.away.end_at(from)
  @drivers[sheets.driver_key(name)] = driver
}

// `driver` is the name of the one who's away.
pub data OpenDuty { shift: Span, driver: Text }

// Returns them by sign-on, and then by name.
pub fn Ledger.open_duties(self) -> List<OpenDuty> {
  claim every _, driver in @drivers { lists_open_duties(result, driver) }
  claim every open in result {
    any _, driver in @drivers { is_open_duty_of(open, driver) }
  }

  drivers = @drivers_by_name()
  var found = List<OpenDuty>()
  for at, driver in drivers {
    invariant every done in drivers[..at] { lists_open_duties(found, done) }

    found += driver.open_duties().map(shift => OpenDuty { shift, driver: driver.name })
  }

  found.sorted_by(open => open.shift.start)
}

spec fn lists_open_duties(listed: [OpenDuty], driver: Driver) -> Bool {
  every duty in driver.planned {
    not driver.away.has(duty.start)
      or any open in listed { open.shift == duty and open.driver == driver.name }
  }
}

spec fn is_open_duty_of(open: OpenDuty, driver: Driver) -> Bool {
  open.driver == driver.name
    and driver.planned.has(open.shift)
    and driver.away.has(open.shift.start)
}
