// Judges a shift for a driver, and adds it to that driver's roster.
part of ledgers

// A shift beyond the roster can't be judged, since the duties around it aren't known.
pub fn Ledger.check_open_shift(self, shift: Span) {
  horizon = @horizon()
  day = @calendar().date(shift.start)
  if shift.start < horizon.actual_end { fail Problem { message: "{day} already has actual times" } }
  if shift.start >= horizon.roster_end {
    fail Problem { message: "load the roster for {day} first" }
  }
}

// The roster goes on for at least an ordinary daily rest after the shift.
pub fn Ledger.shows_rest_after(self, shift: Span) -> Bool {
  shift.end + @agreement.at(shift.end).daily_rest.ordinary.minutes <= @horizon().roster_end
}

fn Ledger.schedule(self, driver: Driver) -> Schedule {
  claim if succeeds {
    @loaded is some(loaded)
      and result.duties == counted_duties(driver)
      and result.away == driver.away
      and result.agreement == @agreement
      and result.horizon == loaded.horizon
  }

  Schedule {
    duties: driver.duties(),
    away: driver.away,
    agreement: @agreement,
    horizon: @horizon(),
  }
}

pub fn Ledger.assess(self, driver: Driver, shift: Span) -> Verdict {
  claim if succeeds { result == cover.assess(@schedule(driver), shift) }

  cover.assess(@schedule(driver), shift)
}

pub fn Ledger.assess_each(self, driver: Driver, shifts: [Span]) -> List<Verdict> {
  proved require shifts.all_distinct(shift => shift)
  claim if succeeds {
    result.size == shifts.size and every at, shift in shifts {
      @assess(driver, shift) returns verdict and result[at] == verdict
    }
  }

  cover.assess_each(@schedule(driver), shifts)
}

// `taken_from` names the absent driver whose open duty it was.
pub data Assignment { verdict: Verdict, taken_from: Text? = none }

// Adds the shift to the driver's roster, unless the verdict refuses it.
pub fn Ledger.assign(edit self, name: Str, shift: Span) -> Assignment {
  claim if fails or result.verdict is :refused(_) { identical(self, old self) }

  // The verdict is on all of the driver's duties, and the shift joins that driver's roster alone.
  claim if succeeds {
    (old @loaded) is some(loaded)
      and (old @drivers).get(sheets.driver_key(name)) is some(before)
      and loaded.horizon.actual_end <= shift.start < loaded.horizon.roster_end
      and result.verdict == cover.assess((old self).schedule(before), shift)
      and (result.verdict is :refused(_)
        or (@drivers.get(sheets.driver_key(name)) is some(after)
          and after.name == before.name
          and after.worked == before.worked
          and after.planned == before.planned + [shift]))
  }

  // The only other change is that the first driver who has it as an open duty loses it.
  claim every key: Text {
    if succeeds and result.verdict is :suggested(_) and key != sheets.driver_key(name) {
      hands_over(old @drivers, @drivers, key, shift)
    }
  }

  claim identical(self, Ledger { ..old self, drivers: @drivers })
  claim if (old self).holds_only_loaded_days() { @holds_only_loaded_days() }
  claim have_same_absences(@drivers, old @drivers)

  // Nobody is given a minute of work on a day away.
  claim every minute in shift.start..shift.end {
    if is_away(old @drivers, sheets.driver_key(name), minute) { identical(self, old self) }
  }

  @check_open_shift(shift)
  var driver = @driver(name)
  verdict = @assess(driver, shift)
  if verdict is :refused(_) { return Assignment { verdict } }
  taken_from = take_open_duty(edit @drivers, shift)
  driver.planned.push(shift)
  @drivers[sheets.driver_key(name)] = driver
  Assignment { verdict, taken_from }
}

// Takes the shift off the first driver by name who has it as an open duty, and returns that name.
fn take_open_duty(edit drivers: Map<Text, Driver>, shift: Span) -> Text? {
  claim every key: Text { hands_over(old drivers, drivers, key, shift) }

  key = try drivers.keys().filter(key => drivers[key].open_duties().has(shift)).min()
  edit driver = drivers[key]
  _ = driver.planned.remove(driver.planned.find(shift) else panic("an open duty is a planned one"))
  driver.name
}

spec fn has_open_duty(drivers: Map<Text, Driver>, key: Str, duty: Span) -> Bool {
  drivers.get(key) is some(driver) and driver.planned.has(duty) and driver.away.has(duty.start)
}

spec fn is_first_with_open_duty(drivers: Map<Text, Driver>, key: Str, duty: Span) -> Bool {
  has_open_duty(drivers, key, duty)
    and every other: Text { key <= other or not has_open_duty(drivers, other, duty) }
}

// If it's this driver's to give up, she loses this one planned duty. Nothing else changes.
spec fn hands_over(
  before: Map<Text, Driver>,
  after: Map<Text, Driver>,
  key: Str,
  duty: Span,
) -> Bool {
  if not is_first_with_open_duty(before, key, duty) { return after.get(key) == before.get(key) }
  before.get(key) is some(had)
    and after.get(key) is some(left)
    and Driver { ..left, planned: had.planned } == had
    and had.planned.find(duty) is some(at)
    and left.planned == had.planned[..at] + had.planned[at + 1..]
}
