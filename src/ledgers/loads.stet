// Loads actual times and rosters, and refuses a file that would make up rest.
part of ledgers

// What a load did. A new or missing driver may be a slip in the file, so they're named.
pub data Receipt {
  days: Span,
  duty_count: Int = 0,
  new_drivers: List<Text> = [],
  missing_drivers: List<Text> = [],  // They were rostered on these days, but aren't in the file.
}

// On these days the duties are those listed, and on all others they're as they were.
spec fn is_replaced(before: [Span], after: [Span], start: Int, end: Int, listed: [Span]) -> Bool {
  every duty: Span {
    after.has(duty) == if start <= duty.start < end { listed.has(duty) } else { before.has(duty) }
  }
}

spec fn takes_actuals(
  before: Map<Text, Driver>,
  after: Map<Text, Driver>,
  sheet: Sheet,
  key: Str,
) -> Bool {
  (start, end) = (sheet.days.start, sheet.days.end)
  is_replaced(worked_by(before, key), worked_by(after, key), start, end, sheet.listed_for(key))
    and is_replaced(planned_for(before, key), planned_for(after, key), start, end, [])
}

spec fn empties_no_day(
  before: Map<Text, Driver>,
  after: Map<Text, Driver>,
  calendar: Calendar,
) -> Bool {
  every key: Text {
    every duty in planned_for(before, key) {
      planned_for(after, key).has(duty)
        or is_away(before, key, duty.start)
        or is_day_worked(after, duty.start, calendar)
    }
  }
}

spec fn is_day_worked(drivers: Map<Text, Driver>, minute: Int, calendar: Calendar) -> Bool {
  any key: Text {
    any duty in worked_by(drivers, key) { calendar.date(duty.start) == calendar.date(minute) }
  }
}

pub fn Ledger.load_actuals(edit self, sheet: Sheet, real_clock: Int, consent: Consent) -> Receipt {
  // The only time that becomes known is the time that the sheet covers.
  claim every minute: Int {
    if succeeds {
      @knows(minute) == ((old self).knows(minute) or sheet.days.start <= minute < sheet.days.end)
    }
  }

  claim every minute: Int {
    if succeeds {
      @has_actuals(minute)
        == ((old self).has_actuals(minute) or sheet.days.start <= minute < sheet.days.end)
    }
  }

  // None of the sheet's duties is lost, and nor is any of another day, with the debts that it made.
  claim every key: Text {
    if succeeds and sheet.keeps_to_its_days() { takes_actuals(old @drivers, @drivers, sheet, key) }
  }

  claim if (old self).holds_only_loaded_days() and sheet.keeps_to_its_days() {
    @holds_only_loaded_days()
  }

  // Unless that's asked for, a rostered duty goes only if somebody has worked on its day.
  claim if succeeds and consent is :no_replace and sheet.keeps_to_its_days() {
    empties_no_day(old @drivers, @drivers, (old self).calendar())
  }

  // Other limits would change what's owed on every day.
  claim identical(self, Ledger { ..old self, loaded: @loaded, drivers: @drivers })
  claim have_same_absences(@drivers, old @drivers)

  days = sheet.days
  calendar = @calendar()
  refuse_future(sheet, real_clock, calendar)
  was = @loaded else Loaded {
    start: days.start,
    horizon: Horizon { actual_end: days.start, roster_end: days.start },
  }

  refuse_gap(was.horizon.actual_end, days.start, calendar)
  refuse_gap(days.end, was.start, calendar)
  if consent is :no_replace {
    refuse_emptied_days(@drivers, sheet, calendar)
    @refuse_changes(sheet, days, driver => driver.worked)
  }

  var receipt = Receipt { days, new_drivers: add_drivers(edit @drivers, sheet, days) }
  spec before = @drivers
  for key, edit driver in @drivers {
    invariant have_same_absences(@drivers, before)
    invariant every other: Text {
      if _rest.has(other) or not before.has(other) {
        @drivers.get(other) == before.get(other)
      } else {
        not sheet.keeps_to_its_days() or takes_actuals(before, @drivers, sheet, other)
      }
    }

    duties = sheet.duties_of(key)
    if duties.is_empty() and driver.rostered().any(duty => starts_in(duty, days)) {
      receipt.missing_drivers.push(driver.name)
    }

    receipt.duty_count += duties.size
    replace_days(edit driver.worked, days, duties)
    replace_days(edit driver.planned, days, [])
  }

  drop_idle_drivers(edit @drivers)
  prove if consent is :no_replace and sheet.keeps_to_its_days() {
    empties_no_day(old @drivers, @drivers, calendar)
  } by {
    load_empties_no_day(old @drivers, @drivers, sheet, calendar)
  }

  @loaded = Loaded {
    start: min(was.start, days.start),
    horizon: Horizon {
      actual_end: max(was.horizon.actual_end, days.end),
      roster_end: max(was.horizon.roster_end, days.end),
    },
  }

  receipt
}

spec fn takes_roster(
  before: Map<Text, Driver>,
  after: Map<Text, Driver>,
  sheet: Sheet,
  start: Int,
  end: Int,
  key: Str,
) -> Bool {
  listed = sheet.listed_for(key).filter(duty => duty.start < sheet.days.end)
  worked_by(after, key) == worked_by(before, key)
    and is_replaced(planned_for(before, key), planned_for(after, key), start, end, listed)
}

// What becomes of the rostered days after a sheet's last. Those that are dropped are unloaded
// again.
pub type LaterDays = keep_later_days | drop_later_days

// Rows for days that already have actual times are left out.
pub fn Ledger.load_roster(
  edit self,
  sheet: Sheet,
  consent: Consent,
  later_days: LaterDays = :keep_later_days,
) -> Receipt {
  claim if fails { identical(self, old self) }
  claim every minute: Int {
    if @knows(minute) {
      (old self).knows(minute) or sheet.days.start <= minute < sheet.days.end
    }
  }

  // A day that's dropped is unknown again, so it can't pass for rest. No other load drops one.
  claim every minute: Int {
    if succeeds and minute >= sheet.days.end {
      @knows(minute) == (later_days is :keep_later_days and (old self).knows(minute))
    }
  }

  // A plan never becomes, or changes, what was worked.
  claim every minute: Int { @has_actuals(minute) == (old self).has_actuals(minute) }
  claim every key: Text {
    if succeeds {
      (old @loaded) is some(loaded)
        and takes_roster(
          old @drivers,
          @drivers,
          sheet,
          max(sheet.days.start, loaded.horizon.actual_end),
          if later_days is :drop_later_days {
            max(sheet.days.end, loaded.horizon.roster_end)
          } else {
            sheet.days.end
          },
          key,
        )
    }
  }

  claim if (old self).holds_only_loaded_days() { @holds_only_loaded_days() }
  claim identical(self, Ledger { ..old self, loaded: @loaded, drivers: @drivers })
  claim have_same_absences(@drivers, old @drivers)

  was = @horizon()
  if sheet.days.end <= was.actual_end {
    fail Problem { message: "all of this roster's days already have actual times" }
  }

  days = Span { start: max(sheet.days.start, was.actual_end), end: sheet.days.end }
  refuse_gap(was.roster_end, days.start, @calendar())
  furthest = max(was.roster_end, days.end)
  replaced = if later_days is :drop_later_days {
    Span { start: days.start, end: furthest }
  } else {
    days
  }

  if consent is :no_replace { @refuse_changes(sheet, replaced, driver => driver.planned) }

  var receipt = Receipt { days, new_drivers: add_drivers(edit @drivers, sheet, days) }
  spec before = @drivers
  for key, edit driver in @drivers {
    invariant have_same_absences(@drivers, before)
    invariant every other: Text {
      if _rest.has(other) or not before.has(other) {
        @drivers.get(other) == before.get(other)
      } else {
        takes_roster(before, @drivers, sheet, days.start, replaced.end, other)
      }
    }

    duties = sheet.duties_of(key).filter(duty => starts_in(duty, days))
    receipt.duty_count += duties.size
    replace_days(edit driver.planned, replaced, duties)
  }

  drop_idle_drivers(edit @drivers)
  if edit @loaded is some(loaded) {
    loaded.horizon.roster_end = if later_days is :drop_later_days { days.end } else { furthest }
  }

  receipt
}

fn starts_in(duty: Span, days: Span) -> Bool { days.start <= duty.start < days.end }

fn replace_days(edit duties: List<Span>, days: Span, replacements: [Span]) {
  claim every duty: Span {
    duties.has(duty)
      == (replacements.has(duty)
        or ((old duties).has(duty) and not (days.start <= duty.start < days.end)))
  }

  duties.retain(duty => not starts_in(duty, days))
  duties.extend(replacements)
}

// Returns the names that are new.
fn add_drivers(edit drivers: Map<Text, Driver>, sheet: Sheet, days: Span) -> List<Text> {
  claim have_same_duties(drivers, old drivers) and have_same_absences(drivers, old drivers)
  claim every key: Text {
    drivers.has(key)
      or every duty in sheet.listed_for(key) { not (days.start <= duty.start < days.end) }
  }

  var names = List<Text>()
  for key, listed in sheet.drivers {
    if drivers.has(key) or not listed.duties.any(duty => starts_in(duty, days)) { continue }
    drivers[key] = Driver { name: listed.name }
    names.push(listed.name)
  }

  names
}

// This is how a misspelled name goes away once its rows have been corrected.
fn drop_idle_drivers(edit drivers: Map<Text, Driver>) {
  claim have_same_duties(drivers, old drivers) and have_same_absences(drivers, old drivers)

  drivers.retain((_, driver) => {
    not (driver.worked.is_empty() and driver.planned.is_empty() and driver.away.spans.is_empty())
  })
}

// Hours that are still to come would pass for rest that has been taken.
fn refuse_future(sheet: Sheet, real_clock: Int, calendar: Calendar) {
  if sheet.days.end > real_clock {
    day = calendar.date(sheet.days.end - 1)
    fail Problem { message: "{day} isn't over yet, so load its times as roster for now" }
  }

  for _, driver in sheet.drivers {
    if driver.duties.any(duty => duty.end > real_clock) {
      fail Problem { message: "{driver.name} has a sign-off that's still in the future" }
    }
  }
}

fn refuse_gap(from: Int, until: Int, calendar: Calendar) {
  if from >= until { return }
  advice = "Load it first, or if nobody works then, include it with --from and --to"
  fail Problem { message: "{calendar.date(from)} would be skipped. {advice}" }
}

// A mistyped --to would otherwise turn rostered days into rest, which repays debts.
fn refuse_emptied_days(drivers: Map<Text, Driver>, sheet: Sheet, calendar: Calendar) {
  claim every _, driver in drivers {
    if succeeds { keeps_days_worked(sheet, driver, calendar) }
  }

  worked = sheet.sign_on_dates(calendar)
  emptied =
    drivers.filter_map((_, driver) => first_emptied_day(driver, sheet.days, worked, calendar))
  first = emptied.min() else return
  harm = "so it would become a day off for everyone"
  fail needs_replace("{first} has rostered duties, but none in this file, {harm}")
}

fn first_emptied_day(driver: Driver, days: Span, worked: Set<Date>, calendar: Calendar) -> Date? {
  claim every duty in driver.planned {
    if result is none and starts_in(duty, days) and not driver.away.has(duty.start) {
      worked.has(calendar.date(duty.start))
    }
  }

  driver.rostered()
    .filter(duty => starts_in(duty, days))
    .map(duty => calendar.date(duty.start))
    .filter(day => not worked.has(day))
    .min()
}

spec fn keeps_days_worked(sheet: Sheet, driver: Driver, calendar: Calendar) -> Bool {
  every duty in driver.planned {
    if starts_in(duty, sheet.days) and not driver.away.has(duty.start) {
      sheet.has_duty_on(calendar.date(duty.start), calendar)
    }
  }
}

// A file that has only some of a day's duties would otherwise turn the others into rest.
fn Ledger.refuse_changes(self, sheet: Sheet, days: Span, loaded: fn(Driver) -> List<Span>) {
  for key, driver in @drivers {
    listed = Set.of(sheet.duties_of(key))
    for duty in loaded(driver) {
      if starts_in(duty, days) and not listed.has(duty) {
        lost = "{driver.name}'s duty of {@calendar().span_text(duty)}"
        fail needs_replace("this would remove or change {lost}")
      }
    }
  }
}
