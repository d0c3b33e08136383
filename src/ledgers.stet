// All that's kept between runs: the limits, the duties, the absences, and which days have been
// loaded.
import bytes { Bytes }
import time { Date }
import ./accounts { Account, Horizon }
import ./calendars { Calendar }
import ./cover { Verdict }
import ./limits { Agreement, Limits }
import ./problems { Problem }
import ./sheets { Sheet }
import ./spans { Span, Timeline }

part ledgers/loads, ledgers/terms, proofs/ledgers

pub data Driver {
  name: Text,
  worked: List<Span> = [],
  planned: List<Span> = [],
  away: Timeline = Timeline.of([]),  // Each absence is whole days.
}

// A planned duty is open while it signs on during an absence. It stays in `planned`, so that loads
// treat it like any other, and so that it's the driver's again when she's back.
pub fn Driver.open_duties(self) -> List<Span> { @planned.filter(duty => @away.has(duty.start)) }

pub fn Driver.rostered(self) -> List<Span> { @planned.filter(duty => not @away.has(duty.start)) }

// These are the duties that count. Worked ones always do, even on a day away.
pub fn Driver.duties(self) -> List<Span> { @worked + @rostered() }

// The loaded days run from `start` to the horizon without a gap, since a gap would pass for rest.
pub data Loaded { start: Int, horizon: Horizon }

pub data Ledger {
  zone_name: Text,
  agreement: Agreement,
  loaded: Loaded? = none,
  drivers: Map<Text, Driver> = Map(),  // By `sheets.driver_key`.
}

pub Ledger is Bytes { is_saved = true }

// Whether the scheduler gave --replace, which allows a change that could be a costly slip.
pub type Consent = no_replace | may_replace

fn needs_replace(harm: Str) -> Problem {
  Problem { message: "{harm}. If that's right, add --replace" }
}

pub fn Ledger.calendar(self) -> Calendar { Calendar(@zone_name) }

pub fn Ledger.horizon(self) -> Horizon {
  loaded = @loaded else fail Problem { message: "load at least one day of actual times first" }
  loaded.horizon
}

pub fn Ledger.account(self, driver: Driver) -> Account {
  claim if succeeds {
    @loaded is some(loaded)
      and result == Account.of(counted_duties(driver), driver.away, @agreement, loaded.horizon)
  }

  Account.of(driver.duties(), driver.away, @agreement, @horizon())
}

pub fn Ledger.driver(self, name: Str) -> Driver {
  @drivers.get(sheets.driver_key(name))
    else fail Problem { message: "there's no driver named {name}" }
}

// A saved ledger's keys may date from when more spellings of a name were told apart.
pub fn Ledger.refresh_keys(edit self) {
  for _, driver in replace(edit @drivers, Map()) {
    edit same = @drivers.get_or_insert(sheets.driver_key(driver.name), Driver { name: driver.name })
    same.worked.extend(driver.worked)
    same.planned.extend(driver.planned)
    same.away = Timeline.of(same.away.spans + driver.away.spans)
  }
}

pub fn Ledger.drivers_by_name(self) -> List<Driver> {
  claim is_permutation(result, @drivers.values())

  @drivers.values().sorted_by(driver => sheets.driver_key(driver.name))
}

// `driver` is the name of the one who's away.
pub data OpenDuty { shift: Span, driver: Text }

// Returns them by sign-on, and then by name.
pub fn Ledger.open_duties(self) -> List<OpenDuty> {
  claim every _, driver in @drivers { lists_open_duties(result, driver) }
  claim every open in result {
    any _, driver in @drivers { is_open_duty_of(open, driver) }
  }

  drivers = @drivers_by_name()
  var found = List<OpenDuty>()
  for at, driver in drivers {
    invariant every done in drivers[..at] { lists_open_duties(found, done) }

    found += driver.open_duties().map(shift => OpenDuty { shift, driver: driver.name })
  }

  found.sorted_by(open => open.shift.start)
}

spec fn lists_open_duties(listed: [OpenDuty], driver: Driver) -> Bool {
  every duty in driver.planned {
    not driver.away.has(duty.start)
      or any open in listed { open.shift == duty and open.driver == driver.name }
  }
}

spec fn is_open_duty_of(open: OpenDuty, driver: Driver) -> Bool {
  open.driver == driver.name
    and driver.planned.has(open.shift)
    and driver.away.has(open.shift.start)
}

// Returns the minute from which the limits apply, or none if they replace the original ones.
pub fn Ledger.revise_limits(edit self, revised: Limits, asked: Int?, consent: Consent) -> Int? {
  // Unless that's asked for, days that have been worked keep the limits that they had.
  claim if consent is :no_replace and (old @loaded) is some(loaded) {
    every minute in Int.min_value()..loaded.horizon.actual_end {
      @agreement.at(minute) == (old @agreement).at(minute)
    }
  }

  claim identical(self, Ledger { ..old self, agreement: @agreement })

  actual_end = @loaded?.horizon.actual_end
  from = (asked else actual_end) else {
    @agreement = Agreement { original: revised }
    return none
  }

  if actual_end is some(end) and consent is :no_replace { refuse_backdating(from, end) }
  @agreement.revise(from, revised)
  from
}

pub fn Ledger.add_absence(edit self, name: Str, days: Span, consent: Consent) {
  claim if fails { identical(self, old self) }
  claim identical(self, Ledger { ..old self, drivers: @drivers })
  claim have_same_duties(@drivers, old @drivers)
  claim every key: Text {
    every minute: Int {
      if succeeds {
        is_away(@drivers, key, minute)
          == (is_away(old @drivers, key, minute)
            or (key == sheets.driver_key(name) and days.start <= minute < days.end))
      }
    }
  }

  claim if succeeds and consent is :no_replace {
    @loaded is some(loaded) and days.start >= loaded.horizon.actual_end
  }

  var driver = @driver(name)
  if days.minutes() == 0 { fail Problem { message: "the depot's clocks skip that day" } }
  if consent is :no_replace { refuse_backdating(days.start, @horizon().actual_end) }
  driver.away = Timeline.of(driver.away.spans + [days])
  @drivers[sheets.driver_key(name)] = driver
}

// The driver is back on the day that starts at `from`.
pub fn Ledger.end_absence(edit self, name: Str, from: Int, consent: Consent) {
  claim if fails { identical(self, old self) }
  claim identical(self, Ledger { ..old self, drivers: @drivers })
  claim have_same_duties(@drivers, old @drivers)
  claim every key: Text {
    every minute: Int {
      if succeeds {
        is_away(@drivers, key, minute) == any days in absences_of(old @drivers, key) {
          days.start <= minute < days.end
            and not (key == sheets.driver_key(name) and days.start <= from <= minute)
        }
      }
    }
  }

  claim if succeeds and consent is :no_replace {
    @loaded is some(loaded) and from >= loaded.horizon.actual_end
  }

  var driver = @driver(name)
  if not driver.away.has(from) {
    fail Problem { message: "{driver.name} isn't away on {@calendar().date(from)}" }
  }

  if consent is :no_replace { refuse_backdating(from, @horizon().actual_end) }
  driver.away.end_at(from)
  @drivers[sheets.driver_key(name)] = driver
}

fn refuse_backdating(from: Int, actual_end: Int) {
  if from >= actual_end { return }
  fail needs_replace("this may change what's owed for days already worked")
}

// Removes the driver, and returns the record that he had.
pub fn Ledger.forget(edit self, name: Str) -> Driver {
  claim if fails { identical(self, old self) }
  claim if succeeds {
    (old @drivers).get(sheets.driver_key(name)) == result
      and not @drivers.has(sheets.driver_key(name))
  }

  // Everyone else's debts and hours are worked out from just these, which stay as they were.
  claim identical(self, Ledger { ..old self, drivers: @drivers })
  claim every key: Text {
    key == sheets.driver_key(name) or @drivers.get(key) == (old @drivers).get(key)
  }

  // No duty goes from the roster, and no overdue debt from the reports.
  claim every key: Text { planned_for(@drivers, key) == planned_for(old @drivers, key) }
  claim if succeeds { not (old self).account(result).is_in_arrears() }

  // Nothing else keeps a driver in the ledger.
  claim if (old @drivers).get(sheets.driver_key(name)) is some(was) and was.planned.is_empty() {
    if (old self).account(was) returns account and not account.is_in_arrears() { succeeds }
  }

  claim if (old self).holds_only_loaded_days() { @holds_only_loaded_days() }

  driver = @driver(name)
  if driver.planned.min_by(duty => duty.start) is some(first) {
    duty = @calendar().span_text(first)
    fail Problem { message: "{driver.name} still has a duty on the roster: {duty}" }
  }

  // An overdue debt has to stay visible until it's settled, and would go with his duties.
  if @account(driver).arrears().min_by(debt => debt.deadline) is some(debt) {
    owed = debt.due_text(@calendar())
    advice = "Only time off that isn't recorded as away can settle it"
    fail Problem {
      message: "{driver.name} has an overdue debt of {owed} that isn't settled. {advice}",
    }
  }

  forgotten = sheets.driver_key(name)
  @drivers.retain((key, _) => key != forgotten)
  driver
}

// A shift beyond the roster can't be judged, since the duties around it aren't known.
pub fn Ledger.check_open_shift(self, shift: Span) {
  horizon = @horizon()
  day = @calendar().date(shift.start)
  if shift.start < horizon.actual_end { fail Problem { message: "{day} already has actual times" } }
  if shift.start >= horizon.roster_end {
    fail Problem { message: "load the roster for {day} first" }
  }
}

pub fn Ledger.assess(self, driver: Driver, shift: Span) -> Verdict {
  claim if succeeds {
    @loaded is some(loaded)
      and result
        == cover.assess(counted_duties(driver), shift, driver.away, @agreement, loaded.horizon)
  }

  cover.assess(driver.duties(), shift, driver.away, @agreement, @horizon())
}

pub fn Ledger.assess_each(self, driver: Driver, shifts: [Span]) -> List<Verdict> {
  proved require shifts.all_distinct(shift => shift)
  claim if succeeds {
    result.size == shifts.size and every at, shift in shifts {
      @assess(driver, shift) returns verdict and result[at] == verdict
    }
  }

  cover.assess_each(driver.duties(), shifts, driver.away, @agreement, @horizon())
}

// `taken_from` names the absent driver whose open duty it was.
pub data Assignment { verdict: Verdict, taken_from: Text? = none }

// Adds the shift to the driver's roster, unless the verdict refuses it.
pub fn Ledger.assign(edit self, name: Str, shift: Span) -> Assignment {
  claim if fails or result.verdict is :refused(_) { identical(self, old self) }

  // The verdict is on all of the driver's duties, and the shift joins that driver's roster alone.
  claim if succeeds {
    (old @loaded) is some(loaded)
      and (old @drivers).get(sheets.driver_key(name)) is some(before)
      and loaded.horizon.actual_end <= shift.start < loaded.horizon.roster_end
      and result.verdict
        == cover.assess(counted_duties(before), shift, before.away, old @agreement, loaded.horizon)
      and (result.verdict is :refused(_)
        or (@drivers.get(sheets.driver_key(name)) is some(after)
          and after.name == before.name
          and after.worked == before.worked
          and after.planned == before.planned + [shift]))
  }

  // The only other change is that the first driver who has it as an open duty loses it.
  claim every key: Text {
    if succeeds and result.verdict is :suggested(_) and key != sheets.driver_key(name) {
      hands_over(old @drivers, @drivers, key, shift)
    }
  }

  claim identical(self, Ledger { ..old self, drivers: @drivers })
  claim if (old self).holds_only_loaded_days() { @holds_only_loaded_days() }
  claim have_same_absences(@drivers, old @drivers)

  // Nobody is given a minute of work on a day away.
  claim every minute in shift.start..shift.end {
    if is_away(old @drivers, sheets.driver_key(name), minute) { identical(self, old self) }
  }

  @check_open_shift(shift)
  var driver = @driver(name)
  verdict = @assess(driver, shift)
  if verdict is :refused(_) { return Assignment { verdict } }
  taken_from = take_open_duty(edit @drivers, shift)
  driver.planned.push(shift)
  @drivers[sheets.driver_key(name)] = driver
  Assignment { verdict, taken_from }
}

// Takes the shift off the first driver by name who has it as an open duty, and returns that name.
fn take_open_duty(edit drivers: Map<Text, Driver>, shift: Span) -> Text? {
  claim every key: Text { hands_over(old drivers, drivers, key, shift) }

  key = try drivers.keys().filter(key => drivers[key].open_duties().has(shift)).min()
  edit driver = drivers[key]
  _ = driver.planned.remove(driver.planned.find(shift) else panic("an open duty is a planned one"))
  driver.name
}

spec fn has_open_duty(drivers: Map<Text, Driver>, key: Str, duty: Span) -> Bool {
  drivers.get(key) is some(driver) and driver.planned.has(duty) and driver.away.has(duty.start)
}

spec fn is_first_with_open_duty(drivers: Map<Text, Driver>, key: Str, duty: Span) -> Bool {
  has_open_duty(drivers, key, duty)
    and every other: Text { key <= other or not has_open_duty(drivers, other, duty) }
}

// If it's this driver's to give up, she loses this one planned duty. Nothing else changes.
spec fn hands_over(
  before: Map<Text, Driver>,
  after: Map<Text, Driver>,
  key: Str,
  duty: Span,
) -> Bool {
  if not is_first_with_open_duty(before, key, duty) { return after.get(key) == before.get(key) }
  before.get(key) is some(had)
    and after.get(key) is some(left)
    and Driver { ..left, planned: had.planned } == had
    and had.planned.find(duty) is some(at)
    and left.planned == had.planned[..at] + had.planned[at + 1..]
}
