// All that's kept between runs: the limits, the duties, the absences, and which days have been
// loaded. The changes to duties and absences are in the parts in ledgers/.
import bytes { Bytes }
import time { Date }
import ./accounts { Account, Horizon }
import ./calendars { Calendar }
import ./cover { Schedule, Verdict }
import ./limits { Agreement, Limits }
import ./problems { Problem }
import ./sheets { Sheet }
import ./spans { Span, Timeline }

part ledgers/absences, ledgers/assigning, ledgers/forgetting, ledgers/loads, ledgers/terms
part proofs/ledgers

pub data Driver {
  name: Text,
  worked: List<Span> = [],
  planned: List<Span> = [],
  away: Timeline = Timeline.of([]),  // Each absence is whole days.
}

// A planned duty is open while it signs on during an absence. It stays in `planned`, so that loads
// treat it like any other, and so that it's the driver's again when she's back.
pub fn Driver.open_duties(self) -> List<Span> { @planned.filter(duty => @away.has(duty.start)) }

pub fn Driver.rostered(self) -> List<Span> { @planned.filter(duty => not @away.has(duty.start)) }

// These are the duties that count. Worked ones always do, even on a day away.
pub fn Driver.duties(self) -> List<Span> { @worked + @rostered() }

// The loaded days run from `start` to the horizon without a gap, since a gap would pass for rest.
pub data Loaded { start: Int, horizon: Horizon }

pub data Ledger {
  zone_name: Text,
  agreement: Agreement,
  loaded: Loaded? = none,
  drivers: Map<Text, Driver> = Map(),  // By `sheets.driver_key`.
}

pub Ledger is Bytes { is_saved = true }

pub fn Ledger.calendar(self) -> Calendar { Calendar(@zone_name) }

pub fn Ledger.horizon(self) -> Horizon {
  loaded = @loaded else fail Problem { message: "load at least one day of actual times first" }
  loaded.horizon
}

pub fn Ledger.account(self, driver: Driver) -> Account {
  claim if succeeds {
    @loaded is some(loaded)
      and result == Account.of(counted_duties(driver), driver.away, @agreement, loaded.horizon)
  }

  Account.of(driver.duties(), driver.away, @agreement, @horizon())
}

pub fn Ledger.driver(self, name: Str) -> Driver {
  @drivers.get(sheets.driver_key(name))
    else fail Problem { message: "there's no driver named {name}" }
}

// A saved ledger's keys may date from when more spellings of a name were told apart.
pub fn Ledger.refresh_keys(edit self) {
  for _, driver in replace(edit @drivers, Map()) {
    edit same = @drivers.get_or_insert(sheets.driver_key(driver.name), Driver { name: driver.name })
    same.worked.extend(driver.worked)
    same.planned.extend(driver.planned)
    same.away = Timeline.of(same.away.spans + driver.away.spans)
  }
}

pub fn Ledger.drivers_by_name(self) -> List<Driver> {
  claim is_permutation(result, @drivers.values())

  @drivers.values().sorted_by(driver => sheets.driver_key(driver.name))
}

// Whether the scheduler gave --replace, which allows a change that could be a costly slip.
pub type Consent = no_replace | may_replace

fn needs_replace(harm: Str) -> Problem {
  Problem { message: "{harm}. If that's right, add --replace" }
}

fn refuse_backdating(from: Int, actual_end: Int) {
  if from >= actual_end { return }
  fail needs_replace("this may change what's owed for days already worked")
}

// Returns the minute from which the limits apply, or none if they replace the original ones.
pub fn Ledger.revise_limits(edit self, revised: Limits, asked: Int?, consent: Consent) -> Int? {
  // Unless that's asked for, days that have been worked keep the limits that they had.
  claim if consent is :no_replace and (old @loaded) is some(loaded) {
    every minute in Int.min_value()..loaded.horizon.actual_end {
      @agreement.at(minute) == (old @agreement).at(minute)
    }
  }

  claim identical(self, Ledger { ..old self, agreement: @agreement })

  actual_end = @loaded?.horizon.actual_end
  from = (asked else actual_end) else {
    @agreement = Agreement { original: revised }
    return none
  }

  if actual_end is some(end) and consent is :no_replace { refuse_backdating(from, end) }
  @agreement.revise(from, revised)
  from
}
