// Reads the command line and the files that it names, and prints the outcome.
import cli
import io
import system
import time { Date }
import ./calendars { Calendar, ClockTime }
import ./ledgers { Consent, LaterDays, Ledger }
import ./limits { Agreement, Limits }
import ./problems { Problem }
import ./reports
import ./sheets { DateRange, Sheet }
import ./storage

// Keeps track of the rest that bus drivers are owed.
data Options {
  ledger: cli.File?,  // where the records are kept, if not in rest-owed.ledger
  command: Command,
}

type Command =
  | init(limits_file: cli.File, Init)  // start a ledger with the limits in a JSON file
  | limits(limits_file: cli.File?, Revise)  // print the limits, or put new ones in force
  | actuals(file: cli.File, Load)  // load actual sign-on and sign-off times from a CSV file
  | roster(file: cli.File, RosterLoad)  // load the coming roster from a CSV file
  | debts(Debts)  // list the rest that's owed
  | due(Due)  // list who needs time off soon
  | hours  // list each driver's rolling hours
  | breaches  // list where worked or rostered duties break a limit
  | driver(name: Text)  // show one driver's rests and debts
  | open  // list the duties of drivers who are away, and who can take them
  // list who can take an open shift
  | cover(date: Date, sign_on: ClockTime, sign_off: ClockTime)
  // add an open shift to a driver's roster, if they can take it
  | assign(driver: Text, date: Date, sign_on: ClockTime, sign_off: ClockTime)
  | away(driver: Text, first: Date, last: Date, Backdate)  // record whole days away
  | back(driver: Text, date: Date, Backdate)  // remove a day away, and the rest of its absence
  | absences(Absences)  // list who is away
  | forget(driver: Text)  // remove a driver who has left, with all duties and absences

data Init {
  zone: Text,  // the depot's time zone, such as Europe/London
}

data Revise {
  from: Date?,    // when they take effect, if not on the first day with no actual times
  replace: Bool,  // let them apply to days already worked, which may change what's owed
}

data Load {
  from: Date?,    // the first day that the file covers, if it has days with no duties
  to: Date?,      // the last day that it covers
  replace: Bool,  // let it remove or change worked duties, or leave a rostered day with none
}

data RosterLoad {
  from: Date?,    // the first day that the file covers, if it has days with no duties
  to: Date?,      // the last day that it covers
  replace: Bool,  // let it remove or change duties that were loaded for those days
  last: Bool,     // make the file's last day the roster's last, and drop any later ones
}

data Debts {
  all: Bool,  // include settled debts
}

data Due {
  days: u16 = 7,  // how far to look beyond the last day with actual times
}

data Backdate {
  replace: Bool,  // let it change days that have actual times, which may change what's owed
}

data Absences {
  all: Bool,  // include those that have ended
}

Options is cli.Cli { command as "COMMAND" }
Init is cli.Cli { zone as "--zone NAME" }
Revise is cli.Cli { from as "--from DATE" }
Load is cli.Cli { from as "--from DATE", to as "--to DATE" }
RosterLoad is cli.Cli { from as "--from DATE", to as "--to DATE" }
Debts is cli.Cli
Due is cli.Cli
Backdate is cli.Cli
Absences is cli.Cli

fn stated_days(from: Date?, to: Date?) -> DateRange? {
  match (from, to) {
    (none, none) => none
    (some(first), some(last)) if first <= last => DateRange { first, last }
    else => fail Problem { message: "give both --from and --to, with the earlier day as --from" }
  }
}

fn consent(has_replace_flag: Bool) -> Consent {
  if has_replace_flag { :may_replace } else { :no_replace }
}

fn read_limits(file: cli.File) -> Limits {
  text = io.read_text(file.path())
  Limits.parse(text) catch e { fail Problem { message: "{file.text()}: {e}" } }
}

fn parse_sheet(file: cli.File, text: Str, stated: DateRange?, calendar: Calendar) -> Sheet {
  Sheet.parse(text, calendar, stated) catch e { fail Problem { message: "{file.text()}: {e}" } }
}

fn start_ledger(path: Path, file: cli.File, zone_name: Str) -> Text {
  _ = Calendar(zone_name)
  storage.create(path, Ledger { zone_name, agreement: Agreement { original: read_limits(file) } })
  "Started {path}.\n"
}

fn revise_limits(path: Path, file: cli.File, revise: Revise) -> Text {
  revised = read_limits(file)
  storage.change(path, (edit ledger) => {
    calendar = ledger.calendar()
    asked = revise.from.map(date => calendar.start_of(date))
    from = ledger.revise_limits(revised, asked, consent(revise.replace))
      else return "Replaced the limits.\n"
    "The new limits apply from {calendar.date(from)} on.\n"
  })
}

fn load_actuals(path: Path, file: cli.File, load: Load) -> Text {
  text = io.read_text(file.path())
  real_clock = calendars.minute_of(Clock.now())
  storage.change(path, (edit ledger) => {
    calendar = ledger.calendar()
    sheet = parse_sheet(file, text, stated_days(load.from, load.to), calendar)
    receipt = ledger.load_actuals(sheet, real_clock, consent(load.replace))
    reports.receipt("actual times", receipt, calendar)
  })
}

fn load_roster(path: Path, file: cli.File, load: RosterLoad) -> Text {
  text = io.read_text(file.path())
  storage.change(path, (edit ledger) => {
    calendar = ledger.calendar()
    sheet = parse_sheet(file, text, stated_days(load.from, load.to), calendar)
    later_days: LaterDays = if load.last { :drop_later_days } else { :keep_later_days }
    receipt = ledger.load_roster(sheet, consent(load.replace), later_days)
    reports.receipt("the roster", receipt, calendar) + reports.open_count(ledger)
  })
}

// The check and the change share one turn at the ledger, so that two schedulers can't each give a
// driver a shift that's safe only without the other.
fn assign(path: Path, driver: Str, date: Date, sign_on: ClockTime, sign_off: ClockTime) -> Text {
  storage.change(path, (edit ledger) => {
    calendar = ledger.calendar()
    shift = calendar.duty(date, sign_on, sign_off)
    name = ledger.driver(driver).name
    assignment = ledger.assign(name, shift)
    match assignment.verdict {
      :suggested(effects) => reports.assignment(ledger, name, shift, effects, assignment.taken_from)
      :refused(refusal) => fail Problem {
        message: "{name} can't take it: {reports.refusal_text(refusal, calendar)}",
      }
    }
  })
}

fn add_absence(path: Path, driver: Str, first: Date, last: Date, backdate: Backdate) -> Text {
  if last < first {
    fail Problem { message: "the last day can't be before the first" }
  }

  storage.change(path, (edit ledger) => {
    ledger.add_absence(driver, ledger.calendar().days(first, last), consent(backdate.replace))
    "{ledger.driver(driver).name} is away {first} to {last}.\n" + reports.open_count(ledger)
  })
}

fn end_absence(path: Path, driver: Str, date: Date, backdate: Backdate) -> Text {
  storage.change(path, (edit ledger) => {
    ledger.end_absence(driver, ledger.calendar().start_of(date), consent(backdate.replace))
    "{ledger.driver(driver).name} is back on {date}.\n" + reports.open_count(ledger)
  })
}

fn forget(path: Path, name: Str) -> Text {
  storage.change(path, (edit ledger) => {
    driver = ledger.forget(name)
    "Forgot {driver.name} and {driver.worked.size.with_noun("worked duty", "worked duties")}.\n"
  })
}

// Returns what to print.
fn run(options: Options) -> Text {
  path: Path = if options.ledger is some(file) { file.path() } else { "rest-owed.ledger" }
  match options.command {
    :init(file, init) => start_ledger(path, file, init.zone)
    :limits(none, _) => reports.limit_history(storage.load(path))
    :limits(some(file), revise) => revise_limits(path, file, revise)
    :actuals(file, load) => load_actuals(path, file, load)
    :roster(file, load) => load_roster(path, file, load)
    :debts(debts) => reports.debt_list(storage.load(path), debts.all)
    :due(due) => reports.time_off(storage.load(path), due.days)
    :hours => reports.rolling_hours(storage.load(path))
    :breaches => reports.breach_list(storage.load(path))
    :driver(name) => reports.statement(storage.load(path), name)
    :open => reports.open_list(storage.load(path))
    :cover(date, sign_on, sign_off) => {
      ledger = storage.load(path)
      reports.cover_list(ledger, ledger.calendar().duty(date, sign_on, sign_off))
    }
    :assign(name, date, sign_on, sign_off) => assign(path, name, date, sign_on, sign_off)
    :away(name, first, last, backdate) => add_absence(path, name, first, last, backdate)
    :back(name, date, backdate) => end_absence(path, name, date, backdate)
    :absences(absences) => reports.absence_list(storage.load(path), absences.all)
    :forget(name) => forget(path, name)
  }
}

fn main() -> u8 {
  options = cli.read<Options>("rest-owed") catch e { return cli.report(e) }
  output = run(options) catch e {
    return io.report(1, "rest-owed: {system.unquoted_line("{e}")}")
  }

  io.with_stdout(add => add(output)) catch e {
    return io.report(3, "rest-owed: the command finished, but its output was lost: {e}")
  }

  0
}
