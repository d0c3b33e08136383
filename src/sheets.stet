// Reads a CSV file of duties, which may be actual times or a roster.
import csv
import time { Date }
import unicode
import ./calendars { Calendar, ClockTime }
import ./problems { Problem }
import ./spans { Span }

data Row { driver: Text, date: Date, sign_on: ClockTime, sign_off: ClockTime }
Row is csv.Csv

data Duty { line: Int, driver: Text, date: Date, span: Span }

pub data DateRange { first: Date, last: Date } where first <= last

pub data DriverDuties { name: Text, duties: List<Span> }

// Every duty that signs on within `days`, by `driver_key`. All other time in those days is rest.
pub data Sheet { days: Span, drivers: Map<Text, DriverDuties> }

pub spec fn Sheet.listed_for(self, key: Str) -> [Span] {
  if @drivers.get(key) is some(driver) { driver.duties } else { [] }
}

pub spec fn Sheet.keeps_to_its_days(self) -> Bool {
  every _, driver in @drivers {
    every duty in driver.duties { @days.start <= duty.start < @days.end }
  }
}

// If "ann" weren't "Ann", each would seem to rest while the other worked. The same goes for
// spaces and invisible characters, which a name picks up when it's pasted.
pub fn driver_key(name: Str) -> Text {
  var visible = ""
  for char in name.chars {
    if not unicode.is_default_ignorable(char) { visible.push_char(char) }
  }

  with_plain_i(unicode.name_key(unicode.words(visible).join(" ")))
}

const dot_above: Char = '\u{307}'

// In Turkish, I is the capital of ı, and İ of i, so all four have to be one letter. A key has İ as
// an i and a dot, and another accent may come between them.
fn with_plain_i(key: Str) -> Text {
  var plain = "", is_on_i = false
  for char in unicode.nfd(key).replace("ı", "i").chars {
    if unicode.category(char) is not :nonspacing_mark { is_on_i = char == 'i' }
    if not (is_on_i and char == dot_above) { plain.push_char(char) }
  }

  unicode.nfc(plain)
}

// The sheet covers the `stated` days, or else the days that it has duties on.
pub fn Sheet.parse(text: Str, calendar: Calendar, stated: DateRange?) -> Sheet {
  claim if succeeds { result.keeps_to_its_days() }

  duties = read_duties(text, calendar)
  range = stated else range_of(duties)
  if duties.first_where(duty => duty.date < range.first or duty.date > range.last) is some(duty) {
    fail on_line(duty.line, "{duty.date} is outside --from and --to")
  }

  // Reports print the time at which the loaded days end, so this refuses 9999-12-31.
  _ = calendars.day_after(range.last)

  days = calendar.days(range.first, range.last)
  var drivers = Map<Text, DriverDuties>()
  for key, own in duties
      .sorted_by(duty => duty.span.start)
      .group_by(duty => driver_key(duty.driver)) {
    for at in 1..own.size {
      if own[at].span.overlaps(own[at - 1].span) {
        fail on_line(
          own[at].line,
          "{own[at].driver} is already on duty, on line {own[at - 1].line}",
        )
      }
    }

    // Clocks that go back over midnight show a date again once the next day has begun.
    if own.first_where(duty => not (days.start <= duty.span.start < days.end)) is some(duty) {
      fail on_line(duty.line, "the next day had already begun, so load the two days together")
    }

    drivers[key] = DriverDuties { name: own[0].driver, duties: own.map(duty => duty.span) }
  }

  Sheet { days, drivers }
}

pub fn Sheet.duties_of(self, key: Str) -> List<Span> {
  claim result == @listed_for(key)

  driver = @drivers.get(key) else return []
  driver.duties
}

pub spec fn Sheet.has_duty_on(self, day: Date, calendar: Calendar) -> Bool {
  any key: Text {
    any duty in @listed_for(key) { calendar.date(duty.start) == day }
  }
}

pub fn Sheet.sign_on_dates(self, calendar: Calendar) -> Set<Date> {
  claim every day in result { @has_duty_on(day, calendar) }

  var dates = Set<Date>()
  for _, driver in @drivers {
    for duty in driver.duties { dates.add(calendar.date(duty.start)) }
  }

  dates
}

fn on_line(line: Int, message: Str) -> Problem { Problem { message: "line {line}: {message}" } }

fn read_duties(text: Str, calendar: Calendar) -> List<Duty> {
  var reader = csv.named_reader(text, csv.guess_separator(text))
  reader.rename_columns(name => name.trim().lower_ascii())
  for column in csv.column_names<Row>() {
    if not reader.names.has(column) { fail on_line(1, "the header has no column named {column}") }
  }

  var duties = List<Duty>()
  while reader.next() {
    line = reader.line
    row = reader.decode<Row>(csv.RecordOptions { trim_cells: true })
    driver = unicode.trim(row.driver)
    is_blank = driver.chars.all(char => char.is_space() or unicode.is_default_ignorable(char))
    if is_blank or driver.chars.any(char => char.is_unsafe_to_print()) {
      fail on_line(line, "the driver's name is blank or can't be printed")
    }

    span = calendar.duty(row.date, row.sign_on, row.sign_off) catch problem {
      fail on_line(line, problem.message)
    }

    duties.push(Duty { line, driver, date: row.date, span })
  }

  duties
}

// A day with no duties is likelier to be a lost file or a mistyped date than a day off for
// everyone, and it would repay debts, so it counts only if the scheduler states the range.
fn range_of(duties: [Duty]) -> DateRange {
  var dates = duties.map(duty => duty.date).sorted()
  dates.dedup()
  advice = "If nobody works then, give the days that the file covers with --from and --to"
  if dates.is_empty() { fail Problem { message: "the file has no duties. {advice}" } }
  for at in 1..dates.size {
    if time.days_between(dates[at - 1], dates[at]) > 1 {
      fail Problem {
        message: "there are no duties between {dates[at - 1]} and {dates[at]}. {advice}",
      }
    }
  }

  DateRange { first: dates[0], last: dates[dates.size - 1] }
}
