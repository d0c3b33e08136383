// Converts between the depot's clock, which people read and write, and minutes since 1970.
import time { Date, TimeOfDay }
import tzdata
import zone { LocalTime, Zone }
import ./problems { Problem }
import ./spans { Span, minutes_per_day }

// A time such as 06:30. Where the clocks show it twice, its offset says which, as in 01:30+01:00.
pub data ClockTime { time: TimeOfDay, offset: Text }

pub ClockTime is Shown {
  fn text(self) -> Text {
    "{@time.hour.zero_pad(2)}:{@time.minute.zero_pad(2)}{@offset}"
  }
}

const signs = ascii_set("+-")

pub ClockTime is FromText {
  misfit = "must be a time from 00:00 to 23:59"

  fn read(text: Str) -> ClockTime? {
    offset_at = text.find_in(signs) else text.size
    (hour, some(minute)) = text[..offset_at].cut(':') else return none
    offset = text[offset_at..]
    if minute.size != 2 or offset.size is not 0 | 6 { return none }
    ClockTime { time: try TimeOfDay.of(try hour.to_int(), try minute.to_int(), 0), offset }
  }
}

pub type Calendar { zone: Zone }

pub fn Calendar.new(zone_name: Str) -> Calendar {
  found = tzdata.load(zone_name)
    else fail Problem { message: "{zone_name} isn't a time zone, as Europe/London is" }
  Calendar { zone: found }
}

pub fn minute_of(moment: Moment) -> Int { moment.ms().floor_div(60_000) }

fn moment_of(minute: Int) -> Moment { Moment.from_ms(minute * 60_000) }

pub fn day_after(date: Date) -> Date {
  date.plus_days(1) else fail Problem { message: "{date} is too far in the future" }
}

pub fn Calendar.start_of(self, date: Date) -> Int { minute_of(@zone.start_of_day(date)) }

// Returns the time from the start of the first day to the end of the last. That may be 9999-12-31,
// which has no next day, and ends the absence of a driver who has left.
pub fn Calendar.days(self, first: Date, last: Date) -> Span {
  require first <= last

  end = match last.plus_days(1) {
    some(next) => @start_of(next)
    none => @start_of(last) + minutes_per_day
  }

  Span { start: @start_of(first), end }
}

pub fn Calendar.date(self, minute: Int) -> Date { @zone.to_local(moment_of(minute)).date }

// The duty signs on on `date`. If its sign-off is earlier on the clock, that's on the next day.
pub fn Calendar.duty(self, date: Date, sign_on: ClockTime, sign_off: ClockTime) -> Span {
  start = @minute(date, sign_on)
  end = if sign_off.time.ms_since_midnight() > sign_on.time.ms_since_midnight() {
    @minute(date, sign_off)
  } else {
    // When the clocks go back, a later minute of the same day can show an earlier time.
    same_day = @readings(date, sign_off).first_where(minute => minute >= start)
    same_day else @minute(day_after(date), sign_off)
  }

  if end <= start {
    fail Problem { message: "the sign-off must come after the sign-on" }
  }

  Span { start, end }
}

fn Calendar.minute(self, date: Date, clock: ClockTime) -> Int {
  match @readings(date, clock) {
    [] => fail Problem { message: "the clocks don't show {clock} on {date}" }
    [only] => only
    [first, second, ..] => {
      choices = "{clock}{@offset(first)} or {clock}{@offset(second)}"
      fail Problem { message: "the clocks show {clock} twice on {date}, so write {choices}" }
    }
  }
}

// Returns each minute of the day at which the clocks show this time.
fn Calendar.readings(self, date: Date, clock: ClockTime) -> List<Int> {
  moments: List<Moment> = match @zone.to_moment(LocalTime { date, time: clock.time }) {
    :unique(only) => [only]
    :ambiguous(first, second) => [first, second]
    :skipped(_, _) => []
  }

  moments.map(minute_of)
    .filter(minute => clock.offset.is_empty() or clock.offset == @offset(minute))
}

fn Calendar.offset(self, minute: Int) -> Text { @zone.format("%:z", moment_of(minute)) }

pub fn Calendar.time_text(self, minute: Int) -> Text { @zone.format("%F %H:%M", moment_of(minute)) }

pub fn Calendar.span_text(self, span: Span) -> Text {
  pattern = if @date(span.start) == @date(span.end) { "%H:%M" } else { "%F %H:%M" }
  "{@time_text(span.start)} to {@zone.format(pattern, moment_of(span.end))}"
}
