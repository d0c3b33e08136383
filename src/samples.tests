// Values that the tests of several modules share. Times count from midnight on day 0, a Monday.
import ./limits { Agreement, Hours, Limits, RestRule, RollingLimit }
import ./spans { Span, Timeline }

pub fn hours(count: u16) -> Hours { Hours { minutes: u32(count) * 60 } }

pub fn usual_limits() -> Limits {
  Limits {
    daily_rest: RestRule { ordinary: hours(11), shortest: hours(9), repay_within_days: 7 },
    weekly_rest: RestRule { ordinary: hours(45), shortest: hours(24), repay_within_days: 21 },
    longest_split_break: hours(4),
    longest_working_day: hours(15),
    longest_working_week: hours(144),
    rolling_hours: [RollingLimit { days: 7, most: hours(70) }],
  }
}

pub fn usual_agreement() -> Agreement { Agreement { original: usual_limits() } }

pub fn at(day: Int, hour: Int) -> Int { (day * 24 + hour) * 60 }

pub fn shift(day: Int, sign_on: Int, sign_off: Int) -> Span {
  Span { start: at(day, sign_on), end: at(day, sign_off) }
}

pub fn shifts(days: [Int], sign_on: Int, sign_off: Int) -> List<Span> {
  days.map(day => shift(day, sign_on, sign_off))
}

// Monday night's rest is two hours short, and each later day leaves just eleven hours.
pub fn short_rest_then(days: [Int]) -> List<Span> {
  shifts(days, 7, 20) + [shift(0, 14, 22), shift(1, 7, 20)]
}

pub fn never_away() -> Timeline { Timeline.of([]) }

pub fn away_on(days: [Int]) -> Timeline { Timeline.of(shifts(days, 0, 24)) }
