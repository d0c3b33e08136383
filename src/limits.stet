// The company's own limits, and which of them were in force when.
import json { Json }
import ./spans { Span }

// A length of time, written as hours and minutes, as in 9:30 or 144:00.
pub data Hours { minutes: u32 }

pub Hours is Shown {
  fn text(self) -> Text { hours_text(@minutes) }
}

pub Hours is FromText {
  misfit = "must be hours and minutes, such as 9:30"

  fn read(text: Str) -> Hours? {
    (hours, some(minutes)) = text.cut(':') else return none
    whole = try u32.of(try hours.parse_digits(10))
    part = try u32.of(try minutes.parse_digits(10))
    if minutes.size != 2 or part >= 60 { return none }
    Hours { minutes: try u32.of(Int(whole) * 60 + part) }
  }
}

pub fn hours_text(minutes: Int) -> Text {
  require minutes >= 0

  "{minutes / 60}:{(minutes % 60).zero_pad(2)}"
}

pub type Days = u16 where it >= 1

// A rest should last for `ordinary`. It may be cut to `shortest` if the difference is given back.
pub data RestRule { ordinary: Hours, shortest: Hours, repay_within_days: Days }
  where shortest.minutes <= ordinary.minutes, "shortest can't be more than ordinary"

// The most time on duty in any period of this many times 24 hours.
pub data RollingLimit { days: Days, most: Hours }

pub data Limits {
  daily_rest: RestRule,
  weekly_rest: RestRule,
  longest_split_break: Hours,
  longest_working_day: Hours,
  longest_working_week: Hours,
  rolling_hours: List<RollingLimit>,
}
  where longest_split_break.minutes < daily_rest.shortest.minutes,
    "longest_split_break must be less than the shortest daily rest",
    daily_rest.ordinary.minutes <= weekly_rest.shortest.minutes,
    "the shortest weekly rest can't be less than an ordinary daily rest"

Limits is Json

// Unknown fields are refused, since a misspelled limit would otherwise go unchecked.
pub fn Limits.parse(text: Str) -> Limits { json.decode_strict<Limits>(text) }

pub fn Limits.json_text(self) -> Text { json.encode(self) }

pub type RestKind = daily | weekly

pub fn Limits.rule_for(self, kind: RestKind) -> RestRule {
  claim result == if kind is :daily { @daily_rest } else { @weekly_rest }

  match kind {
    :daily => @daily_rest
    :weekly => @weekly_rest
  }
}

pub data Revision { from: Int, limits: Limits }

// Old limits are kept, so that a new agreement can't erase the debts that arose under the last one.
pub data Agreement { original: Limits, revisions: List<Revision> = [] }

pub fn Agreement.at(self, minute: Int) -> read Limits {
  claim if (every revision in @revisions { minute < revision.from }) { result == @original }
  claim every i in 0..@revisions.size {
    is_latest = every j in i + 1..@revisions.size { minute < @revisions[j].from }
    if @revisions[i].from <= minute and is_latest { result == @revisions[i].limits }
  }

  if @revisions.last_where(revision => revision.from <= minute) is some(revision) {
    revision.limits
  } else {
    @original
  }
}

// Puts these limits in force for all time from the minute `from`.
pub fn Agreement.revise(edit self, from: Int, take limits: Limits) {
  claim every minute in from..Int.max_value() { @at(minute) == old limits }
  claim every minute in Int.min_value()..from { @at(minute) == (old self).at(minute) }

  @revisions.retain(revision => revision.from < from)
  @revisions.push(Revision { from, limits })
}

// Returns the most minutes that an ordinary rest has to last, if it begins between these two.
pub fn Agreement.longest_rest(self, first: Int, last: Int, kind: RestKind) -> Int {
  claim every minute in first..=last { @at(minute).rule_for(kind).ordinary.minutes <= result }
  claim result == @at(first).rule_for(kind).ordinary.minutes or any revision in @revisions {
    first < revision.from <= last and result == revision.limits.rule_for(kind).ordinary.minutes
  }

  var longest = Int(@at(first).rule_for(kind).ordinary.minutes)
  for at, revision in @revisions {
    invariant longest >= @at(first).rule_for(kind).ordinary.minutes
    invariant every seen in @revisions[..at] {
      if first < seen.from <= last { seen.limits.rule_for(kind).ordinary.minutes <= longest }
    }

    if first < revision.from <= last {
      longest = max(longest, revision.limits.rule_for(kind).ordinary.minutes)
    }
  }

  longest
}

// A gap between duties is either a rest, or a break in a split shift.
pub fn Agreement.is_rest(self, gap: Span) -> Bool {
  gap.minutes() > @at(gap.start).longest_split_break.minutes
}

pub fn Agreement.can_be_weekly_rest(self, gap: Span) -> Bool {
  gap.minutes() >= @at(gap.start).weekly_rest.shortest.minutes
}
