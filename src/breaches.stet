// Finds where a driver's duties break a limit.
import ./limits { Agreement, Hours }
import ./spans { Span, Timeline, minutes_per_day }

pub type Kind = short_rest | long_day | long_week | rolling_hours

// `minutes` is what was measured in `span`, and is on the wrong side of `limit`.
pub data Breach { kind: Kind, span: Span, minutes: Int, limit: Hours }

// Returns the breaches in order of their start.
pub fn find(work: Timeline, agreement: Agreement) -> List<Breach> {
  found = short_rests(work, agreement)
    + long_days(work, agreement)
    + long_weeks(work, agreement)
    + overfull_periods(work, agreement)
  found.sorted_by(breach => breach.span.start)
}

fn short_rests(work: Timeline, agreement: Agreement) -> List<Breach> {
  var found = List<Breach>()
  for at in 1..work.spans.size {
    span = Span { start: work.spans[at - 1].end, end: work.spans[at].start }
    limit = agreement.at(span.start).daily_rest.shortest
    if agreement.is_rest(span) and span.minutes() < limit.minutes {
      found.push(Breach { kind: :short_rest, span, minutes: span.minutes(), limit })
    }
  }

  found
}

fn long_days(work: Timeline, agreement: Agreement) -> List<Breach> {
  work
    .runs(gap => not agreement.is_rest(gap))
    .filter_map(day => too_long(:long_day, day, agreement.at(day.start).longest_working_day))
}

// Returns the runs of work between rests that are long enough to be weekly ones.
pub fn working_weeks(work: Timeline, agreement: Agreement) -> List<Span> {
  work.runs(gap => not agreement.can_be_weekly_rest(gap))
}

fn long_weeks(work: Timeline, agreement: Agreement) -> List<Breach> {
  working_weeks(work, agreement)
    .filter_map(week => too_long(:long_week, week, agreement.at(week.start).longest_working_week))
}

fn too_long(kind: Kind, span: Span, limit: Hours) -> Breach? {
  if span.minutes() <= limit.minutes { return none }
  Breach { kind, span, minutes: span.minutes(), limit }
}

// Of all the periods that overlap a duty, the fullest starts at some sign-on or ends at some
// sign-off, so only those are measured.
fn overfull_periods(work: Timeline, agreement: Agreement) -> List<Breach> {
  var found = List<Breach>()
  for duty in work.spans {
    for rule in agreement.at(duty.start).rolling_hours {
      length = Int(rule.days) * minutes_per_day
      ending = Span { start: duty.end - length, end: duty.end }
      starting = Span { start: duty.start, end: duty.start + length }
      for span in [ending, starting] {
        minutes = work.minutes_within(span)
        if minutes > rule.most.minutes {
          found.push(Breach { kind: :rolling_hours, span, minutes, limit: rule.most })
        }
      }
    }
  }

  found
}

// One busy spell overfills many overlapping periods. For a report, this keeps the worst of them.
pub fn without_repeats(all: [Breach]) -> List<Breach> {
  var kept = List<Breach>()
  for breach in all.sorted_by(breach => -breach.minutes) {
    is_repeat = breach.kind is :rolling_hours and kept.any(other => {
      other.kind is :rolling_hours
        and other.span.overlaps(breach.span)
        and other.span.minutes() == breach.span.minutes()
    })

    if not is_repeat { kept.push(breach) }
  }

  kept.sorted_by(breach => breach.span.start)
}
