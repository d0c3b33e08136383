// Stretches of time. An instant is a count of minutes since 1970 in UTC, so a length is the time
// that really passed, even on a night when the clocks change.

pub const minutes_per_day = 24 * 60

// The minutes from `start` up to `end`, which isn't one of them.
pub data Span { start: Int, end: Int } where start <= end

pub fn Span.minutes(self) -> Int { @end - @start }

pub fn Span.overlaps(self, other: Span) -> Bool { @start < other.end and other.start < @end }

// Unlike `overlaps`, this is also true if one ends just as the other starts.
pub fn Span.touches(self, other: Span) -> Bool { @start <= other.end and other.start <= @end }

pub fn Span.contains(self, other: Span) -> Bool { @start <= other.start and other.end <= @end }

pub spec fn are_in_order(spans: [Span]) -> Bool {
  every j in 0..spans.size {
    every i in 0..j { spans[i].end <= spans[j].start }
  }
}

spec fn is_covered(whole: Span, parts: [Span]) -> Bool {
  every minute in whole.start..whole.end {
    any part in parts { part.start <= minute < part.end }
  }
}

// The times when one driver is at work.
pub type Timeline { pub readonly spans: List<Span> }
  claim are_in_order(@spans)

// Duties may come in any order. Those that touch become one, as when a late finish runs into the
// next duty on the roster.
pub fn Timeline.of(duties: [Span]) -> Timeline {
  claim every duty in duties {
    any span in result.spans { span.contains(duty) }
  }

  // No time off is taken for work, which could hide a short rest.
  claim every span in result.spans { is_covered(span, duties) }

  Timeline { spans: join(duties.sorted_by(duty => duty.start), _ => false) }
}

// Returns the runs of work that are left once the gaps that `is_bridged` picks are filled in.
pub fn Timeline.runs(self, is_bridged: fn(Span) -> Bool) -> List<Span> { join(@spans, is_bridged) }

fn join(spans: [Span], is_bridged: fn(Span) -> Bool) -> List<Span> {
  proved require every j in 0..spans.size {
    every i in 0..j { spans[i].start <= spans[j].start }
  }

  claim are_in_order(result)
  claim every span in spans {
    any run in result { run.contains(span) }
  }

  claim if (every gap: Span { not is_bridged(gap) }) {
    every run in result { is_covered(run, spans) }
  }

  var runs = List<Span>()
  var current = spans.first() else return runs
  for span in spans {
    if span.start <= current.end or is_bridged(Span { start: current.end, end: span.start }) {
      current = Span { start: current.start, end: max(current.end, span.end) }
    } else {
      runs.push(current)
      current = span
    }
  }

  runs.push(current)
  runs
}

pub fn Timeline.minutes_within(self, window: Span) -> Int {
  first = @spans.partition_point(span => span.end <= window.start)
  var total = 0
  for span in @spans[first..] {
    if span.start >= window.end { break }
    total += min(span.end, window.end) - max(span.start, window.start)
  }

  total
}
