// Stretches of time. An instant is a count of minutes since 1970 in UTC, so a length is the time
// that really passed, even on a night when the clocks change.
import bytes { Bytes }

part proofs/spans

pub const minutes_per_day = 24 * 60

// The minutes from `start` up to `end`, which isn't one of them.
pub data Span { start: Int, end: Int } where start <= end

pub fn Span.minutes(self) -> Int { @end - @start }

pub fn Span.overlaps(self, other: Span) -> Bool { @start < other.end and other.start < @end }

// Unlike `overlaps`, this is also true if one ends just as the other starts.
pub fn Span.touches(self, other: Span) -> Bool { @start <= other.end and other.start <= @end }

pub fn Span.contains(self, other: Span) -> Bool { @start <= other.start and other.end <= @end }

pub spec fn are_in_order(spans: [Span]) -> Bool {
  every j in 0..spans.size {
    every i in 0..j { spans[i].end <= spans[j].start }
  }
}

spec fn is_covered(whole: Span, parts: [Span]) -> Bool {
  every minute in whole.start..whole.end {
    any part in parts { part.start <= minute < part.end }
  }
}

// There's some time between each span and the next.
pub spec fn are_separate(spans: [Span]) -> Bool {
  every j in 0..spans.size {
    every i in 0..j { spans[i].end < spans[j].start }
  }
}

// The span is all of the time between one duty and the next, whatever order they're listed in.
pub spec fn is_gap(gap: Span, duties: [Span]) -> Bool {
  gap.start < gap.end
    and (any duty in duties { duty.end == gap.start })
    and (any duty in duties { duty.start == gap.end })
    and (every duty in duties { duty.end <= gap.start or gap.end <= duty.start })
}

// The times when one driver is at work, or is away.
pub type Timeline { pub readonly spans: List<Span> }
  // allow(slow-guard): only absences are saved this way, and a driver has some hundreds at most
  claim are_separate(@spans)

pub Timeline is Bytes

// Duties may come in any order. Those that touch become one, as when a late finish runs into the
// next duty on the roster.
pub fn Timeline.of(duties: [Span]) -> Timeline {
  claim every duty in duties {
    any span in result.spans { span.contains(duty) }
  }

  // No time off is taken for work, which could hide a short rest.
  claim every span in result.spans { is_covered(span, duties) }

  claim every span in result.spans { is_bounded_by(span, duties) }

  sorted = duties.sorted_by(duty => duty.start)
  var joined = List<Span>()
  var current = sorted.first() else return Timeline { spans: joined }
  for duty in sorted {
    if duty.start <= current.end {
      current = Span { start: current.start, end: max(current.end, duty.end) }
    } else {
      joined.push(current)
      current = duty
    }
  }

  joined.push(current)
  Timeline { spans: joined }
}

pub fn Timeline.has(self, minute: Int) -> Bool {
  @spans.any(span => span.start <= minute < span.end)
}

// Removes this minute and the rest of its span, if it's in one.
pub fn Timeline.end_at(edit self, minute: Int) {
  claim every other: Int {
    @has(other) == any span in (old self).spans {
      span.start <= other < span.end and not (span.start <= minute <= other)
    }
  }

  at = @spans.find_where(span => span.start <= minute < span.end) else return
  if @spans[at].start == minute {
    _ = @spans.remove(at)
  } else {
    @spans[at] = Span { start: @spans[at].start, end: minute }
  }
}

pub spec fn Timeline.is_clear_of(self, other: Span) -> Bool {
  every span in @spans { span.end <= other.start or other.end <= span.start }
}

// Returns the pieces that are left of the spans once this timeline's minutes are cut out.
pub fn Timeline.cut_from(self, wholes: [Span]) -> List<Span> {
  proved require are_in_order(wholes)
  claim are_in_order(result)
  claim every piece in result { @is_piece_of(piece, wholes) }
  claim every whole in wholes { @leaves_room(result, whole, whole.end) }

  var pieces = List<Span>()
  for done, whole in wholes {
    // The pieces so far are those of the earlier wholes.
    invariant every piece in pieces {
      @is_piece_of(piece, wholes) and done > 0 and piece.end <= wholes[done - 1].end
    }

    // None of their room has been lost.
    invariant every earlier in wholes[..done] { @leaves_room(pieces, earlier, earlier.end) }

    var start = whole.start
    first = @spans.partition_point(cut => cut.end <= whole.start)
    for at in first..@spans.size {
      invariant start == if at == first { whole.start } else { @spans[at - 1].end }
      invariant every piece in pieces {
        @is_piece_of(piece, wholes) and piece.end <= min(start, whole.end)
      }

      invariant every earlier in wholes[..done] { @leaves_room(pieces, earlier, earlier.end) }
      invariant @leaves_room(pieces, whole, start)

      cut = @spans[at]
      if cut.start >= whole.end { break }
      if start < cut.start { pieces.push(Span { start, end: cut.start }) }
      start = cut.end
    }

    if start < whole.end { pieces.push(Span { start, end: whole.end }) }
  }

  pieces
}

pub spec fn Timeline.is_piece_of(self, piece: Span, wholes: [Span]) -> Bool {
  @is_clear_of(piece)
    and any whole in wholes { whole.start <= piece.start and piece.end <= whole.end }
}

// Each stretch of the whole that's clear of this timeline, and starts before `until`, is in one
// piece.
pub spec fn Timeline.leaves_room(self, pieces: [Span], whole: Span, until: Int) -> Bool {
  every room: Span {
    if whole.start <= room.start < room.end <= whole.end
        and room.start < until
        and @is_clear_of(room) {
      any piece in pieces {
        whole.start <= piece.start <= room.start and room.end <= piece.end
      }
    }
  }
}

pub spec fn Timeline.has_gap(self, gap: Span) -> Bool {
  any at in 1..@spans.size {
    gap.start == @spans[at - 1].end and gap.end == @spans[at].start
  }
}

// The whole starts with one of the parts, and ends with one.
pub spec fn is_bounded_by(whole: Span, parts: [Span]) -> Bool {
  (any part in parts { part.start == whole.start })
    and (any part in parts { part.end == whole.end })
}

// Returns the time off just before one of the spans.
pub fn Timeline.gap_before(self, at: Int) -> Span {
  require 1 <= at < @spans.size

  Span { start: @spans[at - 1].end, end: @spans[at].start }
}

// A run starts with the span at `first`, and goes on at least as far as the one at `last`.
pub spec fn Timeline.runs_on(self, first: Int, last: Int, is_bridged: fn(Span) -> Bool) -> Bool {
  0 <= first <= last < @spans.size
    and (first == 0 or not is_bridged(@gap_before(first)))
    and every at in first + 1..last + 1 { is_bridged(@gap_before(at)) }
}

// The span is a run, or the first part of one.
pub spec fn Timeline.is_in_run(self, span: Span, is_bridged: fn(Span) -> Bool) -> Bool {
  any last in 0..@spans.size {
    any first in 0..last + 1 {
      @runs_on(first, last, is_bridged)
        and span.start == @spans[first].start
        and span.end == @spans[last].end
    }
  }
}

// These are all of the runs, and each goes as far as it should.
pub spec fn Timeline.has_runs(self, runs: [Span], is_bridged: fn(Span) -> Bool) -> Bool {
  (every run in runs { @is_in_run(run, is_bridged) }) and every first in 0..@spans.size {
    every last in first..@spans.size {
      if @runs_on(first, last, is_bridged) {
        any run in runs {
          run.start == @spans[first].start and @spans[last].end <= run.end
        }
      }
    }
  }
}

// Returns the runs of work that are left once the gaps that `is_bridged` picks are filled in.
pub fn Timeline.runs(self, is_bridged: fn(Span) -> Bool) -> List<Span> {
  claim @has_runs(result, is_bridged)

  var runs = List<Span>(), first_at = 0
  for at, span in @spans {
    invariant every run in runs { @is_in_run(run, is_bridged) }
    invariant first_at == @spans.size or @runs_on(first_at, at, is_bridged)
    invariant every first in 0..first_at {
      every last in first..@spans.size {
        if @runs_on(first, last, is_bridged) {
          any run in runs {
            run.start == @spans[first].start and @spans[last].end <= run.end
          }
        }
      }
    }

    if at + 1 < @spans.size and is_bridged(@gap_before(at + 1)) { continue }
    runs.push(Span { start: @spans[first_at].start, end: span.end })
    first_at = at + 1
  }

  runs
}

pub spec fn Timeline.is_on_duty(self, minute: Int) -> Bool {
  any span in @spans { span.start <= minute < span.end }
}

// Counts the minutes on duty from `start` up to `end`, one at a time.
pub spec fn Timeline.count_on_duty(self, start: Int, end: Int) -> Int {
  range_list(start, end).count(minute => @is_on_duty(minute))
}

pub fn Timeline.minutes_within(self, window: Span) -> Int {
  claim result == @count_on_duty(window.start, window.end)

  first = @spans.partition_point(span => span.end <= window.start)
  var total = 0
  spec var counted_to = window.start
  for at in first..@spans.size {
    invariant window.start <= counted_to <= window.end
      and total == @count_on_duty(window.start, counted_to)
    invariant counted_to
      == if at == first { window.start } else { min(@spans[at - 1].end, window.end) }

    span = @spans[at]
    if span.start >= window.end { break }
    (start, end) = (max(span.start, window.start), min(span.end, window.end))
    total += end - start
    proof counts_free(self, window.start, counted_to, start)
    proof counts_busy(self, window.start, start, end)
    spec counted_to = end
  }

  proof counts_free(self, window.start, counted_to, window.end)
  total
}

// A timeline with its running totals, for measuring a window around every one of its spans.
pub type Tally { pub readonly work: Timeline, before: List<Int> }
  claim @before.size == @work.spans.size
  claim every at, span in @work.spans { @before[at] == @work.count_before(span.start) }

spec fn Timeline.count_before(self, minute: Int) -> Int {
  first = @spans.first() else return 0
  @count_on_duty(first.start, max(first.start, minute))
}

pub fn Tally.of(work: Timeline) -> Tally {
  claim result.work == work

  var before = List<Int>(), total = 0
  for at, span in work.spans {
    // Each earlier span has a total.
    invariant before.size == at

    // Each of those is the time on duty before its span, and `total` is this one's.
    invariant every done in 0..at { before[done] == work.count_before(work.spans[done].start) }
    invariant at == work.spans.size or total == work.count_before(work.spans[at].start)

    before.push(total)
    total += span.minutes()
    proof counts_past(work, at, work.spans.get(at + 1)?.start else span.end)
  }

  Tally { work, before }
}

// It's quickest if the span at `near` is in the window.
pub fn Tally.minutes_within(self, window: Span, near: Int) -> Int {
  proved require 0 <= near < @work.spans.size
  claim result == @work.count_on_duty(window.start, window.end)

  proof counts_between(@work, window.start, window.end)
  @minutes_before(window.end, near) - @minutes_before(window.start, near)
}

fn Tally.minutes_before(self, minute: Int, near: Int) -> Int {
  proved require 0 <= near < @work.spans.size
  claim result == @work.count_before(minute)

  spans = @work.spans
  if minute <= spans[0].start { return 0 }
  var at = near
  while spans[at].start > minute { at -= 1 }
  while at + 1 < spans.size and spans[at + 1].start <= minute { at += 1 }
  proof counts_past(@work, at, minute)
  @before[at] + (min(minute, spans[at].end) - spans[at].start)
}
