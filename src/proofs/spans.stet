// Lemmas about a timeline's minutes on duty, its runs and its gaps.
part of spans

proof fn counts_split(work: Timeline, start: Int, middle: Int, end: Int) {
  require start <= middle <= end
  claim work.count_on_duty(start, end)
    == work.count_on_duty(start, middle) + work.count_on_duty(middle, end)
  claim 0 <= work.count_on_duty(start, middle) <= middle - start
  claim 0 <= work.count_on_duty(middle, end) <= end - middle
}

proof fn counts_free(work: Timeline, start: Int, middle: Int, end: Int) {
  require start <= middle <= end
  require middle == end or every span in work.spans { span.end <= middle or end <= span.start }
  claim work.count_on_duty(start, end) == work.count_on_duty(start, middle)
}

proof fn counts_busy(work: Timeline, start: Int, middle: Int, end: Int) {
  require start <= middle <= end,
    any span in work.spans { span.start <= middle and end <= span.end }
  claim work.count_on_duty(start, end) == work.count_on_duty(start, middle) + end - middle
}

// The minute is in the span at `at`, or in the time off after it.
proof fn counts_past(work: Timeline, at: Int, minute: Int) {
  require 0 <= at < work.spans.size and work.spans[at].start <= minute
  require at + 1 == work.spans.size or minute <= work.spans[at + 1].start
  claim work.count_before(minute)
    == work.count_before(work.spans[at].start)
      + min(minute, work.spans[at].end)
      - work.spans[at].start

  (first, span) = (work.spans[0], work.spans[at])
  counts_free(work, first.start, min(minute, span.end), minute)
}

proof fn counts_between(work: Timeline, start: Int, end: Int) {
  require start <= end and work.spans.size > 0
  claim work.count_on_duty(start, end) == work.count_before(end) - work.count_before(start)

  first = work.spans[0].start
  if start < first { counts_free(work, start, start, min(first, end)) }
}

// A period that overlaps a spell on duty can be slid until it holds all of that spell, and starts
// at a sign-on or ends at a sign-off, without losing any work.
pub proof fn fullest_period(work: Timeline, spell: Span, start: Int, length: Int) {
  require work.spans.has(spell), spell.end - spell.start <= length
  require start < spell.end and spell.start < start + length
  claim work.count_on_duty(start, start + length)
      <= work.count_on_duty(spell.start, spell.start + length)
    or any duty in work.spans {
      duty.end - length <= spell.start
        and spell.end <= duty.end
        and work.count_on_duty(start, start + length)
          <= work.count_on_duty(duty.end - length, duty.end)
    }

  end = start + length
  if spell.start <= start {
    // Sliding back to the spell's start gains a minute of work for each that it could lose.
    counts_split(work, spell.start, spell.start + length, end)
  } else if work.spans.last_where(duty => duty.start < end) is some(last) {
    if last.end <= end {
      // It ends in time off, so sliding back to the last sign-off loses nothing.
      counts_free(work, start, last.end, end)
    } else {
      // It ends on duty, so it slides on until that duty ends or it starts with the spell.
      slid = min(last.end - length, spell.start)
      counts_busy(work, start, end, slid + length)
    }
  }
}

// No period holds more work than one that's spent wholly on duty.
pub proof fn full_period(work: Timeline, spell: Span, start: Int, length: Int) {
  require work.spans.has(spell), 0 <= length <= spell.end - spell.start
  claim work.count_on_duty(start, start + length)
    <= work.count_on_duty(spell.start, spell.start + length)
}

// Two tests that agree on every gap make the same runs.
pub proof fn same_runs(work: Timeline, runs: [Span], f: fn(Span) -> Bool, g: fn(Span) -> Bool) {
  require work.has_runs(runs, f)
  require every at in 1..work.spans.size { f(work.gap_before(at)) == g(work.gap_before(at)) }
  claim work.has_runs(runs, g)

  prove every first in 0..work.spans.size {
    every last in first..work.spans.size {
      work.runs_on(first, last, f) == work.runs_on(first, last, g)
    }
  }
}

// Joining duties into a timeline neither makes a gap nor loses one.
pub proof fn same_gaps(duties: [Span], work: Timeline, gap: Span) {
  require work == Timeline.of(duties)
  claim is_gap(gap, duties) == work.has_gap(gap)
}
