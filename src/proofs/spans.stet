// Lemmas about a timeline's minutes on duty, its runs and its gaps.
part of spans

proof fn counts_split(work: Timeline, start: Int, middle: Int, end: Int) {
  require start <= middle <= end
  claim work.count_on_duty(start, end)
    == work.count_on_duty(start, middle) + work.count_on_duty(middle, end)
  claim 0 <= work.count_on_duty(start, middle) <= middle - start
  claim 0 <= work.count_on_duty(middle, end) <= end - middle

  range_list_join(start, middle, end)
}

proof fn counts_free(work: Timeline, start: Int, middle: Int, end: Int) {
  require start <= middle <= end
  require middle == end or every span in work.spans { span.end <= middle or end <= span.start }
  claim work.count_on_duty(start, end) == work.count_on_duty(start, middle)
}

proof fn counts_busy(work: Timeline, start: Int, middle: Int, end: Int) {
  require start <= middle <= end,
    any span in work.spans { span.start <= middle and end <= span.end }
  claim work.count_on_duty(start, end) == work.count_on_duty(start, middle) + end - middle
}

// A period that overlaps a spell on duty can be slid until it holds all of that spell, and starts
// at a sign-on or ends at a sign-off, without losing any work.
pub proof fn fullest_period(work: Timeline, spell: Span, start: Int, length: Int) {
  require work.spans.has(spell), spell.end - spell.start <= length
  require start < spell.end and spell.start < start + length
  claim work.count_on_duty(start, start + length)
      <= work.count_on_duty(spell.start, spell.start + length)
    or any duty in work.spans {
      duty.end - length <= spell.start
        and spell.end <= duty.end
        and work.count_on_duty(start, start + length)
          <= work.count_on_duty(duty.end - length, duty.end)
    }

  end = start + length
  if spell.start <= start {
    counts_split(work, spell.start, start, end)
    counts_split(work, spell.start, spell.start + length, end)
    counts_busy(work, spell.start, spell.start, start)
  } else if work.spans.last_where(duty => duty.start < end) is some(last) {
    if last.end <= end {
      counts_split(work, last.end - length, start, last.end)
      counts_free(work, start, last.end, end)
    } else {
      slid = min(last.end - length, spell.start)
      counts_split(work, start, slid, slid + length)
      counts_busy(work, start, end, slid + length)
    }
  }
}

// Two tests that agree on every gap make the same runs.
pub proof fn same_runs(work: Timeline, runs: [Span], f: fn(Span) -> Bool, g: fn(Span) -> Bool) {
  require work.has_runs(runs, f)
  require every at in 1..work.spans.size { f(work.gap_before(at)) == g(work.gap_before(at)) }
  claim work.has_runs(runs, g)

  prove every first in 0..work.spans.size {
    every last in first..work.spans.size {
      work.runs_on(first, last, f) == work.runs_on(first, last, g)
    }
  }
}

// Joining duties into a timeline neither makes a gap nor loses one.
pub proof fn same_gaps(duties: [Span], work: Timeline, gap: Span) {
  require work == Timeline.of(duties)
  claim is_gap(gap, duties) == work.has_gap(gap)

  if is_gap(gap, duties) {
    prove every span in work.spans { not (span.start <= gap.start < span.end) }
    prove every span in work.spans { not (span.start <= gap.end - 1 < span.end) }
    prove is_gap(gap, work.spans)
    if work.spans.find_where(span => span.start == gap.end) is some(at) {
      prove at >= 1 and work.spans[at - 1].end == gap.start
    }
  }

  if work.has_gap(gap) { prove is_gap(gap, work.spans) }
}
