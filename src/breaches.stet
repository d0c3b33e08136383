// Finds where a driver's duties break a limit.
import ./limits { Agreement, Hours, RollingLimit }
import ./spans { Span, Tally, Timeline, minutes_per_day }

part proofs/breaches

pub type Kind = short_rest | long_day | long_week | rolling_hours

// `minutes` is what was measured in `span`, and is on the wrong side of `limit`.
pub data Breach { kind: Kind, span: Span, minutes: Int, limit: Hours }

// Returns the breaches in order of their start.
pub fn find(work: Timeline, agreement: Agreement) -> List<Breach> {
  claim misses_none(result, work, agreement)
  claim every breach in result { is_real(breach, work, agreement) }

  found = short_rests(work, agreement)
    + long_days(work, agreement)
    + long_weeks(work, agreement)
    + overfull_periods(work, agreement)
  found.sorted_by(breach => breach.span.start)
}

fn short_rests(work: Timeline, agreement: Agreement) -> List<Breach> {
  claim has_short_rests(result, work, agreement)
  claim every breach in result { is_real(breach, work, agreement) }

  var found = List<Breach>()
  for at in 1..work.spans.size {
    span = work.gap_before(at)
    limit = agreement.at(span.start).daily_rest.shortest
    if agreement.is_rest(span) and span.minutes() < limit.minutes {
      found.push(Breach { kind: :short_rest, span, minutes: span.minutes(), limit })
    }
  }

  found
}

fn long_days(work: Timeline, agreement: Agreement) -> List<Breach> {
  claim has_long_runs(result, :long_day, work, agreement)
  claim every breach in result { is_real(breach, work, agreement) }

  working_days(work, agreement)
    .filter_map(day => too_long(:long_day, day, agreement.at(day.start).longest_working_day))
}

fn working_days(work: Timeline, agreement: Agreement) -> List<Span> {
  claim work.has_runs(result, gap => goes_on(:long_day, gap, agreement))

  days = work.runs(gap => not agreement.is_rest(gap))
  proof spans.same_runs(
    work,
    days,
    gap => not agreement.is_rest(gap),
    gap => goes_on(:long_day, gap, agreement),
  )
  days
}

// Returns the runs of work between rests that are long enough to be weekly ones.
pub fn working_weeks(work: Timeline, agreement: Agreement) -> List<Span> {
  claim work.has_runs(result, gap => goes_on(:long_week, gap, agreement))

  weeks = work.runs(gap => not agreement.can_be_weekly_rest(gap))
  proof spans.same_runs(
    work,
    weeks,
    gap => not agreement.can_be_weekly_rest(gap),
    gap => goes_on(:long_week, gap, agreement),
  )
  weeks
}

fn long_weeks(work: Timeline, agreement: Agreement) -> List<Breach> {
  claim has_long_runs(result, :long_week, work, agreement)
  claim every breach in result { is_real(breach, work, agreement) }

  working_weeks(work, agreement)
    .filter_map(week => too_long(:long_week, week, agreement.at(week.start).longest_working_week))
}

fn too_long(kind: Kind, span: Span, limit: Hours) -> Breach? {
  if span.minutes() <= limit.minutes { return none }
  Breach { kind, span, minutes: span.minutes(), limit }
}

// Of all the periods that overlap a duty, the fullest starts at some sign-on or ends at some
// sign-off, so only those are measured.
fn overfull_periods(work: Timeline, agreement: Agreement) -> List<Breach> {
  claim has_overfull_periods(result, work, agreement)
  claim every breach in result { is_real(breach, work, agreement) }

  tally = Tally.of(work)
  var found = List<Breach>()
  for at in 0..work.spans.size {
    invariant every done in work.spans[..at] { has_periods_around(found, done, work, agreement) }

    found += overfull_around(at, tally, agreement)
  }

  found
}

// Measures the periods that end or start with the duty at `at`.
fn overfull_around(at: Int, tally: Tally, agreement: Agreement) -> List<Breach> {
  proved require 0 <= at < tally.work.spans.size
  claim has_periods_around(result, tally.work.spans[at], tally.work, agreement)
  claim every breach in result { is_real(breach, tally.work, agreement) }

  duty = tally.work.spans[at]
  var found = List<Breach>()
  for rule in agreement.at(duty.start).rolling_hours {
    length = Int(rule.days) * minutes_per_day
    ending = Span { start: duty.end - length, end: duty.end }
    starting = Span { start: duty.start, end: duty.start + length }
    for span in [ending, starting] {
      minutes = tally.minutes_within(span, at)
      if minutes > rule.most.minutes {
        found.push(Breach { kind: :rolling_hours, span, minutes, limit: rule.most })
      }
    }
  }

  found
}

pub data Listed { breach: Breach, is_worked: Bool }

// A breach counts as worked if the worked duties alone give the very same one.
pub fn for_report(all: [Breach], worked_duties: [Span], agreement: Agreement) -> List<Listed> {
  worked = Set.of(find(Timeline.of(worked_duties), agreement))
  without_repeats(all, worked).map(breach => Listed { breach, is_worked: worked.has(breach) })
}

// One busy spell overfills many overlapping periods. For a report, this keeps the worst of those
// that were worked, and the worst of the others, which can still be prevented.
fn without_repeats(all: [Breach], worked: Set<Breach>) -> List<Breach> {
  claim every breach in all { is_shown(breach, result, worked) }

  worst_first = all.sorted_by(breach => -breach.minutes)
  var kept = List<Breach>()
  for at, breach in worst_first {
    invariant every done in worst_first[..at] { is_shown(done, kept, worked) }

    is_repeat = breach.kind is :rolling_hours and kept.any(other => {
      other.kind is :rolling_hours
        and other.span.overlaps(breach.span)
        and other.span.minutes() == breach.span.minutes()
        and worked.has(other) == worked.has(breach)
    })

    if not is_repeat { kept.push(breach) }
  }

  kept.sorted_by(breach => breach.span.start)
}

// The rest of this file is for claims. It states the limits without the helpers that the code uses
// to measure them, so that a slip there can't change the claims too.
spec fn is_too_short(start: Int, end: Int, agreement: Agreement) -> Bool {
  rules = agreement.at(start)
  rules.longest_split_break.minutes < end - start < rules.daily_rest.shortest.minutes
}

// A working day goes on across a split break, and a week across any gap that's too short to end it.
spec fn goes_on(kind: Kind, gap: Span, agreement: Agreement) -> Bool {
  rules = agreement.at(gap.start)
  if kind is :long_day {
    gap.end - gap.start <= rules.longest_split_break.minutes
  } else {
    gap.end - gap.start < rules.weekly_rest.shortest.minutes
  }
}

spec fn longest_run(kind: Kind, start: Int, agreement: Agreement) -> Int {
  rules = agreement.at(start)
  if kind is :long_day {
    rules.longest_working_day.minutes
  } else {
    rules.longest_working_week.minutes
  }
}

spec fn has_breach(found: [Breach], kind: Kind, start: Int, end: Int) -> Bool {
  any breach in found {
    breach.kind == kind and breach.span.start == start and end <= breach.span.end
  }
}

spec fn has_short_rests(found: [Breach], work: Timeline, agreement: Agreement) -> Bool {
  every at in 1..work.spans.size {
    (start, end) = (work.spans[at - 1].end, work.spans[at].start)
    if is_too_short(start, end, agreement) { has_breach(found, :short_rest, start, end) }
  }
}

spec fn has_long_runs(found: [Breach], kind: Kind, work: Timeline, agreement: Agreement) -> Bool {
  every first in 0..work.spans.size {
    every last in first..work.spans.size {
      (start, end) = (work.spans[first].start, work.spans[last].end)
      if work.runs_on(first, last, gap => goes_on(kind, gap, agreement))
          and end - start > longest_run(kind, start, agreement) {
        has_breach(found, kind, start, end)
      }
    }
  }
}

spec fn has_period(found: [Breach], work: Timeline, start: Int, end: Int, most: Hours) -> Bool {
  work.count_on_duty(start, end) <= most.minutes or has_breach(found, :rolling_hours, start, end)
}

spec fn has_periods_around(
  found: [Breach],
  duty: Span,
  work: Timeline,
  agreement: Agreement,
) -> Bool {
  every rule in agreement.at(duty.start).rolling_hours {
    has_period(found, work, duty.start, duty.start + rule.days * 24 * 60, rule.most)
      and has_period(found, work, duty.end - rule.days * 24 * 60, duty.end, rule.most)
  }
}

spec fn has_overfull_periods(found: [Breach], work: Timeline, agreement: Agreement) -> Bool {
  every duty in work.spans { has_periods_around(found, duty, work, agreement) }
}

pub spec fn misses_none(found: [Breach], work: Timeline, agreement: Agreement) -> Bool {
  has_short_rests(found, work, agreement)
    and has_long_runs(found, :long_day, work, agreement)
    and has_long_runs(found, :long_week, work, agreement)
    and has_overfull_periods(found, work, agreement)
}

// It's listed, or an overlapping period of the same length is, which is worked just if this one is.
spec fn is_shown(breach: Breach, listed: [Breach], worked: Set<Breach>) -> Bool {
  listed.has(breach) or any other in listed {
    (breach.kind, other.kind) == (:rolling_hours, :rolling_hours)
      and other.span.overlaps(breach.span)
      and other.span.end - other.span.start == breach.span.end - breach.span.start
      and worked.has(other) == worked.has(breach)
  }
}

// Nobody is refused a shift for a breach that isn't one.
spec fn is_real(breach: Breach, work: Timeline, agreement: Agreement) -> Bool {
  (start, end) = (breach.span.start, breach.span.end)
  match breach.kind {
    :short_rest => is_too_short(start, end, agreement) and any at in 1..work.spans.size {
      start == work.spans[at - 1].end and end == work.spans[at].start
    }
    :long_day | :long_week => end - start > longest_run(breach.kind, start, agreement)
      and work.is_in_run(breach.span, gap => goes_on(breach.kind, gap, agreement))
    :rolling_hours => any duty in work.spans {
      (start == duty.start or end == duty.end)
        and any rule in agreement.at(duty.start).rolling_hours {
          end - start == rule.days * 24 * 60 and work.count_on_duty(start, end) > rule.most.minutes
        }
    }
  }
}

// The breach neither touches the shift, nor lies within the spell on duty that the shift is part
// of.
pub spec fn is_clear_of(breach: Breach, shift: Span, work: Timeline) -> Bool {
  (start, end) = (breach.span.start, breach.span.end)
  (end < shift.start or shift.end < start) and every spell in work.spans {
    min(start, shift.start) < spell.start or spell.end < max(end, shift.end)
  }
}

// What a driver may count on around a shift, said without any list of breaches.
pub spec fn keeps_limits(work: Timeline, agreement: Agreement, shift: Span) -> Bool {
  (every at in 1..work.spans.size {
    (start, end) = (work.spans[at - 1].end, work.spans[at].start)
    end < shift.start or shift.end < start or not is_too_short(start, end, agreement)
  })
    and keeps_runs_short(:long_day, work, agreement, shift)
    and keeps_runs_short(:long_week, work, agreement, shift)
    and every spell in work.spans {
      every rule in agreement.at(spell.start).rolling_hours {
        if spell.start <= shift.start
            and shift.end <= spell.end
            and governs(rule, spell, work, agreement) {
          keeps_hours(rule, work, shift)
        }
      }
    }
}

spec fn keeps_runs_short(kind: Kind, work: Timeline, agreement: Agreement, shift: Span) -> Bool {
  every first in 0..work.spans.size {
    every last in first..work.spans.size {
      (start, end) = (work.spans[first].start, work.spans[last].end)
      if start <= shift.end
          and shift.start <= end
          and work.runs_on(first, last, gap => goes_on(kind, gap, agreement)) {
        end - start <= longest_run(kind, start, agreement)
      }
    }
  }
}

// No revision lifts the limit within the period that starts with this spell on duty.
spec fn governs(rule: RollingLimit, spell: Span, work: Timeline, agreement: Agreement) -> Bool {
  end = spell.start + rule.days * 24 * 60
  every duty in work.spans {
    if spell.end <= duty.end <= end { agreement.at(duty.start).rolling_hours.has(rule) }
  }
}

// This is about every period that overlaps the shift, and not only those that the code measures.
spec fn keeps_hours(rule: RollingLimit, work: Timeline, shift: Span) -> Bool {
  every start in shift.start - rule.days * 24 * 60 + 1..shift.end {
    work.count_on_duty(start, start + rule.days * 24 * 60) <= rule.most.minutes
  }
}
