// Finds a driver's rests, and decides which ordinary requirement each has to meet.
import ./limits { Agreement, RestRule }
import ./spans { Span, Timeline }

part proofs/rests

// A weekly rest that hasn't begun this long after its week's limit was missed.
pub const grace_minutes = 24 * 60

// A rest is `undecided` if the roster ends too soon to tell whether it's the weekly one. Nothing is
// owed for it yet, but a whole weekly rest is set aside before it can repay anything.
pub type Role = daily | weekly | undecided

pub data Rest {
  span: Span,
  role: Role,
  rule: RestRule,
  role_fixed_at: Int,       // Once actual times reach this minute, only a miss can change the role.
  week_start: Int? = none,  // When the week that it ends began, unless it's a daily rest.
}

// The first minute after the ordinary requirement has been met. It's past the end of a short rest.
pub fn Rest.ordinary_end(self) -> Int { @span.start + @rule.ordinary.minutes }

pub spec fn are_in_order(rests: [Rest]) -> Bool {
  every j in 0..rests.size {
    every i in 0..j {
      rests[i].span.start < rests[i].span.end <= rests[j].span.start
    }
  }
}

// Every gap between two duties that's longer than a split shift's break is among these.
spec fn misses_no_rest(found: [Span], work: Timeline, agreement: Agreement) -> Bool {
  every i in 1..work.spans.size {
    (start, end) = (work.spans[i - 1].end, work.spans[i].start)
    if end - start > agreement.at(start).longest_split_break.minutes {
      any span in found { span.start == start and span.end == end }
    }
  }
}

// Each is such a gap, but for the last, which follows the last duty and stops where the roster
// does.
spec fn invents_no_rest(
  found: [Span],
  work: Timeline,
  agreement: Agreement,
  roster_end: Int,
) -> Bool {
  last_duty = work.spans.last() else return found.size == 0
  found.last() is some(last)
    and last.start == last_duty.end
    and last.end == max(last_duty.end, roster_end)
    and every at in 0..found.size - 1 { is_between_duties(found[at], work, agreement) }
}

spec fn is_between_duties(gap: Span, work: Timeline, agreement: Agreement) -> Bool {
  gap.end - gap.start > agreement.at(gap.start).longest_split_break.minutes and work.has_gap(gap)
}

// A rest between duties is never left undecided if it's too short to be a weekly one, and even a
// miss leaves a short night as a daily rest.
pub spec fn may_have_role(gap: Span, role: Role, agreement: Agreement) -> Bool {
  match role {
    :daily => true
    :weekly => gap.end - gap.start >= agreement.at(gap.start).daily_rest.ordinary.minutes
    :undecided => is_long_enough(gap, agreement)
  }
}

pub spec fn has_right_rule(rest: Rest, agreement: Agreement) -> Bool {
  limits = agreement.at(rest.span.start)
  rest.rule == if rest.role is :daily { limits.daily_rest } else { limits.weekly_rest }
}

// Each week starts when it should, and has the right weekly or undecided rest. The comment on
// `find` says what `miss_before` is for, here and below.
spec fn has_right_roles(
  found: [Rest],
  gaps: [Span],
  first_sign_on: Int,
  agreement: Agreement,
  miss_before: Int,
) -> Bool {
  found.size == gaps.size and every chosen in 0..found.size {
    every first in 0..chosen + 1 {
      if is_one_week(found, first, chosen) {
        start = if first == 0 { first_sign_on } else { start_after(found[first - 1], agreement) }
        is_start_known = not follows_unfinished_week(found, gaps, first, agreement)
        found[chosen].week_start == start
          and is_right_choice(
            start,
            is_start_known,
            gaps,
            first,
            chosen,
            found[chosen].role,
            agreement,
            miss_before,
          )
      }
    }
  }
}

spec fn is_right_choice(
  start: Int,
  is_start_known: Bool,
  gaps: [Span],
  first: Int,
  chosen: Int,
  role: Role,
  agreement: Agreement,
  miss_before: Int,
) -> Bool {
  if is_start_known and is_missed(start, gaps, first, agreement, miss_before) {
    stands_in(start, gaps, first, chosen, agreement) and role is :weekly
  } else {
    ends_week(start, gaps, first, chosen, agreement)
      and (role is :undecided)
        == (may_improve(start, gaps, chosen, agreement) or not is_start_known)
  }
}

// The next week starts when this rest ends, but after a miss, no sooner than the week's limit.
spec fn start_after(rest: Rest, agreement: Agreement) -> Int {
  start = rest.week_start else return rest.span.end
  if is_long_enough(rest.span, agreement) { return rest.span.end }
  max(rest.span.end, start + agreement.at(start).longest_working_week.minutes)
}

spec fn is_one_week(found: [Rest], first: Int, last: Int) -> Bool {
  0 <= first <= last < found.size
    and (first == 0 or found[first - 1].role is not :daily)
    and found[last].role is not :daily
    and every at in first..last { found[at].role is :daily }
}

// This is README.md's rule for the week that begins at `start`, whose first rest is at `first`.
spec fn ends_week(start: Int, gaps: [Span], first: Int, chosen: Int, agreement: Agreement) -> Bool {
  due = start + agreement.at(start).longest_working_week.minutes
  0 <= first <= chosen < gaps.size
    and is_eligible(gaps, chosen, agreement)
    and every other in first..gaps.size {
      if other != chosen and is_eligible(gaps, other, agreement) {
        if gaps[other].start > due {
          chosen < other
        } else {
          (own, others) = (missing(gaps[chosen], agreement), missing(gaps[other], agreement))
          gaps[chosen].start <= due and (own < others or (own == others and other < chosen))
        }
      }
    }
}

spec fn cutoff(start: Int, agreement: Agreement) -> Int {
  start + agreement.at(start).longest_working_week.minutes + 24 * 60
}

// The roster shows that no long-enough rest begins by the cutoff, and some rest can take its place.
spec fn is_missed(
  start: Int,
  gaps: [Span],
  first: Int,
  agreement: Agreement,
  miss_before: Int,
) -> Bool {
  0 <= first
    and cutoff(start, agreement) < miss_before
    and (every at in first..gaps.size {
      not is_eligible(gaps, at, agreement) or gaps[at].start > cutoff(start, agreement)
    })
    and any at in first..gaps.size { can_stand_in(start, gaps[at], agreement) }
}

spec fn can_stand_in(start: Int, gap: Span, agreement: Agreement) -> Bool {
  start <= gap.start <= cutoff(start, agreement)
    and gap.end - gap.start >= agreement.at(gap.start).daily_rest.ordinary.minutes
}

// This is README.md's rule for a week whose weekly rest was missed.
spec fn stands_in(start: Int, gaps: [Span], first: Int, chosen: Int, agreement: Agreement) -> Bool {
  0 <= first <= chosen < gaps.size
    and can_stand_in(start, gaps[chosen], agreement)
    and every other in first..gaps.size {
      if other != chosen and can_stand_in(start, gaps[other], agreement) {
        (own, others) = (missing(gaps[chosen], agreement), missing(gaps[other], agreement))
        own < others or (own == others and other < chosen)
      }
    }
}

// The rest at the roster's end may yet end the week that begins at `start`.
spec fn is_unfinished_week(start: Int, gaps: [Span], agreement: Agreement) -> Bool {
  gaps.last() is some(last)
    and last.start <= start + agreement.at(start).longest_working_week.minutes
}

// The chosen rest is short, and the one at the roster's end may yet take its place or grow longer.
spec fn may_improve(start: Int, gaps: [Span], chosen: Int, agreement: Agreement) -> Bool {
  0 <= chosen < gaps.size
    and missing(gaps[chosen], agreement) > 0
    and (chosen == gaps.size - 1 or is_unfinished_week(start, gaps, agreement))
}

// Some week whose first rest comes before the one at `first` is unfinished.
spec fn follows_unfinished_week(
  found: [Rest],
  gaps: [Span],
  first: Int,
  agreement: Agreement,
) -> Bool {
  first <= found.size and any at in 0..first {
    found[at].week_start is some(start) and is_unfinished_week(start, gaps, agreement)
  }
}

spec fn is_eligible(gaps: [Span], at: Int, agreement: Agreement) -> Bool {
  gap = gaps.get(at) else return false
  at == gaps.size - 1 or is_long_enough(gap, agreement)
}

spec fn is_long_enough(gap: Span, agreement: Agreement) -> Bool {
  gap.end - gap.start >= agreement.at(gap.start).weekly_rest.shortest.minutes
}

spec fn missing(gap: Span, agreement: Agreement) -> Int {
  max(agreement.at(gap.start).weekly_rest.ordinary.minutes - (gap.end - gap.start), 0)
}

// The last rest is cut off at `roster_end`, since nothing is known of the time after that.
//
// A week whose grace lasts until `miss_before` is never taken to have missed its rest. An account
// leaves that out, so that every miss counts. It's for cover.stet, which adds a made-up, endless
// duty to see what the undecided rests would cost as they stand. That duty would also make the last
// week miss its rest, which can take a repayment with or without the shift that's being judged, and
// so hide the shift's own harm. Passing the last real sign-off keeps only the roster's own misses.
pub fn find(
  work: Timeline,
  agreement: Agreement,
  roster_end: Int,
  miss_before: Int = Int.max_value(),
) -> List<Rest> {
  claim are_in_order(result)
  claim misses_no_rest(result.map(rest => rest.span), work, agreement)
  claim invents_no_rest(result.map(rest => rest.span), work, agreement, roster_end)
  claim if work.spans.first() is some(duty) {
    has_right_roles(result, result.map(rest => rest.span), duty.start, agreement, miss_before)
  }

  // While it isn't known where one week ends, it isn't known where any later one does.
  claim every j in 0..result.size {
    every i in 0..j {
      result[i].role is not :undecided or result[j].role is not :weekly
    }
  }

  // Nothing is owed for a rest that only the roster's end has cut short.
  claim if result.last() is some(last) {
    last.role is :undecided or (last.role is :weekly and missing(last.span, agreement) == 0)
  }

  claim every at in 0..result.size - 1 {
    may_have_role(result[at].span, result[at].role, agreement)
  }

  // Every rest but a daily one belongs to a week, and begins no sooner than that week does.
  claim every rest in result { (rest.week_start is none) == (rest.role is :daily) }
  claim every rest in result {
    rest.week_start is not some(start) or start <= rest.span.start
  }

  claim every rest in result {
    every duty in work.spans { not rest.span.overlaps(duty) }
  }

  claim every rest in result { has_right_rule(rest, agreement) }

  first_duty = work.spans.first() else return []
  gaps = rest_gaps(work, agreement, roster_end)
  var rests = gaps.map(span => Rest {
    span,
    role: :daily,
    rule: agreement.at(span.start).daily_rest,
    role_fixed_at: span.end + 1,
  })

  var next = 0, week_start = first_duty.start, is_start_certain = true
  while next < gaps.size {
    invariant every at in 0..gaps.size { rests[at].span == gaps[at] }
    invariant every at in next..gaps.size { rests[at].role is :daily }
    invariant next == 0 or rests[next - 1].role is not :daily
    invariant every rest in rests { (rest.week_start is none) == (rest.role is :daily) }
    invariant next == gaps.size
      or week_start
        == if next == 0 { first_duty.start } else { start_after(rests[next - 1], agreement) }
    invariant next == gaps.size
      or is_start_certain == not follows_unfinished_week(rests, gaps, next, agreement)
    invariant every rest in rests {
      rest.week_start is not some(start) or start <= rest.span.start
    }

    invariant every at in next..gaps.size {
      not is_eligible(gaps, at, agreement) or week_start <= gaps[at].start
    }

    invariant every at in 0..next { not is_start_certain or rests[at].role is not :undecided }
    invariant every j in 0..next {
      every i in 0..j {
        rests[i].role is not :undecided or rests[j].role is not :weekly
      }
    }

    invariant every at in 0..gaps.size - 1 { may_have_role(gaps[at], rests[at].role, agreement) }
    invariant has_right_roles(rests, gaps, first_duty.start, agreement, miss_before)
    invariant rests[gaps.size - 1].role is not :weekly
      or missing(gaps[gaps.size - 1], agreement) == 0

    missed = if is_start_certain {
      missed_week(week_start, gaps, next, agreement, miss_before)
    } else {
      none
    }

    week = missed else week_from(week_start, gaps, next, agreement)
    spec before = rests
    for candidate in week.candidates { rests[candidate].role_fixed_at = week.role_fixed_at }
    edit weekly = rests[week.chosen]
    weekly.role = if week.is_decided and is_start_certain { :weekly } else { :undecided }
    weekly.rule = agreement.at(weekly.span.start).weekly_rest
    weekly.week_start = week_start
    proof adds_week(
      before, rests, gaps, first_duty.start, next, week.chosen, agreement, miss_before,
    )
    week_start = week.next_start
    if week.candidates.has(gaps.size - 1) { is_start_certain = false }
    next = week.chosen + 1
  }

  prove rests.map(rest => rest.span) == gaps
  rests
}

fn rest_gaps(work: Timeline, agreement: Agreement, roster_end: Int) -> List<Span> {
  claim spans.are_in_order(result)
  claim misses_no_rest(result, work, agreement)
  claim invents_no_rest(result, work, agreement, roster_end)
  claim every gap in result {
    every duty in work.spans { not gap.overlaps(duty) }
  }

  var gaps = List<Span>()
  for at, duty in work.spans {
    invariant if at == work.spans.size {
      invents_no_rest(gaps, work, agreement, roster_end)
    } else {
      every gap in gaps { is_between_duties(gap, work, agreement) }
    }

    if work.spans.get(at + 1) is some(next) {
      gap = Span { start: duty.end, end: next.start }
      if agreement.is_rest(gap) { gaps.push(gap) }
    } else {
      gaps.push(Span { start: duty.end, end: max(duty.end, roster_end) })
    }
  }

  gaps
}

spec fn begin_in_order(gaps: [Span]) -> Bool {
  every j in 0..gaps.size {
    every i in 0..j { gaps[i].start < gaps[j].start }
  }
}

// The rests that could end one working week, and the one that does, as positions among the gaps.
// Each candidate gets the week's `role_fixed_at`, which the comment on `Account` explains.
data Week {
  candidates: List<Int>,
  chosen: Int,
  is_decided: Bool,
  role_fixed_at: Int,
  next_start: Int,
}

fn week_limit(start: Int, agreement: Agreement) -> Int {
  start + agreement.at(start).longest_working_week.minutes
}

// By then, every rest that began within the grace has ended or lasted for a whole weekly rest.
fn week_close(start: Int, agreement: Agreement) -> Int {
  latest = week_limit(start, agreement) + grace_minutes
  latest + agreement.longest_rest(start, latest, :weekly)
}

// The weekly rest is the least shortened of those that begin in time, or the latest in a tie, so a
// day off in midweek makes no debt if a full weekend follows. If none is in time, it's the next.
fn week_from(start: Int, gaps: [Span], first: Int, agreement: Agreement) -> Week {
  proved require 0 <= first < gaps.size and begin_in_order(gaps)
  claim ends_week(start, gaps, first, result.chosen, agreement)
  claim result.next_start == gaps[result.chosen].end
  claim result.is_decided == not may_improve(start, gaps, result.chosen, agreement)
  claim result.candidates.has(gaps.size - 1)
    == (result.chosen == gaps.size - 1 or is_unfinished_week(start, gaps, agreement))

  last = gaps.size - 1
  var due = week_limit(start, agreement)
  var candidates = List<Int>()
  spec in_time = due
  for at in first..gaps.size {
    invariant every other in candidates {
      first <= other < at and is_eligible(gaps, other, agreement)
    }

    invariant every other in first..at {
      if is_eligible(gaps, other, agreement) { candidates.has(other) }
    }

    invariant if due == in_time {
      every other in candidates { gaps[other].start <= due }
    } else {
      due > in_time and candidates.size == 1 and gaps[candidates[0]].start == due
    }

    if gaps[at].start > due and not candidates.is_empty() { break }
    if at == last or agreement.can_be_weekly_rest(gaps[at]) {
      candidates.push(at)
      due = max(due, gaps[at].start)
    }
  }

  chosen =
    least_shortened(candidates, gaps, agreement) else panic("the last rest is always a candidate")
  Week {
    chosen,
    is_decided: weekly_shortfall(gaps[chosen], agreement) == 0 or not candidates.has(last),
    // By then, every rest that began in time has either ended or lasted for a whole weekly rest.
    role_fixed_at: due + agreement.longest_rest(start, due, :weekly),
    next_start: gaps[chosen].end,
    candidates,
  }
}

// Returns none unless the roster goes far enough to show a miss, and there's a rest to stand in.
fn missed_week(
  start: Int,
  gaps: [Span],
  first: Int,
  agreement: Agreement,
  miss_before: Int,
) -> Week? {
  proved require 0 <= first < gaps.size and begin_in_order(gaps)
  claim (result is not none) == is_missed(start, gaps, first, agreement, miss_before)
  claim if result is some(week) {
    stands_in(start, gaps, first, week.chosen, agreement)
      and week.is_decided
      and not week.candidates.has(gaps.size - 1)
      and not is_long_enough(gaps[week.chosen], agreement)
      and week.next_start
        == max(gaps[week.chosen].end, start + agreement.at(start).longest_working_week.minutes)
  }

  limit = week_limit(start, agreement)
  if min(gaps[gaps.size - 1].start, miss_before) <= limit + grace_minutes { return none }
  chosen = try stand_in(start, gaps, first, agreement)
  Week {
    candidates: [chosen],
    chosen,
    is_decided: true,
    role_fixed_at: week_close(start, agreement),
    next_start: max(gaps[chosen].end, limit),
  }
}

// Returns the rest that becomes the weekly one if the week has no others than these. There's none
// if a long-enough rest begins within the grace. A short night can't serve, or it would lose its
// own debt.
fn stand_in(start: Int, gaps: [Span], first: Int, agreement: Agreement) -> Int? {
  proved require 0 <= first <= gaps.size and begin_in_order(gaps)
  claim (result is not none)
    == ((every at in first..gaps.size {
      not is_long_enough(gaps[at], agreement) or gaps[at].start > cutoff(start, agreement)
    }) and any at in first..gaps.size { can_stand_in(start, gaps[at], agreement) })

  claim if result is some(chosen) { stands_in(start, gaps, first, chosen, agreement) }

  latest = week_limit(start, agreement) + grace_minutes
  var nights = List<Int>()
  for at in first..gaps.size {
    invariant every other in first..at { not is_long_enough(gaps[other], agreement) }
    invariant every other in nights {
      first <= other < at and can_stand_in(start, gaps[other], agreement)
    }

    invariant every other in first..at {
      if can_stand_in(start, gaps[other], agreement) { nights.has(other) }
    }

    gap = gaps[at]
    if gap.start > latest { break }
    if agreement.can_be_weekly_rest(gap) { return none }
    if gap.start >= start and gap.minutes() >= agreement.at(gap.start).daily_rest.ordinary.minutes {
      nights.push(at)
    }
  }

  least_shortened(nights, gaps, agreement)
}

// Returns the first rest that a miss could make the weekly one, as far as actual times can tell.
pub fn first_stand_in(all_rests: [Rest], agreement: Agreement, now: Int) -> Span? {
  proved require are_in_order(all_rests)
  claim result is not some(rest) or rest.start < now

  for rest in all_rests {
    start = rest.week_start else continue
    if start >= now or week_close(start, agreement) <= now { continue }
    so_far = all_rests
      .filter(each => start <= each.span.start < now)
      .map(each => Span { start: each.span.start, end: min(each.span.end, now) })
    if stand_in(start, so_far, 0, agreement) is some(at) { return so_far[at] }
  }

  none
}

// Actual times have reached the close of this rest's week, if it's a weekly or undecided one.
spec fn is_closed(rest: Rest, agreement: Agreement, now: Int) -> Bool {
  start = rest.week_start else return true
  latest = cutoff(start, agreement)
  latest <= now and latest + agreement.longest_rest(start, latest, :weekly) <= now
}

// The weekly rests that began before `until` are just those whose weeks have closed, along with
// every earlier week.
pub spec fn are_weeks_closed_until(
  until: Int,
  all_rests: [Rest],
  agreement: Agreement,
  now: Int,
) -> Bool {
  every minute in Int.min_value()..now {
    (minute < until)
      == every rest in all_rests { minute < rest.span.start or is_closed(rest, agreement, now) }
  }
}

// Returns the minute before which no roster can change which rests are weekly ones. An earlier week
// decides where a later one starts, and may close after it if the limits have changed.
pub fn weeks_closed_until(all_rests: [Rest], agreement: Agreement, now: Int) -> Int {
  proved require are_in_order(all_rests)
  claim are_weeks_closed_until(result, all_rests, agreement, now)

  unclosed = all_rests.first_where(
    rest => rest.week_start is some(start) and week_close(start, agreement) > now
  )
  unclosed?.span.start else now
}

// The latest wins a tie.
fn least_shortened(candidates: [Int], gaps: [Span], agreement: Agreement) -> Int? {
  candidates.min_by(at => (weekly_shortfall(gaps[at], agreement), -at))
}

fn weekly_shortfall(gap: Span, agreement: Agreement) -> Int {
  max(agreement.at(gap.start).weekly_rest.ordinary.minutes - gap.minutes(), 0)
}
