// Finds a driver's rests, and decides which ordinary requirement each has to meet.
import ./limits { Agreement, RestRule }
import ./spans { Span, Timeline }

// A rest is `undecided` if the roster ends too soon to tell whether it's the weekly one. Nothing is
// owed for it yet, but a whole weekly rest is set aside before it can repay anything.
pub type Role = daily | weekly | undecided

pub data Rest {
  span: Span,
  role: Role,
  rule: RestRule,
  role_certain_at: Int,  // Once actual times reach this minute, no later duty can change the role.
}

// The first minute after the ordinary requirement has been met. It's past the end of a short rest.
pub fn Rest.ordinary_end(self) -> Int { @span.start + @rule.ordinary.minutes }

pub spec fn are_in_order(rests: [Rest]) -> Bool {
  every j in 0..rests.size {
    every i in 0..j { rests[i].span.end <= rests[j].span.start }
  }
}

// Every gap between two duties that's longer than a split shift's break is among these.
spec fn misses_no_rest(found: [Span], work: Timeline, agreement: Agreement) -> Bool {
  every i in 1..work.spans.size {
    (start, end) = (work.spans[i - 1].end, work.spans[i].start)
    if end - start > agreement.at(start).longest_split_break.minutes {
      any span in found { span.start == start and span.end == end }
    }
  }
}

// The last rest is cut off at `roster_end`, since nothing is known of the time after that.
pub fn find(work: Timeline, agreement: Agreement, roster_end: Int) -> List<Rest> {
  claim are_in_order(result)
  claim misses_no_rest(result.map(rest => rest.span), work, agreement)
  claim every rest in result {
    every duty in work.spans { not rest.span.overlaps(duty) }
  }

  claim every rest in result {
    limits = agreement.at(rest.span.start)
    rest.rule == if rest.role is :daily { limits.daily_rest } else { limits.weekly_rest }
  }

  first_duty = work.spans.first() else return []
  gaps = rest_gaps(work, agreement, roster_end)
  var rests = gaps.map(span => Rest {
    span,
    role: :daily,
    rule: agreement.at(span.start).daily_rest,
    role_certain_at: span.end + 1,
  })

  var next = 0, week_start = first_duty.start
  while next < gaps.size {
    week = week_from(week_start, gaps, next, agreement)
    for candidate in week.candidates { rests[candidate].role_certain_at = week.certain_at }
    edit weekly = rests[week.chosen]
    weekly.role = if week.is_decided { :weekly } else { :undecided }
    weekly.rule = agreement.at(weekly.span.start).weekly_rest
    week_start = weekly.span.end
    next = week.chosen + 1
  }

  rests
}

fn rest_gaps(work: Timeline, agreement: Agreement, roster_end: Int) -> List<Span> {
  claim spans.are_in_order(result)
  claim misses_no_rest(result, work, agreement)
  claim every gap in result {
    every duty in work.spans { not gap.overlaps(duty) }
  }

  var gaps = List<Span>()
  for at, duty in work.spans {
    if work.spans.get(at + 1) is some(next) {
      gap = Span { start: duty.end, end: next.start }
      if agreement.is_rest(gap) { gaps.push(gap) }
    } else {
      gaps.push(Span { start: duty.end, end: max(duty.end, roster_end) })
    }
  }

  gaps
}

// The rests that could end one working week, and the one that does, as positions among the gaps.
data Week { candidates: List<Int>, chosen: Int, is_decided: Bool, certain_at: Int }

// The weekly rest is the least shortened of those that begin in time, or the latest in a tie, so a
// day off in midweek makes no debt if a full weekend follows. If none is in time, it's the next.
fn week_from(start: Int, gaps: [Span], first: Int, agreement: Agreement) -> Week {
  last = gaps.size - 1
  var due = start + agreement.at(start).longest_working_week.minutes
  var candidates = List<Int>()
  for at in first..gaps.size {
    if gaps[at].start > due and not candidates.is_empty() { break }
    if at == last or agreement.can_be_weekly_rest(gaps[at]) {
      candidates.push(at)
      due = max(due, gaps[at].start)
    }
  }

  chosen = candidates.min_by(at => (weekly_shortfall(gaps[at], agreement), -at))
    else panic("the last rest is always a candidate")
  Week {
    chosen,
    is_decided: weekly_shortfall(gaps[chosen], agreement) == 0 or not candidates.has(last),
    // By then, every rest that began in time has either ended or lasted for a whole weekly rest.
    certain_at: due + agreement.longest_weekly_rest(start, due),
    candidates,
  }
}

fn weekly_shortfall(gap: Span, agreement: Agreement) -> Int {
  max(agreement.at(gap.start).weekly_rest.ordinary.minutes - gap.minutes(), 0)
}
