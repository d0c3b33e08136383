// Works out what a driver is owed for shortened rests, and matches long breaks to those debts.
import ./calendars { Calendar }
import ./limits { hours_text }
import ./rests { Rest, Role }
import ./spans { Span, Timeline, minutes_per_day }

pub data Debt {
  rest: Span,  // The rest that was cut short.
  role: Role,
  minutes: Int,
  deadline: Int,
  repayment: Span? = none,
}

pub fn Debt.is_repaid_by(self, minute: Int) -> Bool {
  @repayment is some(block) and block.end <= minute
}

pub fn Debt.is_repaid_in_time(self) -> Bool { @is_repaid_by(@deadline) }

pub fn Debt.due_text(self, calendar: Calendar) -> Text {
  "{hours_text(@minutes)} due by {calendar.time_text(@deadline)}"
}

pub spec fn is_short(rest: Rest) -> Bool {
  rest.role is not :undecided and rest.span.end - rest.span.start < rest.rule.ordinary.minutes
}

pub spec fn is_owed_for(debt: Debt, rest: Rest) -> Bool {
  debt.rest == rest.span
    and debt.role == rest.role
    and debt.minutes == rest.rule.ordinary.minutes - (rest.span.end - rest.span.start)
    and debt.deadline == rest.span.end + rest.rule.repay_within_days * 24 * 60
}

// The block is in the rest, and leaves the whole of the ordinary requirement before it.
pub spec fn is_spare(block: Span, rest: Rest) -> Bool {
  rest.span.start + rest.rule.ordinary.minutes <= block.start and block.end <= rest.span.end
}

pub spec fn is_properly_repaid(debt: Debt, all_rests: [Rest], away: Timeline) -> Bool {
  block = debt.repayment else return true
  block.end - block.start == debt.minutes
    and block.start >= debt.rest.end
    and away.is_clear_of(block)
    and any rest in all_rests { is_spare(block, rest) }
}

pub spec fn are_apart(a: Span?, b: Span?) -> Bool {
  first = a else return true
  second = b else return true
  first.end <= second.start or second.end <= first.start
}

pub spec fn share_no_minute(debts: [Debt]) -> Bool {
  every j in 0..debts.size {
    every i in 0..j { are_apart(debts[i].repayment, debts[j].repayment) }
  }
}

spec fn is_unused(block: Span, rest: Rest, debts: [Debt], away: Timeline) -> Bool {
  block.start < block.end
    and is_spare(block, rest)
    and away.is_clear_of(block)
    and every debt in debts { are_apart(debt.repayment, block) }
}

// If a later rest has room for the debt that no repayment or absence uses, the debt is repaid by
// then.
spec fn misses_no_room(debt: Debt, debts: [Debt], all_rests: [Rest], away: Timeline) -> Bool {
  every rest in all_rests {
    every room: Span {
      if rest.span.start >= debt.rest.end
          and room.end - room.start == debt.minutes
          and is_unused(room, rest, debts, away) {
        debt.repayment is some(block) and block.end <= room.end
      }
    }
  }
}

// Returns the debts in order of deadline.
pub fn find(all_rests: [Rest], away: Timeline) -> List<Debt> {
  proved require rests.are_in_order(all_rests)
  claim every rest in all_rests {
    if is_short(rest) {
      any debt in result { is_owed_for(debt, rest) }
    }
  }

  claim every debt in result {
    any rest in all_rests { is_short(rest) and is_owed_for(debt, rest) }
  }

  // No rest is owed for twice.
  claim every j in 0..result.size {
    every i in 0..j { result[i].rest != result[j].rest }
  }

  claim every debt in result { is_properly_repaid(debt, all_rests, away) }
  claim every debt in result { misses_no_room(debt, result, all_rests, away) }

  // No minute is counted twice: not for two debts, nor for a debt and any rest's ordinary part.
  claim share_no_minute(result)
  claim every debt in result {
    every rest in all_rests {
      if debt.repayment is some(block) {
        block.end <= rest.span.start
          or block.start >= min(rest.span.end, rest.span.start + rest.rule.ordinary.minutes)
      }
    }
  }

  var debts = all_rests.filter_map(debt_for).sorted_by(debt => debt.deadline)
  repay(edit debts, all_rests, away)
  debts
}

fn debt_for(rest: Rest) -> Debt? {
  minutes = rest.ordinary_end() - rest.span.end
  if rest.role is :undecided or minutes <= 0 { return none }
  deadline = rest.span.end + Int(rest.rule.repay_within_days) * minutes_per_day
  Debt { rest: rest.span, role: rest.role, minutes, deadline }
}

// Debts that can still be met in time choose first, so that one that's late anyway can't make
// another late too. What a break repays never depends on later ones, so it stays repaid.
fn repay(edit debts: List<Debt>, all_rests: [Rest], away: Timeline) {
  proved require rests.are_in_order(all_rests) and debts.all(debt => debt.repayment is none)
  claim debts.size == old debts.size
  claim every i in 0..debts.size { Debt { ..debts[i], repayment: none } == (old debts)[i] }
  claim every debt in debts { is_properly_repaid(debt, all_rests, away) }
  claim share_no_minute(debts)
  claim every debt in debts { misses_no_room(debt, debts, all_rests, away) }

  // Time away counts toward a rest's ordinary length, but repays nothing.
  var free = away.cut_from(spare_time(all_rests))
  for may_be_late in [false, true] {
    invariant is_consistent(debts, free, all_rests, away)
      and holds_unused(free, debts, all_rests, away)

    for at in 0..debts.size {
      // So the earliest block in the free time is the earliest that there's room for anywhere.
      invariant holds_unused(free, debts, all_rests, away)
      invariant every i, debt in debts {
        if (may_be_late and i < at) or debt.repayment is not none {
          misses_no_room(debt, debts, all_rests, away)
        }
      }

      if debts[at].repayment is not none { continue }
      block = take_block(edit free, debts[at], may_be_late)
      debts[at].repayment = block
    }
  }
}

// No spare time has been lost from the free time, but for what the repayments use.
spec fn holds_unused(free: [Span], debts: [Debt], all_rests: [Rest], away: Timeline) -> Bool {
  every rest in all_rests {
    every room: Span {
      if is_unused(room, rest, debts, away) {
        any span in free {
          rest.span.start <= span.start <= room.start and room.end <= span.end
        }
      }
    }
  }
}

// The repayments so far are sound, and the free time is spare time that none of them has used.
spec fn is_consistent(debts: [Debt], free: [Span], all_rests: [Rest], away: Timeline) -> Bool {
  share_no_minute(debts)
    and spans.are_in_order(free)
    and (every debt in debts { is_properly_repaid(debt, all_rests, away) })
    and (every span in free {
      away.is_clear_of(span) and any rest in all_rests { is_spare(span, rest) }
    })
    and (every debt in debts {
      every span in free { are_apart(debt.repayment, span) }
    })
}

fn spare_time(all_rests: [Rest]) -> List<Span> {
  proved require rests.are_in_order(all_rests)
  claim spans.are_in_order(result)
  claim every span in result {
    any rest in all_rests { is_spare(span, rest) }
  }

  claim every rest in all_rests {
    start = rest.span.start + rest.rule.ordinary.minutes
    start >= rest.span.end
      or any span in result { span.start == start and span.end == rest.span.end }
  }

  var spare = List<Span>()
  for rest in all_rests {
    if rest.ordinary_end() < rest.span.end {
      spare.push(Span { start: rest.ordinary_end(), end: rest.span.end })
    }
  }

  spare
}

// Takes the earliest block that repays the whole debt out of the free time.
fn take_block(edit free: List<Span>, debt: Debt, may_be_late: Bool) -> Span? {
  proved require spans.are_in_order(free)
  claim every span in old free {
    if span.start >= debt.rest.end and span.end - span.start >= debt.minutes {
      if result is some(block) { block.end <= span.start + debt.minutes } else { not may_be_late }
    }
  }

  at = try free.find_where(span => span.start >= debt.rest.end and span.minutes() >= debt.minutes)
  block = Span { start: free[at].start, end: free[at].start + debt.minutes }
  if block.end > debt.deadline and not may_be_late { return none }
  free[at] = Span { start: block.end, end: free[at].end }
  block
}
