// Decides whether a driver can take an open shift, by comparing the account with and without it.
import ./accounts { Account, Horizon }
import ./breaches { Breach }
import ./debts { Debt }
import ./limits { Agreement }
import ./rests
import ./spans { Span, Timeline }

part proofs/cover

pub type Refusal =
  | away(Span)  // It holds the whole absence.
  | on_duty(Span)
  | breaks_limit(Breach)
  | loses_repayment(Debt)  // It holds the debt as it stands without the shift.
  | makes_unrepaid_debt(Debt)
  | hides_debt(Debt)       // The roster would be too short to tell whether it's still owed.
  | risks_repayment(Debt)  // A weekly rest that's short or missed may yet take it.

// What taking the shift would do. Each debt is as it would then stand.
pub data Effects {
  new_debts: List<Debt>,
  moved_repayments: List<Debt>,
  shortens_weekly_rest: Bool = false,  // It falls in one, and leaves that week's rest undecided.
}

pub type Verdict = suggested(Effects) | refused(Refusal)

// All that one driver's account is worked out from.
pub data Schedule { duties: List<Span>, away: Timeline, agreement: Agreement, horizon: Horizon }

fn Schedule.account(self) -> Account {
  claim result == Account.of(@duties, @away, @agreement, @horizon)

  Account.of(@duties, @away, @agreement, @horizon)
}

fn Schedule.with_shift(self, shift: Span) -> Schedule {
  claim result.duties == @duties + [shift]
  claim result.away == @away and result.agreement == @agreement and result.horizon == @horizon

  Schedule { ..self, duties: @duties + [shift] }
}

// A schedule whose account has been worked out, so that many shifts can be compared with it.
type Baseline { schedule: read Schedule, account: Account }
  claim @schedule.account() returns _ and @account == @schedule.account()

fn Baseline.of(schedule: Schedule) -> Baseline {
  claim result.schedule == schedule

  Baseline { account: schedule.account(), schedule }
}

pub fn assess(schedule: Schedule, shift: Span) -> Verdict {
  // So all that `Baseline.assess` claims holds here too.
  claim result == Baseline.of(schedule).assess(shift)

  Baseline.of(schedule).assess(shift)
}

// Judges each shift alone, but works out the account without it only once. Each shift still costs
// several passes over all of the duties, so none may be given twice.
pub fn assess_each(schedule: Schedule, shifts: [Span]) -> List<Verdict> {
  proved require shifts.all_distinct(shift => shift)
  claim result.size == shifts.size
  claim every at, shift in shifts {
    assess(schedule, shift) returns _ and result[at] == assess(schedule, shift)
  }

  baseline = Baseline.of(schedule)
  shifts.map(shift => baseline.assess(shift))
}

fn Baseline.assess(self, shift: Span) -> Verdict {
  claim (result is :suggested(..))
    == (@schedule.away.is_clear_of(shift)
      and is_safe(@account, @schedule.with_shift(shift).account(), shift)
      and risks_nothing(@schedule, shift))
  claim if result is :suggested(..) {
    every duty in @schedule.duties { not duty.overlaps(shift) }
  }

  // One minute away refuses the shift, whatever else would, and with a whole absence.
  claim every minute in shift.start..shift.end {
    if @schedule.away.has(minute) {
      result is :refused(:away(days)) and @schedule.away.spans.has(days) and days.overlaps(shift)
    }
  }

  claim if result is :suggested(..) {
    breaches.keeps_limits(@schedule.with_shift(shift).account().work, @schedule.agreement, shift)
  }

  claim if result is :suggested(..) {
    every was in @account.debts {
      was.rest.overlaps(shift) or is_kept(was, @schedule.with_shift(shift).account())
    }
  }

  if @schedule.away.spans.first_where(days => days.overlaps(shift)) is some(days) {
    return :refused(:away(days))
  }

  before = @account
  if before.work.spans.first_where(duty => duty.overlaps(shift)) is some(duty) {
    return :refused(:on_duty(duty))
  }

  proposed = @schedule.with_shift(shift)
  after = proposed.account()
  verdict = judge(before, after, shift)
  spec agreement = @schedule.agreement
  prove if verdict is :suggested(..) { breaches.keeps_limits(after.work, agreement, shift) } by {
    breaches.clear_shift_keeps_limits(after.breaches, after.work, agreement, shift)
  }

  prove every was in before.debts {
    if verdict is :suggested(..) and not was.rest.overlaps(shift) { is_kept(was, after) }
  } by {
    // The shift is elsewhere, so the debt's rest is still a rest.
    prove accounts.is_rest_between(was.rest, proposed.duties, agreement)
    keeps_debt(was, before, after, shift, agreement)
  }

  if verdict is :refused(_) { return verdict }

  // An undecided rest makes no debt yet, so see what it would do if no better rest follows it. A
  // later miss can cost a repayment too, but it can also hide that harm, by taking the same break
  // with or without the shift. So it's tried both ways.
  for later_misses in [LaterMisses.ignored, :counted] {
    without = @schedule.debts_if_busy(later_misses)
    with_it = proposed.debts_if_busy(later_misses)
    if displaced(before.debts, without, with_it) is some(was) {
      return :refused(:risks_repayment(was))
    }
  }

  verdict
}

// What to make of a weekly rest that would be missed only by working on after the last real duty.
type LaterMisses = ignored | counted

// Returns the debts as they'd be if the driver had no more time off after the roster's end.
fn Schedule.debts_if_busy(self, later_misses: LaterMisses) -> List<Debt> {
  claim if later_misses is :counted {
    busy = Timeline.of(@duties + [endless_duty(@horizon)])
    result == debts.find(rests.find(busy, @agreement, @horizon.roster_end), @away)
  }

  miss_before = match later_misses {
    :ignored => @duties.map(duty => duty.end).max() else @horizon.roster_end
    :counted => Int.max_value()
  }

  work = Timeline.of(@duties + [endless_duty(@horizon)])
  debts.find(rests.find(work, @agreement, @horizon.roster_end, miss_before), @away)
}

// Returns a debt that has a repayment, and that's worse off with the shift than without.
fn displaced(owed: [Debt], without: [Debt], with_it: [Debt]) -> Debt? {
  claim (result is none) == displaces_none(owed, without, with_it)

  harmed = with_it.filter(debt => is_harmed(debt, without))
  owed.first_where(was => was.repayment is not none and harmed.any(debt => debt.rest == was.rest))
}

// The debt is still there, and is repaid in time or no later than it was. The one way for it to go
// is that its rest is no longer the weekly one, and is a full daily rest.
spec fn is_kept(was: Debt, after: Account) -> Bool {
  (any debt in after.debts {
    waits_no_longer(debt, was)
      or ((debt.rest, debt.minutes, debt.deadline) == (was.rest, was.minutes, was.deadline)
        and debt.repayment is some(block)
        and block.end <= was.deadline)
  })
    or (was.role is :weekly and any rest in after.rests {
      rest.span == was.rest and rest.role is :daily and not debts.is_short(rest)
    })
}

// Suppose that the driver has no more time off once the roster ends, so that every undecided rest
// is judged as it stands. Even then, the shift costs no debt the repayment that it has now, whether
// or not a weekly rest is missed after that.
spec fn risks_nothing(schedule: Schedule, shift: Span) -> Bool {
  every later_misses in [LaterMisses.ignored, :counted] {
    displaces_none(
      schedule.account().debts,
      schedule.debts_if_busy(later_misses),
      schedule.with_shift(shift).debts_if_busy(later_misses),
    )
  }
}

spec fn displaces_none(owed: [Debt], without: [Debt], with_it: [Debt]) -> Bool {
  every debt in with_it {
    if (any was in owed { was.rest == debt.rest and was.repayment is not none }) {
      (debt.repayment is some(block) and block.end <= debt.deadline)
        or any other in without { waits_no_longer(debt, other) }
    }
  }
}

// It starts as the roster ends, and outlasts any working week that the limits could allow, and the
// grace after it.
fn endless_duty(horizon: Horizon) -> Span {
  claim result.start == horizon.roster_end and result.end - result.start > u32.max_value() + 24 * 60

  length = Int(u32.max_value()) + rests.grace_minutes + 1
  Span { start: horizon.roster_end, end: horizon.roster_end + length }
}

// The shift is part of no breach and causes none. Every debt is repaid in time, or else was owed
// already and is repaid no later than it would have been. No rest that had a debt is left
// undecided.
spec fn is_safe(before: Account, after: Account, shift: Span) -> Bool {
  (every duty in before.work.spans { duty.end <= shift.start or shift.end <= duty.start })
    and (every breach in after.breaches {
      before.breaches.has(breach) and breaches.is_clear_of(breach, shift, after.work)
    })
    and (every debt in after.debts {
      (debt.repayment is some(block) and block.end <= debt.deadline)
        or any was in before.debts { waits_no_longer(debt, was) }
    })
    and every was in before.debts {
      every rest in after.rests {
        rest.role is not :undecided
          or rest.span.start < was.rest.start
          or was.rest.end < rest.span.end
      }
    }
}

// This restates `is_no_worse` on purpose, so that a slip there can't change the claim too.
spec fn waits_no_longer(debt: Debt, was: Debt) -> Bool {
  (debt.rest, debt.role, debt.minutes, debt.deadline)
      == (was.rest, was.role, was.minutes, was.deadline)
    and match (was.repayment, debt.repayment) {
      (none, _) => true
      (some(_), none) => false
      (some(planned), some(block)) => block.end <= planned.end
    }
}

fn judge(before: Account, after: Account, shift: Span) -> Verdict {
  proved require every duty in before.work.spans { not duty.overlaps(shift) }
  claim (result is :suggested(..)) == is_safe(before, after, shift)

  // No debt is left without a repayment unless it had none before.
  claim if result is :suggested(..) {
    every debt in after.debts {
      if debt.repayment is none { before.debts.has(debt) }
    }
  }

  // A driver whose roster was in order still has one that's in order.
  claim if result is :suggested(..) and is_in_order(before) { is_in_order(after) }

  known = Set.of(before.breaches)
  joined = after.work.spans.filter(spell => spell.contains(shift))
  breach = after.breaches.first_where(each => {
    each.span.touches(shift)
      or not known.has(each)
      or joined.any(spell => spell.contains(each.span))
  })

  if breach is some(found) { return :refused(:breaks_limit(found)) }

  if after.debts.first_where(debt => is_harmed(debt, before.debts)) is some(debt) {
    was = earlier_form(debt, before) else return :refused(:makes_unrepaid_debt(debt))
    return :refused(:loses_repayment(was))
  }

  // An undecided rest makes no debt, so nothing would keep its repayment from going to another.
  undecided = after.rests.filter(rest => rest.role is :undecided)
  hidden = before.debts.first_where(was => undecided.any(rest => was.rest.contains(rest.span)))
  if hidden is some(was) { return :refused(:hides_debt(was)) }

  :suggested(effects(before, after, shift))
}

spec fn is_in_order(account: Account) -> Bool {
  account.breaches.is_empty()
    and every debt in account.debts { debt.repayment is some(block) and block.end <= debt.deadline }
}

fn is_same_debt(a: Debt, b: Debt) -> Bool { Debt { ..a, repayment: b.repayment } == b }

fn is_harmed(debt: Debt, before: [Debt]) -> Bool {
  not debt.is_repaid_in_time() and not before.any(was => is_no_worse(debt, was))
}

fn is_no_worse(debt: Debt, was: Debt) -> Bool {
  if not is_same_debt(debt, was) { return false }
  planned = was.repayment else return true
  debt.is_repaid_by(planned.end)
}

fn earlier_form(debt: Debt, before: Account) -> Debt? {
  before.debts.first_where(was => is_same_debt(debt, was))
}

fn effects(before: Account, after: Account, shift: Span) -> Effects {
  shortens_weekly_rest = before.rests.any(was => {
    was.role is :weekly
      and was.span.overlaps(shift)
      and after.rests.any(rest => rest.role is :undecided and rest.week_start == was.week_start)
  })

  var found = Effects { new_debts: [], moved_repayments: [], shortens_weekly_rest }
  for debt in after.debts {
    match earlier_form(debt, before) {
      none => found.new_debts.push(debt)
      some(was) => if was.repayment != debt.repayment { found.moved_repayments.push(debt) }
    }
  }

  found
}
