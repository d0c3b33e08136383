// Where one driver stands. It's worked out afresh from the duties, so a correction to an old day
// carries through to every debt.
import ./breaches { Breach }
import ./debts { Debt }
import ./limits { Agreement, Days }
import ./rests { Rest, may_have_role }
import ./spans { Span, Timeline, minutes_per_day }

// Duties that start before `actual_end` were worked, and the others are planned. Nothing is known
// of the time from `roster_end` on.
pub data Horizon { actual_end: Int, roster_end: Int } where actual_end <= roster_end

// Later work can change which rest is a week's weekly one, and with it what's owed and repaid.
// Three minutes say how much of that is final:
// - `weeks_closed_until` is about debts. No plan can take away a weekly debt whose rest began
//   before it, so only such a weekly debt can be overdue.
// - `settled_until` is about repayments. One that ends by then stands, so its debt is settled and
//   not just taken.
// - `role_fixed_at` is about one Rest, and is how far actual times have to reach before only a miss
//   can change its role. A Week gives its own to each rest that could end it. Unlike the other two,
//   it may be in the future, and it then holds `settled_until` back.
pub type Account {
  pub readonly horizon: Horizon,
  pub readonly work: Timeline,
  pub readonly rests: List<Rest>,
  pub readonly debts: List<Debt>,
  pub readonly breaches: List<Breach>,
  pub readonly weeks_closed_until: Int,
  settled_until: Int,
}
  claim @settled_until <= @horizon.actual_end

pub spec fn is_rest_between(gap: Span, duties: [Span], agreement: Agreement) -> Bool {
  spans.is_gap(gap, duties)
    and gap.end - gap.start > agreement.at(gap.start).longest_split_break.minutes
}

pub spec fn has_rest(all_rests: [Rest], gap: Span, agreement: Agreement) -> Bool {
  any rest in all_rests {
    rest.span == gap and may_have_role(gap, rest.role, agreement)
  }
}

pub fn Account.of(
  duties: [Span],
  away: Timeline,
  agreement: Agreement,
  horizon: Horizon,
) -> Account {
  claim result.horizon == horizon and result.work == Timeline.of(duties)
  claim result.breaches == breaches.find(result.work, agreement)
  claim result.rests == rests.find(result.work, agreement, horizon.roster_end)
  claim result.debts == debts.find(result.rests, away)
  claim rests.are_weeks_closed_until(
    result.weeks_closed_until, result.rests, agreement, horizon.actual_end,
  )

  // These go straight from the duties to the rests and the debts.
  claim every gap: Span {
    if is_rest_between(gap, duties, agreement) { has_rest(result.rests, gap, agreement) }
  }

  claim every debt in result.debts {
    is_rest_between(debt.rest, duties, agreement) and may_have_role(debt.rest, debt.role, agreement)
  }

  claim every gap: Span {
    missing = agreement.at(gap.start).daily_rest.ordinary.minutes - (gap.end - gap.start)
    if missing > 0 and is_rest_between(gap, duties, agreement) {
      any debt in result.debts { debt.rest == gap and debt.minutes == missing }
    }
  }

  // A weekly rest that's cut short or missed is owed, and none of its minutes repays anything.
  claim every rest in result.rests {
    missing =
      agreement.at(rest.span.start).weekly_rest.ordinary.minutes - (rest.span.end - rest.span.start)
    if rest.role is :weekly and missing > 0 {
      (any debt in result.debts { debt.rest == rest.span and debt.minutes == missing })
        and every debt in result.debts { debts.are_apart(debt.repayment, rest.span) }
    }
  }

  // Time that hasn't been loaded is no part of any rest, so it repays nothing.
  claim every rest in result.rests {
    any duty in duties { duty.end == rest.span.start }
  }

  claim if (every duty in duties { duty.start <= horizon.roster_end }) {
    every rest in result.rests { rest.span.end <= max(rest.span.start, horizon.roster_end) }
  }

  // Nobody is on duty during a repayment.
  claim every debt in result.debts {
    every duty in duties {
      if debt.repayment is some(block) { not block.overlaps(duty) }
    }
  }

  // Nor is anyone away during one.
  claim every debt in result.debts {
    every minute: Int {
      if debt.repayment is some(block) and block.start <= minute < block.end {
        not away.has(minute)
      }
    }
  }

  work = Timeline.of(duties)
  all_rests = rests.find(work, agreement, horizon.roster_end)
  all_debts = debts.find(all_rests, away)
  prove every gap: Span { spans.is_gap(gap, duties) == work.has_gap(gap) } by {
    spans.same_gaps(duties, work, gap)
  }

  Account {
    horizon,
    weeks_closed_until: rests.weeks_closed_until(all_rests, agreement, horizon.actual_end),
    settled_until: settled_until(all_rests, all_debts, agreement, horizon.actual_end),
    breaches: breaches.find(work, agreement),
    work,
    rests: all_rests,
    debts: all_debts,
  }
}

// Returns the minute up to which repayments stand, whatever is worked from now on. A day off that
// has been taken may yet have to serve as the weekly rest, if the planned weekend is worked, and so
// may a long night.
fn settled_until(all_rests: [Rest], all_debts: [Debt], agreement: Agreement, now: Int) -> Int {
  proved require rests.are_in_order(all_rests)
  claim result <= now

  until = rests.first_stand_in(all_rests, agreement, now)?.start else now
  rest = all_rests.first_where(rest => rest.role_fixed_at > now or rest.span.end >= now)
    else return until

  // As a break goes on it may come to fit a larger debt, which would push out a smaller one.
  is_all_repaid = all_debts.all(debt => debt.rest.start >= now or debt.is_repaid_by(now))
  if rest.role_fixed_at <= now and is_all_repaid { until } else { min(rest.span.start, until) }
}

pub type Status =
  // The deadline has passed, the time hasn't been given back, and no plan can undo the debt.
  | overdue
  | unplanned  // The roster has no break that repays it by the deadline.
  | planned    // The roster repays it in time.
  | taken      // The break has been taken, but may yet be needed as a weekly rest.
  | settled

pub fn Account.status(self, debt: Debt) -> Status {
  // A plan settles nothing.
  claim if result is :settled | :taken {
    debt.repayment is some(block) and block.end <= @horizon.actual_end
  }

  claim (result is :overdue)
    == (debt.deadline <= @horizon.actual_end
      and (debt.role is :daily or debt.rest.start < @weeks_closed_until)
      and not (debt.repayment is some(block) and block.end <= @horizon.actual_end))

  claim (result is :planned)
    == (debt.repayment is some(block) and @horizon.actual_end < block.end <= debt.deadline)

  if debt.is_repaid_by(@settled_until) { return :settled }
  if debt.is_repaid_by(@horizon.actual_end) { return :taken }
  is_final = debt.role is :daily or debt.rest.start < @weeks_closed_until
  if is_final and debt.deadline <= @horizon.actual_end { return :overdue }
  if debt.is_repaid_in_time() { :planned } else { :unplanned }
}

pub fn Account.open_debts(self) -> List<Debt> {
  // However old a debt is, it's listed until the driver has really had the time off.
  claim every debt in @debts {
    result.has(debt) or (debt.repayment is some(block) and block.end <= @horizon.actual_end)
  }

  @debts.filter(debt => @status(debt) is not :settled)
}

pub spec fn is_given_back(debt: Debt, account: Account) -> Bool {
  debt.repayment is some(block) and block.end <= account.horizon.actual_end
}

pub spec fn Account.is_in_arrears(self) -> Bool {
  any debt in @debts {
    @status(debt) is :overdue
      or (@status(debt) is :taken and debt.repayment is some(block) and block.end > debt.deadline)
  }
}

// Returns the debts that are overdue, or were repaid late by a break that may not stand.
pub fn Account.arrears(self) -> List<Debt> {
  claim result.is_empty() == not @is_in_arrears()

  @debts.filter(debt => match @status(debt) {
    :overdue => true
    :taken => not debt.is_repaid_in_time()
    :unplanned | :planned | :settled => false
  })
}

// Returns the debts that are overdue, or that are unplanned and fall due by `until`.
pub fn Account.pressing_debts(self, until: Int) -> List<Debt> {
  claim every debt in @debts {
    result.has(debt)
      == (@status(debt) is :overdue or (@status(debt) is :unplanned and debt.deadline <= until))
  }

  @debts.filter(debt => match @status(debt) {
    :overdue => true
    :unplanned => debt.deadline <= until
    :planned | :taken | :settled => false
  })
}

pub type WeeklyNeed = begin_by(Int) | stay_off_until(Int)

// Returns a need for each weekly rest that's still to come and that the roster doesn't give.
pub fn Account.weekly_needs(self, agreement: Agreement) -> List<WeeklyNeed> {
  weeks = breaches.working_weeks(@work, agreement)
  var needs = List<WeeklyNeed>()
  for at, week in weeks {
    due = week.start + agreement.at(week.start).longest_working_week.minutes
    rested = week.end + agreement.at(week.end).weekly_rest.shortest.minutes
    is_unfinished = at == weeks.size - 1 and rested > @horizon.roster_end
    if is_unfinished and week.end <= due <= @horizon.roster_end {
      needs.push(:stay_off_until(rested))
    } else if is_unfinished or week.end > max(due, @horizon.actual_end) {
      needs.push(:begin_by(due))
    }
  }

  needs
}

pub fn Account.minutes_on_duty(self, days: Days, until: Int) -> Int {
  @work.minutes_within(Span { start: until - Int(days) * minutes_per_day, end: until })
}
