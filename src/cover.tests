import ./limits { Limits, RollingLimit }
import ./samples {
  at, away_on, hours, never_away, shift, shifts, short_rest_then, usual_agreement, usual_limits,
}

fn schedule_of(duties: [Span], actual_days: Int, roster_days: Int) -> Schedule {
  horizon = Horizon { actual_end: at(actual_days, 0), roster_end: at(roster_days, 0) }
  Schedule { duties, away: never_away(), agreement: usual_agreement(), horizon }
}

fn verdict(duties: [Span], open: Span, actual_days: Int, roster_days: Int) -> Verdict {
  assess(schedule_of(duties, actual_days, roster_days), open)
}

fn no_effects() -> Verdict { :suggested(Effects { new_debts: [], moved_repayments: [] }) }

test "a free driver is suggested, and a busy one isn't" {
  expect verdict(shifts([0, 2], 8, 16), shift(1, 8, 16), 1, 7) == no_effects()
  expect verdict(shifts([0, 2], 8, 16), shift(2, 15, 20), 1, 7)
    == :refused(:on_duty(shift(2, 8, 16)))
}

test "each limit refuses a shift" {
  (duties, open, kind) = each(
    (shifts([0], 14, 23), shift(1, 7, 15), breaches.Kind.short_rest),
    (shifts([2], 7, 15), shift(1, 14, 23), breaches.Kind.short_rest),
    (shifts([1], 5, 13), shift(1, 13, 21), breaches.Kind.long_day),
    (shifts([0, 1, 2, 4, 5, 6], 8, 16), shift(3, 8, 16), breaches.Kind.long_week),
    (shifts([3, 4, 5, 6, 7], 7, 20), shift(1, 8, 16), breaches.Kind.rolling_hours),
  )
  expect verdict(duties, open, 1, 14) is :refused(:breaks_limit(breach)) and breach.kind == kind
}

test "an old breach doesn't bar a driver, but one that the shift is part of does" {
  expect verdict([shift(0, 4, 22)], shift(2, 8, 16), 1, 7) == no_effects()
  expect verdict([shift(1, 4, 12), shift(1, 15, 22)], shift(1, 13, 14), 1, 7)
    is :refused(:breaks_limit(_))
}

test "a shift can't take the only break that repays a debt" {
  expect verdict(short_rest_then([2, 3, 4, 7, 8]), shift(5, 7, 10), 2, 9)
      is :refused(:loses_repayment(debt))
    and debt.minutes == 120
}

test "a shift can't push a repayment past its deadline" {
  expect verdict(short_rest_then([2, 3, 4, 7, 8]), shift(5, 7, 10), 2, 30)
    is :refused(:loses_repayment(_))
}

test "a shift can't put off the repayment of an overdue debt" {
  duties = short_rest_then([2, 3, 4, 7, 8]) + [shift(5, 7, 10)]
  expect verdict(duties, shift(9, 7, 20), 9, 30) is :refused(:loses_repayment(_))
}

test "a shift may take one break if another repays the debt in time" {
  expect verdict(short_rest_then([3, 4, 7, 8]), shift(2, 7, 20), 2, 9) is :suggested(effects)
    and effects.moved_repayments.map(debt => debt.repayment) == [shift(6, 17, 19)]
}

test "a shift may shorten a rest only if the roster gives the time back" {
  duties = shifts([0], 14, 22)
  expect verdict(duties, shift(1, 7, 15), 1, 7) is :suggested(effects)
    and effects.new_debts.map(debt => debt.minutes) == [120]
  expect verdict(duties, shift(1, 7, 15), 1, 2) is :refused(:makes_unrepaid_debt(_))
}

test "a debt that had no repayment doesn't bar a driver" {
  expect verdict(short_rest_then([]), shift(2, 7, 20), 2, 3) == no_effects()
}

// The shift moves the first weekly rest later, and the next week's end beyond the roster. The new
// debt would take the hour that repays the third rest, whose own debt would be out of sight.
test "a shift can't leave it undecided whether a debt is owed" {
  duties: List<Span> = [shift(0, 8, 16), shift(2, 13, 21), shift(4, 17, 23), shift(5, 10, 20)]
  later = [shift(6, 7, 9), shift(8, 5, 11), shift(8, 23, 29)]
  expect verdict(duties + later, shift(0, 16, 18), 0, 10) is :refused(:hides_debt(debt))
    and (debt.rest.start, debt.repayment) == (at(6, 9), shift(8, 22, 23))
  expect verdict(duties + later, shift(0, 16, 18), 0, 13) is :suggested(_)
}

// The shift takes an hour from a full weekly rest. If no full one follows, that hour is owed, and
// it takes the long night that was to repay Monday's two hours.
test "a shift can't leave a repayment to be taken by a debt that's still undecided" {
  duties = short_rest_then([2, 3, 4])
    + [shift(6, 17, 23), shift(7, 10, 23), shift(8, 10, 14), shift(10, 11, 19), shift(11, 8, 16)]
  open = shift(8, 14, 15)
  expect verdict(duties + shifts([12, 13], 3, 16), open, 8, 14) is :refused(:loses_repayment(_))
  expect verdict(duties, open, 8, 12) is :refused(:risks_repayment(debt)) and debt.minutes == 120
  expect verdict(duties.filter(duty => duty != shift(0, 14, 22)), open, 8, 12)
    == :suggested(Effects { new_debts: [], moved_repayments: [], shortens_weekly_rest: true })
}

// Tuesday night repays Monday's. The shift fills the only day off, so if no other follows, Tuesday
// night becomes the weekly rest.
test "a shift can't leave a repayment to be taken by a weekly rest that may yet be missed" {
  duties = short_rest_then([4]) + [shift(2, 9, 20)]
  expect verdict(duties, shift(3, 7, 20), 2, 5) is :refused(:risks_repayment(debt))
    and debt.minutes == 120
  expect verdict(duties, shift(3, 7, 20), 2, 7) == no_effects()
}

test "a shift in a weekly rest is noted only if its own week is left undecided" {
  (duties, open, roster_days, is_noted) = each(
    (shifts([0, 1, 2, 3, 4], 8, 16), shift(5, 8, 16), 7, true),
    (shifts([0, 1, 2, 3, 4], 8, 16), shift(6, 20, 26), 7, false),  // A full rest comes before it.
    (shifts([0, 1, 2, 3, 4], 8, 16), shift(5, 8, 16), 8, false),   // A full one follows it.
    (shifts([0, 3, 4], 8, 16), shift(5, 8, 16), 7, false),         // The week had another.
    (shifts([0, 1, 2, 3, 4], 8, 16), shift(5, 8, 16), 6, false),   // It was undecided already.
  )
  expect verdict(duties, open, 1, roster_days) is :suggested(effects)
    and effects.shortens_weekly_rest == is_noted
}

// Only the first and last day of the joined spell are measured, and both were overfull already.
test "a shift can't join two spells on duty that are each longer than a rolling period" {
  rolling_hours: List<RollingLimit> = [RollingLimit { days: 1, most: hours(20) }]
  original = Limits { ..usual_limits(), longest_working_day: hours(100), rolling_hours }
  duties = [shift(0, 0, 25), shift(1, 2, 27)]
  schedule = Schedule { ..schedule_of(duties, 0, 7), agreement: Agreement { original } }
  expect assess(schedule, shift(1, 1, 2)) is :refused(:breaks_limit(_))
}

// Without Wednesday off, only Sunday evening has room for Monday's two hours.
test "a shift can't leave a debt to be repaid on a day away" {
  schedule = schedule_of(short_rest_then([3, 4]) + [shift(7, 1, 9), shift(7, 20, 26)], 2, 9)
  expect assess(Schedule { ..schedule, away: away_on([5]) }, shift(2, 7, 20)) is :suggested(_)
  expect assess(Schedule { ..schedule, away: away_on([6]) }, shift(2, 7, 20))
    is :refused(:loses_repayment(_))
}

test "one minute of a day away refuses a shift, before any other reason does" {
  away = away_on([2, 3, 6])
  for open in [shift(1, 16, 24), shift(4, 0, 8)] {
    expect assess(Schedule { ..schedule_of([], 1, 9), away }, open) == no_effects()
    longer = Span { start: open.start - 1, end: open.end + 1 }
    expect assess(Schedule { ..schedule_of([open], 1, 9), away }, longer)
      == :refused(:away(shift(2, 0, 48)))
  }
}
