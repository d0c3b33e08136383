import ./limits { Limits, RestRule }
import ./samples {
  at, away_on, hours, never_away, shift, shifts, short_rest_then, usual_agreement, usual_limits,
}

fn account(duties: [Span], actual_days: Int, roster_days: Int) -> Account {
  horizon = Horizon { actual_end: at(actual_days, 0), roster_end: at(roster_days, 0) }
  Account.of(duties, never_away(), usual_agreement(), horizon)
}

fn Account.first_status(self) -> Status { @status(@debts[0]) }

test "a debt goes from unplanned to planned, taken and settled" {
  expect account(short_rest_then([2]), 2, 3).first_status() == :unplanned
  duties = short_rest_then([2, 3, 4, 7, 8])
  expect account(duties, 2, 9).first_status() == :planned
  expect account(duties, 7, 9).first_status() == :taken
  expect account(duties, 7, 9).open_debts().size == 1
  expect account(duties, 9, 9).first_status() == :settled
  expect account(duties, 9, 9).open_debts().is_empty()
}

// Tuesday night lasts for 18 hours.
fn long_night_then(later: List<Span>) -> List<Span> {
  short_rest_then([]) + [shift(2, 14, 22)] + later
}

test "a long night settles nothing while a miss could make it the weekly rest" {
  expect account(long_night_then([]), 2, 3).first_status() == :planned
  expect account(long_night_then([]), 3, 3).first_status() == :taken
  worked_on = long_night_then(shifts([3, 4, 5, 6], 9, 22))
  expect account(worked_on, 7, 7).first_status() == :taken
  expect account(worked_on + shifts([7, 8], 9, 22), 9, 9).first_status() == :overdue
}

test "a long night settles a debt once a rest that's as long has been taken" {
  expect account(long_night_then([shift(3, 15, 22)]), 4, 4).first_status() == :taken
  expect account(long_night_then([shift(3, 16, 22)]), 3, 4).first_status() == :taken
  expect account(long_night_then([shift(3, 16, 22)]), 4, 4).first_status() == :settled
  expect account(long_night_then([]), 4, 4).first_status() == :settled
}

test "a day off stops repaying a debt if it turns out to be the weekly rest" {
  expect account(short_rest_then([3, 4, 7, 8]), 5, 9).first_status() == :taken
  expect account(short_rest_then([3, 4, 5, 6, 7, 8]), 9, 9).first_status() == :overdue
}

test "a day off settles nothing while a weekend that began under longer limits can still fall short" {
  longer = RestRule { ..usual_limits().weekly_rest, ordinary: hours(96) }
  var agreement = usual_agreement()
  agreement.revise(at(3, 0), Limits { ..usual_limits(), weekly_rest: longer })
  agreement.revise(at(6, 0), usual_limits())
  week = short_rest_then([]) + [shift(3, 17, 23), shift(4, 10, 23), shift(5, 10, 20)]
  horizon = Horizon { actual_end: at(9, 0), roster_end: at(10, 0) }
  expect Account.of(week + [shift(9, 6, 14)], never_away(), agreement, horizon).first_status()
    == :overdue
  expect Account.of(week, never_away(), agreement, horizon).first_status() == :taken
}

// The first week may last for twelve days, so a full rest on day 9 would make both days off daily.
test "a week that follows an undecided one makes no debt that a plan could take away" {
  var agreement = Agreement {
    original: Limits { ..usual_limits(), longest_working_week: hours(288) },
  }

  agreement.revise(at(1, 0), Limits { ..usual_limits(), longest_working_week: hours(96) })
  duties = shifts([0, 2], 8, 16) + [shift(3, 8, 20)] + shifts([5, 6, 7, 8], 6, 19)
  horizon = Horizon { actual_end: at(9, 0), roster_end: at(each(9, 11), 0) }
  expect Account.of(duties, never_away(), agreement, horizon).debts == []

  worked_on = duties + shifts([9, 10, 11, 12], 6, 19)
  later =
    Account.of(worked_on, never_away(), agreement, Horizon { ..horizon, roster_end: at(13, 0) })
  expect later.debts.map(debt => debt.minutes / 60) == [5, 11, 34]
}

// Of two full rests the later is the weekly one, so a full rest doesn't close its week either.
test "a week makes no debt while a later rest could replace the full one before it" {
  longest_working_week = hours(288)
  var agreement = Agreement { original: Limits { ..usual_limits(), longest_working_week } }
  agreement.revise(at(1, 0), Limits { ..usual_limits(), longest_working_week: hours(96) })
  duties = shifts([0], 1, 8) + shifts([2, 3], 8, 20) + shifts([5, 6, 7, 8], 6, 19)
  horizon = Horizon { actual_end: at(9, 0), roster_end: at(each(9, 11), 0) }
  expect Account.of(duties, never_away(), agreement, horizon).debts == []
}

// The first week closes at 05:00 on day 15, long after the second, whose debt is due on day 6.
test "a weekly debt isn't overdue until every earlier week has closed too" {
  weekly_rest = RestRule { ..usual_limits().weekly_rest, repay_within_days: 1 }
  original = Limits { ..usual_limits(), weekly_rest, longest_working_week: hours(288) }
  var agreement = Agreement { original }
  agreement.revise(at(1, 0), Limits { ..original, longest_working_week: hours(96) })
  duties =
    shifts([0, 2], 8, 16) + [shift(3, 8, 20)] + shifts(List.filled_by(11, day => day + 5), 6, 19)
  (now, expected) = each((at(15, 5) - 1, Status.unplanned), (at(15, 5), Status.overdue))
  driver =
    Account.of(duties, never_away(), agreement, Horizon { actual_end: now, roster_end: at(16, 0) })
  expect driver.debts[1].deadline == at(6, 6) and driver.status(driver.debts[1]) == expected
}

// The rest from Saturday needs 96 hours to be a full one, and if it is, Wednesday off is daily.
test "a week closes later if its ordinary weekly rest is lengthened" {
  weekly_rest = RestRule { ..usual_limits().weekly_rest, repay_within_days: 1 }
  var agreement = Agreement { original: Limits { ..usual_limits(), weekly_rest } }
  longer = RestRule { ..weekly_rest, ordinary: hours(96) }
  agreement.revise(at(4, 0), Limits { ..usual_limits(), weekly_rest: longer })
  duties = shifts([0, 1, 3, 4, 5], 8, 17)
  horizon = Horizon { actual_end: at(9, 6), roster_end: at(10, 0) }
  expect Account.of(duties + [shift(9, 6, 14)], never_away(), agreement, horizon).first_status()
    == :unplanned
  expect Account.of(duties, never_away(), agreement, horizon).debts == []
}

test "long leave settles a debt before the driver is back" {
  expect account(short_rest_then([]), 20, 20).first_status() == :settled
}

test "an overdue debt is still listed a year on, even with its repayment planned" {
  year = account(short_rest_then(List.filled_by(365, day => day + 2)), 367, 374)
  expect year.first_status() == :overdue and year.debts[0].repayment is not none
  expect year.open_debts() == year.debts
  expect year.pressing_debts(0) == year.debts.filter(debt => debt.deadline <= at(367, 0))
}

test "a debt is in arrears from its deadline until it's settled, unless it was repaid in time" {
  late = short_rest_then([2, 3, 4, 5, 6, 7, 8])
  (duties, today, expected, count) = each(
    (short_rest_then([2]), 3, Status.unplanned, 0),
    (short_rest_then([2, 3, 4]), 7, Status.taken, 0),
    (late, 8, Status.unplanned, 0),
    (late, 9, Status.overdue, 1),
    (late, 11, Status.taken, 1),
    (late, 20, Status.settled, 0),
  )
  driver = account(duties, today, today)
  expect (driver.first_status(), driver.arrears().size) == (expected, count)
}

test "an unplanned debt is pressing once its deadline is near" {
  driver = account(short_rest_then([2]), 2, 3)
  expect driver.pressing_debts(at(8, 7) - 1).is_empty()
  expect driver.pressing_debts(at(8, 7)).size == 1
}

test "a weekly rest is due unless the roster gives one in time" {
  agreement = usual_agreement()
  expect account(shifts([0, 1, 2], 8, 16), 1, 3).weekly_needs(agreement) == [:begin_by(at(6, 8))]
  expect account(shifts([0, 1, 2], 8, 16), 1, 4).weekly_needs(agreement).is_empty()
  long_week = shifts([0, 1, 2, 3, 4, 5, 6], 8, 16)
  expect account(long_week, 1, 10).weekly_needs(agreement) == [:begin_by(at(6, 8))]
  expect account(long_week, 9, 10).weekly_needs(agreement).is_empty()
}

test "a weekly rest that began in time isn't late while it's under way" {
  resting = account(shifts([0, 1, 2, 3, 4, 5], 8, 16) + [shift(6, 4, 7)], 7, 7)
  expect resting.weekly_needs(usual_agreement()) == [:stay_off_until(at(7, 7))]
}

test "rolling hours count only the part of a duty that's in the period" {
  expect account([shift(0, 20, 28), shift(7, 22, 30)], 8, 8).minutes_on_duty(7, at(8, 0)) == 6 * 60
}

// Friday night is two hours short. The day off runs from `sign_off` on Saturday to Sunday at 17:00.
fn day_off_from(sign_off: Int) -> List<Span> {
  shifts([0, 1, 2, 3], 8, 17)
    + [shift(4, 14, 23), Span { start: at(5, 8), end: sign_off }, shift(6, 17, 23)]
    + shifts([7, 8, 9, 10, 11], 14, 22)
}

test "a minute's overrun adds a minute to a weekly debt, and its rest still repays nothing" {
  overrun = each(0, 1)
  owed = account(day_off_from(at(5, 17) + overrun), 14, 14).debts
  expect owed.map(debt => (debt.role, debt.minutes))
    == [(:daily, 120), (:weekly, 21 * 60 + overrun)]
  expect owed[0].repayment == shift(7, 10, 12)
}

// She's off from Tuesday night, and the first 45 hours of that are her weekly rest.
test "a weekly rest may be spent away, but its debts wait for the driver to be back" {
  horizon = Horizon { actual_end: at(12, 0), roster_end: at(13, 0) }
  away = away_on(List.filled_by(10, day => day + 2))
  sick = Account.of(short_rest_then([]), away, usual_agreement(), horizon)
  expect sick.rests == account(short_rest_then([]), 12, 13).rests
  expect sick.debts.map(debt => (debt.deadline, debt.repayment)) == [(at(8, 7), shift(12, 0, 2))]
  expect sick.first_status() == :overdue
}
