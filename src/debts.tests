import ./samples { at, away_on, never_away, shift, usual_limits }

// A daily rest that begins at midnight.
fn daily(day: Int, length: Int) -> Rest {
  Rest {
    span: shift(day, 0, length),
    role: :daily,
    rule: usual_limits().daily_rest,
    role_fixed_at: 0,
  }
}

fn weekly(day: Int, length: Int) -> Rest {
  Rest { ..daily(day, length), role: :weekly, rule: usual_limits().weekly_rest }
}

fn repayments(all_rests: [Rest], days_away: [Int] = []) -> List<Span?> {
  find(all_rests, away_on(days_away)).map(debt => debt.repayment)
}

test "a shortened rest is owed its missing time, and an ordinary one nothing" {
  expect find([daily(0, 9), daily(1, 11), weekly(2, 30), weekly(9, 45)], never_away()) == [
    Debt { rest: shift(0, 0, 9), role: :daily, minutes: 120, deadline: at(7, 9) },
    Debt { rest: shift(2, 0, 30), role: :weekly, minutes: 900, deadline: at(23, 30) },
  ]
}

test "only time beyond the ordinary requirement repays" {
  expect repayments([daily(0, 9), daily(1, 13)]) == [shift(1, 11, 13)]
  expect repayments([daily(0, 9), weekly(1, 46)]) == [none]
  expect repayments([daily(0, 9), weekly(1, 47)]) == [shift(1, 45, 47)]
}

test "a debt isn't repaid in pieces, or in advance" {
  expect repayments([daily(0, 20), daily(1, 9), daily(2, 12), daily(3, 12)]) == [none]
}

test "one break repays two debts only if it has room for both" {
  expect repayments([daily(0, 9), daily(1, 9), daily(2, 14)]) == [shift(2, 11, 13), none]
  expect repayments([daily(0, 9), daily(1, 9), daily(2, 15)])
    == [shift(2, 11, 13), shift(2, 13, 15)]
}

test "the debt that's due first is repaid first" {
  debts = find([weekly(0, 43), daily(3, 9), daily(4, 13)], never_away())
  expect debts.map(debt => (debt.role, debt.is_repaid_in_time()))
    == [(:daily, true), (:weekly, false)]
}

test "a block is in time if it ends at the deadline" {
  expect find([daily(0, 9), Rest { ..daily(0, 0), span: shift(7, -4, 20) }], never_away())[0]
    .is_repaid_in_time()
  expect not find([daily(0, 9), Rest { ..daily(0, 0), span: shift(7, -3, 20) }], never_away())[0]
    .is_repaid_in_time()
}

test "an overdue debt is repaid late, but not at the cost of one that's still in time" {
  expect repayments([daily(0, 9), daily(8, 9), daily(9, 13), daily(30, 13)])
    == [shift(30, 11, 13), shift(9, 11, 13)]
}

test "an undecided rest makes no debt, and repays none" {
  expect repayments([daily(0, 9), Rest { ..weekly(1, 40), role: :undecided }]) == [none]
}

test "time away meets an ordinary requirement, but repays nothing" {
  expect repayments([daily(0, 9), daily(1, 24)], [1]) == [none]
  expect repayments([daily(0, 9), daily(1, 26)], [1]) == [shift(2, 0, 2)]
  expect repayments([daily(0, 9), weekly(1, 50)], [1, 2]) == [shift(3, 0, 2)]
}

test "a repayment fits whole before or after an absence, and isn't split around it" {
  expect repayments([daily(0, 9), weekly(1, 73)], [3]) == [shift(2, 21, 23)]
  expect repayments([daily(0, 7), weekly(1, 75)], [3]) == [none]
  expect repayments([daily(0, 7), weekly(1, 76)], [3]) == [shift(4, 0, 4)]
  expect repayments([daily(0, 7), weekly(1, 200)], [3, 5]) == [shift(4, 0, 4)]
}
