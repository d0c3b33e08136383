import ./limits { Limits }
import ./samples { at, hours, shift, shifts, usual_agreement, usual_limits }

fn breaches_of(duties: [Span]) -> List<Breach> {
  without_repeats(find(Timeline.of(duties), usual_agreement()), Set())
}

fn a_minute_longer(duty: Span) -> Span { Span { start: duty.start, end: duty.end + 1 } }

// Expects that these duties just meet every limit, and break one if `last` runs a minute over.
fn expect_at_limit(others: List<Span>, last: Span, kind: Kind, minutes: Int) {
  expect breaches_of(others + [last]).is_empty()
  expect breaches_of(others + [a_minute_longer(last)]).map(breach => (breach.kind, breach.minutes))
    == [(kind, minutes)]
}

test "a rest may be cut to the shortest, and no further" {
  expect_at_limit([shift(1, 7, 15)], shift(0, 14, 22), :short_rest, 9 * 60 - 1)
}

test "a working day includes the break in a split shift" {
  expect_at_limit([shift(0, 5, 10)], shift(0, 14, 20), :long_day, 15 * 60 + 1)
}

test "a working week ends only with a rest that could be a weekly one" {
  expect_at_limit(shifts([0, 1, 2, 3, 4, 5], 8, 16), shift(6, 4, 8), :long_week, 144 * 60 + 1)
  others = shifts([0, 1, 2], 4, 8) + shifts([4, 5, 6, 7], 8, 12)
  expect_at_limit(others, shift(3, 4, 8), :long_week, 176 * 60)
}

test "rolling hours count any seven days, across a weekly rest" {
  expect_at_limit(shifts([3, 4, 5, 7, 8], 6, 18), shift(9, 6, 16), :rolling_hours, 70 * 60 + 1)
}

test "each busy spell is reported once" {
  days = [0, 1, 2, 3, 4, 5, 20, 21, 22, 23, 24, 25]
  expect breaches_of(shifts(days, 6, 18)).map(breach => breach.minutes / 60) == [72, 72]
}

test "a day is judged by the limits in force when it began" {
  var agreement = usual_agreement()
  agreement.revise(at(1, 0), Limits { ..usual_limits(), longest_working_day: hours(10) })
  expect find(Timeline.of(shifts([0, 1], 6, 18)), agreement).map(breach => breach.span)
    == [shift(1, 6, 18)]
}
