import ./samples { at, shift, shifts, usual_agreement }

fn rests_of(duties: [Span], roster_days: Int) -> List<Rest> {
  find(Timeline.of(duties), usual_agreement(), at(roster_days, 0))
}

// Lists each rest's length in hours, and its role.
fn summary(duties: [Span], roster_days: Int) -> Text {
  rests_of(duties, roster_days)
    .map(rest => "{rest.span.minutes() / 60} {rest.role.name}")
    .join(", ")
}

test "a driver with no duties has no rests" { expect rests_of([], 7).is_empty() }

test "the break in a split shift isn't a rest" {
  expect summary([shift(0, 6, 10), shift(0, 14, 18), shift(1, 6, 10), shift(1, 15, 18)], 2)
    == "12 daily, 5 daily, 6 undecided"
}

test "no time after the roster's end is rest" {
  expect summary([shift(0, 20, 28)], 1) == "0 undecided"
  expect summary([shift(0, 20, 28)], 3) == "44 undecided"
  expect summary([shift(0, 20, 27)], 3) == "45 weekly"
}

test "a day off in midweek is a daily rest if a full weekend follows" {
  expect summary(shifts([0, 1, 3, 4, 7], 8, 16), 8)
    == "16 daily, 40 daily, 16 daily, 64 weekly, 8 undecided"
}

test "the longest day off is the weekly rest if there's no full one" {
  expect summary(shifts([0, 1, 3, 4], 8, 16) + shifts([6, 7, 8, 9], 6, 16), 10)
    .starts_with("16 daily, 40 weekly, ")
}

test "of two full rests in one week, the later is the weekly one" {
  expect summary(shifts([0, 3, 6], 8, 16), 7) == "64 daily, 64 weekly, 8 undecided"
}

test "a day off is undecided while the roster doesn't show the end of the week" {
  expect summary(shifts([0, 2, 3], 8, 16), 4) == "40 undecided, 16 daily, 8 undecided"
}

test "a weekly rest may begin at the very end of the working week, and no later" {
  week = shifts([0, 2, 3, 4, 5], 8, 16)
  expect rests_of(week + [shift(6, 4, 8)], 10)[0].role == :daily
  expect rests_of(week + [Span { start: at(6, 4), end: at(6, 8) + 1 }], 10)[0].role == :weekly
}

fn weekly_rests(duties: [Span], roster_days: Int) -> List<Span> {
  rests_of(duties, roster_days).filter(rest => rest.role is :weekly).map(rest => rest.span)
}

// The week's limit is 08:00 on day 6.
fn seven_days() -> List<Span> { shifts([0, 1, 2, 3, 4, 5, 6], 8, 16) }

test "a weekly rest may begin a whole day late, and is missed a minute after that" {
  back = shift(9, 8, 16)
  expect weekly_rests(seven_days() + [shift(7, 4, 8), back], 10) == [shift(7, 8, 56)]
  overrun = Span { start: at(7, 4), end: at(7, 8) + 1 }
  expect weekly_rests(seven_days() + [overrun, back], 10)[0] == shift(5, 16, 32)
}

test "a miss takes the longest rest, even one after the limit, or the latest in a tie" {
  expect weekly_rests(seven_days() + [shift(7, 7, 16)], 8) == [shift(5, 16, 32)]
  expect weekly_rests(seven_days() + [shift(7, 8, 16)], 8) == [shift(6, 16, 32)]
  expect weekly_rests([shift(0, 8, 15)] + seven_days()[1..] + [shift(7, 8, 16)], 8)
    == [shift(0, 15, 32)]
}

test "rests stay daily until the roster shows a miss, which a duty past its end can do" {
  expect weekly_rests(seven_days(), 7).is_empty()
  expect weekly_rests(seven_days() + [shift(7, 4, 8)], 8).is_empty()
  expect weekly_rests(seven_days() + [shift(6, 23, 33)], 7) == [shift(5, 16, 32)]
}

test "with no full night to stand in, a weekly rest counts however late it is" {
  expect weekly_rests(shifts([0, 1, 2, 3, 4, 5, 6, 7, 8, 10], 8, 22), 11) == [shift(8, 22, 56)]
}

test "after a miss, the next week starts at the limit, without the longer nights before it" {
  duties = [shift(0, 8, 12)] + seven_days()[1..] + shifts([7, 8, 9, 10, 11, 12], 6, 18)
  expect weekly_rests(duties + [shift(13, 6, 8)], 14) == [shift(0, 12, 32)]
  expect weekly_rests(duties + [shift(13, 6, 9)], 14) == [shift(0, 12, 32), shift(6, 16, 30)]
}
