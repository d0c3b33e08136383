import ./samples { at, shift, shifts, usual_agreement }

fn rests_of(duties: [Span], roster_days: Int) -> List<Rest> {
  find(Timeline.of(duties), usual_agreement(), at(roster_days, 0))
}

// Lists each rest's length in hours, and its role.
fn summary(duties: [Span], roster_days: Int) -> Text {
  rests_of(duties, roster_days)
    .map(rest => "{rest.span.minutes() / 60} {rest.role.name}")
    .join(", ")
}

test "a driver with no duties has no rests" { expect rests_of([], 7).is_empty() }

test "the break in a split shift isn't a rest" {
  expect summary([shift(0, 6, 10), shift(0, 14, 18), shift(1, 6, 10), shift(1, 15, 18)], 2)
    == "12 daily, 5 daily, 6 undecided"
}

test "no time after the roster's end is rest" {
  expect summary([shift(0, 20, 28)], 1) == "0 undecided"
  expect summary([shift(0, 20, 28)], 3) == "44 undecided"
  expect summary([shift(0, 20, 27)], 3) == "45 weekly"
}

test "a day off in midweek is a daily rest if a full weekend follows" {
  expect summary(shifts([0, 1, 3, 4, 7], 8, 16), 8)
    == "16 daily, 40 daily, 16 daily, 64 weekly, 8 undecided"
}

test "the longest day off is the weekly rest if there's no full one" {
  expect summary(shifts([0, 1, 3, 4], 8, 16) + shifts([6, 7, 8, 9], 6, 16), 10)
    .starts_with("16 daily, 40 weekly, ")
}

test "of two full rests in one week, the later is the weekly one" {
  expect summary(shifts([0, 3, 6], 8, 16), 7) == "64 daily, 64 weekly, 8 undecided"
}

test "a day off is undecided while the roster doesn't show the end of the week" {
  expect summary(shifts([0, 2, 3], 8, 16), 4) == "40 undecided, 16 daily, 8 undecided"
}

test "a weekly rest may begin at the very end of the working week, and no later" {
  week = shifts([0, 2, 3, 4, 5], 8, 16)
  expect rests_of(week + [shift(6, 4, 8)], 10)[0].role == :daily
  expect rests_of(week + [Span { start: at(6, 4), end: at(6, 8) + 1 }], 10)[0].role == :weekly
}

test "a late weekly rest still counts as one" {
  rests = rests_of(shifts([0, 1, 2, 3, 4, 5, 6, 7, 9], 8, 16), 10)
  expect rests.find_where(rest => rest.role is :weekly) == 7
}
