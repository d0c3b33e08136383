fn duty(date: Str, sign_on: Str, sign_off: Str) -> Span {
  Calendar("Europe/London").duty(
    Date.read(date) else panic("not a date"),
    ClockTime.read(sign_on) else panic("not a time"),
    ClockTime.read(sign_off) else panic("not a time"),
  )
}

test "a duty may run past midnight" {
  calendar = Calendar("Europe/London")
  expect calendar.span_text(duty("2026-06-01", "6:05", "14:00")) == "2026-06-01 06:05 to 14:00"
  expect calendar.span_text(duty("2026-06-30", "16:00", "00:00"))
    == "2026-06-30 16:00 to 2026-07-01 00:00"
}

test "lengths are real time when the clocks change" {
  expect duty("2026-03-28", "22:00", "06:00").minutes() == 7 * 60
  expect duty("2026-10-24", "22:00", "06:00").minutes() == 9 * 60
  expect duty(each("2026-03-29", "2026-10-25"), "17:30", "01:30").minutes() == 8 * 60
}

test "a time that the clocks show twice needs its offset" {
  expect duty("2026-10-24", "22:00", "01:30") fails Problem {
    message: "the clocks show 01:30 twice on 2026-10-25, so write 01:30+01:00 or 01:30+00:00",
  }

  expect duty("2026-10-24", "22:00", "01:30+01:00").minutes() == 210
  expect duty("2026-10-24", "22:00", "01:30+00:00").minutes() == 270
  expect duty("2026-10-25", "01:30+01:00", "01:15+00:00").minutes() == 45
}

test "impossible duties are refused" {
  expect duty("2026-03-29", "01:30", "09:00") fails Problem { .. }
  expect duty("2026-06-01", "06:00+00:00", "09:00") fails Problem { .. }
  expect duty("2026-06-01", "06:00", "06:00") fails Problem { .. }
  expect duty("9999-12-31", "22:00", "06:00") fails Problem { .. }
}

test "malformed times and zones are refused" {
  expect ClockTime.read(each("", "6", "24:00", "6:60", "6:5", "-6:00", "06:00:00", "06:00+1", "é"))
    is none
  expect Calendar("Europe/Nowhere") fails Problem { .. }
}

test "a day ends at the depot's next midnight, even if the clocks change" {
  calendar = Calendar("Europe/London")
  day = Date.parse(each("2026-03-29", "2026-06-17", "2026-10-25")) else panic("not a date")
  expect calendar.time_text(calendar.days(day, day).end - 1) == "{day} 23:59"
}

// Only its date is ever printed. The zone library shows no time after the year 9999 ends in UTC.
test "the last day that can be written has an end too" {
  calendar = Calendar(each("Europe/London", "America/New_York", "Pacific/Auckland"))
  day = Date.parse("9999-12-31") else panic("not a date")
  expect calendar.date(calendar.days(day, day).end - 1) == day
}
