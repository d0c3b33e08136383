import ./samples { hours, usual_agreement, usual_limits }

const example: Str = embed "../example/limits.json"

test "hours read back as they were written" (length: Hours) {
  expect Hours.read("{length}") == length
}

test "hours need a colon and two digits of minutes" {
  expect Hours.read("9:05") == Hours { minutes: 545 }
  expect Hours.read(each("", "9", "9.5", "9:5", "9:60", "-1:00", ":30", "99999999:00")) is none
}

test "the example's limits are read" {
  limits = Limits.parse(example)
  expect limits.weekly_rest.shortest == hours(24)
  expect limits.rolling_hours[1] == RollingLimit { days: 14, most: hours(120) }
}

test "limits that are misspelled or contradict each other are refused" {
  (right, wrong) = each(
    ("rolling_hours", "roling_hours"),
    (`"days": 7`, `"days": 0`),
    (`"9:00"`, `"11:01"`),
    (`"4:00"`, `"9:00"`),
    (`"24:00"`, `"10:59"`),
  )
  expect Limits.parse(example.replace(right, wrong)) fails json.Error { .. }
}

test "a revision leaves earlier times alone, and replaces later revisions" {
  var agreement = usual_agreement()
  agreement.revise(100, Limits { ..usual_limits(), longest_working_day: hours(10) })
  agreement.revise(300, Limits { ..usual_limits(), longest_working_day: hours(11) })
  agreement.revise(200, Limits { ..usual_limits(), longest_working_day: hours(12) })
  expect [99, 100, 199, 200, 300].map(minute => agreement.at(minute).longest_working_day)
    == [hours(15), hours(10), hours(10), hours(12), hours(12)]
}
