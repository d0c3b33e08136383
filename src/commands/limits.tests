// Tests `init` and `limits`.
import server/scenarios { write_file }
import ../limits { Limits }
import ./scenes { expect_refused, limits_json, output, with_example, with_export }

test "a new ledger takes new limits, but no roster until it has actual times" with scenarios {
  with_example(() => {
    _ = output("init limits.json --zone UTC --ledger new")
    expect output("limits limits.json --ledger new") == "Replaced the limits.\n"
    for command in [
      "roster roster.csv",
      "debts",
      "due",
      "hours",
      "breaches",
      "absences",
      "open",
      "cover 2026-06-13 07:00 13:00",
    ] {
      expect_refused("{command} --ledger new", "load at least one day of actual times first")
    }
  })
}

test "limits prints the limits as JSON" with scenarios {
  with_export(() => {
    json = `{"daily_rest":{"ordinary":"11:00","shortest":"9:00","repay_within_days":7},"weekly_rest":{"ordinary":"45:00","shortest":"24:00","repay_within_days":14},"longest_split_break":"4:00","longest_working_day":"13:00","longest_working_week":"144:00","rolling_hours":[{"days":7,"most":"60:00"},{"days":14,"most":"120:00"}]}`
    expect output("limits") == "From the start:\n{json}\n"
  })
}

test "new limits leave old debts alone, unless they're backdated on purpose" with scenarios {
  with_example(() => {
    write_file("looser.json", limits_json.replace("11:00", "9:00"))
    expect output("limits looser.json") == "The new limits apply from 2026-06-11 on.\n"
    expect output("debts").contains("2:00   2026-06-01 21:00 (daily)   2026-06-09 06:00  OVERDUE")
    history = output("limits").lines()
    expect Limits.parse(history[1]) == Limits.parse(limits_json)
      and history[3] == "From 2026-06-11:"

    expect_refused(
      "limits looser.json --from 2026-06-01",
      "this may change what's owed for days already worked. If that's right, add --replace",
    )
    _ = output("limits looser.json --from 2026-06-01 --replace")
    expect not output("debts").contains("(daily)")
  })
}
