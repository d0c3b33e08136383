// Tests `cover` and `assign`.
import server/scenarios { write_file }
import ./scenes { expect_refused, header, output, roster_eve, with_example }

test "cover lists who can take a shift, and why the others can't" with scenarios {
  with_example(() => {
    expect output("cover 2026-06-13 07:00 13:00") == """
      Actual times to 2026-06-10, roster to 2026-06-18.

      Open shift: 2026-06-13 07:00 to 13:00

      Can take it  7-day hours  Notes
      Dee          38:00
      Cy           46:00        new debt of 1:00, repaid 2026-06-16 04:00 to 05:00

      Can't take it  Why
      Ann            on duty 2026-06-13 06:00 to 10:00
      Bo             would lose the planned repayment of 1:30 due by 2026-06-17 06:00

      """
    expect output("cover 2026-06-14 08:00 13:00")
      .contains("253:00 with no weekly rest, over the limit of 144:00")
    expect output("cover 2026-06-18 10:00 13:01").contains("The roster ends too soon")
    expect not output("cover 2026-06-18 10:00 13:00").contains("The roster ends too soon")
    expect_refused("cover 2026-06-10 23:59 06:00", "2026-06-10 already has actual times")
    expect_refused("cover 2026-06-19 00:00 06:00", "load the roster for 2026-06-19 first")
  })
}

test "a driver with nothing on the roster is flagged, and comes last" with scenarios {
  with_example(() => {
    write_file("may.csv", header + "Abe,2026-05-31,06:00,14:00\n")
    _ = output("actuals may.csv")
    expect output("cover 2026-06-13 07:00 13:00").lines()[7]
      == "Abe          6:00         has no rostered duties"
  })
}

test "a driver who has only open duties is flagged as having none" with scenarios {
  with_example(() => {
    roster_eve()
    _ = output("away Eve 2026-06-15 2026-06-19")
    expect output("cover 2026-06-20 08:00 17:00")
      .contains("Eve          9:00         has no rostered duties\n")
  })
}

test "cover and assign refuse a driver who's away, and give the whole absence" with scenarios {
  with_example(() => {
    _ = output("away Dee 2026-06-13 2026-06-13")
    expect output("cover 2026-06-13 07:00 13:00")
      .ends_with("\nDee            away 2026-06-13 to 2026-06-13\n")
    _ = output("away Dee 2026-06-14 2026-06-30")
    expect_refused(
      "assign Dee 2026-06-12 20:00 00:01",
      "Dee can't take it: away 2026-06-13 to 2026-06-30",
    )
  })
}

test "cover and assign say when a shift cuts a weekend that can't yet be judged" with scenarios {
  with_example(() => {
    roster_eve()
    expect output("cover 2026-06-20 08:00 17:00")
      .contains("Eve          54:00        shortens a weekly rest, which may make a debt\n")
    expect output("assign Eve 2026-06-20 08:00 17:00") == """
      Added 2026-06-20 08:00 to 17:00 to Eve's roster.
      Note: shortens a weekly rest, which may make a debt

      """
  })
}

test "assign warns, as cover does, if the roster ends before the next rest would" with scenarios {
  (sign_off, is_warned) = each(("13:00", false), ("13:01", true))
  with_example(() => {
    roster_eve()
    warning = "The roster ends too soon to check the rest that follows it.\n"
    expect output("cover 2026-06-21 08:00 {sign_off}").contains(warning) == is_warned
    expect output("assign Bo 2026-06-21 08:00 {sign_off}").ends_with(warning) == is_warned
  })
}

test "an assigned shift counts against the next one" with scenarios {
  with_example(() => {
    expect output("assign cy 2026-06-13 07:00 13:00") == """
      Added 2026-06-13 07:00 to 13:00 to Cy's roster.
      Note: new debt of 1:00, repaid 2026-06-16 04:00 to 05:00

      """
    expect output("assign Cy 2026-06-15 18:00 22:00")
      .contains("repayment of 1:00 moves to 2026-06-17 04:00 to 05:00")
    expect_refused(
      "assign Cy 2026-06-13 12:00 15:00",
      "Cy can't take it: on duty 2026-06-13 07:00 to 13:00",
    )
    expect_refused("assign Zed 2026-06-13 12:00 15:00", "there's no driver named Zed")
  })
}

test "assign says whose open duty it took, before any notes" with scenarios {
  with_example(() => {
    _ = output("assign Dee 2026-06-13 07:00 13:00")
    _ = output("away Dee 2026-06-13 2026-06-13")
    expect output("assign Cy 2026-06-13 07:00 13:00") == """
      Added 2026-06-13 07:00 to 13:00 to Cy's roster.
      Taken from Dee.
      Note: new debt of 1:00, repaid 2026-06-16 04:00 to 05:00

      """
  })
}
