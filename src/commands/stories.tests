// Each of these follows a scheduler through a whole job, from a new ledger on.
import server/scenarios { write_file }
import ./scenes { Depot, header, limits_json, output, rows, with_new_ledger }

// Ann overruns by a minute. Cy's weekly rest begins a day late, and Di's a minute after that. Ed
// works for eleven days, and Bo's week is still open.
fn hard_weeks() -> Text {
  week = [18, 19, 20, 21, 22, 23, 24]
  [
    header,
    rows("Ann", 5, week[..4], "08:00,17:00"),
    "Ann,2026-05-22,14:00,23:00\nAnn,2026-05-23,08:00,17:01\nAnn,2026-05-24,17:00,23:00\n",
    rows("Ann", 5, [25, 26, 27, 28, 29], "14:00,22:00"),
    rows("Ann", 6, [1, 2, 3, 4, 5, 8, 9, 10, 11, 12], "14:00,22:00"),
    rows("Bo", 6, [8, 9, 11, 12, 13], "08:00,17:00"),
    rows("Cy", 5, week, "08:00,17:00") + "Cy,2026-05-25,04:00,08:00\n",
    rows("Di", 5, week, "08:00,17:00") + "Di,2026-05-25,04:00,08:01\n",
    "Ed,2026-05-18,08:00,15:00\nEd,2026-05-19,08:00,16:00\n",
    rows("Ed", 5, [20, 21, 22, 23, 24, 25, 26, 27, 28], "08:00,17:00"),
  ].join("")
}

test "missed and open weeks are reported, on a roster whose end was moved back" with scenarios {
  limits = limits_json.replace("days\": 14 }", "days\": 2 }")
  with_new_ledger(Depot { today: "2026-06-14", zone: "UTC", limits }, () => {
    write_file("actuals.csv", hard_weeks())
    write_file(
      "roster.csv",
      header
        + rows("Ann", 6, [15, 16, 17, 18, 19], "14:00,22:00")
        + rows("Bo", 6, [14, 15, 18, 19], "08:00,17:00"),
    )
    expect output("actuals actuals.csv --from 2026-05-18 --to 2026-06-13")
      == "Loaded actual times for 2026-05-18 to 2026-06-13: 54 duties.\nNew drivers: Ann, Bo, Cy, Di, Ed\n"
    expect output("roster roster.csv --from 2026-06-14 --to 2026-07-21")
      == "Loaded the roster for 2026-06-14 to 2026-07-21: 9 duties.\n"
    expect output("roster roster.csv --from 2026-06-14 --to 2026-06-21 --last")
      == "Loaded the roster for 2026-06-14 to 2026-06-21: 9 duties.\n"
    expect output("debts --all") == """
      Actual times to 2026-06-13, roster to 2026-06-21.

      Driver  Owed   For the rest from          Due by            Status     Repayment
      Ann     21:01  2026-05-23 17:01 (weekly)  2026-05-26 17:00  OVERDUE    none
      Ann     2:00   2026-05-22 23:00 (daily)   2026-05-30 08:00  settled    2026-05-25 10:00 to 12:00
      Bo      6:00   2026-06-09 17:00 (weekly)  2026-06-13 08:00  unplanned  2026-06-17 14:00 to 20:00 (late)
      Di      30:00  2026-05-23 17:00 (weekly)  2026-05-26 08:00  settled    2026-05-27 05:01 to 2026-05-28 11:01 (late)
      Ed      28:00  2026-05-18 15:00 (weekly)  2026-05-21 08:00  settled    2026-05-30 14:00 to 2026-05-31 18:00 (late)

      """
    expect output("due") == """
      Actual times to 2026-06-13, roster to 2026-06-21.

      Driver  By                        Needs
      Ann     2026-05-26 17:00 OVERDUE  21:01 back, in a daily rest of 32:01 or a weekly one of 66:01
      Bo      2026-06-13 08:00          6:00 back, in a daily rest of 17:00 or a weekly one of 51:00 (planned late, for 2026-06-17)

      """
    expect output("cover 2026-06-20 14:00 23:00") == """
      Actual times to 2026-06-13, roster to 2026-06-21.

      Open shift: 2026-06-20 14:00 to 23:00

      Can take it  7-day hours  Notes
      Bo           45:00        shortens a weekly rest, which may make a debt
      Ann          49:00        shortens a weekly rest, which may make a debt
      Cy           9:00         has no rostered duties
      Di           9:00         has no rostered duties
      Ed           9:00         has no rostered duties

      Nobody is ruled out.

      """
    expect output("assign Bo 2026-06-21 10:00 18:00") == """
      Added 2026-06-21 10:00 to 18:00 to Bo's roster.
      Note: shortens a weekly rest, which may make a debt
      The roster ends too soon to check the rest that follows it.

      """
  })
}

// Ann's weekend is seven hours short, and her roster then cuts Monday night by two.
fn write_depot() {
  write_file(
    "actuals.csv",
    [
      header,
      rows("Ann", 6, [8, 9, 10, 11, 12], "08:00,17:00") + "Ann,2026-06-13,14:00,23:00\n",
      rows("Bo", 6, [8, 9, 12], "09:00,15:00"),
      rows("Cy", 6, [8, 12], "09:00,15:00"),
      rows("Di", 6, [11, 12], "09:00,15:00"),
      rows("Ed", 6, [12], "09:00,15:00"),
    ].join(""),
  )
  write_file(
    "roster.csv",
    [
      header,
      "Ann,2026-06-15,13:00,23:00\n",
      rows("Ann", 6, [16, 17, 18, 19, 22, 23, 24, 25, 26], "08:00,17:00"),
      rows("Bo", 6, [15, 16, 19, 22, 23, 26], "09:00,15:00"),
      rows("Cy", 6, [15, 19, 22, 26], "09:00,15:00"),
      rows("Di", 6, [18, 19, 25, 26], "09:00,15:00"),
      rows("Ed", 6, [19, 26], "09:00,15:00"),
    ].join(""),
  )
}

test "a sick driver's duties are listed and covered, and her debts wait for her" with scenarios {
  with_new_ledger(Depot { today: "2026-06-15" }, () => {
    write_depot()
    heading = "Actual times to 2026-06-14, roster to 2026-06-28.\n\n"
    expect output("actuals actuals.csv --from 2026-06-08 --to 2026-06-14")
      == "Loaded actual times for 2026-06-08 to 2026-06-14: 14 duties.\nNew drivers: Ann, Bo, Cy, Di, Ed\n"
    expect output("roster roster.csv --from 2026-06-15 --to 2026-06-28")
      == "Loaded the roster for 2026-06-15 to 2026-06-28: 26 duties.\n"
    expect output("open") == heading + "No duty is open.\n"
    expect output("away Ann 2026-06-17 2026-06-21")
      == "Ann is away 2026-06-17 to 2026-06-21.\nOpen duties: 3\n"
    expect output("open") == heading + """
      Open duty                  Away  Can take it
      2026-06-17 08:00 to 17:00  Ann   Ed, Cy, Di
      2026-06-18 08:00 to 17:00  Ann   Ed, Cy, Bo
      2026-06-19 08:00 to 17:00  Ann   nobody

      """
    expect output("assign Ed 2026-06-18 08:00 17:00")
      == "Added 2026-06-18 08:00 to 17:00 to Ed's roster.\nTaken from Ann.\n"
    expect output("back Ann 2026-06-19") == "Ann is back on 2026-06-19.\nOpen duties: 1\n"
    expect output("debts") == heading + """
      Driver  Owed  For the rest from          Due by            Status   Repayment
      Ann     2:00  2026-06-15 23:00 (daily)   2026-06-23 08:00  planned  2026-06-19 00:00 to 02:00
      Ann     7:00  2026-06-13 23:00 (weekly)  2026-06-29 13:00  planned  2026-06-21 14:00 to 21:00

      """
  })
}
