// The depots that the tests of commands start from. Each runs the real main on a simulated machine.
import time
import server/scenarios {
  CommandResult, checkpoint, move_clock, read_file_bytes, run_command, write_file,
}
import ../main

pub const limits_json: Str = embed "../../example/limits.json"
const actuals_csv: Str = embed "../../example/actuals.csv"
const roster_csv: Str = embed "../../example/roster.csv"
pub const header = "driver,date,sign_on,sign_off\n"

// Returns a row for each of these days of the month, which is May or June.
pub fn rows(name: Str, month: Int, days: [Int], times: Str) -> Text {
  days.map(day => "{name},2026-0{month}-{day.zero_pad(2)},{times}\n").join("")
}

// Returns what a command prints, and expects it to succeed.
pub fn output(command: Str) -> Text {
  outcome = run_command(command)
  expect (outcome.exit_code, outcome.stderr) == (0, "")
  outcome.stdout
}

// Expects a command to fail with this message, and to leave the ledger as it was.
pub fn expect_refused(command: Str, message: Str) {
  saved = read_file_bytes("rest-owed.ledger")
  expect run_command(command) == CommandResult { exit_code: 1, stderr: "rest-owed: {message}\n" }
  expect read_file_bytes("rest-owed.ledger") == saved
}

pub fn absence_rows(options: Str = "") -> List<Text> {
  output("absences {options}").lines()[3..].map(line => line.words().list().join(" "))
}

pub fn set_today(date: Str) {
  morning = time.parse("{date}T08:00:00Z") else panic("not a date")
  move_clock(morning - Moment.from_ms(checkpoint().at))
}

pub data Depot { today: Text, zone: Text = "Europe/London", limits: Text = limits_json }

// Every scene starts here, just after `init`.
pub fn with_new_ledger(depot: Depot, scene: fn()) {
  scenarios.run(main.main, autostart: false, () => {
    set_today(depot.today)
    write_file("limits.json", depot.limits)
    expect output("init limits.json --zone {depot.zone}") == "Started rest-owed.ledger.\n"
    scene()
  })
}

pub const example_heading = "Actual times to 2026-06-10, roster to 2026-06-18.\n\n"

// The example is loaded, and it's the morning of 12 June. Thursday's times are ready to load.
pub fn with_example(scene: fn()) {
  with_new_ledger(Depot { today: "2026-06-12" }, () => {
    write_file("actuals.csv", actuals_csv)
    write_file("roster.csv", roster_csv)
    write_file("thursday.csv", header + "Ann,2026-06-11,06:00,19:00\nBo,2026-06-11,08:00,19:45\n")
    write_file("later.csv", header + "Ann,2026-06-19,10:00,18:00\n")
    expect output("actuals actuals.csv")
      == "Loaded actual times for 2026-06-01 to 2026-06-10: 47 duties.\nNew drivers: Ann, Bo, Cy, Dee\n"
    expect output("roster roster.csv")
      == "Loaded the roster for 2026-06-11 to 2026-06-18: 36 duties.\n"
    scene()
  })
}

// Eve works from Monday to Friday, and the roster ends on Sunday.
pub fn roster_eve() {
  write_file("eve.csv", header + rows("Eve", 6, [15, 16, 17, 18, 19], "08:00,17:00"))
  _ = output("roster eve.csv --from 2026-06-15 --to 2026-06-21 --replace")
}

pub const busy_heading = "Actual times to 2026-06-07, roster to 2026-06-09.\n\n"

// Ann has worked 66:00 in six days. Yılmaz is owed an hour, and the ordinary rests are about to
// rise. The roster has the Turkish names in capitals.
pub fn with_busy_week(scene: fn()) {
  with_new_ledger(Depot { today: "2026-06-12" }, () => {
    write_file("new.json", limits_json.replace("11:00", "12:00").replace("45:00", "48:00"))
    write_file(
      "actuals.csv",
      header
        + rows("Ann", 6, [1, 2, 3, 4, 5, 6], "07:00,18:00")
        + "Yılmaz,2026-06-06,14:00,22:00\nYılmaz,2026-06-07,08:00,21:00\n"
        + "Çelik,2026-06-07,09:00,17:00\n",
    )
    write_file(
      "roster.csv",
      header
        + rows("Ann", 6, [8, 9], "08:00,17:00")
        + rows("YILMAZ", 6, [8, 9], "08:00,21:00")
        + rows("ÇELİK", 6, [8, 9], "09:00,17:00"),
    )
    expect output("actuals actuals.csv")
      == "Loaded actual times for 2026-06-01 to 2026-06-07: 9 duties.\nNew drivers: Ann, Yılmaz, Çelik\n"
    expect output("limits new.json --from 2026-06-10")
      == "The new limits apply from 2026-06-10 on.\n"
    expect output("roster roster.csv")
      == "Loaded the roster for 2026-06-08 to 2026-06-09: 6 duties.\n"
    scene()
  })
}

// Cy has left. He was owed an hour for the night of 1 June, and had it back on the next.
pub fn with_leaver(scene: fn()) {
  with_new_ledger(Depot { today: "2026-06-15" }, () => {
    write_file(
      "actuals.csv",
      [
        header,
        rows("Ann", 6, [2, 3, 4, 5, 8, 9, 10, 11, 12], "08:00,16:00"),
        rows("Bo", 6, [3, 4, 5, 8, 9, 10], "09:00,15:00"),
        "Cy,2026-06-01,13:00,22:00\n" + rows("Cy", 6, [2, 3], "08:00,16:00"),
      ].join(""),
    )
    write_file(
      "roster.csv",
      header
        + rows("Ann", 6, [15, 16, 17, 18, 19], "08:00,16:00")
        + rows("Bo", 6, [15, 16, 17], "09:00,15:00"),
    )
    write_file("later.csv", header + "CY,2026-06-22,08:00,16:00\n")
    expect output("actuals actuals.csv --from 2026-06-01 --to 2026-06-14")
      == "Loaded actual times for 2026-06-01 to 2026-06-14: 18 duties.\nNew drivers: Ann, Bo, Cy\n"
    expect output("roster roster.csv --from 2026-06-15 --to 2026-06-21")
      == "Loaded the roster for 2026-06-15 to 2026-06-21: 8 duties.\n"
    expect output("away Cy 2026-06-15 9999-12-31") == "Cy is away 2026-06-15 to 9999-12-31.\n"
    scene()
  })
}

const export_csv = """
  Date;Route;Driver;Sign_on;Sign_off
  2026-10-18;7;Di;22:00;06:00
  2026-10-19;7;Bo;14:00;22:00
  2026-10-19;7;Cy;8:00;16:00
  2026-10-20;7;Bo;7:00;15:00
  2026-10-20;7;Cy;8:00;16:00
  2026-10-21;7;Ann;6:00;10:00
  2026-10-21;7;Ann;14:00;18:00
  2026-10-21;7;Cy;8:00;16:00
  2026-10-22;7;Ann;6:00;10:00
  2026-10-22;7;Ann;14:00;18:00
  2026-10-22;7;Cy;8:00;16:00
  2026-10-23;7;Ann;6:00;14:00
  2026-10-23;7;Bo;8:00;16:00
  2026-10-23;7;Cy;8:00;16:00
  2026-10-24;7;Ann;13:00;21:00
  2026-10-24;7;Bo;22:00;6:00
  2026-10-24;7;Cy;8:00;16:00
  2026-10-25;7;Ann;6:30;15:00
  2026-10-25;7;Cy;4:00;6:00

  """

pub const export_heading = "Actual times to 2026-10-25, no roster beyond.\n\n"

// A spreadsheet's export is loaded, for the week in which the clocks went back. Bo's two days away
// were recorded afterward.
pub fn with_export(scene: fn()) {
  with_new_ledger(Depot { today: "2026-10-26" }, () => {
    write_file("export.csv", export_csv.replace("\n", "\r\n"))
    expect output("actuals export.csv")
      == "Loaded actual times for 2026-10-18 to 2026-10-25: 19 duties.\nNew drivers: Ann, Bo, Cy, Di\n"
    expect output("away Bo 2026-10-21 2026-10-22 --replace")
      == "Bo is away 2026-10-21 to 2026-10-22.\n"
    scene()
  })
}
