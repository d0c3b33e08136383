// Why a sheet with a duty on each rostered day leaves each of those days worked.
part of ledgers

proof fn load_empties_no_day(
  was: Map<Text, Driver>,
  now: Map<Text, Driver>,
  sheet: Sheet,
  calendar: Calendar,
) {
  require sheet.keeps_to_its_days()
  require every key: Text { takes_actuals(was, now, sheet, key) }
  require every _, driver in was { keeps_days_worked(sheet, driver, calendar) }
  claim empties_no_day(was, now, calendar)

  prove every key: Text {
    every duty in sheet.listed_for(key) { worked_by(now, key).has(duty) }
  }
}
