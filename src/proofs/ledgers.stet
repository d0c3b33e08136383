// Why a sheet with a duty on each rostered day leaves each of those days worked.
part of ledgers

proof fn load_empties_no_day(
  before: Map<Text, Driver>,
  after: Map<Text, Driver>,
  sheet: Sheet,
  calendar: Calendar,
) {
  require sheet.keeps_to_its_days()
  require every key: Text { takes_actuals(before, after, sheet, key) }
  require every _, driver in before { keeps_days_worked(sheet, driver, calendar) }
  claim empties_no_day(before, after, calendar)

  prove every key: Text {
    every duty in sheet.listed_for(key) { worked_by(after, key).has(duty) }
  }
}
