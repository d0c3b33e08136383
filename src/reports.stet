// Words what the commands print.
import ./calendars { Calendar }
import ./ledgers { Receipt }

pub fn receipt(what: Str, loaded: Receipt, calendar: Calendar) -> Text {
  first = calendar.date(loaded.days.start)
  last = calendar.date(loaded.days.end - 1)
  days = if first == last { "{first}" } else { "{first} to {last}" }
  "Loaded {what} for {days}: {loaded.duty_count.with_noun("duty", "duties")}.\n"
    + names_line("New drivers", loaded.new_drivers)
    + names_line("Rostered but not in the file, so counted as resting", loaded.absent)
}

fn names_line(label: Str, names: [Text]) -> Text {
  if names.is_empty() { "" } else { "{label}: {names.join(", ")}\n" }
}
