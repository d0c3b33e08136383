import random

const header = "driver,date,sign_on,sign_off\n"

fn june(day: Int) -> Date { Date.of(2026, 6, day) else panic("not a date") }

pub fn parse(rows: Str, stated: DateRange? = none, zone_name: Str = "UTC") -> Sheet {
  Sheet.parse(header + rows, Calendar(zone_name), stated)
}

test "a driver's duties are gathered in order, however the name is typed" {
  sheet =
    parse("ann ,2026-06-02,06:00,13:00\nBo,2026-06-01,06:00,14:00\nAnn,2026-06-01,22:00,04:00")
  expect sheet.days.minutes() == 48 * 60
  expect sheet.duties_of("ann").map(duty => duty.minutes()) == [360, 420]
  expect sheet.drivers.values().map(driver => driver.name).sorted() == ["Ann", "Bo"]
}

const invisibles: [Str] = ["\u{200b}", "\u{feff}", "\u{ad}", "\u{2060}", "\u{200d}", "\u{fe0f}"]
const spaces: [Str] = [" ", "  ", "\u{a0}", "\u{202f}", "\u{3000}"]

test "names that look alike are one driver, and those that don't are two" (seed: u64) {
  var rng = random.new(seed), typed = ""
  for char in " Zoë van Lee ".chars {
    if char == ' ' { typed.add(spaces[rng.below(spaces.size)]) } else { typed.push_char(char) }
    if rng.below(4) == 0 { typed.add(invisibles[rng.below(invisibles.size)]) }
  }

  expect driver_key(typed) == driver_key("Zoë van Lee")
  for other in ["Zoe van Lee", "Zoë vanLee", "Zoë van Le"] {
    expect driver_key(typed) != driver_key(other)
  }
}

fn turkish_upper(name: Str) -> Text { unicode.upper(name.replace("i", "İ")) }

fn turkish_lower(name: Str) -> Text { unicode.lower(name.replace("İ", "i").replace("I", "ı")) }

fn in_every_case(name: Str) -> List<Text> {
  cased = [unicode.upper(name), unicode.lower(name), turkish_upper(name), turkish_lower(name)]
  cased.flat_map(each => [unicode.nfc(each), unicode.nfd(each), each])
}

test "a name is one driver in any case, Turkish or not, whatever letter it has" {
  for code in u32(0)..0x20000 {
    letter = Char.of(code) else continue
    if not unicode.is_upper(letter) and not unicode.is_lower(letter) { continue }
    for name in ["{letter}a{letter}", unicode.nfd("{letter}a{letter}")] {
      for typed in in_every_case(name) { expect driver_key(typed) == driver_key(name) }
    }
  }
}

// Each list has the ways to write one letter.
const letters: List<List<Text>> = [
  ["i", "I", "İ", "ı", "i\u{307}", "I\u{307}"],
  ["í", "Í", "ı\u{301}", "İ\u{301}"],
  ["ị", "Ị", "ı\u{323}", "İ\u{323}"],
  ["ï", "Ï"],
  ["î", "Î"],
  ["z", "Z"],
  ["ż", "Ż", "z\u{307}"],
  ["c", "C"],
  ["ç", "Ç"],
]

test "two names are one driver just when they have the same letters, with all four i's as one" {
  var meanings = Map<Text, (Int, Int)>()
  for first, firsts in letters {
    for second, seconds in letters {
      for name in firsts.flat_map(start => seconds.map(end => start + end)) {
        expect meanings.get_or_insert(driver_key(name), (first, second)) == (first, second)
      }
    }
  }

  expect meanings.size == letters.size * letters.size
}

test "a spreadsheet's export is read, with its other columns" {
  text = "\u{feff}Date;Route;Driver;Sign_on;Sign_off\r\n2026-06-01;7;Ann;6:00;14:00\r\n"
  expect Sheet.parse(text, Calendar("UTC"), none) == parse("Ann,2026-06-01,06:00,14:00")
}

test "a bad row is refused, with its line" {
  (row, message) = each(
    ("ANN,2026-06-01,13:59,18:00", "line 3: ANN is already on duty, on line 2"),
    ("Ann,2026-06-01,06:00,14:00", "line 3: Ann is already on duty, on line 2"),
    (" ,2026-06-01,06:00,14:00", "line 3: the driver's name is blank or can't be printed"),
    ("\u{200b},2026-06-01,06:00,14:00", "line 3: the driver's name is blank or can't be printed"),
    ("B\u{1b}o,2026-06-01,06:00,14:00", "line 3: the driver's name is blank or can't be printed"),
    ("Bo,2026-06-01,06:00,06:00", "line 3: the sign-off must come after the sign-on"),
  )
  _ = parse("Ann,2026-06-01,06:00,14:00\n{row}") catch Problem(problem) {
    expect problem.message == message
    return
  }

  panic("the row was accepted")
}

test "a duty with no sign-off is refused" {
  expect parse("Ann,2026-06-01,06:00,") fails csv.RecordError { column: "sign_off", line: 2, .. }
}

test "days with no duties have to be stated" {
  rows = each("", "Ann,2026-06-01,06:00,14:00\nAnn,2026-06-03,06:00,14:00")
  expect parse(rows) fails Problem { .. }
  expect parse(rows, DateRange { first: june(1), last: june(4) }).days.minutes() == 96 * 60
}

test "a lone duty isn't mistaken for the header of an empty file" {
  stated = DateRange { first: june(1), last: june(1) }
  expect Sheet.parse(
    each("Ann,2026-06-01,06:00,14:00\n", ""),
    Calendar("UTC"),
    stated,
  ) fails Problem { message: "line 1: the header has no column named driver" }
}

test "a duty outside the stated days is refused" {
  expect parse("Ann,2026-06-01,06:00,14:00", DateRange {
    first: june(2),
    last: june(4),
  }) fails Problem { message: "line 2: 2026-06-01 is outside --from and --to" }
}

test "a sheet can't reach the last day that can be written" {
  expect parse("Ann,9999-12-30,06:00,14:00").days.minutes() == 24 * 60
  expect parse("Ann,9999-12-31,06:00,14:00") fails Problem {
    message: "9999-12-31 is too far in the future",
  }
}

test "a damaged file doesn't panic" (position: u16, new_byte: u8?) {
  var input = concat([header, "Ann,2026-10-24,22:00,01:30+01:00\n\"B,o\",2026-10-25,6:00,14:00\n"])
  index = Int(position) % input.size
  if new_byte is some(byte) { input[index] = byte } else { input.truncate(index) }
  _ = Sheet.parse(input.utf8_lossy(), Calendar("Europe/London"), none) catch _ { return }
}

test "a duty signs on within its sheet's days, even as the clocks change at midnight" {
  (zone_name, date, first, last) = each(
    ("Europe/London", "2026-03-29", "00:00", "23:59"),
    ("Europe/London", "2026-10-25", "00:00", "23:59"),
    ("America/Santiago", "2026-04-04", "00:00", "23:59-04:00"),
    ("America/Santiago", "2026-09-06", "01:00", "23:59"),
    ("America/Havana", "2026-11-01", "00:00-04:00", "23:59"),
  )
  rows = "Ann,{date},{first},06:00\nAnn,{date},{last},06:00"
  sheet = Sheet.parse(header + rows, Calendar(zone_name), none)
  expect sheet.duties_of("ann").map(duty => duty.start) == [sheet.days.start, sheet.days.end - 1]
}

// These clocks went back at 00:01, so the last hour of the 6th came again after the 7th had begun.
test "a duty that signs on after its sheet's last day has ended is refused" {
  calendar = Calendar("America/St_Johns")
  text = header + "Ann,2010-11-06,23:30-03:30,06:00\n"
  expect Sheet.parse(text, calendar, none) fails Problem {
    message: "line 2: the next day had already begun, so load the two days together",
  }

  both_days = Sheet.parse(text + "Bo,2010-11-07,06:00,14:00", calendar, none)
  expect both_days.duties_of("ann").map(duty => duty.minutes()) == [390]
}
