// Helpers for the tests of reading a line, which are filed beside this by their rule. A test builds
// a line from what it means, so it knows the right answer without asking the program.
import ../problems { Problem }
import ./reader

pub type Reading = entry(at: Moment, name: Text) | refused(Problem) | skipped

pub fn read(line: Str) -> Reading {
  found = reader.read_line(line) catch problem { return :refused(problem) }
  if found is some(entry) { :entry(entry.at, entry.name) } else { :skipped }
}

// The entry that's meant, at this time in UTC on a day of March 2024.
pub fn march_by(name: Str, day: Int = 5, at: Duration = 0s) -> Reading {
  :entry(Moment.epoch() + 24h * (19_782 + day) + at, name)
}

pub fn name_on(line: Str) -> Text {
  :entry(_, name) = read(line) else panic("it's an entry")
  name
}

// Each is the start of 5 March 2024 in UTC.
pub table When | typed: Str {
  day          | "2024-03-05"
  clock        | "2024-03-05 0:00"
  utc          | "2024-03-05 00:00:00 UTC"
  offset       | "2024-03-05 3:00 +0300"
  quoted       | `"2024-03-05"`
}

pub table Separator | typed: Str {
  comma             | ","
  spaced_comma      | " , "
  tab               | "\t"
  colon             | ": "
  empty_cell        | ",,"
}

pub table Blank | typed: Str {
  space         | " "
  tab           | "\t"
  no_break      | "\u{a0}"
  narrow        | "\u{202f}"
  figure        | "\u{2007}"
  thin          | "\u{2009}"
  ideographic   | "\u{3000}"
}

pub fn typed_blanks(blanks: [Blank]) -> Text { blanks.map(blank => blank.typed).join("") }

// Whatever would mean something elsewhere on a line.
pub table Scrap | typed: Str {
  word          | "weeded"
  name          | "Ife"
  space         | " "
  comma         | ","
  spaced_comma  | ", "
  tab           | "\t"
  colon         | ": "
  quote         | `"`
  apostrophe    | "’"
  hyphen        | " - "
  long_dash     | " — "
  date          | "2030-05-05"
  other_date    | "1/3/24"
  morning       | "10:00"
  evening       | "18:30"
  offset        | "+03:00"
  pm            | "pm"
  zone          | "EST"
  escape        | "\u{1b}[2J"
}

pub fn joined(scraps: [Scrap]) -> Text { scraps.map(scrap => scrap.typed).join("") }
