import ./samples { Turns, record_from, record_of }
import ./written { Ending, Rows }

test "headings, comments, blank lines and Windows line endings aren't entries" {
  record = record_of("\u{feff}date,name\r\n# spring\r\n\r\n2024-03-09,Ben\r\n2024-03-01,Ada\r\n")
  expect record.pushes.map(push => "{push.date} {record.names[push.who]}")
    == ["2024-03-01 Ada", "2024-03-09 Ben"]
  expect record.span() == 24h * 8
}

test "one person goes by their commonest spelling, and repeated entries all count" {
  record = record_of("2024-03-01 ZOË\n2024-03-01 Zoe\u{308}\n2024-03-01 Zoë\n2024-03-01 Zoe")
  expect record.names == ["Zoe", "Zoë"]
  expect record.pushes.map(push => push.who) == [0, 1, 1, 1]
}

expect parse("") is none and parse("date,name\n# nothing yet\n") is none
expect parse("2024-03-01 Ada\n\nBen") fails BadLine { number: 3, problem: :no_date }
expect parse("\t2024-03-01\tbeans") fails BadLine { number: 1, problem: :no_name }
expect parse([0xff]) fails BadLine { number: 1, problem: :not_utf8 }

test "lines that end with a bare carriage return are refused, and not read as one" {
  first = each("2024-03-01 Ada", "2024-03-01,Ada,beans", "date,name,note", "# spring")
  expect parse("{first}\r2024-03-09,Ben\r") fails BadLine { number: 1, problem: :stray_return }
}

test "a heading or a byte-order mark means the same on any line" {
  line = each("date,name", "\u{feff}date,name", "\u{feff}Ada 2024-03-09", "\u{feff}# 2024-03-09")
  record = record_of("2024-03-01 Ada\n{line}")
  expect record == record_of("{line}\n2024-03-01 Ada") and record.names == ["Ada"]
}

test "a line with a date is never skipped as a heading" {
  expect parse("Day,From,2024-03-01") fails BadLine { number: 1, problem: :dated_heading }
  expect record_of("Day,2024-03-01,from").names == ["Day"]
}

test "every entry is kept, whatever the order" (turns: Turns) {
  record = record_from(turns)
  expect record == record_from(turns.reversed())
  expect record.pushes.map(push => push.at).is_sorted()
  expect record.pushes.map(push => "{push.at.seconds() / 3600} {record.names[push.who]}").sorted()
    == turns.map(turn => "{turn.hour} {turn.who.name}").sorted()
}

test "each line is one push by the right person, or is skipped" (rows: Rows, ending: Ending) {
  entered = written.jottings(rows)
  record = parse(written.joined(written.lines(rows), ending)) else {
    expect entered.is_empty()
    return
  }

  expect record.names.size == Set.of(entered.map(entry => "{entry.spelling.person}")).size
  expect record.pushes.map(push => "{push.at} {push.date} {record.names[push.who]}").sorted()
    == entered
      .map(entry => "{entry.at()} {entry.date()} {written.name_of(entry.spelling.person, entered)}")
      .sorted()
}

table Mistake | typed: Str                  | problem: problems.Problem {
  undated     | "Ada, yesterday #1"         | :no_date
  one_word    | "date"                      | :no_date
  half_a_head | "Ada,date"                  | :no_date
  leap_day    | "2023-02-29 Ada"            | :bad_date
  afternoon   | "2024-03-01 2:30 pm Ada"    | :unclear_time
  far_offset  | "2024-03-01 2:30+25:00 Ada" | :bad_time
  nameless    | "2024-03-01,,beans"         | :no_name
  open_quote  | `2024-03-01,"Ada`           | :unclosed_quote
  escape      | "2024-03-01 \u{1b}[2JAda"   | :unsafe_name
}

test "the first line that can't be read is named, whatever surrounds it" (
  before: Rows,
  mistake: Mistake,
  after: Rows,
  ending: Ending,
) {
  lines = written.lines(before) + ["{mistake.typed}"] + written.lines(after) + ["nor this"]
  expect parse(written.joined(lines, ending)) fails BadLine { number, problem }
    and number == before.size + 1
    and problem == mistake.problem
}

test "shuffling the lines changes nothing, whatever their spellings and offsets" (
  rows: Rows,
  seed: Int,
) {
  expect parse(written.lines(rows).join("\n"))
    == parse(written.lines(written.shuffled(rows, seed)).join("\n"))
}

test "nor does the order of one person's two dates for the same moment" {
  (east, west) = ("2024-03-02 01:00+03:00 Ada", "2024-03-01 22:00 Ada")
  record = record_of(each("{east}\n{west}", "{west}\n{east}"))
  expect record.pushes.map(push => "{push.date}") == ["2024-03-01", "2024-03-02"]
}

test "names that look the same are one person" {
  oneil = "2024-03-01 O’Neil\n2024-03-08 O'Neil\n2024-03-12 O’Neil\n"
  tom = "2024-03-04 Tom\n2024-03-14 T\u{200b}om\n2024-03-17 Tom\n2024-03-18 Tom\u{2060}\n"
  record = record_of(oneil + tom)
  expect record.names == ["O’Neil", "Tom"]
  expect record.pushes.map(push => push.who) == [0, 1, 0, 0, 1, 1, 1]
}

table Unseen       | typed: Str {
  soft_hyphen      | "\u{ad}"
  zero_width_space | "\u{200b}"
  non_joiner       | "\u{200c}"
  joiner           | "\u{200d}"
  word_joiner      | "\u{2060}"
  as_emoji         | "\u{fe0f}"
  byte_order_mark  | "\u{feff}"
}

// With `is_doubled`, a space at this place becomes two, with the character between them.
data Insertion { place: u8, unseen: Unseen, is_doubled: Bool }

fn disguised(name: Str, insertions: [Insertion]) -> Text {
  var pieces = " {name} ".char_list().map(c => "{c}")
  for insertion in insertions {
    edit piece = pieces[Int(insertion.place) % pieces.size]
    piece.add(insertion.unseen.typed)
    if insertion.is_doubled and piece.starts_with(" ") { piece.add(" ") }
  }

  pieces.join("")
}

test "no unseen character or curly apostrophe makes a new person, or merges two" (
  insertions: List<Insertion>,
  is_curly: Bool,
) {
  names: List<Text> = ["Aunt May", "AuntMay", "O'Neil", "ONeil", "Zoe", "Zoe\u{308}", "ሰላም", "❤"]
  lines = names.map(name => {
    other = disguised(name.replace("'", if is_curly { "’" } else { "'" }), insertions)
    "2024-03-01 {name}\n2024-03-02 {other}\n2024-03-03 {name}\n"
  })

  record = record_of(lines.join(""))
  expect record.names == names.map(name => unicode.nfc(name))
  for who in 0..names.size { expect record.pushes.count(push => push.who == who) == 3 }
}

test "a name with nothing to see, or with a mark that turns text around, is still refused" {
  blank = each("\u{200b}", "\u{200c}\u{200d}", "\u{2060}", "\u{fe0f}", "\u{feff}")
  expect parse("2024-03-01 {blank}") fails BadLine { number: 1, problem: :no_name }
  expect parse("2024-03-01 T\u{200f}om") fails BadLine { number: 1, problem: :unsafe_name }
}
