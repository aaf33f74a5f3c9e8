// Reads one line of a record: who did something, and when.
import time
import unicode

// `date` is the date as it was written, which needn't be the date of `at` in UTC.
pub data Entry { at: Moment, date: time.Date, name: Text }

pub table Problem | message: LogLine {
  not_utf8        | "the line isn't UTF-8"
  stray_return    | "there's a carriage return inside the line; lines have to end with LF or CR LF"
  no_date         | "expected a date such as 2024-03-01, and a name"
  dated_heading   | "this could be a heading or an entry; to skip it, begin it with #"
  bad_date        | "there's no such date"
  bad_time        | "expected a 24-hour time such as 14:30, 14:30:05 or 14:30:05+03:00"
  no_name         | "there's a date but no name"
  unclosed_quote  | "the name's quotation mark is never closed"
  unsafe_name     | "the name has a control character in it"
}

const byte_order_mark = "\u{feff}"
const date_shape = "0000-00-00"
const padding = ascii_set(" \t,\"")
const spaces_and_quotes = ascii_set(" \"")
const separators = ascii_set("\t,")
const time_chars = ascii_set("0123456789:.")
const offset_chars = ascii_set("0123456789:")

// Returns none for a blank line, a comment or a heading. A line means the same wherever it stands,
// so that records can be sorted, or joined together.
pub fn read_line(bytes: [u8]) -> Entry? {
  // A line is skipped for those reasons and no others.
  claim (succeeds and result is none) == is_skipped(bytes)
  claim if succeeds and result is some(entry) { is_safe(entry.name) }

  line = (bytes.utf8() else fail Problem.not_utf8).trim_prefix(byte_order_mark)
  text = unicode.trim(line)

  // Otherwise, lines that end with a bare CR would pass as one entry's note, or as one comment.
  if text.has('\r') { fail Problem.stray_return }
  if text.is_empty() or text.starts_with("#") { return none }
  if not is_heading(text) { return parse(line.trim_end()) }
  if find_date(text) is not none { fail Problem.dated_heading }
  none
}

// The name can't send a command to a terminal, break a line or turn the text around.
pub spec fn is_safe(name: Str) -> Bool {
  every c in name.chars { not c.is_unsafe_to_print() }
}

spec fn is_skipped(bytes: [u8]) -> Bool {
  line = bytes.utf8() else return false
  text = unicode.trim(line.trim_prefix(byte_order_mark))
  not text.has('\r')
    and (text.is_empty() or text[0] == '#' or (is_heading(text) and find_date(text) is none))
}

// The date may come before the name or after it. Anything after both is a note, and is ignored.
fn parse(line: Str) -> Entry {
  start = find_date(line) else fail Problem.no_date
  end = start + date_shape.size
  date = time.Date.parse(line[start..end]) else fail Problem.bad_date
  (since_midnight, rest) = read_time(line[end..])

  before = line[..start]
  is_date_first = before.trim_chars(spaces_and_quotes).is_empty()
  name = read_name(before_note(if is_date_first { next_field(rest) } else { before }))
  Entry { at: date.start_of_day() + since_midnight, date, name }
}

// Recognizes a spreadsheet's first row, such as "date,name". Any other line needs a date, so that
// an entry which has lost its date is never skipped as a heading.
fn is_heading(line: Str) -> Bool {
  (first, some(rest)) = line.cut_in(separators) else return false
  second = rest.cut_in(separators).0
  (is_one_of(first, when_words) and is_one_of(second, who_words))
    or (is_one_of(first, who_words) and is_one_of(second, when_words))
}

const when_words: List<Text> = ["date", "when", "time", "timestamp", "day"]
const who_words: List<Text> = ["name", "who", "person", "author", "sender", "from"]

fn is_one_of(cell: Str, words: [Text]) -> Bool {
  word = cell.trim_chars(padding)
  words.any(other => word.equals_no_case_ascii(other))
}

// Makes text that a person typed fit for the poster, or returns none if it could upset a terminal.
fn tidy(text: Str) -> Text? {
  tidied = unicode.nfc(unicode.words(text).join(" "))
  if tidied.chars.any(c => c.is_unsafe_to_print()) { none } else { tidied }
}

fn find_date(line: Str) -> Size? {
  for start in 0..=line.size - date_shape.size {
    begins_word = start == 0 or padding.has(line[start - 1])
    if begins_word and has_shape(line.bytes[start..], date_shape) { return start }
  }

  none
}

// Whether the text begins with the shape, in which 0 stands for any digit.
fn has_shape(text: [u8], shape: Str) -> Bool {
  if text.size < shape.size { return false }
  for at, wanted in shape.bytes {
    matches = if wanted == '0' { text[at].is_digit() } else { text[at] == wanted }
    if not matches { return false }
  }

  true
}

// Reads the time that may follow a date. Returns how long after midnight UTC it is, and the rest.
fn read_time(text: Str) -> (Duration, Str) {
  clock = text.strip_prefix("T") else text[text.skip(0, padding)..]
  if not (has_shape(clock, "0:") or has_shape(clock, "00:")) {
    if not is_word_end(text) { fail Problem.bad_date }
    return (0s, text)
  }

  end = clock.skip(0, time_chars)
  of_day = parse_clock(clock[..end].trim_suffix(":")) else fail Problem.bad_time
  (offset, rest) = read_offset(clock[end..])
  if not is_word_end(rest) or begins_with_am_or_pm(rest) { fail Problem.bad_time }
  (of_day - offset, rest)
}

fn parse_clock(text: Str) -> Duration? {
  hour_padding = if has_shape(text, "0:") { "0" } else { "" }
  seconds = if text.count(":") == 1 { ":00" } else { "" }
  moment = try time.parse("1970-01-01T{hour_padding}{text}{seconds}Z")
  moment - Moment.epoch()
}

// Reads Z, UTC, +03:00, +0300 or +03. A time with none of them counts as UTC.
fn read_offset(text: Str) -> (Duration, Str) {
  if text.strip_prefix("Z") is some(rest) { return (0s, rest) }
  if text.strip_prefix(" UTC") is some(rest) and is_word_end(rest) { return (0s, rest) }
  signed = text.trim_prefix(" ")
  if not (has_shape(signed, "+0") or has_shape(signed, "-0")) { return (0s, text) }

  end = signed.skip(1, offset_chars)
  digits = signed[1..end].replace(":", "")
  if digits.size is not 2 | 4 { fail Problem.bad_time }
  size = parse_clock("{digits[..2]}:{digits[2..].pad_end(2, '0')}") else fail Problem.bad_time
  (if signed.starts_with("-") { -size } else { size }, signed[end..])
}

fn is_word_end(rest: Str) -> Bool { rest.is_empty() or padding.has(rest[0]) or rest[0] == ':' }

// Otherwise "2:30 pm Ada" would be somebody called "pm Ada", twelve hours early.
fn begins_with_am_or_pm(text: Str) -> Bool {
  (word, _) = text.trim_start().cut_in(padding)
  word.trim_suffix(":").lower_ascii() is "am" | "pm" | "a.m." | "p.m."
}

// Steps over the end of the date's field and one separator, so that an empty name isn't mistaken
// for the note after it.
fn next_field(text: Str) -> Str {
  rest = text.trim_prefix("\"").trim_prefix(":")
  at = rest.skip(0, " ")
  if rest.get(at) is ',' | '\t' { return rest[at + 1..] }
  rest[at..].trim_prefix("- ")
}

// A chat log has its message after a colon.
fn before_note(text: Str) -> Str {
  if text.trim_start().starts_with("\"") { text } else { text.cut_text(": ").0 }
}

// A name ends at a comma or a tab, unless it's in quotation marks as in CSV.
fn read_name(text: Str) -> Text {
  field = text[text.skip(0, " ")..]
  raw: Text = if field.strip_prefix("\"") is some(quoted) {
    unquote(quoted)
  } else {
    field[..field.find_in(separators) else field.size].trim().trim_suffix(":").trim_suffix(" -")
  }

  name = tidy(raw) else fail Problem.unsafe_name
  if unicode.display_width(name) == 0 { fail Problem.no_name }
  name
}

fn unquote(text: Str) -> Text {
  var name = "", rest = text
  loop {
    (piece, some(after)) = rest.cut('"') else fail Problem.unclosed_quote
    name.add(piece)
    rest = after.strip_prefix("\"") else return name
    name.add("\"")
  }
}
