// Reads one line of a plain record: who did something, and when.
import time
import unicode
import ../entries { Entry }
import ../problems { Problem }
import ../safe_names { checked_name, is_safe }
import ../shapes { date_shape, digits, has_shape, is_shaped }
import ./time_words

table Quotes | open: Str | close: Str {
  straight   | `"`       | `"`
  curly      | "“"       | "”"
}

const dashes: List<Text> = ["-", "–", "—"]
const bullets: List<Text> = dashes + ["*", "+", "•"]
const byte_order_mark = "\u{feff}"
const padding = ascii_set(" \t,\"")
const spaces_and_quotes = ascii_set(" \"")
const separators = ascii_set("\t,")
const spaces_and_separators = ascii_set(" \t,")
const date_joints = ascii_set("-/.")
const time_chars = ascii_set("0123456789:.")
const offset_chars = ascii_set("0123456789:")

// Returns none for a blank line, a comment or a heading. A line means the same wherever it stands,
// so that records can be sorted, or joined together.
pub fn read_line(bytes: [u8]) -> Entry? {
  // A line is skipped for those reasons and no others.
  claim (succeeds and result is none) == is_skipped(bytes)
  claim if succeeds and result is some(entry) { is_safe(entry.name) }

  line = (bytes.utf8() else fail Problem.not_utf8).trim_prefix(byte_order_mark)
  text = unicode.trim(line)

  // Otherwise, lines that end with a bare CR would pass as one entry's note, or as one comment.
  if text.has('\r') { fail Problem.stray_return }
  if text.is_empty() or text.starts_with("#") { return none }
  if not is_heading(text) { return parse(line.trim_end()) }
  if find_date(text) is not none { fail Problem.dated_heading }
  none
}

spec fn is_skipped(bytes: [u8]) -> Bool {
  line = bytes.utf8() else return false
  text = unicode.trim(line.trim_prefix(byte_order_mark))
  not text.has('\r')
    and (text.is_empty() or text[0] == '#' or (is_heading(text) and find_date(text) is none))
}

// The date may come before the name or after it. A note may follow both, and is ignored.
fn parse(line: Str) -> Entry {
  start = find_date(line) else fail Problem.no_date
  end = start + date_shape.size
  date = time.Date.parse(line[start..end]) else fail Problem.bad_date
  (before, after) = (line[..start], line[end..])
  (since_midnight, name) = if before.trim_chars(spaces_and_quotes).is_empty() {
    read_date_first(after)
  } else {
    read_name_first(before, after)
  }

  Entry { at: date.start_of_day() + since_midnight, date, name }
}

fn read_date_first(after: Str) -> (Duration, Text) {
  // A no-break space counts as a space only as far as the name. After that, it begins no note.
  spaced = with_ordinary_spaces(after, is_no_break_space)
  (since_midnight, rest) = read_time(spaced, is_name_next: true)
  field = next_field(rest)
  if field.starts_with(": ") { fail Problem.no_name }
  lead = spaced[..spaced.size - field.size]
  start = if spaced == after { lead.size } else { after.first_chars(lead.char_count()).size }
  (since_midnight, read_name_after_date(after[start..]))
}

// In "Fri 2024-03-01 Ada" or "- Ada 2024-03-01", what comes first isn't the name.
fn read_name_first(before: Str, after: Str) -> (Duration, Text) {
  (since_midnight, rest) = read_time(before_colon_note(after), is_name_next: false)
  has_bullet = after_leading_mark(before, bullets) is not none
  if has_bullet or not is_field_end(rest.trim_prefix("\"")) { fail Problem.stray_words }

  spaced = with_ordinary_spaces(before, is_any_space)
  (since_midnight, read_name_before_date(spaced.trim_suffix(" \"")))
}

fn with_ordinary_spaces(text: Str, counts_as_space: fn(Char) -> Bool) -> Text {
  if text.is_ascii() { return text }  // Most lines are, and splitting them all is slow.
  unicode.split_where(text, counts_as_space).join(" ")
}

// A tab isn't one, since it ends a name.
fn is_any_space(c: Char) -> Bool { c.is_space() and c != '\t' }

fn is_no_break_space(c: Char) -> Bool { c is '\u{a0}' | '\u{2007}' | '\u{202f}' }

// Whether nothing follows but a note, or the dash that leads to a date.
fn is_field_end(rest: Str) -> Bool {
  unicode.trim(rest) is "" | "-" | "–" | "—" or rest[rest.skip(0, " ")] is ',' | '\t' | ':'
}

// Recognizes a spreadsheet's first row, such as "date,name". Any other line needs a date, so that
// an entry which has lost its date is never skipped as a heading.
fn is_heading(line: Str) -> Bool {
  (first, some(rest)) = line.cut_in(separators) else return false
  second = rest.cut_in(separators).0
  (is_one_of(first, when_words) and is_one_of(second, who_words))
    or (is_one_of(first, who_words) and is_one_of(second, when_words))
}

const when_words: List<Text> = ["date", "when", "time", "timestamp", "day"]
const who_words: List<Text> = ["name", "who", "person", "author", "sender", "from"]

fn is_one_of(cell: Str, words: [Text]) -> Bool {
  word = cell.trim_chars(padding)
  words.any(other => word.equals_no_case_ascii(other))
}

fn find_date(line: Str) -> Size? {
  for start in 0..=line.size - date_shape.size {
    if not has_shape(line.bytes[start..], date_shape) { continue }
    if start == 0 or padding.has(line[start - 1]) { return start }
    if last_char(line[..start]) is some(c) and is_no_break_space(c) { return start }
    if line[..start].ends_with("”") and line.trim_start().starts_with("“") { return start }
  }

  none
}

// Reads the time that may follow a date. Returns how long after midnight UTC it is, and the rest.
// A time with no offset counts as UTC.
fn read_time(text: Str, is_name_next: Bool) -> (Duration, Str) {
  clock = text.strip_prefix("T") else text[text.skip(0, padding)..]
  if not (has_shape(clock, "0:") or has_shape(clock, "00:")) {
    if has_shape(text, "0") { fail Problem.bad_date }  // Its day has a third digit.
    if not is_word_end(text) { fail Problem.no_separator }
    return (0s, text)
  }

  end = clock.skip(0, time_chars)
  of_day = parse_clock(clock[..end].trim_suffix(":")) else fail Problem.bad_time
  (offset, rest) = read_offset(clock[end..])
  if not is_word_end(rest) { fail Problem.bad_time }

  // Otherwise "2:30 pm Ada" would be somebody called "pm Ada", twelve hours early.
  has_fraction = clock[..end].count(":") == 2 and begins_with_comma_fraction(rest)
  spaced = with_ordinary_spaces(rest, is_any_space)
  if has_fraction or continues_time(spaced, is_name_next, has_offset: offset is not none) {
    fail Problem.unclear_time
  }

  (of_day - (offset else 0s), rest)
}

fn parse_clock(text: Str) -> Duration? {
  hour_padding = if has_shape(text, "0:") { "0" } else { "" }
  seconds = if text.count(":") == 1 { ":00" } else { "" }
  moment = try time.parse("1970-01-01T{hour_padding}{text}{seconds}Z")
  moment - Moment.epoch()
}

// Reads Z, UTC, +03:00, +0300 or +03, if the text begins with one.
fn read_offset(text: Str) -> (Duration?, Str) {
  if text.strip_prefix("Z") is some(rest) { return (0s, rest) }
  if text.strip_prefix(" UTC") is some(rest) and is_word_end(rest) { return (0s, rest) }
  signed = text.trim_prefix(" ")
  if not (has_shape(signed, "+0") or has_shape(signed, "-0")) { return (none, text) }

  end = signed.skip(1, offset_chars)
  offset = parse_offset(signed[..end].trim_suffix(":")) else fail Problem.bad_time
  (offset, signed[end..])
}

// Only what clocks somewhere are set to is an offset, and not the end of "15:00-17:00".
fn parse_offset(text: Str) -> Duration? {
  unsigned = try (text.strip_prefix("+") else text.strip_prefix("-"))
  if not is_shaped(unsigned, ["00", "0000", "00:00"]) { return none }
  size = try parse_clock("{unsigned[..2]}:{unsigned[2..].trim_prefix(":").pad_end(2, '0')}")
  offset = if text.starts_with("-") { -size } else { size }
  if -12h <= offset <= 14h { offset } else { none }
}

fn is_word_end(rest: Str) -> Bool { rest.is_empty() or padding.has(rest[0]) or rest[0] == ':' }

// Some logs write "14:30:05,123 Ada".
fn begins_with_comma_fraction(rest: Str) -> Bool {
  has_shape(rest, ",000") and rest.get(rest.skip(1, digits)) is ' ' | '\t' | '+' | '-' | 'Z'
}

// Whether the word after a time is more of it, and not plainly a name or the start of a note.
fn continues_time(rest: Str, is_name_next: Bool, has_offset: Bool) -> Bool {
  // A quoted word is a name, unless the time is quoted too, as every cell is in some CSV.
  start = rest.skip(0, if rest.starts_with("\"") { padding } else { spaces_and_separators })
  after_half = after_loose_am_or_pm(rest[start..], is_quoted: rest[..start].count("\"") > 1)
  tail = after_half else rest[start..]
  end = rest.size - tail.size + (tail.find_in(padding) else tail.size)
  word = rest[start..end]
  if rest[..start].find_in(separators) is not none {
    is_the_name = is_name_next and rest[end..].trim_chars(padding).is_empty()
    is_a_note = not is_name_next and not word.ends_with(":") and rest.get(end) is ' '
    if is_the_name or is_a_note { return false }
  }

  is_more_time(word.trim_suffix(":"), has_offset) or (after_half is not none and not has_offset)
}

// In quotation marks it has to be the whole cell, so that "A. M. Lee" is a name.
fn after_loose_am_or_pm(text: Str, is_quoted: Bool) -> Str? {
  rest = try time_words.after_am_or_pm(text)
  if is_quoted and rest.cut('"').0.chars.any(unicode.is_letter) { none } else { rest }
}

// After an offset, a word such as PM can only be somebody's initials.
fn is_more_time(word: Str, has_offset: Bool) -> Bool {
  time_words.is_zone(word)
    or parse_offset(word) is not none
    or (not has_offset and (time_words.is_am_or_pm(word) or word is "Z" | "ET" | "PT"))
}

// Whether the text has a date in it, or a time that no letter comes just before.
fn mentions_a_time(text: Str) -> Bool {
  if any at in 0..=text.size - date_shape.size { has_shape(text.bytes[at..], date_shape) } {
    return true
  }

  var at = 0
  while text[at..].find_in(digits) is some(to_number) {
    at += to_number
    is_in_word = last_char(text[..at]) is some(c) and unicode.is_letter(c)
    if not is_in_word and begins_with_time(text[at..]) { return true }
    at = text.skip(at, time_chars)
  }

  false
}

const loose_clocks: List<Text> = ["0.00", "00.00", "00.00.00", "0h00", "00h00"]

// Recognizes 14:30, 14.30, 14h30, 2pm and 2 pm, but not the start of a longer number or word.
fn begins_with_time(text: Str) -> Bool {
  has_shape(text, "0:00")
    or has_shape(text, "00:00")
    or time_words.after_am_or_pm(text[text.skip(0, time_chars)..]) is not none
    or loose_clocks.any(shape => {
      has_shape(text, shape)
        and time_words.ends_word(text[shape.size..])
        and not has_shape(text[shape.size..], ".0")
    })
}

fn last_char(text: Str) -> Char? {
  var rest = text
  rest.next_back()
}

// Steps over the end of the date's field and one separator, so that an empty name isn't mistaken
// for the note after it. Then it steps over a dash, with all the blanks around that.
fn next_field(text: Str) -> Str {
  rest = text.trim_prefix("\"").trim_prefix(":")
  at = rest.skip(0, " ")
  field = if rest.get(at) is ',' | '\t' { rest[at + 1..] } else { rest[at..] }
  undashed = after_leading_mark(field, dashes) else return field[field.skip(0, " ")..]

  // A second dash stands for the name, or begins a note where the name should be.
  if after_leading_mark(undashed, dashes) is not none { fail Problem.no_name }
  undashed
}

// Returns none unless the first word is one of the marks.
fn after_leading_mark(text: Str, marks: [Text]) -> Str? {
  words = unicode.split_prefix_where(text, c => c.is_space()).1
  mark = try marks.first_where(mark => words.starts_with(mark))
  (blanks, rest) = unicode.split_prefix_where(words[mark.size..], c => c.is_space())
  if blanks.is_empty() and not rest.is_empty() { none } else { rest }
}

fn without_trailing_dashes(text: Str) -> Str {
  var kept = text
  loop {
    shorter = without_trailing_dash(kept.trim().trim_suffix(":"))
    if shorter.size == kept.size { return kept }
    kept = shorter
  }
}

fn without_trailing_dash(text: Str) -> Str {
  text.strip_suffix(" -") else text.strip_suffix(" –") else text.trim_suffix(" —")
}

// A chat log has its message after a colon.
fn before_colon_note(text: Str) -> Str { text.cut_text(": ").0 }

const note_dashes: List<Text> = [" - ", " – ", " — "]

// Cuts at the first dash that has a space on each side, and isn't among quoted words.
fn before_dashed_note(field: Str) -> Str {
  var at = 0
  while field.bytes[at..].find(' ') is some(to_space) {
    at += to_space
    rest = field.bytes[at..]
    if note_dashes.any(dash => rest.starts_with(dash)) { return field[..at] }
    at += quoted_words_size(rest) else 1
  }

  field
}

// The size of a space and some quoted words, such as a nickname, if the text begins with them. A
// mark that opens another word doesn't close them.
fn quoted_words_size(text: [u8]) -> Int? {
  (words, after) = (try text.strip_prefix(" \"")).cut('"')
  rest = try after
  if words.ends_with(" ") { none } else { text.size - rest.size }
}

// A name ends where a note begins, unless it's in quotation marks as in CSV.
fn read_name_after_date(field: Str) -> Text {
  if cut_quoted_name(field, allows_dashed_note: true) is some((name, _)) { return name }
  unquoted_name(before_dashed_note(before_colon_note(field)).cut_in(separators).0)
}

// If the line's own date was mistyped, then the one that was found is a note's. What gives that
// away is the start of the note, or else the mistyped date among the words of the name.
fn read_name_before_date(text: Str) -> Text {
  field = text[text.skip(0, " ")..]
  (name, between) = cut_quoted_name(field, allows_dashed_note: false) else {
    cell = before_colon_note(field).cut_in(separators).0
    bare = unquoted_name(without_trailing_dashes(cell))
    if bare.words().any(word => is_like_a_date(word)) { fail Problem.date_like_name }
    (bare, field[cell.size..])
  }

  if not unicode.trim_where(between, is_separator).is_empty() { fail Problem.early_note }
  name
}

// A quotation mark may be the date's own, or an empty cell's.
fn is_separator(c: Char) -> Bool { c.is_space() or c is ',' | ':' | '"' | '-' | '–' | '—' }

// Recognizes 2024-3-5 and 05/03/2024, but not a phone number such as 555-010-0199.
fn is_like_a_date(word: Str) -> Bool {
  if word.find_in(date_joints) is none { return false }
  numbers = word.split_in(date_joints)
  numbers.size == 3
    and numbers[1].size <= 2
    and numbers.all(number => not number.is_empty() and number.skip(0, digits) == number.size)
}

// Returns the name and what follows it, if the field begins with a whole name in quotation marks.
fn cut_quoted_name(field: Str, allows_dashed_note: Bool) -> (Text, Str)? {
  marks = try Quotes.all.first_where(marks => field.starts_with(marks.open))
  (inside, rest) = unquote(field, marks)
  if is_field_end(if allows_dashed_note { before_dashed_note(rest) } else { rest }) {
    return (checked_name(inside), rest)
  }

  // Curly marks may be around just the first words, as in “Big” Tom.
  if marks is :curly { none } else { fail Problem.stray_words }
}

// Whether all that's left of a name is its words in curly marks, or only the start of those.
fn ends_within_marks(name: Str) -> Bool {
  name.starts_with(Quotes.curly.open) and (unquote(name, :curly).1.is_empty() catch _ { true })
}

fn unquoted_name(cell: Str) -> Text {
  bare = unicode.trim(without_trailing_dash(cell.trim().trim_suffix(":")))
  if dashes.any(dash => dash == bare) { fail Problem.no_name }
  if ends_within_marks(bare) { fail Problem.stray_words }
  if mentions_a_time(bare) { fail Problem.unclear_time }
  checked_name(bare)
}

// Returns what's inside the marks that the text begins with, and what follows them. A closing mark
// is part of the name if it's doubled, or if it ends a nickname, as in “Tom “Big” Lee”.
fn unquote(text: Str, marks: Quotes) -> (Text, Str) {
  var name = "", rest = text.trim_prefix(marks.open), nested = 0
  loop {
    (piece, some(after)) = rest.cut_text(marks.close) else fail Problem.unclosed_quote
    name.add(piece)
    nested += piece.count(marks.open)
    if nested > 0 {
      nested -= 1
      rest = after
    } else {
      rest = after.strip_prefix(marks.close) else return (name, after)
    }

    name.add(marks.close)
  }
}
