// Reads one line of a plain record: who did something, and when.
import time
import unicode
import ../entries { Entry }
import ../problems { Problem }
import ../safe_names { checked_name, is_safe }
import ../shapes { date_shape }
import ./cells { is_any_space, is_field_end, is_no_break_space, separators, with_ordinary_spaces }
import ./clocks { read_time }
import ./dates { find_date, is_like_a_date }
import ./headings { is_heading }
import ./time_words { mentions_a_time }

table Quotes | open: Str | close: Str {
  straight   | `"`       | `"`
  curly      | "“"       | "”"
}

const dashes: List<Text> = ["-", "–", "—"]
const bullets: List<Text> = dashes + ["*", "+", "•"]
const byte_order_mark = "\u{feff}"
const spaces_and_quotes = ascii_set(" \"")

// Returns none for a blank line, a comment or a heading. A line means the same wherever it stands,
// so that records can be sorted, or joined together.
pub fn read_line(bytes: [u8]) -> Entry? {
  // A line is skipped for those reasons and no others.
  claim (succeeds and result is none) == is_skipped(bytes)
  claim if succeeds and result is some(entry) { is_safe(entry.name) }

  line = (bytes.utf8() else fail Problem.not_utf8).trim_prefix(byte_order_mark)
  text = unicode.trim(line)

  // Otherwise, lines that end with a bare CR would pass as one entry's note, or as one comment.
  if text.has('\r') { fail Problem.stray_return }
  if text.is_empty() or text.starts_with("#") { return none }
  if not is_heading(text) { return parse(line.trim_end()) }
  if find_date(text) is not none { fail Problem.dated_heading }
  none
}

spec fn is_skipped(bytes: [u8]) -> Bool {
  line = bytes.utf8() else return false
  text = unicode.trim(line.trim_prefix(byte_order_mark))
  not text.has('\r')
    and (text.is_empty() or text[0] == '#' or (is_heading(text) and find_date(text) is none))
}

// The date may come before the name or after it. A note may follow both, and is ignored.
fn parse(line: Str) -> Entry {
  start = find_date(line) else fail Problem.no_date
  end = start + date_shape.size
  date = time.Date.parse(line[start..end]) else fail Problem.bad_date
  (before, after) = (line[..start], line[end..])
  (since_midnight, name) = if before.trim_chars(spaces_and_quotes).is_empty() {
    read_date_first(after)
  } else {
    read_name_first(before, after)
  }

  Entry { at: date.start_of_day() + since_midnight, date, name }
}

fn read_date_first(after: Str) -> (Duration, Text) {
  // A no-break space counts as a space only as far as the name. After that, it begins no note.
  spaced = with_ordinary_spaces(after, is_no_break_space)
  (since_midnight, rest) = read_time(spaced, is_name_next: true)
  field = next_field(rest)
  if field.starts_with(": ") { fail Problem.no_name }
  lead = spaced[..spaced.size - field.size]
  start = if spaced == after { lead.size } else { after.first_chars(lead.char_count()).size }
  (since_midnight, read_name_after_date(after[start..]))
}

// In "Fri 2024-03-01 Ada" or "- Ada 2024-03-01", what comes first isn't the name.
fn read_name_first(before: Str, after: Str) -> (Duration, Text) {
  (since_midnight, rest) = read_time(before_colon_note(after), is_name_next: false)
  has_bullet = after_leading_mark(before, bullets) is not none
  if has_bullet or not is_field_end(rest.trim_prefix("\"")) { fail Problem.stray_words }

  spaced = with_ordinary_spaces(before, is_any_space)
  (since_midnight, read_name_before_date(spaced.trim_suffix(" \"")))
}

// Steps over the end of the date's field and one separator, so that an empty name isn't mistaken
// for the note after it. Then it steps over a dash, with all the blanks around that.
fn next_field(text: Str) -> Str {
  rest = text.trim_prefix("\"").trim_prefix(":")
  at = rest.skip(0, " ")
  field = if rest.get(at) is ',' | '\t' { rest[at + 1..] } else { rest[at..] }
  undashed = after_leading_mark(field, dashes) else return field[field.skip(0, " ")..]

  // A second dash stands for the name, or begins a note where the name should be.
  if after_leading_mark(undashed, dashes) is not none { fail Problem.no_name }
  undashed
}

// Returns none unless the first word is one of the marks.
fn after_leading_mark(text: Str, marks: [Text]) -> Str? {
  words = unicode.split_prefix_where(text, c => c.is_space()).1
  mark = try marks.first_where(mark => words.starts_with(mark))
  (blanks, rest) = unicode.split_prefix_where(words[mark.size..], c => c.is_space())
  if blanks.is_empty() and not rest.is_empty() { none } else { rest }
}

fn without_trailing_dashes(text: Str) -> Str {
  var kept = text
  loop {
    shorter = without_trailing_dash(kept.trim().trim_suffix(":"))
    if shorter.size == kept.size { return kept }
    kept = shorter
  }
}

fn without_trailing_dash(text: Str) -> Str {
  text.strip_suffix(" -") else text.strip_suffix(" –") else text.trim_suffix(" —")
}

// A chat log has its message after a colon.
fn before_colon_note(text: Str) -> Str { text.cut_text(": ").0 }

const note_dashes: List<Text> = [" - ", " – ", " — "]

// Cuts at the first dash that has a space on each side, and isn't among quoted words.
fn before_dashed_note(field: Str) -> Str {
  var at = 0
  while field.bytes[at..].find(' ') is some(to_space) {
    at += to_space
    rest = field.bytes[at..]
    if note_dashes.any(dash => rest.starts_with(dash)) { return field[..at] }
    at += quoted_words_size(rest) else 1
  }

  field
}

// The size of a space and some quoted words, such as a nickname, if the text begins with them. A
// mark that opens another word doesn't close them.
fn quoted_words_size(text: [u8]) -> Int? {
  (words, after) = (try text.strip_prefix(" \"")).cut('"')
  rest = try after
  if words.ends_with(" ") { none } else { text.size - rest.size }
}

// A name ends where a note begins, unless it's in quotation marks as in CSV.
fn read_name_after_date(field: Str) -> Text {
  if cut_quoted_name(field, allows_dashed_note: true) is some((name, _)) { return name }
  unquoted_name(before_dashed_note(before_colon_note(field)).cut_in(separators).0)
}

// If the line's own date was mistyped, then the one that was found is a note's. What gives that
// away is the start of the note, or else the mistyped date among the words of the name.
fn read_name_before_date(text: Str) -> Text {
  field = text[text.skip(0, " ")..]
  (name, between) = cut_quoted_name(field, allows_dashed_note: false) else {
    cell = before_colon_note(field).cut_in(separators).0
    bare = unquoted_name(without_trailing_dashes(cell))
    if bare.words().any(word => is_like_a_date(word)) { fail Problem.date_like_name }
    (bare, field[cell.size..])
  }

  if not unicode.trim_where(between, is_separator).is_empty() { fail Problem.early_note }
  name
}

// A quotation mark may be the date's own, or an empty cell's.
fn is_separator(c: Char) -> Bool { c.is_space() or c is ',' | ':' | '"' | '-' | '–' | '—' }

// Returns the name and what follows it, if the field begins with a whole name in quotation marks.
fn cut_quoted_name(field: Str, allows_dashed_note: Bool) -> (Text, Str)? {
  marks = try Quotes.all.first_where(marks => field.starts_with(marks.open))
  (inside, rest) = unquote(field, marks)
  if is_field_end(if allows_dashed_note { before_dashed_note(rest) } else { rest }) {
    return (checked_name(inside), rest)
  }

  // Curly marks may be around just the first words, as in “Big” Tom.
  if marks is :curly { none } else { fail Problem.stray_words }
}

// Whether all that's left of a name is its words in curly marks, or only the start of those.
fn ends_within_marks(name: Str) -> Bool {
  name.starts_with(Quotes.curly.open) and (unquote(name, :curly).1.is_empty() catch _ { true })
}

fn unquoted_name(cell: Str) -> Text {
  bare = unicode.trim(without_trailing_dash(cell.trim().trim_suffix(":")))
  if dashes.any(dash => dash == bare) { fail Problem.no_name }
  if ends_within_marks(bare) { fail Problem.stray_words }
  if mentions_a_time(bare) { fail Problem.unclear_time }
  checked_name(bare)
}

// Returns what's inside the marks that the text begins with, and what follows them. A closing mark
// is part of the name if it's doubled, or if it ends a nickname, as in “Tom “Big” Lee”.
fn unquote(text: Str, marks: Quotes) -> (Text, Str) {
  var name = "", rest = text.trim_prefix(marks.open), nested = 0
  loop {
    (piece, some(after)) = rest.cut_text(marks.close) else fail Problem.unclosed_quote
    name.add(piece)
    nested += piece.count(marks.open)
    if nested > 0 {
      nested -= 1
      rest = after
    } else {
      rest = after.strip_prefix(marks.close) else return (name, after)
    }

    name.add(marks.close)
  }
}
