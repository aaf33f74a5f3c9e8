// Reads the time of day and the offset that may follow a date.
import time
import ../problems { Problem }
import ../shapes { digits, has_shape, is_shaped }
import ./cells { cell_borders }
import ./forms { Form }
import ./next_word { NextWord }
import ./time_words { is_zone, time_chars }

const offset_chars = ascii_set("0123456789:")

// Reads the time that may follow a date. Returns how long after midnight UTC it is, and the rest.
// A time with no offset counts as UTC.
pub fn read_time(text: Str, form: Form) -> (Duration, Str) {
  clock = text.strip_prefix("T") else form.after_spaces(text, cell_borders)
  if not (has_shape(clock, "0:") or has_shape(clock, "00:")) {
    if has_shape(text, "0") { fail Problem.bad_date }  // Its day has a third digit.
    if not form.is_set_apart(text) { fail Problem.no_separator }
    return (0s, text)
  }

  end = clock.skip(0, time_chars)
  of_day = parse_clock(clock[..end].trim_suffix(":")) else fail Problem.bad_time
  (offset, rest) = read_offset(clock[end..], form)
  if not form.is_set_apart(rest) { fail Problem.bad_time }

  // Otherwise "2:30 pm Ada" would be somebody called "pm Ada", twelve hours early.
  has_fraction = clock[..end].count(":") == 2 and begins_with_comma_fraction(rest, form)
  spaced = form.with_ordinary_spaces(rest)
  if has_fraction or continues_time(NextWord(spaced), form, offset) { fail Problem.unclear_time }

  (of_day - (offset else 0s), rest)
}

fn parse_clock(text: Str) -> Duration? {
  hour_padding = if has_shape(text, "0:") { "0" } else { "" }
  seconds = if text.count(":") == 1 { ":00" } else { "" }
  moment = try time.parse("1970-01-01T{hour_padding}{text}{seconds}Z")
  moment - Moment.epoch()
}

// Reads Z, UTC, +03:00, +0300 or +03, if the text begins with one.
fn read_offset(text: Str, form: Form) -> (Duration?, Str) {
  if text.strip_prefix("Z") is some(rest) { return (0s, rest) }
  spaced = form.after_space(text)
  if spaced?.strip_prefix("UTC") is some(rest) and form.is_set_apart(rest) { return (0s, rest) }
  signed = spaced else text
  if not (has_shape(signed, "+0") or has_shape(signed, "-0")) { return (none, text) }

  end = signed.skip(1, offset_chars)
  offset = parse_offset(signed[..end].trim_suffix(":")) else fail Problem.bad_time
  (offset, signed[end..])
}

// Only what clocks somewhere are set to is an offset, and not the end of "15:00-17:00".
fn parse_offset(text: Str) -> Duration? {
  unsigned = try (text.strip_prefix("+") else text.strip_prefix("-"))
  if not is_shaped(unsigned, ["00", "0000", "00:00"]) { return none }
  size = try parse_clock("{unsigned[..2]}:{unsigned[2..].trim_prefix(":").pad_end(2, '0')}")
  offset = if text.starts_with("-") { -size } else { size }
  if -12h <= offset <= 14h { offset } else { none }
}

// Some logs write "14:30:05,123 Ada".
fn begins_with_comma_fraction(rest: Str, form: Form) -> Bool {
  if not has_shape(rest, ",000") { return false }
  after = rest[rest.skip(1, digits)..]
  form.after_space(after) is not none or after.get(0) is '\t' | '+' | '-' | 'Z'
}

// Whether the word after a time is more of it, and not plainly a name or the start of a note.
fn continues_time(word: NextWord, form: Form, offset: Duration?) -> Bool {
  is_plain = match form {
    :date_first => word.is_last_cell()
    :name_first => word.begins_cell_of_words()
  }

  if is_plain { return false }
  if is_zone(word.text) or parse_offset(word.text) is not none { return true }

  // After an offset, a word such as PM can only be somebody's initials.
  offset is none and (word.is_am_or_pm or word.text is "Z" | "ET" | "PT")
}
