// Reads one line of a plain record: who did something, and when.
import unicode
import ../entries { Entry }
import ../problems { Problem }
import ../safe_names { is_safe }
import ./bullets { begins_with_bullet }
import ./clocks { read_time }
import ./dates { cut_at_date, find_date }
import ./forms { Form }
import ./headings { is_heading }
import ./names { read_name_after_date, read_name_before_date }
import ./notes { before_colon_note, is_at_most_a_note }

const byte_order_mark = "\u{feff}"

// Returns none for a blank line, a comment or a heading. A line means the same wherever it stands,
// so that records can be sorted, or joined together.
pub fn read_line(bytes: [u8]) -> Entry? {
  // A line is skipped for those reasons and no others.
  claim (succeeds and result is none) == is_skipped(bytes)
  claim if succeeds and result is some(entry) { is_safe(entry.name) }

  line = (bytes.utf8() else fail Problem.not_utf8).trim_prefix(byte_order_mark)
  text = unicode.trim(line)

  // Otherwise, lines that end with a bare CR would pass as one entry's note, or as one comment.
  if text.has('\r') { fail Problem.stray_return }
  if text.is_empty() or text.starts_with("#") { return none }
  if not is_heading(text) { return parse(line.trim_end()) }
  if find_date(text) is not none { fail Problem.dated_heading }
  none
}

spec fn is_skipped(bytes: [u8]) -> Bool {
  line = bytes.utf8() else return false
  text = unicode.trim(line.trim_prefix(byte_order_mark))
  not text.has('\r')
    and (text.is_empty() or text[0] == '#' or (is_heading(text) and find_date(text) is none))
}

// The date may come before the name or after it. A note may follow both, and is ignored.
internal fn parse(line: Str) -> Entry {
  (before, date, after) = cut_at_date(line)
  form = Form.of_start(before)

  // Once the name has been given, a colon and a space begin a note, and never lead to a time.
  timed = if form is :name_first { before_colon_note(after) } else { after }
  (since_midnight, rest) = read_time(timed, form)
  if begins_with_bullet(line) { fail Problem.stray_words }
  name = match form {
    :date_first => read_name_after_date(rest)
    :name_first => {
      // With more words after the date, as in "Fri 2024-03-01 Ada", what came first isn't the name.
      if not is_at_most_a_note(rest.trim_prefix("\"")) { fail Problem.stray_words }
      read_name_before_date(before)
    }
  }

  Entry { at: date.start_of_day() + since_midnight, date, name }
}
