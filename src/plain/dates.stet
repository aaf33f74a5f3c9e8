// Finds a line's date, and recognizes a date that's written in another way.
import time
import ../problems { Problem }
import ../shapes { date_shape, digits, has_shape }
import ./cells { cell_borders, is_no_break_space, last_char }
import ./quotes { is_between_curly_marks }

const date_joints = ascii_set("-/.")

// Returns the line's first date, between what comes before it and what comes after it.
pub fn cut_at_date(line: Str) -> (Str, time.Date, Str) {
  start = find_date(line) else fail Problem.no_date
  end = start + date_shape.size
  date = time.Date.parse(line[start..end]) else fail Problem.bad_date
  (line[..start], date, line[end..])
}

pub fn find_date(line: Str) -> Size? {
  for start in 0..=line.size - date_shape.size {
    if not has_shape(line.bytes[start..], date_shape) { continue }
    if may_lead_to_date(line[..start]) { return start }
  }

  none
}

// A date has to begin a word, so that the end of a longer number isn't taken for one.
fn may_lead_to_date(before: Str) -> Bool {
  if before.is_empty() or cell_borders.has(before[before.size - 1]) { return true }

  // Text that's pasted from a web page may have a no-break space for any of its spaces.
  if last_char(before) is some(c) and is_no_break_space(c) { return true }

  // A straight mark is a border, so a date may touch a quoted name. Curly marks work the same way.
  is_between_curly_marks(before)
}

// Recognizes 2024-3-5 and 05/03/2024, but not a phone number such as 555-010-0199.
pub fn is_like_a_date(word: Str) -> Bool {
  if word.find_in(date_joints) is none { return false }
  numbers = word.split_in(date_joints)
  numbers.size == 3
    and numbers[1].size <= 2
    and numbers.all(number => not number.is_empty() and number.skip(0, digits) == number.size)
}
