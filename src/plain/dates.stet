// Finds a line's date, and recognizes a date that's written in another way.
import ../shapes { date_shape, digits, has_shape }
import ./cells { cell_borders, is_no_break_space, last_char }

const date_joints = ascii_set("-/.")

pub fn find_date(line: Str) -> Size? {
  for start in 0..=line.size - date_shape.size {
    if not has_shape(line.bytes[start..], date_shape) { continue }
    if start == 0 or cell_borders.has(line[start - 1]) { return start }
    if last_char(line[..start]) is some(c) and is_no_break_space(c) { return start }
    if line[..start].ends_with("”") and line.trim_start().starts_with("“") { return start }
  }

  none
}

// Recognizes 2024-3-5 and 05/03/2024, but not a phone number such as 555-010-0199.
pub fn is_like_a_date(word: Str) -> Bool {
  if word.find_in(date_joints) is none { return false }
  numbers = word.split_in(date_joints)
  numbers.size == 3
    and numbers[1].size <= 2
    and numbers.all(number => not number.is_empty() and number.skip(0, digits) == number.size)
}
