// The spaces and punctuation that set the parts of a line apart.
import unicode

// What ends one cell and begins the next, as in a spreadsheet's file.
pub const cell_ends = ascii_set("\t,")

// What may stand on either side of the words in a cell.
pub const cell_borders = ascii_set(" \t,\"")

pub fn is_no_break_space(c: Char) -> Bool { c is '\u{a0}' | '\u{2007}' | '\u{202f}' }

// Returns none unless the first word is a single mark. The blanks around it are dropped too.
pub fn after_lone_mark(text: Str, is_mark: fn(Char) -> Bool) -> Str? {
  after = try after_char(after_blanks(text), is_mark)
  rest = after_blanks(after)
  if rest.size == after.size and not rest.is_empty() { none } else { rest }
}

// A blank is a tab or any kind of space.
pub fn after_blanks(text: Str) -> Str { unicode.split_prefix_where(text, c => c.is_space()).1 }

// Returns the rest of the text, if its first character is a wanted one.
pub fn after_char(text: Str, is_wanted: fn(Char) -> Bool) -> Str? {
  var rest = text
  if is_wanted(try rest.next_char()) { rest } else { none }
}

pub fn last_char(text: Str) -> Char? {
  var rest = text
  rest.next_back()
}
