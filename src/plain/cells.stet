// The spaces and punctuation that set the parts of a line apart.
import unicode

// Which of its date and its name a line begins with.
pub type Form = date_first | name_first

// What ends one cell and begins the next, as in a spreadsheet's file.
pub const cell_ends = ascii_set("\t,")

// What may stand on either side of the words in a cell.
pub const cell_borders = ascii_set(" \t,\"")

// Whether a date or a time is set apart from this text, which follows it.
pub fn is_set_apart(rest: Str) -> Bool {
  rest.is_empty() or cell_borders.has(rest[0]) or rest[0] == ':'
}

pub fn is_no_break_space(c: Char) -> Bool { c is '\u{a0}' | '\u{2007}' | '\u{202f}' }

// A tab isn't one, since it ends a name.
pub fn is_any_space(c: Char) -> Bool { c.is_space() and c != '\t' }

pub fn with_ordinary_spaces(text: Str, counts_as_space: fn(Char) -> Bool) -> Text {
  if text.is_ascii() { return text }  // Most lines are, and splitting them all is slow.
  unicode.split_where(text, counts_as_space).join(" ")
}

// Returns none unless the first word is a single mark. The blanks around it are dropped too.
pub fn after_lone_mark(text: Str, is_mark: fn(Char) -> Bool) -> Str? {
  after = try after_char(after_blanks(text), is_mark)
  rest = after_blanks(after)
  if rest.size == after.size and not rest.is_empty() { none } else { rest }
}

// A blank is a tab or any kind of space.
pub fn after_blanks(text: Str) -> Str { unicode.split_prefix_where(text, c => c.is_space()).1 }

// Returns the rest of the text, if its first character is a wanted one.
pub fn after_char(text: Str, is_wanted: fn(Char) -> Bool) -> Str? {
  var rest = text
  if is_wanted(try rest.next_char()) { rest } else { none }
}

pub fn last_char(text: Str) -> Char? {
  var rest = text
  rest.next_back()
}
