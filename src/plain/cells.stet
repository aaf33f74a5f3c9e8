// The spaces and punctuation that set the parts of a line apart.
import unicode

pub const padding = ascii_set(" \t,\"")
pub const separators = ascii_set("\t,")

pub fn is_word_end(rest: Str) -> Bool { rest.is_empty() or padding.has(rest[0]) or rest[0] == ':' }

// Whether nothing follows but a note, or the dash that leads to a date.
pub fn is_field_end(rest: Str) -> Bool {
  unicode.trim(rest) is "" | "-" | "–" | "—" or rest[rest.skip(0, " ")] is ',' | '\t' | ':'
}

pub fn is_no_break_space(c: Char) -> Bool { c is '\u{a0}' | '\u{2007}' | '\u{202f}' }

// A tab isn't one, since it ends a name.
pub fn is_any_space(c: Char) -> Bool { c.is_space() and c != '\t' }

pub fn with_ordinary_spaces(text: Str, counts_as_space: fn(Char) -> Bool) -> Text {
  if text.is_ascii() { return text }  // Most lines are, and splitting them all is slow.
  unicode.split_where(text, counts_as_space).join(" ")
}

pub fn last_char(text: Str) -> Char? {
  var rest = text
  rest.next_back()
}
