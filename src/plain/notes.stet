// Finds where a note begins. What a note says is never read.
import unicode
import ./cells { after_char }
import ./dashes { is_dash, is_only_a_dash }

// Whether nothing follows but a note, or the dash that leads to a date.
pub fn is_at_most_a_note(rest: Str) -> Bool {
  words = unicode.trim(rest)
  words.is_empty() or is_only_a_dash(words) or rest[rest.skip(0, " ")] is ',' | '\t' | ':'
}

// A chat log has its message after a colon.
pub fn before_colon_note(text: Str) -> Str { text.cut_text(": ").0 }

// Cuts at the first dash that has a space on each side, and isn't among quoted words.
pub fn before_dashed_note(field: Str) -> Str {
  var at = 0
  while field.bytes[at..].find(' ') is some(to_space) {
    at += to_space
    if after_char(field[at + 1..], is_dash) is some(rest) and rest.starts_with(" ") {
      return field[..at]
    }

    at += quoted_words_size(field[at..]) else 1
  }

  field
}

// The size of a space and some quoted words, such as a nickname, if the text begins with them. A
// mark that opens another word doesn't close them.
fn quoted_words_size(text: [u8]) -> Int? {
  (words, after) = (try text.strip_prefix(" \"")).cut('"')
  rest = try after
  if words.ends_with(" ") { none } else { text.size - rest.size }
}
