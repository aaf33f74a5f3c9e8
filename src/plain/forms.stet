// The two forms of a line, and what counts as a space around the time in each.
import unicode
import ./cells { after_char, cell_borders, is_no_break_space }

pub type Form = date_first | name_first

const spaces_and_quotes = ascii_set(" \"")

// `start` is all that the line has before its date.
pub fn Form.of_start(start: Str) -> Form {
  if start.trim_chars(spaces_and_quotes).is_empty() { :date_first } else { :name_first }
}

// A no-break space counts only on the way from a date to the name after it.
pub fn Form.is_space(self, c: Char) -> Bool {
  c == ' ' or (self is :date_first and is_no_break_space(c))
}

pub fn Form.after_space(self, text: Str) -> Str? { after_char(text, c => @is_space(c)) }

// Steps over any spaces, and any of the other characters among them.
pub fn Form.after_spaces(self, text: Str, others: AsciiSet = " ") -> Str {
  from text

  var rest = text
  loop {
    rest = rest[rest.skip(0, others)..]
    rest = @after_space(rest) else return rest
  }
}

// Whether a date or a time is set apart from this text, which follows it.
pub fn Form.is_set_apart(self, rest: Str) -> Bool {
  rest.is_empty() or cell_borders.has(rest[0]) or rest[0] == ':' or @after_space(rest) is not none
}

// Makes every kind of space an ordinary one, but not a tab, which ends a cell. In text that's all
// ASCII, apart from this form's spaces, a form feed or a vertical tab is kept too.
pub fn Form.with_ordinary_spaces(self, text: Str) -> Text {
  if text.is_ascii() { return text }  // Most lines are, and splitting them all is slow.
  if text.chars.all(c => Int(c) < 0x80 or @is_space(c)) {
    return unicode.split_where(text, c => @is_space(c)).join(" ")
  }

  unicode.split_where(text, c => c.is_space() and c != '\t').join(" ")
}
