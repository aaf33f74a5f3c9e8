// Reads a name that's in quotation marks.
import ../problems { Problem }
import ../safe_names { checked_name }
import ./notes { before_dashed_note, is_at_most_a_note }

table Quotes | open: Str | close: Str {
  straight   | `"`       | `"`
  curly      | "“"       | "”"
}

// Returns the name and what follows it, if the field begins with a whole name in quotation marks.
pub fn cut_quoted_name(field: Str, allows_dashed_note: Bool) -> (Text, Str)? {
  marks = try Quotes.all.first_where(marks => field.starts_with(marks.open))
  (inside, rest) = unquote(field, marks)
  if is_at_most_a_note(if allows_dashed_note { before_dashed_note(rest) } else { rest }) {
    return (checked_name(inside), rest)
  }

  // Curly marks may be around just the first words, as in “Big” Tom.
  if marks is :curly { none } else { fail Problem.stray_words }
}

// Whether all that's left of a name is its words in curly marks, or only the start of those.
pub fn ends_within_marks(name: Str) -> Bool {
  name.starts_with(Quotes.curly.open) and (unquote(name, :curly).1.is_empty() catch _ { true })
}

// Returns what's inside the marks that the text begins with, and what follows them. A closing mark
// is part of the name if it's doubled, or if it ends a nickname, as in “Tom “Big” Lee”.
fn unquote(text: Str, marks: Quotes) -> (Text, Str) {
  var name = "", rest = text.trim_prefix(marks.open), nested = 0
  loop {
    (piece, some(after)) = rest.cut_text(marks.close) else fail Problem.unclosed_quote
    name.add(piece)
    nested += piece.count(marks.open)
    if nested > 0 {
      nested -= 1
      rest = after
    } else {
      rest = after.strip_prefix(marks.close) else return (name, after)
    }

    name.add(marks.close)
  }
}

pub fn is_between_curly_marks(text: Str) -> Bool {
  text.starts_with(Quotes.curly.open) and text.ends_with(Quotes.curly.close)
}
