// Reads the quotation marks that a name may begin with.
import ../problems { Problem }
import ./cells { after_blanks }
import ./forms { Form }
import ./notes { before_dashed_note, is_at_most_a_note }

table Quotes | open: Str | close: Str {
  straight   | `"`       | `"`
  curly      | "“"       | "”"
}

pub type Quoting =
  | quoted(name: Text, rest: Str)
  | unquoted(curly_size: Int)  // how much of the name's start is in curly marks, as in “Big” Tom

// Says whether the field begins with a whole name in quotation marks.
pub fn quoting_of(field: Str, form: Form) -> Quoting {
  text = after_blanks(field)
  marks = Quotes.all.first_where(marks => text.starts_with(marks.open)) else return :unquoted(0)
  (inside, closed) = unquote(text, marks)

  // Marks can quote a name only at the very start of its field, and not after a thin space, say.
  if text.size == field.size {
    rest = closed else fail Problem.unclosed_quote
    unnoted = if form is :date_first { before_dashed_note(rest) } else { rest }
    if is_at_most_a_note(unnoted) { return :quoted(inside, rest) }
    if marks is :straight { fail Problem.stray_words }
  }

  :unquoted(if marks is :curly { text.size - (closed else "").size } else { 0 })
}

// Returns what's inside the marks that the text begins with, and what follows if they're closed. A
// closing mark is part of the name if it's doubled, or if it ends a nickname: “Tom “Big” Lee”.
fn unquote(text: Str, marks: Quotes) -> (Text, Str?) {
  var name = "", rest = text.trim_prefix(marks.open), nested = 0
  loop {
    (piece, some(after)) = rest.cut_text(marks.close) else return (name + rest, none)
    name.add(piece)
    nested += piece.count(marks.open)
    if nested > 0 {
      nested -= 1
      rest = after
    } else {
      rest = after.strip_prefix(marks.close) else return (name, after)
    }

    name.add(marks.close)
  }
}

pub fn is_between_curly_marks(text: Str) -> Bool {
  text.ends_with(Quotes.curly.close) and text.trim_start().starts_with(Quotes.curly.open)
}
