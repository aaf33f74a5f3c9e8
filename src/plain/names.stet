// Finds the name on a line, whichever side of the date it's on.
import unicode
import ../problems { Problem }
import ../safe_names { checked_name }
import ./cells { cell_ends }
import ./dashes {
  after_lone_dash, is_dash, is_only_a_dash, without_trailing_dash, without_trailing_dashes,
}
import ./dates { is_like_a_date }
import ./forms { Form }
import ./notes { before_colon_note, before_dashed_note }
import ./quotes { quoting_of }
import ./time_words { mentions_a_time }

// `rest` is all that follows the date and its time. The name ends where a note begins, unless it's
// in quotation marks as in CSV.
pub fn read_name_after_date(rest: Str) -> Text {
  field = next_field(rest)
  if field.strip_prefix(":") is some(note) and Form.date_first.after_space(note) is not none {
    fail Problem.no_name
  }

  match quoting_of(field, :date_first) {
    :quoted(name, _) => checked_name(name)
    :unquoted(curly_size) =>
      unquoted_name(before_dashed_note(before_colon_note(field)).cut_in(cell_ends).0, curly_size)
  }
}

// Steps over the end of the date's cell, but no more, so that an empty name isn't mistaken for the
// note after it. Then it steps over a dash, with all the blanks around that.
fn next_field(text: Str) -> Str {
  rest = Form.date_first.after_spaces(text.trim_prefix("\"").trim_prefix(":"))
  field = if rest.get(0) is some(byte) and cell_ends.has(byte) { rest[1..] } else { rest }
  undashed = after_lone_dash(field) else return Form.date_first.after_spaces(field)

  // A second dash stands for the name, or begins a note where the name should be.
  if after_lone_dash(undashed) is not none { fail Problem.no_name }
  undashed
}

// If the line's own date was mistyped, then the one that was found is a note's. What gives that
// away is the start of the note, or else the mistyped date among the words of the name.
pub fn read_name_before_date(before: Str) -> Text {
  spaced = Form.name_first.with_ordinary_spaces(before)
  text = spaced.trim_suffix(" \"")  // That mark is the date's own.
  field = text[text.skip(0, " ")..]
  (name, between) = match quoting_of(field, :name_first) {
    :quoted(inside, rest) => (checked_name(inside), rest)
    :unquoted(curly_size) => {
      cell = before_colon_note(field).cut_in(cell_ends).0
      bare = unquoted_name(without_trailing_dashes(cell), curly_size)
      if bare.words().any(word => is_like_a_date(word)) { fail Problem.date_like_name }
      (bare, field[cell.size..])
    }
  }

  if not unicode.trim_where(between, may_stand_before_date).is_empty() { fail Problem.early_note }
  name
}

// A quotation mark may be the date's own, or an empty cell's.
fn may_stand_before_date(c: Char) -> Bool { c.is_space() or is_dash(c) or c is ',' | ':' | '"' }

fn unquoted_name(cell: Str, curly_size: Int) -> Text {
  bare = unicode.trim(without_trailing_dash(cell.trim().trim_suffix(":")))
  if bare.is_empty() or is_only_a_dash(bare) { fail Problem.no_name }

  // The name has to go on past its opening curly marks, so “Okafor, Ife” Jr isn't cut to “Okafor.
  if bare.size <= curly_size { fail Problem.stray_words }
  if mentions_a_time(bare) { fail Problem.unclear_time }
  checked_name(bare)
}
