// Picks out the word that follows a time, and says where it stands among the line's cells.
import unicode
import ./cells { cell_borders, cell_ends }
import ./time_words { after_decorated_am_or_pm, is_bare_am_or_pm }

const unquoted_borders = cell_borders.without("\"")

pub type NextWord {
  pub readonly text: Str,  // without any colon that ends it
  pub readonly is_am_or_pm: Bool,
  before: Str,
  after: Str,
}

// `rest` is all that follows the time.
pub fn NextWord.new(rest: Str) -> NextWord {
  // A quoted word is a name, unless the time is quoted too, as every cell is in some CSV.
  start = rest.skip(0, if rest.starts_with("\"") { cell_borders } else { unquoted_borders })
  (before, words) = (rest[..start], rest[start..])

  // An am or pm is one word, even if it has spaces in it, as "p. m." does.
  am_or_pm_size = am_or_pm_size_in(words, is_quoted: before.count("\"") > 1)
  end = am_or_pm_size + words[am_or_pm_size..].cut_in(cell_borders).0.size
  text = words[..end].trim_suffix(":")
  is_am_or_pm = am_or_pm_size > 0 or is_bare_am_or_pm(text)
  NextWord { text, is_am_or_pm, before, after: words[text.size..] }
}

// It's 0 if the words don't begin with one. In quotation marks it has to be the whole cell, so that
// "A. M. Lee" is a name.
fn am_or_pm_size_in(words: Str, is_quoted: Bool) -> Int {
  rest = after_decorated_am_or_pm(words) else return 0
  if is_quoted and rest.cut('"').0.chars.any(unicode.is_letter) {
    0
  } else {
    words.size - rest.size
  }
}

// If the name is still to come, this has to be it, as in "2024-03-01,9:30,PM".
pub fn NextWord.is_last_cell(self) -> Bool {
  @begins_cell() and @after.trim_prefix(":").trim_chars(cell_borders).is_empty()
}

// If the name has been given, this begins a note, as in "Ben,2024-03-01,9:30,am on my way".
pub fn NextWord.begins_cell_of_words(self) -> Bool { @begins_cell() and @after.starts_with(" ") }

fn NextWord.begins_cell(self) -> Bool { @before.find_in(cell_ends) is not none }
