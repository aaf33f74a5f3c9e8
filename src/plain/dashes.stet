// The hyphen and the long dashes, which a line may have around its date and its name.
import unicode

pub const marks: List<Text> = ["-", "–", "—"]

// Returns none unless the first word is one of the marks.
pub fn after_leading_mark(text: Str, wanted: [Text]) -> Str? {
  words = unicode.split_prefix_where(text, c => c.is_space()).1
  mark = try wanted.first_where(mark => words.starts_with(mark))
  (blanks, rest) = unicode.split_prefix_where(words[mark.size..], c => c.is_space())
  if blanks.is_empty() and not rest.is_empty() { none } else { rest }
}

pub fn without_trailing_dash(text: Str) -> Str {
  text.strip_suffix(" -") else text.strip_suffix(" –") else text.trim_suffix(" —")
}

pub fn without_trailing_dashes(text: Str) -> Str {
  var kept = text
  loop {
    shorter = without_trailing_dash(kept.trim().trim_suffix(":"))
    if shorter.size == kept.size { return kept }
    kept = shorter
  }
}
