// The hyphen and the long dashes, which a line may have around its date and its name.
import ./cells { after_char, after_lone_mark, last_char }

const dashes: List<Char> = ['-', '–', '—']

pub fn is_dash(c: Char) -> Bool { dashes.has(c) }

pub fn is_only_a_dash(text: Str) -> Bool { after_char(text, is_dash) is some("") }

// Returns none unless the first word is a dash.
pub fn after_lone_dash(text: Str) -> Str? { after_lone_mark(text, is_dash) }

// Steps over the dashes that touch a word: at most one of each kind, from shortest to longest.
pub fn after_touching_dashes(word: Str) -> Str {
  var rest = word
  for dash in dashes { rest = after_char(rest, c => c == dash) else rest }
  rest
}

// A dash that touches the last word is kept.
pub fn without_trailing_dash(text: Str) -> Str {
  if last_char(text) is some(c) and is_dash(c) {
    text[..text.size - c.utf8_size()].strip_suffix(" ") else text
  } else {
    text
  }
}

// Drops any colons among them too.
pub fn without_trailing_dashes(text: Str) -> Str {
  var kept = text
  loop {
    shorter = without_trailing_dash(kept.trim().trim_suffix(":"))
    if shorter.size == kept.size { return kept }
    kept = shorter
  }
}
