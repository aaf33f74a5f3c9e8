// The differences between two names that a reader can't be expected to see.
import unicode

// Two names are one person's if they have the same key.
pub fn name_key(name: Str) -> Text { unicode.name_key(fold(name)) }

// Gives the same text for two that look the same. It's for comparing, and not for printing.
pub fn fold(text: Str) -> Text {
  var seen = ""
  for c in text.chars {
    if not is_unseen(c) { seen.push_char(as_typed(c)) }
  }

  // An unseen character may have stood between two spaces, or between a letter and its accent.
  unicode.nfc(unicode.words(seen).join(" "))
}

// The character on a keyboard that looks the same.
table as_typed(c: Char) -> Char {
  '’'                      => '\''
  '\u{2010}' or '\u{2011}' => '-'
  else                     => c
}

// The soft hyphen, the zero-width spaces and joiners, and the mark that asks for an emoji.
fn is_unseen(c: Char) -> Bool {
  c is '\u{ad}' | '\u{200b}'..='\u{200d}' | '\u{2060}' | '\u{fe0f}' | '\u{feff}'
}
