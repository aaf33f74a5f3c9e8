// Makes a name fit for the poster, whether it comes from a record, a chat or a rename.
import unicode
import ./problems { Problem }

// The name can't send a command to a terminal, break a line or turn the text around.
pub spec fn is_safe(name: Str) -> Bool {
  every c in name.chars { not c.is_unsafe_to_print() }
}

// Reads text that is all a name, whatever commas, dashes, quotation marks or times it has.
pub fn whole_name(text: Str) -> Text {
  if text.has('\r') or text.has('\n') { fail Problem.unsafe_name }
  checked_name(text)
}

// Tidies the name's spacing, and refuses one that's unsafe or has nothing to see.
pub fn checked_name(raw: Str) -> Text {
  name = tidy(raw) else fail Problem.unsafe_name
  if unicode.display_width(name) == 0 { fail Problem.no_name }
  name
}

// Makes text that a person typed fit for the poster, or returns none if it could upset a terminal.
fn tidy(text: Str) -> Text? {
  // Most names need nothing done, which is much quicker to see than to do.
  is_tidy =
    text.bytes.all(byte => byte is ' '..='~') and text.trim() == text and not text.contains("  ")
  tidied: Text = if is_tidy { text } else { unicode.nfc(unicode.words(text).join(" ")) }
  if tidied.chars.any(c => c.is_unsafe_to_print()) { none } else { tidied }
}
