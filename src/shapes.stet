// Recognizes dates and times by where their digits are.

pub const date_shape = "0000-00-00"
pub const digits = ascii_set("0123456789")

// Whether the text begins with the shape, in which 0 stands for any digit.
pub fn has_shape(text: [u8], shape: Str) -> Bool {
  if text.size < shape.size { return false }
  for at, wanted in shape.bytes {
    matches = if wanted == '0' { text[at].is_digit() } else { text[at] == wanted }
    if not matches { return false }
  }

  true
}

// Whether all of the text has one of the shapes.
pub fn is_shaped(text: Str, shapes: [Text]) -> Bool {
  shapes.any(shape => text.size == shape.size and has_shape(text, shape))
}
