// Reads one line of an exported chat. Only a sender has to be UTF-8, so that nothing that people
// say can stop the poster.
import unicode
import ./problems { Problem }
import ./safe_names { is_safe, whole_name }
import ./stamps { Stamp }

pub type ChatLine = blank | continuation | notice(Stamp) | message(Stamp, sender: Text)

pub fn ChatLine.stamp(self) -> Stamp? {
  match self {
    :blank | :continuation => none
    :notice(stamp) | :message(stamp, _) => stamp
  }
}

pub fn ChatLine.sender(self) -> Text? {
  if self is :message(_, sender) { sender } else { none }
}

pub fn read(bytes: [u8]) -> ChatLine {
  claim if succeeds and result is :message(_, sender) { is_safe(sender) }

  unmarked = without_marks(bytes)
  line = without_line_end(unmarked)
  if hides_a_stamp(line) { fail Problem.stray_return }
  (stamp, rest) = stamps.cut(line) else return if is_blank(line) { :blank } else { :continuation }
  sender = sender_in(rest) else return :notice(stamp)
  :message(stamp, whole_name(sender.utf8() else fail Problem.not_utf8))
}

fn without_marks(bytes: [u8]) -> List<u8> {
  var kept = List<u8>(), start = 0
  for at, byte in bytes {
    if byte >= 0x80 and bytes.decode_char(at) is some((c, size)) and is_mark(c) {
      kept.extend(bytes[start..at])
      start = at + size
    }
  }

  kept.extend(bytes[start..])
  kept
}

// The marks of direction that phones put around names and notices, and the byte-order mark.
fn is_mark(c: Char) -> Bool {
  c is '\u{200e}' | '\u{200f}' | '\u{202a}'..='\u{202e}' | '\u{2066}'..='\u{2069}' | '\u{feff}'
}

fn without_line_end(line: [u8]) -> [u8] {
  last = line.find_last_where(byte => byte != '\r') else return []
  line[..last + 1]
}

// A chat whose lines end with a bare CR would otherwise pass as one long message.
fn hides_a_stamp(line: [u8]) -> Bool {
  (_, some(rest)) = line.cut('\r') else return false
  rest.split('\r').any(piece => (stamps.cut(piece) is not none) catch _ { true })
}

fn is_blank(line: [u8]) -> Bool { line.utf8() is some(text) and unicode.trim(text).is_empty() }

// The sender ends at the first colon that has a space after it or ends the line.
fn sender_in(rest: [u8]) -> [u8]? {
  if rest.find_bytes(": ") is some(end) { rest[..end] } else { rest.strip_suffix(":") }
}
