// Words that belong to a time, which the reader doesn't interpret and mustn't take for a name.
import unicode
import ../shapes { date_shape, digits, has_shape }
import ./cells { after_char, last_char }
import ./dashes { after_touching_dashes, is_dash }

// The time zone database's abbreviations. They count only in capitals, since Cat and West are
// names.
const abbreviations = """
  ACDT ACST ADT AEDT AEST AKDT AKST AST AWST BST CAT CDT CEST CET CST ChST EAT EDT EEST EET EST HDT
  HKT HST IDT IST JST KST MDT MEST MET MSK MST NDT NST NZDT NZST PDT PKT PST SAST SST WAT WEST WET
  WIB WIT WITA
  """

const areas =
  "Africa America Antarctica Arctic Asia Atlantic Australia Etc Europe Indian Pacific US"

const zones: Set<Text> = Set.of(abbreviations.words().map(word => "{word}"))
const brackets = ascii_set("()[]")
const signs = ascii_set("+-")
pub const time_chars = ascii_set("0123456789:.")
const loose_clocks: List<Text> = ["0.00", "00.00", "00.00.00", "0h00", "00h00"]

// Recognizes EAT, (EAT), GMT, UTC+3 and Africa/Addis_Ababa.
pub fn is_zone(word: Str) -> Bool {
  bare = word.trim_chars(brackets)
  if bare.cut('/') is (area, some(_)) { return areas.words().has(area) }
  base = bare.cut_in(signs).0
  zones.has(bare) or base.equals_no_case_ascii("utc") or base.equals_no_case_ascii("gmt")
}

// Returns the rest of the text, if it begins with a word such as pm, P.M. or p. m.
fn after_am_or_pm(text: Str) -> Str? {
  tail = try after_char(text, c => c is 'a' | 'A' | 'p' | 'P')
  is_dotted = tail.starts_with(".")
  last = unicode.split_prefix_where(tail, c => is_dotted and (c == '.' or c.is_space())).1
  rest = try after_char(last, c => c is 'm' | 'M')
  if begins_with_letter_or_digit(rest) { none } else { rest }
}

// The same, among any brackets or signs, as in (pm) or -pm.
pub fn after_decorated_am_or_pm(text: Str) -> Str? {
  after_am_or_pm(after_touching_dashes(unicode.split_prefix_where(text, is_decoration).1))
}

// Whether the word is an am or pm with no more than two dots, and nothing else.
pub fn is_bare_am_or_pm(word: Str) -> Bool {
  word.size <= "p.m.".size and after_am_or_pm(word.replace(".", "")) is some("")
}

// A bracket, a sign or a space, unless it may begin a note or a quoted name.
fn is_decoration(c: Char) -> Bool {
  not is_letter_or_digit(c) and not is_dash(c) and c is not ',' | '\t' | ':' | '"' | '“'
}

// Whether the text has a date in it, or a time that no letter comes just before.
pub fn mentions_a_time(text: Str) -> Bool {
  if any at in 0..=text.size - date_shape.size { has_shape(text.bytes[at..], date_shape) } {
    return true
  }

  var at = 0
  while text[at..].find_in(digits) is some(to_number) {
    at += to_number
    is_in_word = last_char(text[..at]) is some(c) and unicode.is_letter(c)
    if not is_in_word and begins_with_time(text[at..]) { return true }
    at = text.skip(at, time_chars)
  }

  false
}

// Recognizes 14:30, 14.30, 14h30, 2pm and 2 pm, but not the start of a longer number or word.
fn begins_with_time(text: Str) -> Bool {
  has_shape(text, "0:00")
    or has_shape(text, "00:00")
    or after_decorated_am_or_pm(text[text.skip(0, time_chars)..]) is not none
    or loose_clocks.any(shape => {
      has_shape(text, shape)
        and not begins_with_letter_or_digit(text[shape.size..])
        and not has_shape(text[shape.size..], ".0")
    })
}

fn begins_with_letter_or_digit(text: Str) -> Bool {
  after_char(text, is_letter_or_digit) is not none
}

fn is_letter_or_digit(c: Char) -> Bool { unicode.is_letter(c) or unicode.is_digit(c) }
