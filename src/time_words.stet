// Words that belong to a time, which the reader doesn't interpret and mustn't take for a name.

// The time zone database's abbreviations. They count only in capitals, since Cat and West are
// names.
const abbreviations = """
  ACDT ACST ADT AEDT AEST AKDT AKST AST AWST BST CAT CDT CEST CET CST ChST EAT EDT EEST EET EST HDT
  HKT HST IDT IST JST KST MDT MEST MET MSK MST NDT NST NZDT NZST PDT PKT PST SAST SST WAT WEST WET
  WIB WIT WITA
  """

const areas =
  "Africa America Antarctica Arctic Asia Atlantic Australia Etc Europe Indian Pacific US"

const zones: Set<Text> = Set.of(abbreviations.words().map(word => "{word}"))
const brackets = ascii_set("()[]")
const signs = ascii_set("+-")

// Recognizes EAT, (EAT), GMT, UTC+3 and Africa/Addis_Ababa.
pub fn is_zone(word: Str) -> Bool {
  bare = word.trim_chars(brackets)
  if bare.cut('/') is (area, some(_)) { return areas.words().has(area) }
  base = bare.cut_in(signs).0
  zones.has(bare) or base.equals_no_case_ascii("utc") or base.equals_no_case_ascii("gmt")
}

pub fn is_am_or_pm(word: Str) -> Bool {
  word.size <= "p.m.".size and word.replace(".", "").lower_ascii() is "am" | "pm"
}
