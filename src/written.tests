// Records as people write them, in every form that README.md allows. Each line is generated from
// what it means, so a test knows the right answer without asking the program.
import random
import time

// `typed` is what the line has, and `shown` is that spelling as the poster would print it.
pub table Spelling | person: Str  | typed: Str          | shown: Str {
  ada              | "ada"        | "Ada"               | "Ada"
  ada_upper        | "ada"        | "ADA"               | "ADA"
  ada_lower        | "ada"        | "ada"               | "ada"
  may              | "may"        | "Aunt May"          | "Aunt May"
  may_spaced       | "may"        | "aunt \u{a0} may"   | "aunt may"
  zoe              | "zoe"        | "Zoe"               | "Zoe"
  zoe_accent       | "zoe accent" | "Zoë"               | "Zoë"
  zoe_two_chars    | "zoe accent" | "Zoe\u{308}"        | "Zoë"
  ife              | "ife"        | `"Okafor, ""Ife"""` | `Okafor, "Ife"`
  hash             | "hash"       | "Fan #1"            | "Fan #1"
  leading_hash     | "hash first" | `"#2"`              | "#2"
  heading_word     | "day"        | "Day"               | "Day"
  hyphenated       | "mary-jane"  | "Mary-Jane"         | "Mary-Jane"
  true_hyphen      | "mary-jane"  | "Mary\u{2010}Jane"  | "Mary\u{2010}Jane"
  no_break_hyphen  | "mary-jane"  | "mary\u{2011}jane"  | "mary\u{2011}jane"
  en_dash          | "mary en"    | "Mary–Jane"         | "Mary–Jane"
  quoted_dash      | "plot"       | `"Ann - plot 4"`    | "Ann - plot 4"
  oneil            | "o'neil"     | "O'Neil"            | "O'Neil"
  oneil_curly      | "o'neil"     | "o’neil"            | "o’neil"
  ada_unseen       | "ada"        | "A\u{200b}da"       | "A\u{200b}da"
  selam            | "selam"      | "ሰላም"               | "ሰላም"
}

pub table Zone | minutes: Int | typed: Str {
  unstated     | 0            | ""
  utc          | 0            | " UTC"
  zulu         | 0            | "Z"
  aksum        | 180          | "+03:00"
  kathmandu    | 345          | " +0545"
  marquesas    | -570         | "-09:30"
  honolulu     | -600         | "-10"
}

pub table Note | typed: Str {
  absent       | ""
  chat         | ": see you, then"
  hashtag      | ",#beans"
  dated        | "\tdue 2030-05-05 10:00"
  heading_word | ",name"
}

pub type Layout = date_first | name_first | commas | tabs

// With so few moments, entries often share one, even when their written dates differ.
pub type Step = Int where 0 <= it <= 11

pub data Jotting { spelling: Spelling, step: Step, zone: Zone, layout: Layout, note: Note }

pub fn Jotting.at(self) -> Moment { Moment.epoch() + 24h * 19_780 + 9h * @step }

fn Jotting.local(self) -> Moment { @at() + 1m * @zone.minutes }

pub fn Jotting.date(self) -> time.Date { time.date(@local()) }

fn Jotting.typed(self) -> Text {
  clock = time.time_of_day(@local())
  when = if @zone is :unstated and clock.hour == 0 {
    "{@date()}"
  } else {
    "{@date()} {clock.hour}:{clock.minute.zero_pad(2)}{@zone.typed}"
  }

  (name, note) = (@spelling.typed, @note.typed)
  match @layout {
    :date_first => "{when} {name}{note}"
    :name_first => "{name} {when}{note}"
    :commas => "{when},{name}{note}"
    :tabs => "{name}\t{when}{note}"
  }
}

// The lines that are skipped.
pub table Aside   | typed: Str {
  empty           | ""
  blank           | " \t\u{a0}"
  comment         | "# spring"
  commented_entry | "  #2024-03-01 Ada"
  heading         | "date,name"
  quoted_heading  | `"Who", "When", "What"`
}

pub type Row = entry(Jotting) | aside(Aside)
pub type Rows = List<Row>
pub type Ending = unix | windows

pub fn jottings(rows: [Row]) -> List<Jotting> {
  rows.filter_map(row => if row is :entry(jotting) { jotting } else { none })
}

pub fn lines(rows: [Row]) -> List<Text> {
  rows.map(row => match row {
    :entry(jotting) => jotting.typed()
    :aside(aside) => "{aside.typed}"
  })
}

pub fn joined(typed: [Text], ending: Ending) -> Text {
  typed.join(if ending is :windows { "\r\n" } else { "\n" })
}

pub fn shuffled(rows: [Row], seed: Int) -> List<Row> {
  var rng = random.new(seed), mixed = copy rows
  rng.shuffle(edit mixed)
  mixed
}

// The commonest of a person's spellings, or of several the first in Unicode's order.
pub fn name_of(person: Str, entered: [Jotting]) -> Text {
  used = entered.filter(it => it.spelling.person == person).map(it => "{it.spelling.shown}")
  used.sorted().max_by(name => used.count(other => other == name)) else panic("they have an entry")
}

// Times as people and programs write them, in forms that README.md doesn't offer. Each means
// 14:30 UTC on 1 March 2024.
pub table OtherTime | typed: Str {
  pm                | "2024-03-01 2:30 pm"
  pm_dotted         | "2024-03-01 2:30 P.M"
  pm_cell           | "2024-03-01,2:30,pm"
  pm_quoted         | `"2024-03-01","2:30","PM"`
  pm_tabbed         | "2024-03-01\t2:30\tp.m."
  gmt               | "2024-03-01 14:30 gmt"
  eastern           | "2024-03-01 9:30 EST"
  pacific           | "2024-03-01 6:30 PT"
  bracketed         | "2024-03-01 17:30 (EAT)"
  zone_cell         | "2024-03-01, 15:30, CET"
  city              | "2024-03-01 17:30 Africa/Addis_Ababa"
  utc_plus          | "2024-03-01 17:30 UTC+3"
  utc_apart         | "2024-03-01 17:30 UTC +03:00"
  zulu_apart        | "2024-03-01 14:30 Z"
  offset_cell       | "2024-03-01,17:30,+03:00"
  offset_apart      | "2024-03-01 9:30  -0500"
  both_zones        | "2024-03-01 15:30:00 +0100 CET"
  comma_ms          | "2024-03-01 14:30:00,000"
  comma_ns          | "2024-03-01T17:30:00,000000000+03:00"
  shift             | "2024-03-01 14:30-16:00"
}

// These have no such time right after the date. Each begins `minutes` into that day.
pub table Loose | minutes: Int | typed: Str {
  hour_pm       | 840          | "2024-03-01 2pm"
  hour_apart    | 840          | "2024-03-01 2 PM"
  dotted        | 870          | "2024-03-01 14.30"
  dotted_pm     | 870          | "2024-03-01 2.30pm"
  french        | 870          | "2024-03-01 14h30"
  at            | 870          | "2024-03-01 at 14:30"
  weekday       | 870          | "2024-03-01 Fri 14:30"
  shift         | 870          | "2024-03-01 14:30 - 16:00"
  days          | 0            | "2024-03-01 to 2024-03-05"
}
