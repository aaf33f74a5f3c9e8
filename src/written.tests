// Records as people write them, in every form that README.md allows. Each line is generated from
// what it means, so a test knows the right answer without asking the program.
import random
import time

// `typed` is what the line has, and `shown` is that spelling as the poster would print it.
pub table Spelling | person: Str  | typed: Str          | shown: Str {
  ada              | "ada"        | "Ada"               | "Ada"
  ada_upper        | "ada"        | "ADA"               | "ADA"
  ada_lower        | "ada"        | "ada"               | "ada"
  may              | "may"        | "Aunt May"          | "Aunt May"
  may_spaced       | "may"        | "aunt \u{a0} may"   | "aunt may"
  zoe              | "zoe"        | "Zoe"               | "Zoe"
  zoe_accent       | "zoe accent" | "Zoë"               | "Zoë"
  zoe_two_chars    | "zoe accent" | "Zoe\u{308}"        | "Zoë"
  ife              | "ife"        | `"Okafor, ""Ife"""` | `Okafor, "Ife"`
  hash             | "hash"       | "Fan #1"            | "Fan #1"
  leading_hash     | "hash first" | `"#2"`              | "#2"
  heading_word     | "day"        | "Day"               | "Day"
  selam            | "selam"      | "ሰላም"               | "ሰላም"
}

pub table Zone | minutes: Int | typed: Str {
  unstated     | 0            | ""
  utc          | 0            | " UTC"
  zulu         | 0            | "Z"
  aksum        | 180          | "+03:00"
  kathmandu    | 345          | " +0545"
  marquesas    | -570         | "-09:30"
  honolulu     | -600         | "-10"
}

pub table Note | typed: Str {
  absent       | ""
  chat         | ": see you, then"
  hashtag      | ",#beans"
  dated        | "\tdue 2030-05-05 10:00"
  heading_word | ",name"
}

pub type Layout = date_first | name_first | commas | tabs

// With so few moments, entries often share one, even when their written dates differ.
pub type Step = Int where 0 <= it <= 11

pub data Jotting { spelling: Spelling, step: Step, zone: Zone, layout: Layout, note: Note }

pub fn Jotting.at(self) -> Moment { Moment.epoch() + 24h * 19_780 + 9h * @step }

fn Jotting.local(self) -> Moment { @at() + 1m * @zone.minutes }

pub fn Jotting.date(self) -> time.Date { time.date(@local()) }

fn Jotting.typed(self) -> Text {
  clock = time.time_of_day(@local())
  when = if @zone is :unstated and clock.hour == 0 {
    "{@date()}"
  } else {
    "{@date()} {clock.hour}:{clock.minute.zero_pad(2)}{@zone.typed}"
  }

  (name, note) = (@spelling.typed, @note.typed)
  match @layout {
    :date_first => "{when} {name}{note}"
    :name_first => "{name} {when}{note}"
    :commas => "{when},{name}{note}"
    :tabs => "{name}\t{when}{note}"
  }
}

// The lines that are skipped.
pub table Aside   | typed: Str {
  empty           | ""
  blank           | " \t\u{a0}"
  comment         | "# spring"
  commented_entry | "  #2024-03-01 Ada"
  heading         | "date,name"
  quoted_heading  | `"Who", "When", "What"`
}

pub type Row = entry(Jotting) | aside(Aside)
pub type Rows = List<Row>
pub type Ending = unix | windows

pub fn jottings(rows: [Row]) -> List<Jotting> {
  rows.filter_map(row => if row is :entry(jotting) { jotting } else { none })
}

pub fn lines(rows: [Row]) -> List<Text> {
  rows.map(row => match row {
    :entry(jotting) => jotting.typed()
    :aside(aside) => "{aside.typed}"
  })
}

pub fn joined(typed: [Text], ending: Ending) -> Text {
  typed.join(if ending is :windows { "\r\n" } else { "\n" })
}

pub fn shuffled(rows: [Row], seed: Int) -> List<Row> {
  var rng = random.new(seed), mixed = copy rows
  rng.shuffle(edit mixed)
  mixed
}

// The commonest of a person's spellings, or of several the first in Unicode's order.
pub fn name_of(person: Str, entered: [Jotting]) -> Text {
  used = entered.filter(it => it.spelling.person == person).map(it => "{it.spelling.shown}")
  used.sorted().max_by(name => used.count(other => other == name)) else panic("they have an entry")
}
