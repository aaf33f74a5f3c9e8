import unicode
import ./rendered { poster_of }
import ./samples { Turns, record_from, record_of }

fn expect_whole_frame(poster: Str, width: Int) {
  for line in poster.lines() {
    expect unicode.display_width(line) == width
    expect not line.chars.any(c => c.is_unsafe_to_print())
  }
}

test "any record fills the frame exactly, in whatever order it comes" (turns: Turns, width: Width) {
  poster = poster_of(record_from(turns), Design { width })
  expect_whole_frame(poster, width)
  expect poster == poster_of(record_from(turns.reversed()), Design { width })
  expect poster.contains("IMAGINED FURNACE")
}

test "a poster says that its crew is invented just when it is, and that its furnace is" (
  turns: Turns,
  width: Width,
  seed: Int?,
) {
  poster = poster_of(record_from(turns), Design { width, invented_from: seed })
  words = poster.replace("║", " ").replace("●", " ").words().list().join(" ")
  expect words.contains("invented") == (seed is not none)
  if seed is some(given) {
    expect words.contains("this crew is invented (--seed {given}).")
  }

  expect words.contains("AN IMAGINED FURNACE")
  expect words.contains("The furnace is imagined. None of this is history.")
}

test "an awkward name doesn't break the frame" {
  name = each(
    "火".repeat(90),
    "W".repeat(200),
    "ሰላም",
    "Jo ".repeat(50),
    "👩‍👩‍👧 ❤️",
    "\u{301}x",
    "ᄀ".repeat(90),
    "?",
  )
  lines = each("2024-01-01 {name}\n2024-01-09 Ben", "2024-01-01 Ben\n2024-01-09 {name}")
  width = each(60, 61, 80)
  expect_whole_frame(poster_of(record_of(lines), Design { width }), width)
}

test "nor does any name that can be read" (name: Text) {
  record = (record.parse("2024-01-01 {name}\n2024-01-09 Ben") catch _ { return }) else return
  expect_whole_frame(poster_of(record, Design { width: 60 }), 60)
}

// These change their width, or their neighbors', when they're joined, spaced out or capitalized.
table Piece    | text: Str {
  letter       | "a"
  space        | " "
  long_word    | "Wolfeschlegelsteinhausen"
  wide         | "火"
  grows        | "ßΐﬃ"
  accent       | "\u{301}"
  joiner       | "\u{200d}"
  zero_width   | "\u{200b}"
  as_emoji     | "\u{fe0f}"
  as_text      | "\u{fe0e}"
  keycap       | "1\u{fe0f}\u{20e3}"
  heart        | "❤"
  woman        | "👩"
  skin_tone    | "\u{1f3fd}"
  half_flag    | "\u{1f1ea}"
  prepended    | "\u{600}"
  dot_above    | "\u{d4e}"
  spacing_mark | "\u{93e}"
  jamo         | "ᄀ"
  arabic       | "سلام"
  soft_hyphen  | "\u{ad}"
  escape       | "\u{1b}[2J"
  reverse      | "\u{202e}"
}

data Run { piece: Piece, is_long: Bool }
type Narrow = Int where 60 <= it <= 90

test "nor does a name of awkward pieces, at any place on the bill" (
  runs: List<Run>,
  width: Narrow,
  is_tied: Bool,
) {
  name = runs.map(run => run.piece.text.repeat(if run.is_long { 29 } else { 1 })).join("")

  // The others push 2, 4, 8, 16 and 32 times, so each of these counts earns a different place.
  others = List.filled_by(5, at => "2024-0{at + 1}-01 P{at}\n".repeat(2.pow(at + 1))).join("")
  for pushes in [1, 3, 6, 12, 24, 48] {
    own = "2024-06-01 {name}\n" + if is_tied { "2024-08-01 x{name}\n" } else { "" }
    lines = "{others}{own.repeat(pushes)}2024-12-01 P0"
    record = (record.parse(lines) catch _ { return }) else panic("there are entries")
    expect_whole_frame(poster_of(record, Design { width, half_life: 24h }), width)
  }
}

// Quiet's three entries, each in a long silence, avert 6 days of cold, and Chatty's 208 avert 5.
fn rescue_by(name: Str) -> Text {
  chatter = "2024-01-01 Chatty\n".repeat(8) + "2024-12-31 Chatty\n".repeat(200)
  quiet = "2024-04-01 {name}\n2024-07-01 {name}\n2024-10-01 {name}\n"
  poster_of(record_of(chatter + quiet), Design { half_life: 24h })
}

// Where the poster has the first row of these words in this lettering.
fn find_drawn(poster: Str, words: Str, letters: Letters) -> Int? {
  drawn = lettering.set(words, letters, :gold, 72) else panic("the words fit")
  poster.find_bytes(print.render(drawn, :plain).lines()[0])
}

test "the quiet one headlines over the chatterbox, and both figures are shown" {
  poster = rescue_by("Quiet")
  expect find_drawn(poster, "Quiet", :giant) is some(top)
    and find_drawn(poster, "Chatty", :medium) is some(second)
    and top < second
  expect find_drawn(poster, "Who Kept the Fire", :small) is not none
  expect poster.contains("Without Quiet, the furnace would have stood cold")
  expect poster.contains(" 6 DAYS LONGER ") and poster.contains("with 3 pushes of air")
  expect poster.contains(" 5 days more cold without Chatty (208 pushes)")
}

test "if the headliner's name can't be drawn, no other words are" {
  poster = rescue_by("ሰላም")
  expect poster.contains("██    ሰ ላ ም    ██") and poster.contains("WHO KEPT THE FIRE")
  expect find_drawn(poster, each("Chatty", "Who Kept the Fire"), each(:small, :medium)) is none
}

test "dates are printed as they were written, and not in UTC" {
  lines = "2024-03-01 01:00+03:00 Ada\n2024-03-03 01:00+03:00 Ada\n2024-03-04 23:00-05:00 Ben"
  poster = poster_of(record_of(lines), Design { width: 120, half_life: 24h })
  expect poster.contains("by a crew of 2, 1 Mar 2024 to 4 Mar 2024")
  expect poster.contains("Ada, alone for 2 days: 2 pushes, 1 Mar 2024 to 3 Mar 2024.")
  expect poster.contains("Ada, on 3 Mar 2024, with under a minute to spare.")
  expect poster.contains(" 4 Mar 2024  Ben ") and poster.contains(" 3 Mar 2024  Ada ")
}

test "a tie shares the top of the bill" {
  poster =
    poster_of(record_of("2024-01-01 Ben\n2024-01-01 Ada\n2024-02-01 Cy"), Design { half_life: 24h })
  expect find_drawn(poster, each("Ada", "Ben"), :giant) is not none
  expect poster.contains("Without any one of Ada and Ben,") and poster.contains(" 1 DAY LONGER ")
}

test "a headliner called ^_^ gets the plaque, and not one giant underscore" {
  poster = rescue_by("^_^")
  expect poster.contains("██    ^ _ ^    ██") and find_drawn(poster, "Chatty", :medium) is none
}

test "a tie for the top of the bill isn't split to name only one" {
  lines = "2024-01-01 Ben\n2024-01-01 Ada\n2024-02-01 Cy"
  poster = poster_of(record_of(lines), Design { half_life: 24h, top: 1 })
  expect poster == poster_of(record_of(lines), Design { half_life: 24h, top: 2 })
  expect poster.contains("Without any one of Ada and Ben,") and not poster.contains("SUPPORTED")
  expect poster.contains("  and 1 other, with 1 push of air  ")
}

test "the others' numbers have commas, and their line wraps like a caption" {
  crowd = List.filled_by(1000, at => "2024-02-01 P{at}\n".repeat(3)).join("")
  poster = poster_of(record_of("2024-01-01 Ada\n{crowd}"), Design { width: 60, top: 1 })
  expect poster.contains("║  and 1,000 others, with 3,000 pushes of air between  ║")
  expect poster.contains("║                         them                         ║")
}
