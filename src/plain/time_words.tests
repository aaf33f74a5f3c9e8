import server/scenarios { run_command }
import ../main { expect_refusal, with_tool }
import ./readings { Blank, march_by, name_on, read }

table Wrapping | open: Str    | close: Str {
  bare         | ""           | ""
  round        | "("          | ")"
  padded       | "( "         | " )"
  square       | "["          | "]"
  angled       | "<"          | ">"
  full_width   | "（"         | "）"
  at_sign      | "@"          | ""
  roughly      | "~"          | "?"
  starred      | "*"          | "*"
  underlined   | "_"          | "_"
  hyphen       | "-"          | ""
  dashed       | "–"          | "—"
  stopped      | ""           | "."
  alarm        | "⏰\u{fe0f}" | ""
}

fn Wrapping.around(self, text: Str) -> Text { "{@open}{text}{@close}" }

table Half | typed: Str {
  lower    | "pm"
  upper    | "AM"
  dotted   | "p.m."
  spaced   | "a. m."
  unbroken | "p.\u{a0}m."
}

// A tab would end the name.
type Space = Blank where it is not :tab
type Hour = Int where 1 <= it <= 12
type Minute = Int where 0 <= it <= 59

test "a time is never part of an unquoted name, whatever surrounds it" (
  hour: Hour,
  minute: Minute,
  half: Half,
  wrapping: Wrapping,
  space: Space,
) {
  minutes = minute.zero_pad(2)
  for clock in [
    "{hour}:{minutes}",
    "{hour + 11}.{minutes}",
    "{hour}h{minutes}",
    "{hour}{half.typed}",
    "{hour}{space.typed}{half.typed}",
    "{hour}{space.typed}({half.typed})",
    "1-{hour}{half.typed}",
    "{hour}.{minutes}–23.00",
  ] {
    wrapped = wrapping.around(clock)
    for name in ["Ada{space.typed}{wrapped}", "Dr {wrapped}{space.typed}Ada", "Ada({wrapped})"] {
      expect read("2024-03-05 {name}") == :refused(:unclear_time)
      expect read("{name}, 2024-03-05") == :refused(:unclear_time)
      expect read("2024-03-05 \"{name}\"") == march_by(unicode.words(name).join(" "))
      expect read("2024-03-05 Ada - {name}") == march_by("Ada")
    }
  }
}

test "a line with a time in its name is named, whatever surrounds the time" with scenarios {
  with_tool(() => {
    good = """
      2024-03-01 Ada (plot 4)
      2024-03-02 Plot 4 Amy
      2024-03-03 "Ada (18:30)"
      2024-03-04 Ada - watered (18:30)
      """
    for timed in [
      "Ada (09:15)",
      "[07:00] Ada",
      "@18:30 Ada",
      "Ada (2pm)",
      "2-4pm Ada",
      "2:30 (pm) Ada",
      "2:30 p. m. Ada",
      "6\u{202f}PM Ada",
    ] {
      expect_refusal(run_command("", input: "{good}\n2024-03-05 {timed}\n"), 1, "line 5")
    }
  })
}

test "a number or a word that only resembles a time stays in the name" (wrapping: Wrapping) {
  inside = each("plot 4", "4 Amy", "4 Amélie", "4 a man", "U2 PM", "v1.2.30", "10.0.0.10", "2Pac")
  name = "Ada {wrapping.around(inside)}"
  expect read("2024-03-05 0:00 {name}") == march_by(name)
  expect read("{name}, 2024-03-05") == march_by(name)
}

test "a name that only resembles a time is read, and in quotation marks so is any" {
  when = each("2024-03-01,", "2024-03-01 9:30,", "2024-03-01 09:30:00,", "2024-03-01 9:30 +0300 ")
  name = each("Cat", "West", "MATT", "Amy", "2Pac", "123", "+44 7700 900123", "R2-D2", "AC/DC")
  expect name_on("{when}{name}{each("", ",beans")}") == name
  for odd in ["PM", "EST", "+03:00", "John 3:16", "2pm"] {
    expect name_on("{when}\"{odd}\",beans") == odd
  }
}

expect name_on("2024-03-01 10:00 Amy") == "Amy"

test "an am or pm after the entry's time is never taken for a name or a note" (
  half: Half,
  wrapping: Wrapping,
  space: Space,
) {
  wrapped = wrapping.around(half.typed)
  for gap in [space.typed, " {space.typed}", ",", "\t"] {
    for rest in ["{space.typed}Ada", ",Ada"] {
      expect read("2024-03-05 2:30{gap}{wrapped}{rest}") is :refused(_)
    }

    // With a space in its brackets, a cell looks like a note of several words.
    if wrapping is not :padded {
      expect read("Ada,2024-03-05 2:30{gap}{wrapped}") is :refused(_)
    }
  }
}

test "where every cell is quoted, a cell that's only am or pm is refused, and a name is read" {
  when = each(`"2024-03-05 0:00"`, `"2024-03-05","0:00"`)
  expect read("{when},\"{each("p. m.", "(pm)")}\",\"Ada\"") == :refused(:unclear_time)
  name = each("A. M. Lee", "Am-Lee", "(pm) Ada")
  expect read("{when},\"{name}\",\"beans\"") == march_by(name)
}

test "where every cell is quoted, one that begins with a bare pm is refused" {
  expect read("\"2024-03-05 0:00\",\"{each("pm", "P.M.")} Lee\"") == :refused(:unclear_time)
}

test "a name with no letters doesn't make a time of the note after it" {
  opener = each(" - ", " – ", ": ", ", ", "\t")
  expect read("2024-03-05 0:00 {each("🔥", "(?)")}{opener}am here") is :entry(_, _)
}

// A last cell has to be the name, and nobody writes pm after an offset.
expect name_on("2024-03-01{each(" 9:30,", " ", " 09:30:00 +0300 ")}PM") == "PM"
expect name_on("Ben,2024-03-01,9:30,am on my way") == "Ben"

expect read("Ben 2024-03-01 9:30: {each("+10 points", "am here")}")
  == march_by("Ben", day: 1, at: 9h + 30m)

test "a pm is a name or a note only where it can't be more of the time" with scenarios {
  with_tool(() => {
    typed = """
      2024-03-01,9:30,PM
      Ben,2024-03-02,9:30,am on my way
      2024-03-03 09:30:00 +0300 PM
      2024-03-04,2:30,pm - Ben
      """
    expect_refusal(run_command("", input: typed), 1, "line 4: write the time like")
  })
}
