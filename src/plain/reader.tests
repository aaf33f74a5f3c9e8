import ../written { Spelling }
import ./readings { Scrap, joined, march_by, name_on, read }

test "a date and a name, in either order, with or without a note" {
  line = each(
    "2024-03-01 Aunt May",
    "2024-03-01,Aunt May",
    "2024-03-01\tAunt May\tweeded",
    "2024-03-01 - Aunt May",
    "2024-03-01:  Aunt   May ",
    "2024-03-01 Aunt May: see you on 2024-04-01, \"early\"",
    `"2024-03-01","Aunt May","beans"`,
    "Aunt May 2024-03-01",
    "Aunt May: 2024-03-01",
    "Aunt May, 2024-03-01, beans",
    "Aunt May,,2024-03-01",
    `"Aunt May","2024-03-01"`,
  )
  expect read(line) == march_by("Aunt May", day: 1)
}

expect name_on(`2024-03-01,"May, ""Aunt"": yes",x`) == `May, "Aunt": yes`
expect name_on("2024-03-01 “Lee, Tom “Big” 6””” - dug") == "Lee, Tom “Big” 6”"
expect name_on("“Ada”2024-03-01") == "Ada"
expect read(`2024-03-01 “Ada"`) == :refused(:unclosed_quote)
expect read("2024-03-01 {each("“Okafor, Ife” Jr", "“Ada” -,beans")}") == :refused(:stray_words)

test "a line that would have to be guessed at is refused" {
  expect read(`2024-03-01,"Ada`) == :refused(:unclosed_quote)
}

test "whatever surrounds a date, a name that's accepted is safe to print" (
  before: Text,
  clock: Bool,
  after: Text,
) {
  entry = parse("{before} 2024-03-01{if clock { " 10:00" } else { "" }}{after}") catch _ { return }
  expect not entry.name.is_empty() and not entry.name.chars.any(c => c.is_unsafe_to_print())
}

test "words that are neither the name nor a note aren't dropped" {
  line = each("- 2024-03-01 Ben", "* 2024-03-01: Ben", "Ben 2024-03-01 2pm", `2024-03-01 "Big" Tom`)
  expect read(line) == :refused(:stray_words)
}

test "a long dash is refused as a bullet, just as a hyphen is" {
  bullet = "{each("", "  ", "\u{feff}")}{each("-", "–", "—")}{each(" ", "  ", "\t")}"
  rest = each(": Ben", " 9:30: Ben", ", Ben", "\tBen", " Ben", "")
  expect read("{bullet}2024-03-01{rest}") == :refused(:stray_words)
}

expect name_on(each(`Ben "2024-03-01"`, `"Ben" "2024-03-01"`, `"Ben" - 2024-03-01`)) == "Ben"

table Word | typed: Str {
  name     | "Ada"
  quoted   | `"Big"`
  weekday  | "Fri"
  bullet   | "*"
}

test "on a line with no note, every word is in the name or the line is refused" (
  before: List<Word>,
  after: List<Word>,
) {
  when = each("2024-03-01", "2024-03-01 9:30", `"2024-03-01T09:30Z"`)
  (left, right) = (before.map(word => "{word.typed}"), after.map(word => "{word.typed}"))
  entry = parse((left + ["{when}"] + right).join(" ")) catch _ { return }
  expect entry.name == (left + right).join(" ")
    or (left + right == [`"Big"`] and entry.name == "Big")
}

test "a note after a colon changes nothing, whatever it says" (text: Text) {
  line = each("Ada 2024-03-01", "Ada 2024-03-01 9:30", "Ada 2024-03-01 9:30+03", `2024-03-01 "Ada"`)
  note = each("+10", "10:00", "pm", "EST", `"`, "2030-05-05", "")
  expect parse("{line}: {note} {text}") == parse(line)
}

test "a note after a dash isn't part of the name" {
  expect name_on(each("2024-03-12 Tom - weeded", "2024-03-13 Tom – watered at 10:00")) == "Tom"
  expect name_on(each("2024-03-21 - Tom - dug", "2024-03-27 - Tom")) == "Tom"
  expect name_on("2024-03-17 Mary-Jane — back on 2024-04-01, with luck") == "Mary-Jane"
  expect name_on(`2024-03-28 18:30 Mary-Jane - "beans": two rows`) == "Mary-Jane"
  expect name_on(`2024-03-24 "Ann - plot 4" - sowed`) == "Ann - plot 4"
}

test "a dash begins no note on a line whose name comes first" {
  dash = each("-", "–", "—")
  expect read("Tom 2024-03-13 {dash} watered") == :refused(:stray_words)
  expect read("\"Tom\" {dash} watered 2024-03-13") == :refused(:stray_words)
  expect name_on("Tom {dash} plot 4, 2024-03-13") == "Tom {dash} plot 4"
}

test "a one-line note after a dash changes nothing, whatever it says" (
  spelling: Spelling,
  scraps: List<Scrap>,
  text: Text,
  is_windows: Bool,
) {
  end = if is_windows { "\r" } else { "" }
  for note in ["", joined(scraps), text.replace("\r", "").replace("\n", "")] {
    for when in ["2024-03-01", "2024-03-01 9:30", "2024-03-01 09:30:00 +0300", `"2024-03-01"`] {
      for gap in [" ", ",", "\t", ": ", " - ", " – "] {
        line = "{when}{gap}{spelling.typed}"
        expect name_on(line) == spelling.shown
        for dash in [" - ", " – ", " — ", "  -  "] {
          expect read_line("{line}{dash}{note}{end}") == read_line(line)
        }
      }
    }
  }
}

test "a dash stays in the name if it's in quotation marks, or lacks a space on either side" {
  dash = each("-", "–", "—")
  name = each("Ann{dash}Jo", "Ann {dash}Jo", "Ann{dash} Jo", "Ann \"plot {dash} 4\" Lee")
  note = each("", " - sowed", ` – "beans"`)
  expect name_on("2024-03-01 {name}{note}") == name
  expect name_on("2024-03-01 \"Ann \"\"Jo\"\" {dash} 4\"{note}") == "Ann \"Jo\" {dash} 4"
}

test "a long dash is dropped wherever a hyphen is" {
  dash = each("-", "–", "—")
  when = each("2024-03-12", "2024-03-12 9:30")
  name = each("Tom", `"Tom"`)
  for line in [
    "{when} {dash} {name}",
    "{when} {name} {dash}",
    "{when} {name} {dash} ",
    "{when} Tom {dash},beans",
    "{when} {dash} {name} {dash} weeded",
    "{name} {dash} {when}",
    "{name} {when} {dash}",
  ] {
    expect read_line(line) == read_line("{when} Tom")
  }
}

expect name_on(`2024-03-12 Tom "Big - 6" nails`) == `Tom "Big - 6" nails`
expect name_on("Tom – - 2024-03-12") == "Tom"

test "a lone quotation mark in a name doesn't hide the dash after it" {
  name = each(`Tom 6"`, `Tom "Big`)
  expect name_on("2024-03-01 {name} - {each("dug", `said "hi"`)}") == name
}

test "an unclear line that's also a good line is read as README.md says" {
  expect read("2024-03-01 10:00-11:00 Ben") == march_by("Ben", day: 1, at: 21h)
  name = each("Ben:hi", "Fri Ben", "NPT Ben")
  expect name_on("2024-03-01 10:00 {name}") == name
  expect name_on("Fri,2024-03-01,Ada") == "Fri" and name_on("see you 2024-05-01") == "see you"
}
