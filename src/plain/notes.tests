import ../written { Spelling }
import ./reader { parse, read_line }
import ./readings { Scrap, joined, name_on, read }

test "a note after a colon changes nothing, whatever it says" (text: Text) {
  line = each("Ada 2024-03-01", "Ada 2024-03-01 9:30", "Ada 2024-03-01 9:30+03", `2024-03-01 "Ada"`)
  note = each("+10", "10:00", "pm", "EST", `"`, "2030-05-05", "")
  expect parse("{line}: {note} {text}") == parse(line)
}

test "a note after a dash isn't part of the name" {
  expect name_on(each("2024-03-12 Tom - weeded", "2024-03-13 Tom – watered at 10:00")) == "Tom"
  expect name_on(each("2024-03-21 - Tom - dug", "2024-03-27 - Tom")) == "Tom"
  expect name_on("2024-03-17 Mary-Jane — back on 2024-04-01, with luck") == "Mary-Jane"
  expect name_on(`2024-03-28 18:30 Mary-Jane - "beans": two rows`) == "Mary-Jane"
  expect name_on(`2024-03-24 "Ann - plot 4" - sowed`) == "Ann - plot 4"
}

test "a one-line note after a dash changes nothing, whatever it says" (
  spelling: Spelling,
  scraps: List<Scrap>,
  text: Text,
  is_windows: Bool,
) {
  end = if is_windows { "\r" } else { "" }
  for note in ["", joined(scraps), text.replace("\r", "").replace("\n", "")] {
    for when in ["2024-03-01", "2024-03-01 9:30", "2024-03-01 09:30:00 +0300", `"2024-03-01"`] {
      for gap in [" ", ",", "\t", ": ", " - ", " – "] {
        line = "{when}{gap}{spelling.typed}"
        expect name_on(line) == spelling.shown
        for dash in [" - ", " – ", " — ", "  -  "] {
          expect read_line("{line}{dash}{note}{end}") == read_line(line)
        }
      }
    }
  }
}

test "a dash begins no note on a line whose name comes first" {
  dash = each("-", "–", "—")
  expect read("Tom 2024-03-13 {dash} watered") == :refused(:stray_words)
  expect read("\"Tom\" {dash} watered 2024-03-13") == :refused(:stray_words)
  expect name_on("Tom {dash} plot 4, 2024-03-13") == "Tom {dash} plot 4"
}

test "a dash stays in the name if it's in quotation marks, or lacks a space on either side" {
  dash = each("-", "–", "—")
  name = each("Ann{dash}Jo", "Ann {dash}Jo", "Ann{dash} Jo", "Ann \"plot {dash} 4\" Lee")
  note = each("", " - sowed", ` – "beans"`)
  expect name_on("2024-03-01 {name}{note}") == name
  expect name_on("2024-03-01 \"Ann \"\"Jo\"\" {dash} 4\"{note}") == "Ann \"Jo\" {dash} 4"
}

expect name_on(`2024-03-12 Tom "Big - 6" nails`) == `Tom "Big - 6" nails`

test "a lone quotation mark in a name doesn't hide the dash after it" {
  name = each(`Tom 6"`, `Tom "Big`)
  expect name_on("2024-03-01 {name} - {each("dug", `said "hi"`)}") == name
}
