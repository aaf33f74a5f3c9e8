import server/scenarios { run_command }
import ../main { expect_refusal, result_for, with_tool }
import ../written { Note, Spelling }
import ./reader { read_line }
import ./readings { Blank, Separator, When, march_by, name_on, read, typed_blanks }

table Dash | typed: Str {
  hyphen   | "-"
  en       | "–"
  em       | "—"
}

// A dash with at least one blank on each side.
data SpacedDash { before: List<Blank>, dash: Dash, first_after: Blank, after: List<Blank> }

fn SpacedDash.typed(self) -> Text {
  "{typed_blanks(@before)}{@dash.typed}{@first_after.typed}{typed_blanks(@after)}"
}

const field_ends: List<Text> = [" ", "\t", "\u{a0}", "\u{202f}", ", ", ": "]

test "a dash between the date and the name never changes who gets the push" (
  spelling: Spelling,
  when: When,
  dash: SpacedDash,
  note: Note,
) {
  for end in field_ends {
    expect read("{when.typed}{end}{dash.typed()}{spelling.typed}{note.typed}")
      == march_by(spelling.shown)
    expect read("{spelling.typed}{end}{dash.typed()} {when.typed}{note.typed}")
      == march_by(spelling.shown)
  }
}

test "a dash between the date and the name is nobody's name" with scenarios {
  with_tool(() => {
    typed = "2024-03-01 -\tAda\n2024-03-03\t- Tom\n2024-03-09 –\u{a0}Tom\n"
      + "2024-03-10 18:30\t—\tBen\tweeded\n2024-03-16\u{a0}-\u{a0}Ada - dug\nTom\t-\t2024-03-19\n"
    meant = "2024-03-01 Ada\n2024-03-03 Tom\n2024-03-09 Tom\n"
      + "2024-03-10 18:30 Ben\n2024-03-16 Ada\n2024-03-19 Tom\n"
    expect run_command("", input: typed) == result_for(meant)
  })
}

test "a long dash is dropped wherever a hyphen is" {
  dash = each("-", "–", "—")
  when = each("2024-03-12", "2024-03-12 9:30")
  name = each("Tom", `"Tom"`)
  for line in [
    "{when} {dash} {name}",
    "{when} {name} {dash}",
    "{when} {name} {dash} ",
    "{when} Tom {dash},beans",
    "{when} {dash} {name} {dash} weeded",
    "{name} {dash} {when}",
    "{name} {when} {dash}",
  ] {
    expect read_line(line) == read_line("{when} Tom")
  }
}

test "several dashes between them are dropped or refused, and are never part of the name" (
  spelling: Spelling,
  when: When,
  several: List<SpacedDash>,
) {
  gap = " {several.map(dash => dash.typed()).join("")} "
  for line in ["{when.typed}{gap}{spelling.typed}", "{spelling.typed}{gap}{when.typed}"] {
    expect read(line) is :refused(_) or read(line) == march_by(spelling.shown)
  }
}

expect name_on("Tom – - 2024-03-12") == "Tom"

test "a dash alone is no name, unless it's quoted" (when: When, dash: SpacedDash, end: Separator) {
  for gap in field_ends {
    for rest in ["", ",weeded", " - weeded", " - - weeded"] {
      expect read("{when.typed}{gap}{dash.typed()}{rest}") == :refused(:no_name)
    }
  }

  alone = dash.dash.typed
  expect read("{when.typed}{end.typed}{alone}") == :refused(:no_name)
  expect read("{alone},{when.typed}") == :refused(:no_name)
  expect read("{when.typed} \"{alone}\"") == march_by(alone)
}

test "a line with a dash and no name is named" with scenarios {
  with_tool(() => {
    typed = "2024-03-01 - Ada\n2024-03-05 - \n2024-03-09 - Cy\n2024-03-10 - Ada\n"
    expect_refusal(run_command("", input: typed), 1, "line 2: there's a date but no name")
  })
}

test "a dash that touches a name is part of it" with scenarios {
  with_tool(() => {
    typed = "2024-03-01 Tom\n2024-03-04 -Tom\nTom- 2024-03-09\n2024-03-11 - Tom\n"
      + "2024-03-17 Ann\u{a0}-\u{a0}plot 4\n2024-03-20 Tom\n"
    meant = """
      2024-03-01 Tom
      2024-03-04 "-Tom"
      2024-03-09 "Tom-"
      2024-03-11 Tom
      2024-03-17 "Ann - plot 4"
      2024-03-20 Tom
      """
    expect run_command("", input: typed) == result_for(meant)
  })
}
