// Each test draws lines of one kind that could give a push to the wrong person or moment. A line is
// built from what it means, so the test knows the right answer without asking the program.
import unicode
import ../written { Note, Rows, Spelling }
import ./readings { Blank, Scrap, Separator, When, joined, march_by, read, typed_blanks }

table Dash | typed: Str {
  hyphen   | "-"
  en       | "–"
  em       | "—"
}

// A dash with at least one blank on each side.
data SpacedDash { before: List<Blank>, dash: Dash, first_after: Blank, after: List<Blank> }

fn SpacedDash.typed(self) -> Text {
  "{typed_blanks(@before)}{@dash.typed}{@first_after.typed}{typed_blanks(@after)}"
}

const field_ends: List<Text> = [" ", "\t", "\u{a0}", "\u{202f}", ", ", ": "]

test "a dash between the date and the name never changes who gets the push" (
  spelling: Spelling,
  when: When,
  dash: SpacedDash,
  note: Note,
) {
  for end in field_ends {
    expect read("{when.typed}{end}{dash.typed()}{spelling.typed}{note.typed}")
      == march_by(spelling.shown)
    expect read("{spelling.typed}{end}{dash.typed()} {when.typed}{note.typed}")
      == march_by(spelling.shown)
  }
}

test "several dashes between them are dropped or refused, and are never part of the name" (
  spelling: Spelling,
  when: When,
  dashes: List<SpacedDash>,
) {
  gap = " {dashes.map(dash => dash.typed()).join("")} "
  for line in ["{when.typed}{gap}{spelling.typed}", "{spelling.typed}{gap}{when.typed}"] {
    expect read(line) is :refused(_) or read(line) == march_by(spelling.shown)
  }
}

test "a dash alone is no name, unless it's quoted" (when: When, dash: SpacedDash, end: Separator) {
  for gap in field_ends {
    for rest in ["", ",weeded", " - weeded", " - - weeded"] {
      expect read("{when.typed}{gap}{dash.typed()}{rest}") == :refused(:no_name)
    }
  }

  alone = dash.dash.typed
  expect read("{when.typed}{end.typed}{alone}") == :refused(:no_name)
  expect read("{alone},{when.typed}") == :refused(:no_name)
  expect read("{when.typed} \"{alone}\"") == march_by(alone)
}

test "between the date and the name, a no-break space counts as a space" (
  spelling: Spelling,
  note: Note,
) {
  name = spelling.typed
  for space in ["\u{a0}", "\u{202f}", "\u{2007}"] {
    for gap in [
      " ", "  ", " , ", ": ", " : ", " 9:30 ", " 9:30 +0300 ", " 9:30 UTC ", " 9:30 EST ",
    ] {
      other = gap.replace(" ", space)
      expect read("2024-03-05{other}{name}{note.typed}")
        == read("2024-03-05{gap}{name}{note.typed}")
    }

    for gap in [" ", " , ", ": ", ": back on "] {
      other = gap.replace(" ", space)
      expect read("{name}{other}2024-03-05{note.typed}")
        == read("{name}{gap}2024-03-05{note.typed}")
    }
  }
}

// After the name, it's still not the space that begins a note.
expect read("2024-03-05 Ann\u{a0}-\u{a0}plot 4") == march_by("Ann - plot 4")

// Even in quotation marks, a name can't have a lone mark, an escape, or a date before the line's
// own.
type Quotable = Scrap where it is not :quote | :escape | :date

// Lines that have the name in each place where one may stand.
fn lines_with(name: Str, when: When, note: Note) -> List<Text> {
  [" ", ",", "\t", ": ", " - ", "\u{a0}"].flat_map(gap => [
    "{when.typed}{gap}{name}{note.typed}",
    "{name}{gap}{when.typed}{note.typed}",
  ]) + ["{when.typed} {name} - said “hi”", "{when.typed} {name} –"]
}

test "in either kind of quotation marks, all that's inside is the name" (
  scraps: List<Quotable>,
  when: When,
  note: Note,
) {
  inside = "Okafor{joined(scraps)}"
  for quoted in ["\"{inside}\"", "“{inside}”"] {
    for line in lines_with(quoted, when, note) {
      expect read(line) == march_by(unicode.words(inside).join(" "))
    }
  }
}

test "a name that's accepted never ends before the curly mark that it opens with is closed" (
  inside: List<Quotable>,
  after: List<Quotable>,
  when: When,
  note: Note,
) {
  opened = "“Okafor{joined(inside)}"
  for line in lines_with(opened, when, note) { expect read(line) is :refused(_) }
  whole = unicode.words("Okafor{joined(inside)}").join(" ")
  for line in lines_with("{opened}”{joined(after)}", when, note) {
    :entry(_, name) = read(line) else continue
    expect name == whole
      or (name.contains(whole) and name.contains("”") and not name.ends_with("”"))
  }
}

test "other quotation marks are part of the name" (when: When, note: Note) {
  name = each("“Big” Tom", "Tom “Big”", "“Big” Tom “Jr”", "Tom “Big", "‘Tom’", "«Tom»", "„Tom“")
  for line in lines_with(name, when, note) { expect read(line) == march_by(name) }
}

table Bullet | typed: Str {
  hyphen     | "-"
  en         | "–"
  em         | "—"
  star       | "*"
  plus       | "+"
  dot        | "•"
}

test "a line that begins with a bullet is refused, however it's indented and whatever follows" (
  indent: List<Blank>,
  bullet: Bullet,
  gap: Blank,
  rows: Rows,
  text: Text,
) {
  for rest in written.lines(rows) + ["Ben 2024-03-05", "2024-03-05", "{text} 2024-03-05"] {
    expect read("{typed_blanks(indent)}{bullet.typed}{gap.typed}{rest}") is :refused(_)
  }
}

test "a bullet's mark may begin a name if no space follows it, or if it's quoted" (bullet: Bullet) {
  expect read("{bullet.typed}44 7700 900123, 2024-03-05")
    == march_by("{bullet.typed}44 7700 900123")
  expect read("\"{bullet.typed} Ben\" 2024-03-05") == march_by("{bullet.typed} Ben")
}
