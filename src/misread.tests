// Each test draws lines of one kind that could give a push to the wrong person or moment. A line is
// built from what it means, so the test knows the right answer without asking the program.
import ./entries { Problem }
import ./written { Note, Spelling }

type Reading = entry(Text) | refused(Problem) | skipped

fn read(line: Str) -> Reading {
  found = entries.read_line(line) catch problem { return :refused(problem) }
  if found is some(entry) { :entry("{entry.date} {entry.name}") } else { :skipped }
}

fn march_by(name: Str) -> Reading { :entry("2024-03-05 {name}") }

table Separator | typed: Str {
  comma         | ","
  spaced_comma  | " , "
  tab           | "\t"
  colon         | ": "
  empty_cell    | ",,"
}

table Joint | typed: Str {
  hyphen    | "-"
  slash     | "/"
  dot       | "."
}

type Middle = Int where 0 <= it <= 99

// A date in a form that isn't offered, such as 2024-3-5 or 05/03/2024.
data OtherDate { first: u16, middle: Middle, last: u16, joints: (Joint, Joint), is_padded: Bool }

fn OtherDate.typed(self) -> Text {
  middle = @middle.zero_pad(if @is_padded { 2 } else { 1 })
  "{@first}{@joints.0.typed}{middle}{@joints.1.typed}{@last}"
}

test "a date in a note after a comma, a tab or a colon is never the entry's date" (
  spelling: Spelling,
  other: OtherDate,
  separator: Separator,
  opener: Separator,
  text: Text,
) {
  name = spelling.typed
  words = text.replace("\r", "").replace("\n", "")
  for gap in [" ", separator.typed] {
    for note in ["{opener.typed}back {words} 2024-09-01", "{opener.typed}\"x\",\"2024-09-01\""] {
      for good in ["{name}{gap}2024-03-05", "2024-03-05 {name}"] {
        expect read("{good}{note}") == march_by(spelling.shown)
      }

      for undated in ["{name}", "{name}{gap}5 March", "5 March{gap}{name}"] {
        expect read("{undated}{note}") is :refused(_)
      }
    }

    // A date that looks like one is noticed, however the note begins.
    if entries.has_shape(other.typed(), entries.date_shape) { continue }
    for note in ["{opener.typed}2024-09-01", " - back on 2024-09-01"] {
      expect read("{name}{gap}{other.typed()}{note}") is :refused(_)
      expect read("{other.typed()}{gap}{name}{note}") is :refused(_)
    }
  }
}

test "separators alone may stand between a name and its date" (
  spelling: Spelling,
  first: Separator,
  more: List<Separator>,
  note: Note,
) {
  gap = ([first] + more).map(separator => separator.typed).join("")
  for date in ["2024-03-05", `"2024-03-05"`, `"","2024-03-05"`] {
    expect read("{spelling.typed}{gap}{date}{note.typed}") == march_by(spelling.shown)
  }
}

test "numbers are a name unless they look like a date, unquoted and before the real one" {
  name = each("555-010-0199", "06.12.34.56.78", "Plot 4/5", "v1.2.3", "1-2-3a", "1--3", "5 March")
  expect read("{name}, 2024-03-05") == march_by(name)
  expect read(each(`"1.2.3" 2024-03-05`, "2024-03-05 1.2.3")) == march_by("1.2.3")
}
