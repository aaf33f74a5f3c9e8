import ../written { Note, Spelling }
import ./readings { Separator, march_by, name_on, read }

expect name_on("2024-03-01 ሰላም") == "ሰላም"
expect name_on("2024-03-01 @ada:example.org: hello") == "@ada:example.org"

test "a line with no name, or an unsafe one, is refused" {
  expect read("2024-03-01{each("", " 10:00", ",,beans", "\t\tbeans", " \u{200b}")}")
    == :refused(:no_name)
  expect read("{each(",", "\t", `"",`)}2024-03-01,beans") == :refused(:no_name)
  expect read("2024-03-01 A{each("\u{1b}[2J", "\u{202e}", "\u{9b}")}da") == :refused(:unsafe_name)
}

test "separators alone may stand between a name and its date" (
  spelling: Spelling,
  first: Separator,
  more: List<Separator>,
  note: Note,
) {
  gap = ([first] + more).map(separator => separator.typed).join("")
  for date in ["2024-03-05", `"2024-03-05"`, `"","2024-03-05"`] {
    expect read("{spelling.typed}{gap}{date}{note.typed}") == march_by(spelling.shown)
  }
}
