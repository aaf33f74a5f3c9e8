import ../written { Note, Spelling }
import ./readings { march_by, name_on, read }

test "between the date and the name, a no-break space counts as a space" (
  spelling: Spelling,
  note: Note,
) {
  name = spelling.typed
  for space in ["\u{a0}", "\u{202f}", "\u{2007}"] {
    for gap in [
      " ", "  ", " , ", ": ", " : ", " 9:30 ", " 9:30 +0300 ", " 9:30 UTC ", " 9:30 EST ",
    ] {
      other = gap.replace(" ", space)
      expect read("2024-03-05{other}{name}{note.typed}")
        == read("2024-03-05{gap}{name}{note.typed}")
    }

    for gap in [" ", " , ", ": ", ": back on "] {
      other = gap.replace(" ", space)
      expect read("{name}{other}2024-03-05{note.typed}")
        == read("{name}{gap}2024-03-05{note.typed}")
    }
  }
}

// After the name, it's still not the space that begins a note.
expect read("2024-03-05 Ann\u{a0}-\u{a0}plot 4") == march_by("Ann - plot 4")

test "on a line whose name comes first, a no-break space doesn't lead to a time" {
  expect read("Ada 2024-03-05\u{a0}9:30") == :refused(:no_separator)
  expect read("Ada 2024-03-05 9:30\u{a0}+0300") == :refused(:bad_time)
}

test "a form feed after a time is a space only if the rest of the line isn't all ASCII" {
  expect name_on("2024-03-05 9:30 \u{c}EST{each(" ", "\u{a0}")}Ada") == "EST Ada"
  expect read("2024-03-05 9:30 \u{c}EST Zoë") == :refused(:unclear_time)
}
