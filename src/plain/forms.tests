import ../written { Note, Spelling }
import ./readings { march_by, read }

test "between the date and the name, a no-break space counts as a space" (
  spelling: Spelling,
  note: Note,
) {
  name = spelling.typed
  for space in ["\u{a0}", "\u{202f}", "\u{2007}"] {
    for gap in [
      " ", "  ", " , ", ": ", " : ", " 9:30 ", " 9:30 +0300 ", " 9:30 UTC ", " 9:30 EST ",
    ] {
      other = gap.replace(" ", space)
      expect read("2024-03-05{other}{name}{note.typed}")
        == read("2024-03-05{gap}{name}{note.typed}")
    }

    for gap in [" ", " , ", ": ", ": back on "] {
      other = gap.replace(" ", space)
      expect read("{name}{other}2024-03-05{note.typed}")
        == read("{name}{gap}2024-03-05{note.typed}")
    }
  }
}

// After the name, it's still not the space that begins a note.
expect read("2024-03-05 Ann\u{a0}-\u{a0}plot 4") == march_by("Ann - plot 4")
