// Each test draws lines of one kind that could give a push to the wrong person or moment. A line is
// built from what it means, so the test knows the right answer without asking the program.
import unicode
import ../written { Note, Rows }
import ./readings { Blank, Scrap, When, joined, march_by, read, typed_blanks }

// Even in quotation marks, a name can't have a lone mark, an escape, or a date before the line's
// own.
type Quotable = Scrap where it is not :quote | :escape | :date

// Lines that have the name in each place where one may stand.
fn lines_with(name: Str, when: When, note: Note) -> List<Text> {
  [" ", ",", "\t", ": ", " - ", "\u{a0}"].flat_map(gap => [
    "{when.typed}{gap}{name}{note.typed}",
    "{name}{gap}{when.typed}{note.typed}",
  ]) + ["{when.typed} {name} - said “hi”", "{when.typed} {name} –"]
}

test "in either kind of quotation marks, all that's inside is the name" (
  scraps: List<Quotable>,
  when: When,
  note: Note,
) {
  inside = "Okafor{joined(scraps)}"
  for quoted in ["\"{inside}\"", "“{inside}”"] {
    for line in lines_with(quoted, when, note) {
      expect read(line) == march_by(unicode.words(inside).join(" "))
    }
  }
}

test "a name that's accepted never ends before the curly mark that it opens with is closed" (
  inside: List<Quotable>,
  after: List<Quotable>,
  when: When,
  note: Note,
) {
  opened = "“Okafor{joined(inside)}"
  for line in lines_with(opened, when, note) { expect read(line) is :refused(_) }
  whole = unicode.words("Okafor{joined(inside)}").join(" ")
  for line in lines_with("{opened}”{joined(after)}", when, note) {
    :entry(_, name) = read(line) else continue
    expect name == whole
      or (name.contains(whole) and name.contains("”") and not name.ends_with("”"))
  }
}

test "other quotation marks are part of the name" (when: When, note: Note) {
  name = each("“Big” Tom", "Tom “Big”", "“Big” Tom “Jr”", "Tom “Big", "‘Tom’", "«Tom»", "„Tom“")
  for line in lines_with(name, when, note) { expect read(line) == march_by(name) }
}

table Bullet | typed: Str {
  hyphen     | "-"
  en         | "–"
  em         | "—"
  star       | "*"
  plus       | "+"
  dot        | "•"
}

test "a line that begins with a bullet is refused, however it's indented and whatever follows" (
  indent: List<Blank>,
  bullet: Bullet,
  gap: Blank,
  rows: Rows,
  text: Text,
) {
  for rest in written.lines(rows) + ["Ben 2024-03-05", "2024-03-05", "{text} 2024-03-05"] {
    expect read("{typed_blanks(indent)}{bullet.typed}{gap.typed}{rest}") is :refused(_)
  }
}

test "a bullet's mark may begin a name if no space follows it, or if it's quoted" (bullet: Bullet) {
  expect read("{bullet.typed}44 7700 900123, 2024-03-05")
    == march_by("{bullet.typed}44 7700 900123")
  expect read("\"{bullet.typed} Ben\" 2024-03-05") == march_by("{bullet.typed} Ben")
}
