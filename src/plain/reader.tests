import server/scenarios { run_command, write_file }
import ../main { result_for, with_tool }
import ./readings { march_by, name_on, read }

test "a date and a name, in either order, with or without a note" {
  line = each(
    "2024-03-01 Aunt May",
    "2024-03-01,Aunt May",
    "2024-03-01\tAunt May\tweeded",
    "2024-03-01 - Aunt May",
    "2024-03-01:  Aunt   May ",
    "2024-03-01 Aunt May: see you on 2024-04-01, \"early\"",
    `"2024-03-01","Aunt May","beans"`,
    "Aunt May 2024-03-01",
    "Aunt May: 2024-03-01",
    "Aunt May, 2024-03-01, beans",
    "Aunt May,,2024-03-01",
    `"Aunt May","2024-03-01"`,
  )
  expect read(line) == march_by("Aunt May", day: 1)
}

test "whatever surrounds a date, a name that's accepted is safe to print" (
  before: Text,
  clock: Bool,
  after: Text,
) {
  entry = parse("{before} 2024-03-01{if clock { " 10:00" } else { "" }}{after}") catch _ { return }
  expect not entry.name.is_empty() and not entry.name.chars.any(c => c.is_unsafe_to_print())
}

test "words that are neither the name nor a note aren't dropped" {
  line = each("Ben 2024-03-01 2pm", `2024-03-01 "Big" Tom`)
  expect read(line) == :refused(:stray_words)
}

table Word | typed: Str {
  name     | "Ada"
  quoted   | `"Big"`
  weekday  | "Fri"
  bullet   | "*"
}

test "on a line with no note, every word is in the name or the line is refused" (
  before: List<Word>,
  after: List<Word>,
) {
  when = each("2024-03-01", "2024-03-01 9:30", `"2024-03-01T09:30Z"`)
  (left, right) = (before.map(word => "{word.typed}"), after.map(word => "{word.typed}"))
  entry = parse((left + ["{when}"] + right).join(" ")) catch _ { return }
  expect entry.name == (left + right).join(" ")
    or (left + right == [`"Big"`] and entry.name == "Big")
}

test "an unclear line that's also a good line is read as README.md says" {
  expect read("2024-03-01 10:00-11:00 Ben") == march_by("Ben", day: 1, at: 21h)
  name = each("Ben:hi", "Fri Ben", "NPT Ben")
  expect name_on("2024-03-01 10:00 {name}") == name
  expect name_on("Fri,2024-03-01,Ada") == "Fri" and name_on("see you 2024-05-01") == "see you"
}

test "a spreadsheet's file is read, though not a time in its third column" with scenarios {
  with_tool(() => {
    typed = """
      \u{feff}date,name,note
      # spring

      "2024-03-02T01:00+03:00","A. M. Lee","beans"
      2024-03-04,Tom,18:30
      #1 Dad,2024-03-05
      2024-03-09 23:00:00 -0500 Tom
      2024-03-12 09:30 UTC,"EST"
      Tom,2024-03-15 7:05,back on 2024-09-01
      """
    meant = """
      2024-03-02 01:00+03:00 "A. M. Lee"
      2024-03-04 Tom
      2024-03-09 23:00-05:00 Tom
      2024-03-12 09:30 "EST"
      2024-03-15 07:05 Tom
      """
    write_file("plot.csv", "{typed}\n".replace("\n", "\r\n"))
    expect run_command("plot.csv") == result_for(meant)
  })
}
