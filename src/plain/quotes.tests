import unicode
import server/scenarios { run_command }
import ../main { expect_refusal, result_for, with_tool }
import ../written { Note }
import ./readings { Scrap, When, joined, march_by, name_on, read }

expect name_on(`2024-03-01,"May, ""Aunt"": yes",x`) == `May, "Aunt": yes`
expect name_on("2024-03-01 “Lee, Tom “Big” 6””” - dug") == "Lee, Tom “Big” 6”"
expect name_on("“Ada”2024-03-01") == "Ada"
expect name_on(each(`Ben "2024-03-01"`, `"Ben" "2024-03-01"`, `"Ben" - 2024-03-01`)) == "Ben"

expect read(`2024-03-01 “Ada"`) == :refused(:unclosed_quote)
expect read(`2024-03-01,"Ada`) == :refused(:unclosed_quote)
expect read("2024-03-01 {each("“Okafor, Ife” Jr", "“Ada” -,beans")}") == :refused(:stray_words)

// Even in quotation marks, a name can't have a lone mark, an escape, or a date before the line's
// own.
type Quotable = Scrap where it is not :quote | :escape | :date

// Lines that have the name in each place where one may stand.
fn lines_with(name: Str, when: When, note: Note) -> List<Text> {
  [" ", ",", "\t", ": ", " - ", "\u{a0}"].flat_map(gap => [
    "{when.typed}{gap}{name}{note.typed}",
    "{name}{gap}{when.typed}{note.typed}",
  ]) + ["{when.typed} {name} - said “hi”", "{when.typed} {name} –"]
}

test "in either kind of quotation marks, all that's inside is the name" (
  scraps: List<Quotable>,
  when: When,
  note: Note,
) {
  inside = "Okafor{joined(scraps)}"
  for quoted in ["\"{inside}\"", "“{inside}”"] {
    for line in lines_with(quoted, when, note) {
      expect read(line) == march_by(unicode.words(inside).join(" "))
    }
  }
}

test "names in curly quotation marks aren't cut at a comma" with scenarios {
  with_tool(() => {
    typed = """
      2024-03-01 “Okafor, Ife”
      2024-03-05 “Okafor, Ben” - weeded
      2024-03-06 “Big” Tom
      “Okafor, Ife”, 2024-03-12
      2024-03-15,"Okafor, Ben"
      2024-03-17 “Ann - plot 4”: sowed
      """
    meant = """
      2024-03-01 "Okafor, Ife"
      2024-03-05 "Okafor, Ben"
      2024-03-06 "“Big” Tom"
      2024-03-12 "Okafor, Ife"
      2024-03-15 "Okafor, Ben"
      2024-03-17 "Ann - plot 4"
      """
    expect run_command("", input: typed) == result_for(meant)
    expect_refusal(run_command("", input: "{typed}\n2024-03-19 “Okafor, Cy"), 1, "line 7")
  })
}

test "a name that's accepted never ends before the curly mark that it opens with is closed" (
  inside: List<Quotable>,
  after: List<Quotable>,
  when: When,
  note: Note,
) {
  opened = "“Okafor{joined(inside)}"
  for line in lines_with(opened, when, note) { expect read(line) is :refused(_) }
  whole = unicode.words("Okafor{joined(inside)}").join(" ")
  for line in lines_with("{opened}”{joined(after)}", when, note) {
    :entry(_, name) = read(line) else continue
    expect name == whole
      or (name.contains(whole) and name.contains("”") and not name.ends_with("”"))
  }
}

test "a name isn't cut at a comma among its opening words in curly marks" with scenarios {
  with_tool(() => {
    typed = "2024-03-01 “Big” Tom\n2024-03-05 “Okafor, Ife” Jr\n"
    expect_refusal(run_command("", input: typed), 1, "line 2: expected only a date and a name")
  })
}

test "other quotation marks are part of the name" (when: When, note: Note) {
  name = each("“Big” Tom", "Tom “Big”", "“Big” Tom “Jr”", "Tom “Big", "‘Tom’", "«Tom»", "„Tom“")
  for line in lines_with(name, when, note) { expect read(line) == march_by(name) }
}

test "after a thin space marks quote nothing, but a name still isn't cut among curly ones" {
  name = each(`"Ada"`, "“Big” Tom")
  expect name_on("2024-03-05 \u{2009}{name}") == name
  cut_short = each("“Ada”", "“Okafor, Ife”", "“Okafor")
  expect read("2024-03-05 \u{2009}{cut_short}") == :refused(:stray_words)
}
