import ./record
import ./samples
import ./written { Jotting, Row, Rows, Spelling }

fn after(arguments: [Text], names: [Text]) -> List<Text> {
  Renames.parse(arguments).apply(names.map(name => samples.entry(name, 0s))).map(it => it.name)
}

test "renames don't chain, so two people can swap" {
  expect after(["Tom=Ann", "Ann=Tom"], ["Tom", "Ann", "Ruth"]) == ["Ann", "Tom", "Ruth"]
  expect after(["Tom=Ann", "Ann=Ruth"], ["Tom", "Ann"]) == ["Ann", "Ruth"]
  expect after(["Tom=Ann", "Ann=Ruth"], ["Tom"]) fails Unmatched { name: "Ann" }
}

test "all that follows the first = is the new name" {
  name = each("a=b", `"Big" Tom`, "Okafor, Ife", "Ann - plot 4", "Ben: 10:00", "2024-03-01")
  expect after(["Tom={name}"], ["Tom"]) == [name]
  expect after([" tom = Zoe\u{308}  Lee "], ["Tom"]) == ["Zoë Lee"]
}

test "a rename needs an =, a name that can be printed, and a person of its own" {
  expect Renames.parse(["Tom"]) fails :no_equals
  bad = each("", " ", "\u{200b}", "A\u{1b}[2J", "\u{202e}Ann", "A\nB", "A\rB")
  expect Renames.parse(["Tom={bad}"]) fails :bad_name
  expect Renames.parse(["O'Neil=Ann", "o’neil ={each("Ann", "Ben")}"]) fails :renamed_twice
}

expect after(["=Ann"], ["Tom"]) fails Unmatched { name: "" }

test "a renamed record is the one in which the new name was written" (
  rows: Rows,
  from: Spelling,
  to: Spelling,
) {
  renames = Renames.parse(["{from.shown}={to.shown}"])
  typed = written.lines(rows).join("\n")
  if not written.jottings(rows).any(jotting => jotting.spelling.person == from.person) {
    expect record.parse(typed, renames) fails Unmatched { .. }
    return
  }

  rewritten = rows.map(row => match row {
    :entry(jotting) if jotting.spelling.person == from.person =>
      Row.entry(Jotting { ..jotting, spelling: to })
    else => row
  })

  expect record.parse(typed, renames) == record.parse(written.lines(rewritten).join("\n"))
}
