import ./samples { record_of }

// Each word is a day of January and an initial, as in "3:A". A lone push lasts two days.
fn january(words: Str) -> Record {
  record_of(
    words.words()
      .map(word => {
        (day, some(name)) = word.cut(':') else panic("expected a day and an initial")
        "2024-01-{day.pad_start(2, '0')} {name}"
      })
      .join("\n")
  )
}

fn solo(words: Str) -> Text {
  record = january(words)
  found = longest_solo(record, Furnace(record, 24h)) else return "none"
  "{record.names[found.first.who]} {found.first.date.day}-{found.last.date.day} x{found.pushes}"
}

fn rescue(words: Str) -> Text {
  record = january(words)
  found = narrowest_rescue(record, Furnace(record, 24h)) else return "none"
  names = found.people.map(who => record.names[who]).join("")
  "{names} on {found.push.date.day} by {(found.spare / 3600.0).to_fixed(1)}h"
}

test "a solo is measured in time, and the earliest wins a tie" {
  expect solo("1:A 1:A 1:A 1:A 2:A 3:B 4:B 5:B") == "B 3-5 x3"
  expect solo("1:A 2:A 2:A 3:B 4:B") == "A 1-2 x3"
}

test "company or a cold furnace ends a solo" {
  expect solo("1:A 2:A 3:A 3:{each("0", "B")} 4:A") == "A 1-2 x2"
  expect solo("1:A 20:A 21:A") == "A 20-21 x2"
  expect solo(each("1:A", "1:A 1:A", "1:A 2:B 3:A", "1:A 20:A")) == "none"
}

test "the narrowest rescue finds the least heat that's still warm" {
  // By the 4th the heat is 1.5 / 4, which is log2(1.5) days from cold.
  expect rescue("1:A 2:B 4:C 5:A 25:B") == "C on 4 by 14.0h"
  expect rescue("1:A 2:C 2:B 2:C") == "BC on 2 by 24.0h"
  expect rescue("1:A 3:B") == "B on 3 by 0.0h"
}

// The silence is so long that nothing is left of the first two pushes.
test "of two equal rescues, the earlier is named" {
  record = record_of("2024-01-01 A\n2024-01-02 B\n2030-01-01 A\n2030-01-02 C")
  expect narrowest_rescue(record, Furnace(record, 24h))?.push == record.pushes[1]
}

test "relighting a cold furnace is no rescue, even for whoever pushes second" {
  expect rescue(each("1:A", "1:A 1:B", "1:A 9:B 9:C")) == "none"
}
