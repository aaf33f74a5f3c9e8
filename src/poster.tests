import unicode
import ./samples { Turns, record_from, record_of }

fn plain(record: Record, design: Design = Design {}) -> Text {
  print.render(draw(record, design), :plain)
}

fn expect_whole_frame(poster: Str, width: Int) {
  for line in poster.lines() {
    expect unicode.display_width(line) == width
    expect not line.chars.any(c => c.is_unsafe_to_print())
  }
}

test "any record fills the frame exactly, in whatever order it comes" (turns: Turns, width: Width) {
  poster = plain(record_from(turns), Design { width })
  expect_whole_frame(poster, width)
  expect poster == plain(record_from(turns.reversed()), Design { width })
  expect poster.contains("IMAGINED FURNACE")
}

test "an awkward name doesn't break the frame" {
  name = each(
    "火".repeat(90),
    "W".repeat(200),
    "ሰላም",
    "Jo ".repeat(50),
    "👩‍👩‍👧 ❤️",
    "\u{301}x",
    "ᄀ".repeat(90),
    "?",
  )
  lines = each("2024-01-01 {name}\n2024-01-09 Ben", "2024-01-01 Ben\n2024-01-09 {name}")
  width = each(60, 61, 80)
  expect_whole_frame(plain(record_of(lines), Design { width }), width)
}

test "nor does any name that can be read" (name: Text) {
  record = (record.parse("2024-01-01 {name}\n2024-01-09 Ben") catch _ { return }) else return
  expect_whole_frame(plain(record, Design { width: 60 }), 60)
}
