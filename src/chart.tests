import ./samples { Turns, entries_from, entry, record_from, record_of, record_with, show_of }

fn drawn(show: Show, width: Int) -> List<Text> {
  print.render(draw(show, width), :plain).lines().map(line => "{line.trim_end()}")
}

// Ada's 32 pushes last seven days, and what's left of them stretches Ben's by a little.
test "the heat climbs and cools above each person's strokes" {
  lines = "2024-01-01 Ada\n".repeat(32) + "2024-01-13 Ben\n" + "2024-01-21 Ben\n".repeat(4)
  chart = drawn(show_of(record_of(lines), 24h), 32)
  expect chart[..16].join("\n") == """
       hottest █
               ██
               ███                ▁
               ████               █
               █████       ▁      █
               ██████      █▁     █
        embers ███████     ██▁    █
               ▀▀▀▀▀▀▀=====▀▀-====-
               1 Jan 7 Jan 13 Jan
               │
               ║
               ║
               ║
               ║
           Ada ║
           Ben             │      ║
    """
  expect chart.has("each stroke │ is up to 3 pushes of air")
}

test "every push is one stroke in its person's color, unless the key says more" (turns: Turns) {
  show = show_of(record_from(turns))
  spans = draw(show, 72).flat_map(line => line)
  is_one_each = spans.any(part => part.text.contains("is one push"))
  for name in show.record.names {
    label = spans.first_where(part => part.text.trim() == name) else panic("no lane")
    strokes = spans
      .filter(part => part.ink == label.ink)
      .sum(part => part.text.count("│") + 2 * part.text.count("║"))
    pushes = turns.count(turn => turn.who.name == name)
    expect if is_one_each { strokes == pushes } else { 1 <= strokes <= pushes and turns.size > 12 }
  }
}

test "a stroke stands in its own lane, under the time of its push" (turns: Turns) {
  // With these two, the record is 60 columns of 7 hours.
  found = [entry("zed", 0h), entry("zed", 420h)] + entries_from(turns)
  chart = drawn(show_of(record_with(found)), 72)
  for turn in turns {
    label = "{turn.who.name.pad_start(10)} "
    lane = chart.first_where(row => row.starts_with(label)) else panic("no lane")
    for column, mark in lane[label.size..].pad_end(60).char_list() {
      expect (mark != ' ') == turns.any(other => other.who == turn.who and other.hour / 7 == column)
    }
  }
}

test "lanes whose labels would be the same have whole names above them instead" {
  lines = "2024-03-01 Alexandra Whitfield\n2024-03-04 Alexandra Whitmore\n"
    + "2024-03-08 Alexandra Whitfield\n2024-03-10 Christopher Lee\n2024-03-14 Tom\n"
  expect drawn(show_of(record_of(lines)), 52)[9..15].join("\n") == """
    Alexandra Whitfield
               │                    │
    Alexandra Whitmore
                        │
    Christoph…                            │
           Tom                                        │
    """
}

// `reads` is what a person sees in the name's label.
table Member | typed: Str                | reads: Str {
  whitfield  | "Alexandra Whitfield"     | "Alexandra…"
  whitmore   | "Alexandra Whitmore"      | "Alexandra…"
  unseen     | "Alex\u{200b}andra Young" | "Alexandra…"
  dotted     | "Alexandra…"              | "Alexandra…"
  endless    | "Alexandra Wolfeschlegelsteinhausenbergerdorff of the Far Allotment" | "Alexandra…"
  short      | "Alexandra"               | "Alexandra"
  shouted    | "ALEXANDRA ZANE"          | "ALEXANDRA…"
  straight   | "O'Neil-Smith"            | "O'Neil-Sm…"
  curly      | "O’Neil-Smythe"           | "O'Neil-Sm…"
  no_break   | "O'Neil\u{2011}Smart"     | "O'Neil-Sm…"
  wide       | "火火火火火山"            | "火火火火…"
  wider      | "火火火火水火火火火火火火火火火火火火火火火火火火火火火火火火火" | "火火火火…"
  tom        | "Tom"                     | "Tom"
}

type ChartWidth = Int where 52 <= it <= 72

fn text_of(line: Line) -> Text { line.map(part => part.text).join("") }

test "every lane has a label that no other has, or else its person's whole name above it" (
  members: List<Member>,
  width: ChartWidth,
) {
  crew = Set.of(members + [Member.tom]).keys()

  // Each pushes three times at once, so each lane is two rows high.
  found = List.filled_by(3 * crew.size, at => entry(crew[at / 3].typed, 5h * (at / 3)))
  show = show_of(record_with(found))
  lines = draw(show, width)
  var at = 9
  for position, act in show.bill.acts {
    (name, start) = (show.name(act.who), at)
    member = crew.first_where(it => it.typed == name) else panic("they're in the crew")
    is_shared = crew.count(other => other.reads == member.reads) > 1
    while not text_of(lines[at]).contains("│") { at += 1 }
    above = lines[start..at].map(line => "{text_of(line).trim_end()}")
    expect above.join("").replace(" ", "") == if is_shared { name.replace(" ", "") } else { "" }
    expect above.all(row => row != "" and not row.starts_with(" "))
    expect (above.size > 1) == (is_shared and unicode.display_width(name) > width)

    label = text_of(lines[at + 1]).cut_text("║").0.trim().replace("’", "'").replace("\u{200b}", "")
    expect label.replace("\u{2011}", "-") == if is_shared { "" } else { member.reads }
    at += 2
    for line in lines[start..at] {
      expect print.width_of(line) == width
      expect line.all(part => part.text.is_blank() or part.ink == print.crew_ink(position))
    }
  }

  expect lines[at].is_empty()
}
