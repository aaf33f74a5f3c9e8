import ./samples { Turns, entries_from, entry, record_from, record_of, record_with }

fn drawn(show: Show, width: Int) -> List<Text> {
  print.render(draw(show, width), :plain).lines().map(line => "{line.trim_end()}")
}

// Ada's 32 pushes last seven days, and what's left of them stretches Ben's by a little.
test "the heat climbs and cools above each person's strokes" {
  lines = "2024-01-01 Ada\n".repeat(32) + "2024-01-13 Ben\n" + "2024-01-21 Ben\n".repeat(4)
  chart = drawn(Show(record_of(lines), 24h, _ => []), 32)
  expect chart[..16].join("\n") == """
       hottest █
               ██
               ███                ▁
               ████               █
               █████       ▁      █
               ██████      █▁     █
        embers ███████     ██▁    █
               ▀▀▀▀▀▀▀=====▀▀-====-
               1 Jan 7 Jan 13 Jan
               │
               ║
               ║
               ║
               ║
           Ada ║
           Ben             │      ║
    """
  expect chart.has("each stroke │ is up to 3 pushes of air")
}

test "every push is one stroke in its person's color, unless the key says more" (turns: Turns) {
  show = Show(record_from(turns), none, _ => [])
  spans = draw(show, 72).flat_map(line => line)
  is_one_each = spans.any(part => part.text.contains("is one push"))
  for name in show.record.names {
    label = spans.first_where(part => part.text.trim() == name) else panic("no lane")
    strokes = spans
      .filter(part => part.ink == label.ink)
      .sum(part => part.text.count("│") + 2 * part.text.count("║"))
    pushes = turns.count(turn => turn.who.name == name)
    expect if is_one_each { strokes == pushes } else { 1 <= strokes <= pushes and turns.size > 12 }
  }
}

test "a stroke stands in its own lane, under the time of its push" (turns: Turns) {
  // With these two, the record is 60 columns of 7 hours.
  found = [entry("zed", 0h), entry("zed", 420h)] + entries_from(turns)
  chart = drawn(Show(record_with(found), none, _ => []), 72)
  for turn in turns {
    label = "{turn.who.name.pad_start(10)} "
    lane = chart.first_where(row => row.starts_with(label)) else panic("no lane")
    for column, mark in lane[label.size..].pad_end(60).char_list() {
      expect (mark != ' ') == turns.any(other => other.who == turn.who and other.hour / 7 == column)
    }
  }
}

test "lanes whose labels would be the same have whole names above them instead" {
  lines = "2024-03-01 Alexandra Whitfield\n2024-03-04 Alexandra Whitmore\n"
    + "2024-03-08 Alexandra Whitfield\n2024-03-10 Christopher Lee\n2024-03-14 Tom\n"
  expect drawn(Show(record_of(lines), none, _ => []), 52)[9..15].join("\n") == """
    Alexandra Whitfield
               │                    │
    Alexandra Whitmore
                        │
    Christoph…                            │
           Tom                                        │
    """
}
