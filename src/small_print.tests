import ./samples { Turns, record_from, record_of }

fn words_of(show: Show) -> Text {
  print.render(draw(show, 72), :plain).words().list().join(" ")
}

test "the small print announces the solo, the rescue and each last appearance" {
  lines = "2024-01-01 Ada\n2024-01-02 Ada\n2024-01-04 Ben\n2024-01-04 12:00 Cy"
  words = words_of(Show(record_of(lines), 24h, _ => []))
  expect words.contains("LONGEST SOLO Ada, alone for 1 day: 2 pushes, 1 Jan 2024 to 2 Jan 2024.")
  expect words.contains("NARROWEST RESCUE Ben, on 4 Jan 2024, with 14 hours 2 minutes to spare.")
  expect words.contains("LAST APPEARANCES 4 Jan 2024 Cy 4 Jan 2024 Ben 2 Jan 2024 Ada")
  expect words.contains("halves in 1 day.") and words.contains("stood cold for 0 minutes.")
}

test "no feat is made up" {
  words = words_of(Show(record_of("2024-01-01 Ada"), none, _ => []))
  expect words.contains("LONGEST SOLO None.") and words.contains("NARROWEST RESCUE None.")
}

test "everyone's last appearance is their latest entry" (turns: Turns) {
  words = words_of(Show(record_from(turns), none, _ => []))
  for turn in turns {
    if turns.any(other => other.who == turn.who and other.hour > turn.hour) { continue }
    expect words.contains(" {turn.hour / 24 + 1} Jan 1970 {turn.who.name} ")
  }
}
