import time
import ./entries { Entry }
import ./furnace
import ./model
import ./samples { Turns, entries_from, entry, record_from, record_of, record_with, show_of }

fn words_of(show: Show) -> Text {
  print.render(draw(show, 72), :plain).words().list().join(" ")
}

test "the small print announces the solo, the rescue and each last appearance" {
  lines = "2024-01-01 Ada\n2024-01-02 Ada\n2024-01-04 Ben\n2024-01-04 12:00 Cy"
  words = words_of(show_of(record_of(lines), 24h))
  expect words.contains("LONGEST SOLO Ada, alone for 1 day: 2 pushes, 1 Jan 2024 to 2 Jan 2024.")
  expect words.contains("NARROWEST RESCUE Ben, on 4 Jan 2024, with 14 hours 2 minutes to spare.")
  expect words.contains("LAST APPEARANCES 4 Jan 2024 Cy 4 Jan 2024 Ben 2 Jan 2024 Ada")
  expect words.contains("halves in 1 day.") and words.contains("stood cold for 0 minutes.")
}

test "no feat is made up" {
  words = words_of(show_of(record_of("2024-01-01 Ada")))
  expect words.contains("LONGEST SOLO None.") and words.contains("NARROWEST RESCUE None.")
}

test "everyone's last appearance is their latest entry" (turns: Turns) {
  words = words_of(show_of(record_from(turns)))
  for turn in turns {
    if turns.any(other => other.who == turn.who and other.hour > turn.hour) { continue }
    expect words.contains(" {turn.hour / 24 + 1} Jan 1970 {turn.who.name} ")
  }
}

fn expect_true_feats(found: [Entry], half_life: furnace.HalfLife) {
  words = words_of(show_of(record_with(found), half_life))
  expect words.contains("halves in {wording.seconds(half_life.float_seconds())}.")
  expect words.contains("stood cold for {wording.seconds(model.cold_time(found, half_life))}.")

  if model.longest_solo(found, half_life) is some(alone) {
    (first, last) = (alone[0], alone[alone.size - 1])
    length = wording.seconds((last.at - first.at).float_seconds())
    expect words.contains(
      "LONGEST SOLO {first.name}, alone for {length}: {alone.size} pushes, "
        + "{wording.dates(first.date, last.date)}."
    )
  } else {
    expect words.contains("LONGEST SOLO None.")
  }

  rescues = model.narrowest_rescues(found, half_life).map(narrowest => {
    spare = if narrowest.spare < 60.0 { "under a minute" } else { wording.seconds(narrowest.spare) }
    "{wording.list(narrowest.names)}, on {wording.date(time.date(narrowest.at))}, with {spare} to"
  })

  expect words.contains("NARROWEST RESCUE None.") == rescues.is_empty()
  expect rescues.is_empty() or rescues.any(text => words.contains("NARROWEST RESCUE {text}"))
}

type Hours = Int where 1 <= it <= 40

test "the feats and the cold time match a plain model" (turns: Turns, hours: Hours) {
  expect_true_feats(entries_from(turns), 1h * hours)
}

// A lone push lasts two days, so these have ties, company, cold spells and rescues with nothing to
// spare.
test "and so they do for every record of two people on six given days" {
  var found = [entry("ada", 0h)].list()
  for day in [1, 2, 4, 5, 8] {
    for name in each("", "ada", "ben", "ada ben", "ben ben").words() {
      found.push(entry(name, 24h * day))
    }
  }

  expect_true_feats(found, 24h)
}

expect words_of(show_of(record_of("2024-01-01 Ada"), 90s))
  .contains("halves in 1 minute 30 seconds.")

test "the half-life that's printed is the very one that was used" (count: u32) {
  half_life = 1m + each(1us, 1ms, 1s, 1m) * Int(count)
  words = words_of(show_of(record_of("2024-01-01 Ada"), half_life))
  said = (words.cut_text("halves in ").1 else panic("it's printed")).cut_text(". ").0
  read = said.replace(",", "").words().list().chunks(2).list().sum(part => {
    unit = match part[1].trim_suffix("s") {
      "day" => 24h
      "hour" => 1h
      "minute" => 1m
      "second" => 1s
      else => panic("that's no unit")
    }

    (whole, fraction) = part[0].cut('.')
    millionths = "{whole}{(fraction else "").pad_end(6, '0')}".to_int() else panic("a count")
    millionths * unit.seconds()
  })

  expect read == half_life.micros()
}
