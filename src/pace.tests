import ./entries { Entry }
import ./model
import ./samples { Turns, cousins, entries_from, entry, record_of, record_with, show_of }

fn fitted(lines: Str) -> Duration { fitted_furnace(record_of(lines)).half_life }

expect fitted("2024-03-01 Ada\n2024-03-08 Ben\n2024-03-15 Ada") == 24h * 3
expect fitted("2024-03-01 10:00 Ada\n2024-03-01 10:12 Ben") == 5m
expect fitted("2024-03-01 Ada\n2024-03-01 Ben") == 24h
expect fitted("0000-01-01 Ada\n9999-12-31 Ben") == 24h * 365 * 4096

test "the whole crew keeps a fitted furnace warm four fifths of the time" (turns: Turns) {
  found = entries_from(turns)
  shortened = record_with(model.shortened(found))
  furnace = Furnace(shortened, fitted_furnace(record_with(found)).half_life)
  expect furnace.cold_time() <= shortened.span().float_seconds() / 5.0 + 0.001
}

// Cold for exactly a fifth of the time is warm enough, and a second more isn't.
expect fitted("2024-03-01 Ada\n2024-03-06 Ben") == 24h * 2
expect fitted("2024-03-01 Ada\n2024-03-06 00:00:01 Ben") == 24h * 3

// The round half-lives, as NOTES.md lists them.
fn listed_rounds() -> List<Duration> {
  [1m, 2m, 3m, 5m, 10m, 15m, 20m, 30m, 45m, 1h, 2h, 3h, 4h, 6h, 8h, 12h, 18h].list()
    + [1, 2, 3, 4, 5, 6, 7, 10, 14, 21, 30, 45, 60, 90, 120, 180, 270].map(days => 24h * days)
    + List.filled_by(13, doublings => 24h * 365 * 2.pow(doublings))
}

test "every round half-life is chosen for some record" {
  for round in listed_rounds() {
    found = [entry("Ada", 0s), entry("Ben", round * 5 / 2)]
    expect fitted_furnace(record_with(found)).half_life == round
  }
}

table Pace | step: Duration {
  chat     | 7s
  messages | 11m
  visits   | 5h
  letters  | 24h * 9
}

test "no shorter round half-life would do, by a plain model" (turns: Turns, pace: Pace) {
  found =
    turns.map(turn => entry(turn.who.name, pace.step * turn.hour)) + [entry("eve", pace.step * 401)]
  chosen = fitted_furnace(record_with(found)).half_life
  shortened = model.shortened(found)
  fifth = record_with(shortened).span().float_seconds() / 5.0
  expect listed_rounds().has(chosen) and model.cold_time(shortened, chosen) <= fifth + 0.001
  for round in listed_rounds() {
    if round < chosen { expect model.cold_time(shortened, round) > fifth - 0.001 }
  }
}

// Adds to one of the longest silences. Returns none unless there are at least two silences.
fn lengthened(found: [Entry], extra: Duration) -> List<Entry>? {
  times = Set.of(found.map(it => it.at)).keys().sorted()
  if times.size < 3 { return none }
  longest = try List.filled_by(times.size - 1, at => times[at + 1] - times[at]).find_max_by(d => d)
  found.map(
    it => entry(it.name, it.at - Moment.epoch() + if it.at > times[longest] { extra } else { 0s })
  )
}

const extras = [1us, 1h, 24h * 365, 24h * 365 * 7000]

test "making the longest silence longer still never changes the half-life" (turns: Turns) {
  found = entries_from(turns)
  half_life = fitted_furnace(record_with(found)).half_life
  for extra in extras {
    longer = lengthened(found, extra) else return
    expect fitted_furnace(record_with(longer)).half_life == half_life
  }
}

test "the figures and the cold time are over the true dates, at the fitted half-life" (
  turns: Turns,
) {
  for extra in extras {
    found = lengthened(entries_from(turns), extra) else return
    shown = show_of(record_with(found))
    cold = model.cold_time(found, shown.furnace.half_life)
    expect (shown.furnace.cold_time() - cold).abs() < 0.001
    for act in shown.bill.acts {
      averted = model.cold_time(found, shown.furnace.half_life, shown.name(act.who)) - cold
      expect (60.0 * F64(act.minutes) - averted).abs() < 30.001
    }
  }
}

test "one mistyped year leaves the cousins' half-life and their headliner alone" {
  stray = each("", "1925-03-01 Mina", "2052-03-01 Mina")
  shown = show_of(record_of("{cousins()}{stray}"))
  expect shown.furnace.half_life == 24h * 14 and shown.name(shown.bill.acts[0].who) == "Ruth"
}

test "a pause of a year doesn't slow the fade" {
  spring = "2022-03-01 Tom\n2022-03-02 Tom\n2022-03-03 Ann\n2022-03-10 Ruth\n2022-03-18 Tom\n"
  later = "2022-03-19 Ann\n2023-04-01 Tom\n2023-04-02 Ann\n2023-04-09 Ruth\n2023-04-15 Tom\n"
  expect fitted(spring + later) == 24h * 3
}

test "two longest silences that are equal aren't shortened" {
  before = "2024-01-01 Tom\n2024-01-02 Ann\n2024-01-03 Tom\n"
  expect fitted("{before}2024-03-03 Ruth\n2024-05-02 Tom\n2024-05-03 Ann") == 24h * 21
}
