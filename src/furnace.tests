import random
import ./entries { Entry }
import ./model
import ./samples { Turn, Turns, entry, record_from, record_of, record_with }

const hour = 3600.0
const day = 86_400.0

fn days_averted(lines: Str) -> List<Text> {
  record = record_of(lines)
  averted = Furnace(record, 24h).cold_averted(record.names.size)
  averted.map(seconds => (seconds / day).to_fixed(4))
}

test "a lone push lasts two half-lives, and each doubling adds one more" {
  (pushes, warm_days) = each((1, 2.0), (2, 3.0), (4, 4.0), (64, 8.0))
  record = record_of("2024-01-01 Ada\n".repeat(pushes) + "2024-01-31 Ben")
  expect Furnace(record, 24h).cold_time().is_near((30.0 - warm_days) * day, 0.001)
}

test "three entries in long silences outweigh a chatterbox" {
  chatter = "2024-01-01 Chatty\n".repeat(8) + "2024-12-31 Chatty\n".repeat(200)
  quiet = "2024-04-01 Quiet\n2024-07-01 Quiet\n2024-10-01 Quiet\n"
  expect days_averted(chatter + quiet) == ["5.0000", "6.0000"]
}

// The first person's absence doesn't shorten the record, and nor does the last's.
expect days_averted("2024-01-01 Ada\n2024-01-02 Ben\n2024-01-03 Cy")
  == ["1.0000", "0.0000", "0.0000"]

expect days_averted("2024-01-01 Ada") == ["0.0000"]
expect days_averted("0000-01-01 Ada\n9999-12-31 Ben") == ["2.0000", "0.0000"]

// The model adds up what's left of every push, and finds each cooling by bisection.
fn is_warm(turns: [Turn], half_life: F64, now: F64) -> Bool {
  var heat = 0.0
  for turn in turns {
    if F64(turn.hour) <= now { heat += 0.5.pow((now - F64(turn.hour)) / half_life) }
  }

  heat >= 0.25
}

fn model_cold_hours(turns: [Turn], half_life: F64, first: Int, last: Int) -> F64 {
  var cold = 0.0
  for start in first..last {
    var warm_until = F64(start), cold_from = F64(start + 1)
    if not is_warm(turns, half_life, warm_until) { cold_from = warm_until }
    while cold_from - warm_until > 1e-10 {
      middle = (warm_until + cold_from) / 2.0
      if is_warm(turns, half_life, middle) { warm_until = middle } else { cold_from = middle }
    }

    cold += F64(start + 1) - cold_from
  }

  cold
}

type Hours = Int where 1 <= it <= 40

test "each figure matches a plain model, and none is below nothing" (turns: Turns, hours: Hours) {
  record = record_from(turns)
  furnace = Furnace(record, 1h * hours)
  times = turns.map(turn => turn.hour).sorted()
  (first, last) = (times[0], times[times.size - 1])
  cold = model_cold_hours(turns, F64(hours), first, last)
  expect (furnace.cold_time() - cold * hour).abs() < 0.001

  for person, averted in furnace.cold_averted(record.names.size) {
    others = turns.filter(turn => turn.who.name != record.names[person])
    cold_without = model_cold_hours(others, F64(hours), first, last)
    expect (averted - (cold_without - cold) * hour).abs() < 0.001
    expect averted >= 0.0
  }
}

// The replay only skips ahead once a missed push has faded to nothing, which takes a long record.
// This one has bursts, lulls and long silences, and isn't on the hour.
test "so does each figure of a long record, to the millisecond" (seed: Int, hours: Hours) {
  var rng = random.new(seed), elapsed = 0s
  found = List.filled_by(80, _ => {
    longest_wait = match rng.below(10) {
      0 => 80.0
      1..=3 => 0.01
      else => 3.0
    }

    elapsed += 1ms * ((rng.float() * longest_wait * F64(hours) * 3.6e6).to_int() else panic("NaN"))
    entry("P{rng.below(1 + rng.below(6))}", elapsed)
  })

  record = record_with(found)
  cold = model.cold_time(found, 1h * hours)
  for person, averted in Furnace(record, 1h * hours).cold_averted(record.names.size) {
    cold_without = model.cold_time(found, 1h * hours, absent: record.names[person])
    expect (averted - (cold_without - cold)).abs() < 0.001 and averted >= 0.0
  }
}

// A crowd has shared moments, and long stretches in which one person's absence can't matter.
test "so does each figure of a crowd, and two who always push together tie exactly" (
  seed: Int,
  hours: Hours,
) {
  var rng = random.new(seed), elapsed = 0s, found = List<Entry>()
  for _ in 0..40 {
    elapsed += 1m * hours * rng.below(if rng.below(8) == 0 { 600 } else { 130 })
    for _ in 0..1 + rng.below(3) {
      who = rng.below(1 + rng.below(12))
      names: List<Text> = if who == 1 { ["Ada", "Zoe"] } else { ["P{who}"] }
      for name in names { found.push(entry(name, elapsed)) }
    }
  }

  record = record_with(found)
  figures = Furnace(record, 1h * hours).cold_averted(record.names.size)
  expect record.names[0] != "Ada" or figures[0] == figures[figures.size - 1]
  cold = model.cold_time(found, 1h * hours)
  for person, averted in figures {
    cold_without = model.cold_time(found, 1h * hours, absent: record.names[person])
    expect (averted - (cold_without - cold)).abs() < 0.001 and averted >= 0.0
  }
}
