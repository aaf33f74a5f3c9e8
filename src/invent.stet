// Makes up a record of letters among friends, for when there's no data. Its lively spells are
// parted by long silences, so that there's a fire to keep. The billing is then worked out as usual.
import random { Rng }
import time
import ./entries { Entry }
import ./record { Record }

// These are everyday names in Ethiopia and Eritrea now. None stands for anyone in history.
const names: List<Text> = [
  "Almaz", "Berhane", "Dawit", "Hagos", "Hiwot", "Lemlem", "Meron", "Saba", "Selam", "Senait",
  "Tesfay", "Tsehay", "Yonas",
]

// `daily` is the chance of writing on a day of a lively spell, in the spells from `joins` to
// `leaves`.
table Role   | daily: F64 | joins: Int | leaves: Int {
  chatterbox | 0.55       | 0          | 3
  regular    | 0.13       | 0          | 3
  occasional | 0.06       | 0          | 3
  founder    | 0.14       | 0          | 1
  newcomer   | 0.14       | 2          | 3
  quiet      | 0.0        | 0          | 3
}

const spells = 4

pub fn crew(seed: Int) -> Record {
  var rng = random.new(seed)
  cast = rng.sample(names, Role.all.size)
  var found = List<Entry>(), day = rng.below(365)
  for spell in 0..spells {
    for role in Role.all {
      if role is :quiet or not (role.joins <= spell <= role.leaves) { continue }

      // Everyone writes at least once in each of their spells.
      found.push(letter(cast[Int(role)], day + rng.below(20), edit rng))
    }

    for _ in 0..rng.between(30, 60) {
      for role in Role.all {
        is_present = role.joins <= spell <= role.leaves
        if is_present and rng.chance(role.daily) {
          found.push(letter(cast[Int(role)], day, edit rng))
        }
      }

      day += 1
    }

    if spell == spells - 1 { break }
    silence = rng.between(30, 60)
    found.push(letter(cast[Int(Role.quiet)], day + silence / 2 + rng.between(-8, 8), edit rng))
    day += silence
  }

  Record.of(found) else panic("somebody writes in every spell")
}

// `day` counts from the start of 2023.
fn letter(name: Str, day: Int, edit rng: Rng) -> Entry {
  start = time.Date.of(2023, 1, 1) else panic("that's a date")
  at = start.start_of_day() + 24h * day + 1m * rng.between(7 * 60, 22 * 60)
  Entry { at, date: time.date(at), name }
}
