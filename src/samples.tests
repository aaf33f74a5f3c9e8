// Records and shows for the other modules' tests.
import random
import time
import ./entries { Entry }
import ./furnace { HalfLife }
import ./record { Record }
import ./show { Show }

pub fn record_of(lines: Str) -> Record { record.parse(lines) else panic("the sample has entries") }

const cousins_file: [u8] = embed "../examples/cousins.txt"

pub fn cousins() -> Str { cousins_file.utf8() else panic("the example is text") }

// Only the bill's lettering depends on which letters a name fits. This is for tests that don't look
// at that, so no name fits any.
pub fn show_of(take crew: Record, half_life: HalfLife? = none) -> Show {
  Show(crew, half_life, _ => [])
}

// With so few people and hours, generated records often have ties and shared moments.
pub type Cousin = ada | ben | cy | dee
pub type Hour = Int where 0 <= it <= 400
pub data Turn { who: Cousin, hour: Hour }
pub type Turns = List<Turn> where it.size > 0

pub fn entry(name: Str, since_1970: Duration) -> Entry {
  at = Moment.epoch() + since_1970
  Entry { at, date: time.date(at), name }
}

pub fn entries_from(turns: Turns) -> List<Entry> {
  turns.map(turn => entry(turn.who.name, 1h * turn.hour))
}

pub fn record_with(found: [Entry]) -> Record { Record.of(found) else panic("there's an entry") }

pub fn record_from(turns: Turns) -> Record { record_with(entries_from(turns)) }

// Generated lists are short, so this makes the larger crews. Each name has up to three entries.
pub fn scattered(names: [Text], seed: Int) -> List<Entry> {
  var rng = random.new(seed), found = List<Entry>()
  for name in names {
    for _ in 0..1 + rng.below(3) { found.push(entry(name, 1h * rng.below(12 * names.size))) }
  }

  found
}
