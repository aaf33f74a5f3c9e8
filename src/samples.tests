// Records for the other modules' tests.
import random
import time
import ./entries { Entry }
import ./record { Record }

pub fn record_of(lines: Str) -> Record { record.parse(lines) else panic("the sample has entries") }

// With so few people and hours, generated records often have ties and shared moments.
pub type Cousin = ada | ben | cy | dee
pub type Hour = Int where 0 <= it <= 400
pub data Turn { who: Cousin, hour: Hour }
pub type Turns = List<Turn> where it.size > 0

pub fn entry(name: Str, since_1970: Duration) -> Entry {
  at = Moment.epoch() + since_1970
  Entry { at, date: time.date(at), name }
}

pub fn entries_from(turns: Turns) -> List<Entry> {
  turns.map(turn => entry(turn.who.name, 1h * turn.hour))
}

pub fn record_with(found: [Entry]) -> Record { Record.of(found) else panic("there's an entry") }

pub fn record_from(turns: Turns) -> Record { record_with(entries_from(turns)) }

// Generated lists are short, so this makes the larger crews. Each name has up to three entries.
pub fn scattered(names: [Text], seed: Int) -> List<Entry> {
  var rng = random.new(seed), found = List<Entry>()
  for name in names {
    for _ in 0..1 + rng.below(3) { found.push(entry(name, 1h * rng.below(12 * names.size))) }
  }

  found
}
