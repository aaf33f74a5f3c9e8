// Records for the other modules' tests.
import time
import ./entries { Entry }
import ./record { Record }

pub fn record_of(lines: Str) -> Record { record.parse(lines) else panic("the sample has entries") }

// With so few people and hours, generated records often have ties and shared moments.
pub type Cousin = ada | ben | cy | dee
pub type Hour = Int where 0 <= it <= 400
pub data Turn { who: Cousin, hour: Hour }
pub type Turns = List<Turn> where it.size > 0

pub fn record_from(turns: Turns) -> Record {
  found = turns.map(turn => {
    at = Moment.epoch() + 1h * turn.hour
    Entry { at, date: time.date(at), name: turn.who.name }
  })

  Record.of(found) else panic("there's at least one turn")
}
