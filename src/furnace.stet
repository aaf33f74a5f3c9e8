// The furnace's heat. Every push adds 1, the heat halves with every half-life that passes, and the
// furnace is cold while its heat is below `cold_below`. Lengths of time are in seconds.
import ./record { Person, Record }

pub type HalfLife = Duration where it >= 1m, "must be at least a minute"

// So a lone push keeps the furnace warm for two half-lives.
const cold_below = 0.25

// One push, and the wait until the next. The last push of a record has no wait.
pub data Stroke {
  who: Person,
  heat: F64,  // just after the push, with the whole crew at work
  wait: F64,
  kept: F64,  // the share of the heat that's left after the wait
}

// `strokes` has one item for each of the record's pushes, in the same order.
pub type Furnace { pub readonly half_life: HalfLife, pub readonly strokes: List<Stroke> }

pub fn Furnace.new(record: Record, half_life: HalfLife) -> Furnace {
  var strokes = List<Stroke>(), heat = 0.0
  for at, push in record.pushes {
    next = record.pushes.get(at + 1) else push
    wait = (next.at - push.at).float_seconds()
    kept = (-wait / half_life.float_seconds()).exp2()
    heat += 1.0
    strokes.push(Stroke { who: push.who, heat, wait, kept })
    heat *= kept
  }

  Furnace { half_life, strokes }
}

// How long this much heat would keep the furnace warm, if nobody came.
pub fn Furnace.time_in_hand(self, heat: F64) -> F64 {
  if heat <= cold_below { 0.0 } else { @half_life.float_seconds() * (heat / cold_below).log2() }
}

// The time still in hand at the end of a stroke's wait, or none if the furnace has gone cold.
pub fn Furnace.spare_after(self, stroke: Stroke) -> F64? {
  left = stroke.heat * stroke.kept
  if left >= cold_below { @time_in_hand(left) } else { none }
}

// How much of a stroke's wait is cold, if the wait begins with this much heat.
fn Furnace.cold_during(self, stroke: Stroke, heat: F64) -> F64 {
  if heat * stroke.kept >= cold_below { 0.0 } else { max(stroke.wait - @time_in_hand(heat), 0.0) }
}

// How long the furnace stood cold, with the whole crew at work.
pub fn Furnace.cold_time(self) -> F64 {
  var total = 0.0
  for stroke in @strokes { total += @cold_during(stroke, stroke.heat) }
  total
}

// For each of the crew, how much longer the furnace would have stood cold without them.
pub fn Furnace.cold_averted(self, crew_size: Size) -> List<F64> {
  var turns = List.filled(crew_size, List<Size>())
  for at, stroke in @strokes { turns[stroke.who].push(at) }
  List.filled_by(crew_size, person => @extra_cold_without(person, turns[person]))
}

// Replays the fire without one person, whose strokes are at the positions in `turns`. Some time
// after a missed stroke, the heat is the very same number as it was with them. Nothing can differ
// from there until their next turn, so the replay skips to it. That keeps a large crew quick.
fn Furnace.extra_cold_without(self, absent: Person, turns: [Size]) -> F64 {
  var extra = 0.0, replayed = 0
  for turn in turns {
    if turn < replayed { continue }
    var heat = if turn == 0 { 0.0 } else { @strokes[turn - 1].heat * @strokes[turn - 1].kept }
    replayed = turn
    for stroke in @strokes[turn..] {
      replayed += 1
      if stroke.who != absent { heat += 1.0 }
      if heat == stroke.heat { break }
      extra += @cold_during(stroke, heat) - @cold_during(stroke, stroke.heat)
      heat *= stroke.kept
    }
  }

  extra
}
