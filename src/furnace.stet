// The furnace's heat. Every push adds 1, the heat halves with every half-life that passes, and the
// furnace is cold while its heat is below `cold_below`. Lengths of time are in seconds.
import ./record { Person, Record }

pub type HalfLife = Duration where it >= 1m, "must be at least a minute"

// So a lone push keeps the furnace warm for two half-lives.
const cold_below = 0.25

// One push, and the wait until the next. The last push of a record has no wait.
pub data Stroke {
  at: Moment,
  who: Person,
  heat: F64,  // just after the push, with the whole crew at work
  wait: F64,
  kept: F64,  // the share of the heat that's left after the wait
}

// `strokes` has one item for each of the record's pushes, in the same order.
pub type Furnace { pub readonly half_life: HalfLife, pub readonly strokes: List<Stroke> }

pub fn Furnace.new(record: Record, half_life: HalfLife) -> Furnace {
  var strokes = List<Stroke>(), heat = 0.0
  for at, push in record.pushes {
    next = record.pushes.get(at + 1) else push
    wait = (next.at - push.at).float_seconds()
    kept = kept_after(wait, half_life)
    heat += 1.0
    strokes.push(Stroke { at: push.at, who: push.who, heat, wait, kept })
    heat *= kept
  }

  Furnace { half_life, strokes }
}

fn kept_after(wait: F64, half_life: HalfLife) -> F64 { (-wait / half_life.float_seconds()).exp2() }

// How long this much heat would keep the furnace warm, if nobody came.
pub fn Furnace.time_in_hand(self, heat: F64) -> F64 {
  if heat <= cold_below { 0.0 } else { @half_life.float_seconds() * (heat / cold_below).log2() }
}

// The time still in hand at the end of a stroke's wait, or none if the furnace has gone cold.
pub fn Furnace.spare_after(self, stroke: Stroke) -> F64? {
  left = stroke.heat * stroke.kept
  if left >= cold_below { @time_in_hand(left) } else { none }
}

// How much of a stroke's wait is cold, if the wait begins with this much heat.
fn Furnace.cold_during(self, stroke: Stroke, heat: F64) -> F64 {
  if heat * stroke.kept >= cold_below { 0.0 } else { max(stroke.wait - @time_in_hand(heat), 0.0) }
}

// How long the furnace stood cold, with the whole crew at work.
pub fn Furnace.cold_time(self) -> F64 {
  var total = 0.0
  for stroke in @strokes { total += @cold_during(stroke, stroke.heat) }
  total
}

// All the pushes of one moment.
data Round {
  found: F64,  // the heat just before them, with the whole crew at work
  pushes: Int,
  last: Stroke,
  next_lull: Size = 0,  // the first later round whose wait outlasts a lone push, or else the end
}

// For each of the crew, how much longer the furnace would have stood cold without them.
pub fn Furnace.cold_averted(self, crew_size: Size) -> List<F64> {
  var rounds = List<Round>(), turns = List.filled(crew_size, List<Size>()), found = 0.0
  for together in @strokes.chunks_by(stroke => stroke.at) {
    for stroke in together { turns[stroke.who].push(rounds.size) }
    last = together[together.size - 1]
    rounds.push(Round { found, pushes: together.size, last })
    found = (found + F64(together.size)) * last.kept
  }

  var next_lull = rounds.size
  for at in reverse 0..rounds.size {
    rounds[at].next_lull = next_lull
    if rounds[at].last.kept < cold_below { next_lull = at }
  }

  turns.map(own => @extra_cold_without(rounds, own))
}

// Replays the fire without one person. `turns` has the round of each of their pushes, in order.
//
// Their absence can only matter after a round of their own, or in a lull, since any other wait is
// covered by somebody else's push. So the replay jumps from one of those to the next. It stops at a
// lull only while some heat is still missing, and a few dozen lulls usually fade that to nothing,
// which keeps most large crews quick. But in an evenly spaced record with one repeated line,
// rounding can keep the two heats apart for good. Then each person's replay stops at every later
// lull, and a very large record takes minutes.
fn Furnace.extra_cold_without(self, rounds: [Round], turns: [Size]) -> F64 {
  var at = turns.first() else return 0.0
  var extra = 0.0, found = rounds[at].found, done = 0
  loop {
    round = rounds[at]
    own = turns[done..].find_where(turn => turn != at) else turns.size - done
    done += own
    (heat, usual) = (found + F64(round.pushes - own), round.found + F64(round.pushes))
    extra += @cold_during(round.last, heat) - @cold_during(round.last, usual)

    next_turn = turns.get(done) else rounds.size
    next = if heat == usual { next_turn } else { min(next_turn, round.next_lull) }
    if next == rounds.size { return extra }

    // A subtraction could lose the little that others have left beside a long solo.
    found = if next == at + 1 {
      heat * round.last.kept
    } else {
      wait = (rounds[next].last.at - round.last.at).float_seconds()
      rounds[next].found - (usual - heat) * kept_after(wait, @half_life)
    }

    at = next
  }
}
