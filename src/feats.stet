// The feats that the small print announces. Of equal feats, the earliest is chosen.
import ./furnace { Furnace }
import ./record { Person, Push, Record }

// Pushes by one person at two or more moments, while nobody else pushed and the fire stayed warm.
pub data Solo { first: Push, last: Push, pushes: Int }

pub fn Solo.length(self) -> Duration { @last.at - @first.at }

// The moment at which the fire came closest to going cold, and didn't. `spare` is in seconds.
pub data Rescue { push: Push, people: List<Person>, spare: F64 }

// All the pushes of one moment. `spare` is the warmth that they found in hand, if there was any.
data Beat { pushes: [Push], spare: F64? }

fn beats(record: Record, furnace: Furnace) -> List<Beat> {
  var found = List<Beat>(), done = 0
  for pushes in record.pushes.chunks_by(push => push.at) {
    spare = if done == 0 { none } else { furnace.spare_after(furnace.strokes[done - 1]) }
    found.push(Beat { pushes, spare })
    done += pushes.size
  }

  found
}

pub fn longest_solo(record: Record, furnace: Furnace) -> Solo? {
  var longest: Solo? = none, current: Solo? = none
  for beat in beats(record, furnace) {
    push = beat.pushes[0]
    if beat.pushes.any(other => other.who != push.who) {
      current = none
    } else if current is some(solo) and solo.first.who == push.who and beat.spare is not none {
      longer = Solo { first: solo.first, last: push, pushes: solo.pushes + beat.pushes.size }
      if longer.length() > (longest?.length() else 0s) { longest = longer }
      current = longer
    } else {
      current = Solo { first: push, last: push, pushes: beat.pushes.size }
    }
  }

  longest
}

pub fn narrowest_rescue(record: Record, furnace: Furnace) -> Rescue? {
  var narrowest: Rescue? = none
  for beat in beats(record, furnace) {
    spare = beat.spare else continue
    if narrowest is some(best) and best.spare <= spare { continue }
    people = Set.of(beat.pushes.map(push => push.who)).keys()
    narrowest = Rescue { push: beat.pushes[0], people, spare }
  }

  narrowest
}
