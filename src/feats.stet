// The feats that the small print announces. Of equal feats, the earliest is chosen.
import ./furnace { Furnace }
import ./record { Person, Push, Record }

// Pushes by one person at two or more moments, while nobody else pushed and the fire stayed warm.
pub data Solo { first: Push, last: Push, pushes: Int }

pub fn Solo.length(self) -> Duration { @last.at - @first.at }

// The moment at which the fire came closest to going cold, and didn't. `spare` is in seconds.
pub data Rescue { push: Push, people: List<Person>, spare: F64 }

// All the pushes of one moment. `spare` is the warmth that they found in hand, if there was any.
data Beat { pushes: [Push], spare: F64? }

fn beats(record: Record, furnace: Furnace) -> List<Beat> {
  claim result.map(beat => beat.pushes) == record.pushes.chunks_by(push => push.at)
  claim every beat in result { not beat.pushes.is_empty() }
  claim every later in 0..result.size {
    every earlier in 0..later { result[earlier].pushes[0].at < result[later].pushes[0].at }
  }

  proof runs_rise(record.pushes)
  var found = List<Beat>(), done = 0
  for pushes in record.pushes.chunks_by(push => push.at) {
    spare = if done == 0 { none } else { furnace.spare_after(furnace.strokes[done - 1]) }
    found.push(Beat { pushes, spare })
    done += pushes.size
  }

  found
}

// Whether the beats from `start` to `end` are all one person's, on a fire that stays warm.
spec fn is_alone(all: [Beat], start: Int, end: Int) -> Bool {
  0 <= start <= end < all.size and every at in start..=end {
    not all[at].pushes.is_empty()
      and (every push in all[at].pushes { push.who == all[start].pushes[0].who })
      and (at == start or all[at].spare is not none)
  }
}

// Whether this solo is exactly the beats from `start` to `end`.
spec fn Solo.covers(self, all: [Beat], start: Int, end: Int) -> Bool {
  is_alone(all, start, end)
    and @first == all[start].pushes[0]
    and @last == all[end].pushes[0]
    and @pushes == all[start..=end].sum(beat => beat.pushes.size)
}

// Whether the solo is longer than the beats from `start` to `end`, or as long and no later.
spec fn outlasts(longest: Solo?, all: [Beat], start: Int, end: Int) -> Bool {
  (first, last) = (all[start].pushes[0], all[end].pushes[0])
  solo = longest else return false
  last.at - first.at < solo.length()
    or (last.at - first.at == solo.length() and solo.last.at <= last.at)
}

pub fn longest_solo(record: Record, furnace: Furnace) -> Solo? {
  spec all = beats(record, furnace)

  // The answer is a true solo, and no other is longer, or as long and earlier.
  claim if result is some(solo) {
    any end in 0..all.size {
      any start in 0..end { solo.covers(all, start, end) }
    }
  }

  claim every end in 0..all.size {
    every start in 0..end {
      if is_alone(all, start, end) { outlasts(result, all, start, end) }
    }
  }

  var longest: Solo? = none, current: Solo? = none
  spec var began = 0
  for at, beat in beats(record, furnace) {
    invariant if current is some(solo) { solo.covers(all, began, at - 1) }
    invariant every start in 0..at {
      if is_alone(all, start, at - 1) { current is not none and began <= start }
    }

    invariant if longest is some(solo) {
      any end in 0..at {
        any start in 0..end { solo.covers(all, start, end) }
      }
    }

    invariant every end in 0..at {
      every start in 0..end {
        if is_alone(all, start, end) { outlasts(longest, all, start, end) }
      }
    }

    push = beat.pushes[0]
    if beat.pushes.any(other => other.who != push.who) {
      current = none
    } else if current is some(solo) and solo.first.who == push.who and beat.spare is not none {
      longer = Solo { first: solo.first, last: push, pushes: solo.pushes + beat.pushes.size }
      if longer.length() > (longest?.length() else 0s) { longest = longer }
      current = longer
    } else {
      current = Solo { first: push, last: push, pushes: beat.pushes.size }
      spec began = at
    }
  }

  longest
}

pub fn narrowest_rescue(record: Record, furnace: Furnace) -> Rescue? {
  spec all = beats(record, furnace)
  claim (result is none) == all.all(beat => beat.spare is none)
  claim if result is some(rescue) and are_numbers(all) {
    any at in 0..all.size { rescue.is_narrowest(all, at, all.size) }
  }

  var narrowest: Rescue? = none
  spec var chosen = 0
  for at, beat in beats(record, furnace) {
    invariant (narrowest is none) == all[..at].all(done => done.spare is none)
    invariant if narrowest is some(rescue) and are_numbers(all) {
      rescue.is_narrowest(all, chosen, at)
    }

    spare = beat.spare else continue
    if narrowest is some(best) and best.spare <= spare { continue }
    people = Set.of(beat.pushes.map(push => push.who)).keys()
    narrowest = Rescue { push: beat.pushes[0], people, spare }
    spec chosen = at
  }

  narrowest
}

// Whether this is the beat at `chosen`, with all who pushed then. Of the first `count` beats, none
// found less to spare, and no earlier one found as little.
spec fn Rescue.is_narrowest(self, all: [Beat], chosen: Int, count: Int) -> Bool {
  0 <= chosen < count <= all.size
    and all[chosen].spare == @spare
    and all[chosen].pushes.first() == @push
    and (every who: Person {
      @people.has(who) == all[chosen].pushes.any(push => push.who == who)
    })
    and every at in 0..count {
      if all[at].spare is some(spare) {
        if at < chosen { @spare < spare } else { @spare <= spare }
      }
    }
}

// The prover can't follow a logarithm, so it doesn't know that the heat is never NaN.
spec fn are_numbers(all: [Beat]) -> Bool {
  every beat in all {
    if beat.spare is some(spare) { not spare.is_nan() }
  }
}

// In a list that's in order of time, each run of one moment is later than those before it.
proof fn runs_rise(pushes: [Push]) {
  require every later in 0..pushes.size {
    every earlier in 0..later { pushes[earlier].at <= pushes[later].at }
  }

  spec runs = pushes.chunks_by(push => push.at)
  claim every run in runs { run.size > 0 and run[0].at >= pushes[0].at }
  claim every later in 0..runs.size {
    every earlier in 0..later { runs[earlier][0].at < runs[later][0].at }
  }

  decreases pushes.size

  if runs.size > 0 { runs_rise(pushes[runs[0].size..]) }
}
