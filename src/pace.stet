// Chooses how fast the heat fades, so that yearly letters and hourly messages both make a fire
// that has to be kept.
import ./furnace { Furnace, HalfLife }
import ./record { Record }

const max_cold_share = 0.2

const round_minutes = [1, 2, 3, 5, 10, 15, 20, 30, 45]
const round_hours = [1, 2, 3, 4, 6, 8, 12, 18]
const round_days = [1, 2, 3, 4, 5, 6, 7, 10, 14, 21, 30, 45, 60, 90, 120, 180, 270, 365]

// After a year they double, until one push would keep the longest possible record warm enough.
const round_half_lives: List<Duration> = round_minutes.map(n => 1m * n)
  + round_hours.map(n => 1h * n)
  + round_days.map(n => 24h * n)
  + List.filled_by(14, doublings => 24h * 365 * (2 << doublings))

// Only the half-life comes from the shortened record. The furnace burns over the true one.
pub fn fitted_furnace(record: Record) -> Furnace {
  claim identical(result, Furnace(record, result.half_life))
  claim result.half_life == fitted_half_life(shortened(record))

  Furnace(record, fitted_half_life(shortened(record)))
}

// The record with its longest silence only as long as its second longest, so that one mistyped
// year or one long pause can't set the pace.
fn shortened(record: Record) -> Record {
  spec second = second_longest(waits(record))
  claim result.pushes.size == record.pushes.size
  claim every at in 1..record.pushes.size {
    result.wait_before(at)
      == if 0s < second < record.wait_before(at) { second } else { record.wait_before(at) }
  }

  limit = second_longest(waits(record))
  if limit > 0s { record.with_silences_up_to(limit) } else { record }
}

fn waits(record: Record) -> List<Duration> {
  claim result.size == record.pushes.size - 1
  claim every at, wait in result { wait == record.pushes[at + 1].at - record.pushes[at].at }

  List.filled_by(record.pushes.size - 1, at => record.wait_before(at + 1))
}

// Returns 0s if fewer than two of the waits are silences.
fn second_longest(waits: [Duration]) -> Duration {
  claim result >= 0s and waits.count(wait => wait > result) <= 1
  claim result == 0s or waits.count(wait => wait >= result) >= 2

  var longest = 0s, second = 0s
  for at, wait in waits {
    invariant 0s <= second <= longest and waits[..at].all(it => it <= longest)
    invariant waits[..at].count(it => it > second) == if longest > second { 1 } else { 0 }
    invariant longest == 0s or waits[..at].count(it => it >= longest) >= 1

    // Two waits have reached the second longest: that one, and the longest.
    invariant second == 0s or waits[..at].count(it => it >= second) >= 2

    second = max(second, min(wait, longest))
    longest = max(longest, wait)
  }

  second
}

// The shortest round half-life at which the whole crew keeps the furnace warm enough.
fn fitted_half_life(record: Record) -> HalfLife {
  claim round_half_lives.has(result)
  claim record.span() == 0s or is_warm_enough(Furnace(record, result), record)
  claim every round in round_half_lives {
    if record.span() > 0s and round < result { not is_warm_enough(Furnace(record, round), record) }
  }

  // A record of one moment has no pace to go by.
  if record.span() == 0s { return 24h }

  for at, half_life in round_half_lives {
    invariant every round in round_half_lives[..at] {
      not is_warm_enough(Furnace(record, round), record)
    }

    prove every i, round in round_half_lives {
      if round < half_life { i < at }
    }

    if is_warm_enough(Furnace(record, half_life), record) { return half_life }
  }

  panic("the longest half-life outlasts any record")
}

fn is_warm_enough(furnace: Furnace, record: Record) -> Bool {
  furnace.cold_time() <= max_cold_share * record.span().float_seconds()
}
