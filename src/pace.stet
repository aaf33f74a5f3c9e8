// Chooses how fast the heat fades, so that yearly letters and hourly messages both make a fire
// that has to be kept.
import ./furnace { Furnace }
import ./record { Record }

const max_cold_share = 0.2

const round_minutes = [1, 2, 3, 5, 10, 15, 20, 30, 45]
const round_hours = [1, 2, 3, 4, 6, 8, 12, 18]
const round_days = [1, 2, 3, 4, 5, 6, 7, 10, 14, 21, 30, 45, 60, 90, 120, 180, 270, 365]

// After a year they double, until one push would keep the longest possible record warm enough.
const round_half_lives: List<Duration> = round_minutes.map(n => 1m * n)
  + round_hours.map(n => 1h * n)
  + round_days.map(n => 24h * n)
  + List.filled_by(14, doublings => 24h * 365 * (2 << doublings))

// The furnace with the shortest round half-life that the whole crew keeps warm enough.
pub fn fitted_furnace(record: Record) -> Furnace {
  claim identical(result, Furnace(record, result.half_life))
  claim round_half_lives.has(result.half_life)
  claim record.span() == 0s or is_warm_enough(result, record)
  claim every round in round_half_lives {
    if record.span() > 0s and round < result.half_life {
      not is_warm_enough(Furnace(record, round), record)
    }
  }

  // A record of one moment has no pace to go by.
  if record.span() == 0s { return Furnace(record, 24h) }

  for at, half_life in round_half_lives {
    invariant every round in round_half_lives[..at] {
      not is_warm_enough(Furnace(record, round), record)
    }

    furnace = Furnace(record, half_life)
    if is_warm_enough(furnace, record) { return furnace }
  }

  panic("the longest half-life outlasts any record")
}

fn is_warm_enough(furnace: Furnace, record: Record) -> Bool {
  furnace.cold_time() <= max_cold_share * record.span().float_seconds()
}
