// Chooses how fast the heat fades, so that yearly letters and hourly messages both make a fire
// that has to be kept.
import ./furnace { Furnace, HalfLife }
import ./record { Record }

const max_cold_share = 0.2

const round_minutes = [1, 2, 3, 5, 10, 15, 20, 30, 45]
const round_hours = [1, 2, 3, 4, 6, 8, 12, 18]
const round_days = [1, 2, 3, 4, 5, 6, 7, 10, 14, 21, 30, 45, 60, 90, 120, 180, 270, 365]

// The furnace with the shortest round half-life that the whole crew keeps warm enough.
pub fn fitted_furnace(record: Record) -> Furnace {
  // A record of one moment has no pace to go by.
  if record.span() == 0s { return Furnace(record, 24h) }

  var half_life: HalfLife = 1m
  loop {
    furnace = Furnace(record, half_life)
    if furnace.cold_time() <= max_cold_share * record.span().float_seconds() { return furnace }
    half_life = next_round(half_life)
  }
}

fn next_round(half_life: HalfLife) -> HalfLife {
  rounds =
    round_minutes.map(n => 1m * n) + round_hours.map(n => 1h * n) + round_days.map(n => 24h * n)
  rounds.first_where(round => round > half_life) else half_life * 2
}
