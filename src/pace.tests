import ./samples { Turns, record_from, record_of }

fn fitted(lines: Str) -> Duration { fitted_furnace(record_of(lines)).half_life }

expect fitted("2024-03-01 Ada\n2024-03-08 Ben\n2024-03-15 Ada") == 24h * 3
expect fitted("2024-03-01 10:00 Ada\n2024-03-01 10:12 Ben") == 5m
expect fitted("2024-03-01 Ada\n2024-03-01 Ben") == 24h
expect fitted("0000-01-01 Ada\n9999-12-31 Ben") == 24h * 365 * 4096

test "the whole crew keeps a fitted furnace warm four fifths of the time" (turns: Turns) {
  record = record_from(turns)
  expect fitted_furnace(record).cold_time() <= record.span().float_seconds() / 5.0 + 0.001
}
