import ./samples { record_of, show_of }

// Nobody averts any cold in a single moment, so this crew is billed alphabetically.
fn crew_of(size: Int) -> Show {
  show_of(record_of(List.filled_by(size, at => "2024-01-01 P{at}").join("\n")))
}

test "the top of the bill stands nearest the fire, and anyone left over is counted" {
  lines = print.render(draw(crew_of(9), 72), :plain).lines().map(line => "{line}")
  expect lines[9].words().list() == ["P4", "P2", "P0", "P1", "P3", "P5"]
  expect lines[10] == "and 3 others, taking turns"
}

test "each worker wears their own color, and the rows line up" {
  size = each(1..=6)
  lines = draw(crew_of(size), 72)
  expect lines.all(line => print.width_of(line) == 12 + 10 * size)
  for position in 0..7 {
    is_worn = lines[..9].any(line => line.any(part => part.ink == print.crew_ink(position)))
    expect is_worn == (position < size)
  }
}
