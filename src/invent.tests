import ./samples { show_of }

test "a seed always makes the same crew of six" (seed: Int) {
  expect crew(seed) == crew(seed) and crew(seed).names.size == 6
}

test "the one who wrote three times often headlines, but not always" {
  quiet_wins = List
    .filled_by(100, seed => show_of(crew(seed)))
    .count(show => show.tallies[show.bill.acts[0].who].pushes == 3)
  expect 50 <= quiet_wins <= 95
}
