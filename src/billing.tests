// Each of the crew has a figure, and the biggest lettering that their name fits.
fn bill_of(crew: [(Int, Letters)]) -> Bill {
  Bill(List.filled_by(crew.size, who => Act {
    who,
    minutes: crew[who].0,
    fits: Letters.all.filter(letters => Int(letters) <= Int(crew[who].1)),
  }))
}

fn summary(crew: [(Int, Letters)], top: Top? = none) -> Text {
  bill_of(crew).lineup(top).places.map(place => "{place.people} {place.letters.name}").join(", ")
}

test "the letters step down the bill" {
  expect summary([(1, :giant), (5, :giant), (3, :giant), (4, :giant), (2, :giant)])
    == "[1] giant, [3] medium, [2] small, [4] capitals, [0] plain"
}

test "a headliner whose name can't be set big is still the biggest" {
  expect summary([(9, :small), (5, :giant), (3, :giant)]) == "[0] small, [1] capitals, [2] plain"
  expect summary([(9, :capitals), (5, :giant)]) == "[0] capitals, [1] plain"
}

test "a tie shares a place, in letters that fit them all" {
  expect summary([(9, :giant), (2, :giant), (9, :tall)]) == "[0, 2] tall, [1] medium"
  expect summary([(0, :giant), (0, :giant), (0, :giant), (0, :giant)]) == "[0, 1, 2, 3] capitals"
}

test "the first few keep their order and letters, and the rest are the others" {
  crew: List<(Int, Letters)> = [(1, :giant), (5, :giant), (3, :giant), (4, :giant)]
  expect summary(crew, 2) == "[1] giant, [3] medium" and bill_of(crew).lineup(2).others == [2, 0]
  expect bill_of(crew).lineup(each(4, 5, Int.max_value())) == bill_of(crew).lineup(none)
  expect bill_of(crew).lineup(none).others.is_empty()
}

test "a tie is named whole or not at all" {
  crew: List<(Int, Letters)> = [9, 9, 5, 5, 5, 0, 0].map(minutes => (minutes, Letters.giant))
  expect summary(crew, each(1, 2)) == "[0, 1] giant"
  expect summary(crew, each(3, 4, 5)) == "[0, 1] giant, [2, 3, 4] medium"
  expect bill_of(crew).lineup(3).others == [5, 6] and bill_of(crew).lineup(6).others.is_empty()
}

type Figure = Int where 0 <= it <= 5

test "everyone has one place, with their own figure, in letters that fit" (
  crew: List<(Figure, Letters)>,
) {
  places = bill_of(crew.map(((minutes, fit)) => (Int(minutes), fit))).lineup(none).places
  expect places.flat_map(place => place.people).sorted() == List.filled_by(crew.size, who => who)
  for at, place in places {
    expect at == 0 or place.minutes < places[at - 1].minutes
    for who in place.people {
      expect crew[who].0 == place.minutes
      expect Int(place.letters) <= max(Int(crew[who].1), Int(Letters.capitals))
    }
  }
}
