// Who is billed where, and in how big a letter.
import ./record { Person }

// From the smallest to the biggest. `below` is the most that the next place on the bill may have.
pub table Letters | below: Letters {
  plain           | :plain
  capitals        | :plain
  small           | :capitals
  medium          | :small
  narrow          | :medium
  tall            | :medium
  giant           | :medium
}

// A larger tie than this would fill the poster with big letters.
const max_lettered_tie = 3

// `minutes` is how much longer the furnace would have stood cold without this person, and `fits`
// lists the drawn letterings in which their name can be set. Any name fits in ordinary type.
pub data Act { who: Person, minutes: Int, fits: List<Letters> }

// `letters[i]` is the lettering for `acts[i]`.
pub type Bill { pub readonly acts: List<Act>, pub readonly letters: List<Letters> }
  claim @letters.size == @acts.size
  // Nobody with a smaller figure is billed higher, or in bigger letters.
  claim every low in 0..@acts.size {
    every high in 0..low {
      @acts[high].minutes >= @acts[low].minutes and Int(@letters[high]) >= Int(@letters[low])
    }
  }
  // A tie shares its lettering.
  claim every low in 0..@acts.size {
    every high in 0..low {
      if @acts[high].minutes == @acts[low].minutes { @letters[high] == @letters[low] }
    }
  }
  // Only those whom the fire most depended on get the biggest letters.
  claim every at in 0..@acts.size {
    if @acts[at].minutes < @acts[0].minutes { Int(@letters[at]) < Int(@letters[0]) }
  }

pub fn Bill.new(crew: [Act]) -> Bill {
  // Nobody is left off the bill or billed twice, and nobody's figure is changed.
  claim is_permutation(result.acts, crew)

  acts = crew.sorted_by(act => -act.minutes)
  var letters = List<Letters>()
  for at, act in acts {
    invariant if at > 0 { letters[0] is not :plain }

    is_tied = at > 0 and act.minutes == acts[at - 1].minutes
    most = if at == 0 { Letters.giant } else { letters[at - 1].below }
    letters.push(if is_tied { letters[at - 1] } else { biggest_for_tie(acts[at..], most) })
  }

  Bill { acts, letters }
}

// The biggest lettering, up to `most`, that suits the first act and all who tie with it.
fn biggest_for_tie(acts: [Act], most: Letters) -> Letters {
  claim Int(result) <= Int(most)
  claim (result is :plain) == (most is :plain)

  if most is :plain { return :plain }
  tie = acts.first_items(max_lettered_tie + 1).filter(act => act.minutes == acts[0].minutes)
  if tie.size > max_lettered_tie { return :capitals }
  for letters in [Letters.giant, :tall, :narrow, :medium, :small] {
    if Int(letters) <= Int(most) and tie.all(act => act.fits.has(letters)) { return letters }
  }

  :capitals
}

// One place on the bill, which people with the same figure share.
pub data Place { people: List<Person>, minutes: Int, letters: Letters }

// How many people to name on the bill.
pub type Top = Int where it >= 1

// The places that are named, and the people below them, who are only summed up.
pub data Lineup { places: List<Place>, others: List<Person> }

pub spec fn Lineup.named(self) -> [Person] { credits_in(@places).map(credit => credit.0) }

// With no `top`, everyone is named.
pub fn Bill.lineup(self, top: Top?) -> Lineup {
  spec count = credits_in(result.places).size

  // Those named are the start of the whole bill, with the same order, figures and lettering, and
  // the others are all the rest.
  claim count <= @acts.size and credits_in(result.places) == @credits(count)
  claim result.named() + result.others == @acts.map(act => act.who)

  // A person is named just if they're among the top, or tie with one who is.
  claim every at, act in @acts {
    (at < count)
      == (if top is some(wanted) and at >= wanted { act.minutes == @acts[wanted - 1].minutes })
  }

  // Nobody is summed up who mattered as much as somebody who is named.
  claim every low in count..@acts.size {
    every high in 0..count { @acts[low].minutes < @acts[high].minutes }
  }

  named = if top is some(wanted) { @count_with_ties(wanted) } else { @acts.size }
  Lineup { places: @places(named), others: @acts[named..].map(act => act.who) }
}

// A tie shares its billing, so whoever ties with the last of the top is named too.
fn Bill.count_with_ties(self, top: Top) -> Size {
  var count = min(top, @acts.size)
  while count < @acts.size and @acts[count].minutes == @acts[top - 1].minutes { count += 1 }
  count
}

// The places of the first `count` people.
fn Bill.places(self, count: Size) -> List<Place> {
  require count <= @acts.size

  // The places are the bill again, in the same order, with each tie gathered into one.
  claim credits_in(result) == @credits(count)
  claim every place in result { not place.people.is_empty() }
  claim every at in 1..result.size { result[at - 1].minutes > result[at].minutes }

  var places = List<Place>()
  for at, act in @acts[..count] {
    invariant credits_in(places) == @credits(at)
    invariant (at == 0) == places.is_empty()
    invariant if places.last() is some(last) {
      last.minutes == @acts[at - 1].minutes and last.letters == @letters[at - 1]
    }

    invariant every place in places { not place.people.is_empty() }
    invariant every i in 1..places.size { places[i - 1].minutes > places[i].minutes }

    if at == 0 or act.minutes != @acts[at - 1].minutes {
      places.push(Place { people: [], minutes: act.minutes, letters: @letters[at] })
    }

    places[places.size - 1].people.push(act.who)
  }

  places
}

// Each person in turn, with their figure and their lettering.
spec fn credits_in(places: [Place]) -> [(Person, Int, Letters)] {
  places.flat_map(place => place.people.map(who => (who, place.minutes, place.letters)))
}

spec fn Bill.credits(self, count: Int) -> [(Person, Int, Letters)] {
  range_list(0, min(count, @acts.size)).map(at => (@acts[at].who, @acts[at].minutes, @letters[at]))
}
