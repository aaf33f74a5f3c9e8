// Who is billed where, and in how big a letter.
import ./record { Person }

// From the smallest to the biggest. `below` is the most that the next place on the bill may have.
pub table Letters | below: Letters {
  plain           | :plain
  capitals        | :plain
  small           | :capitals
  medium          | :small
  narrow          | :medium
  tall            | :medium
  giant           | :medium
}

// A larger tie than this would fill the poster with big letters.
const max_lettered_tie = 3

// `minutes` is how much longer the furnace would have stood cold without this person, and
// `biggest_fit` is the biggest lettering in which their name can be set.
pub data Act { who: Person, minutes: Int, biggest_fit: Letters }

// `letters[i]` is the lettering for `acts[i]`.
pub type Bill { pub readonly acts: List<Act>, pub readonly letters: List<Letters> }
  claim @letters.size == @acts.size
  // Nobody with a smaller figure is billed higher, or in bigger letters.
  claim every low in 0..@acts.size {
    every high in 0..low {
      @acts[high].minutes >= @acts[low].minutes and Int(@letters[high]) >= Int(@letters[low])
    }
  }
  // A tie shares its lettering.
  claim every low in 0..@acts.size {
    every high in 0..low {
      if @acts[high].minutes == @acts[low].minutes { @letters[high] == @letters[low] }
    }
  }
  // Only those whom the fire most depended on get the biggest letters.
  claim every at in 0..@acts.size {
    if @acts[at].minutes < @acts[0].minutes { Int(@letters[at]) < Int(@letters[0]) }
  }

pub fn Bill.new(crew: [Act]) -> Bill {
  // Nobody is left off the bill or billed twice, and nobody's figure is changed.
  claim is_permutation(result.acts, crew)

  acts = crew.sorted_by(act => -act.minutes)
  var letters = List<Letters>()
  for at, act in acts {
    letters.push(
      if at == 0 {
        bigger(room_for_tie(acts), :capitals)
      } else if act.minutes == acts[at - 1].minutes {
        letters[at - 1]
      } else {
        smaller(room_for_tie(acts[at..]), letters[at - 1].below)
      }
    )
  }

  Bill { acts, letters }
}

// The biggest lettering that suits the first act, and all who tie with it.
fn room_for_tie(acts: [Act]) -> Letters {
  var room = Letters.giant
  for at, act in acts {
    if act.minutes != acts[0].minutes { break }
    if at == max_lettered_tie { return :capitals }
    room = smaller(room, act.biggest_fit)
  }

  room
}

fn smaller(a: Letters, b: Letters) -> Letters {
  if Int(a) <= Int(b) { a } else { b }
}

fn bigger(a: Letters, b: Letters) -> Letters {
  if Int(a) >= Int(b) { a } else { b }
}

// One place on the bill, which people with the same figure share.
pub data Place { people: List<Person>, minutes: Int, letters: Letters }

pub fn Bill.places(self) -> List<Place> {
  var places = List<Place>()
  for at, act in @acts {
    if at == 0 or act.minutes != @acts[at - 1].minutes {
      places.push(Place { people: [], minutes: act.minutes, letters: @letters[at] })
    }

    places[places.size - 1].people.push(act.who)
  }

  places
}
