// Everything that a poster says, before any of it is drawn.
import ./billing { Act, Bill, Letters }
import ./furnace { Furnace, HalfLife }
import ./pace
import ./record { Person, Record }
import ./wording

// What one person did. `last` is the position of their last push in the record.
pub data Tally { pushes: Int = 0, last: Size = 0 }

pub type Show {
  pub readonly record: Record,
  pub readonly furnace: Furnace,
  pub readonly bill: Bill,
  pub readonly tallies: List<Tally>,  // one for each person
}

// `fits` gives the letterings in which a name can be set.
pub fn Show.new(take record: Record, half_life: HalfLife?, fits: fn(Str) -> List<Letters>) -> Show {
  furnace = if half_life is some(given) {
    Furnace(record, given)
  } else {
    pace.fitted_furnace(record)
  }

  averted = furnace.cold_averted(record.names.size)
  bill = Bill(List.filled_by(record.names.size, who => Act {
    who,
    minutes: wording.to_minutes(averted[who]),
    fits: fits(record.names[who]),
  }))

  var tallies = List.filled(record.names.size, Tally {})
  for at, push in record.pushes {
    tallies[push.who] = Tally { pushes: tallies[push.who].pushes + 1, last: at }
  }

  Show { record, furnace, bill, tallies }
}

pub fn Show.name(self, who: Person) -> Str { @record.names[who] }

pub fn Show.names(self, people: [Person]) -> Text {
  wording.list(people.map(who => @record.names[who]))
}
