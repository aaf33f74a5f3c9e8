// Everything that a poster says, before any of it is drawn.
import ./billing { Act, Bill, Letters }
import ./furnace { Furnace, HalfLife }
import ./pace
import ./record { Person, Push, Record }
import ./wording

// What one person did. `last` is the position of their last push in the record.
pub data Tally { pushes: Int = 0, last: Size = 0 }

pub type Show {
  pub readonly record: Record,
  pub readonly furnace: Furnace,
  pub readonly bill: Bill,
  pub readonly tallies: List<Tally>,  // one for each person
}
  // Everyone in the record is billed, once.
  claim @bill.acts.size == @record.names.size
  claim every who in 0..@record.names.size { @bill.acts.count(act => act.who == who) == 1 }
  // A tally counts all of its person's pushes, and points to their latest.
  claim @tallies.size == @record.names.size
  claim every who, tally in @tallies { tally.is_true_of(who, @record.pushes) }

spec fn Tally.is_true_of(self, who: Int, pushes: [Push]) -> Bool {
  @pushes == pushes.count(push => push.who == who)
    and (if @pushes > 0 { @last < pushes.size and pushes[@last].who == who })
    and (every at, push in pushes {
      if push.who == who { at <= @last }
    })
}

// `fits` gives the letterings in which a name can be set.
pub fn Show.new(take record: Record, half_life: HalfLife?, fits: fn(Str) -> List<Letters>) -> Show {
  claim result.record == old record
  claim identical(
    result.furnace,
    Furnace(result.record, half_life else pace.fitted_furnace(result.record).half_life),
  )

  // Each person is billed with their own figure.
  claim every act in result.bill.acts {
    act.minutes
      == wording.to_minutes(result.furnace.cold_averted(result.record.names.size)[act.who])
  }

  furnace = if half_life is some(given) {
    Furnace(record, given)
  } else {
    pace.fitted_furnace(record)
  }

  averted = furnace.cold_averted(record.names.size)
  bill = Bill(List.filled_by(record.names.size, who => Act {
    who,
    minutes: wording.to_minutes(averted[who]),
    fits: fits(record.names[who]),
  }))

  var tallies = List.filled(record.names.size, Tally {})
  for at, push in record.pushes {
    tallies[push.who] = Tally { pushes: tallies[push.who].pushes + 1, last: at }
  }

  Show { record, furnace, bill, tallies }
}

pub fn Show.name(self, who: Person) -> Str { @record.names[who] }

pub fn Show.names(self, people: [Person]) -> Text {
  wording.list(people.map(who => @record.names[who]))
}

pub fn Show.pushes_by(self, people: [Person]) -> Int { people.sum(who => @tallies[who].pushes) }
