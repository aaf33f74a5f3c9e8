// Everything that a poster says, before any of it is drawn.
import ./billing { Act, Bill, Letters, Top }
import ./furnace { Furnace, HalfLife }
import ./pace
import ./record { Person, Push, Record }
import ./wording

// What one person did. `last` is the position of their last push in the record.
pub data Tally { pushes: Int = 0, last: Size = 0 }

pub type Show {
  pub readonly record: Record,
  pub readonly furnace: Furnace,
  pub readonly bill: Bill,
  pub readonly tallies: List<Tally>,  // one for each person
}
  // Everyone in the record is billed, once.
  claim @bill.acts.size == @record.names.size
  claim every who in 0..@record.names.size { @bill.acts.count(act => act.who == who) == 1 }
  claim every act in @bill.acts { act.who < @record.names.size }
  // A tally counts all of its person's pushes, and points to their latest.
  claim @tallies.size == @record.names.size
  claim every who, tally in @tallies { tally.is_true_of(who, @record.pushes) }
  // Between them, those on the bill made every push.
  claim @bill.acts.sum(act => pushes_in(@tallies, act.who)) == @record.pushes.size

spec fn pushes_in(tallies: [Tally], who: Int) -> Int {
  if 0 <= who < tallies.size { tallies[who].pushes } else { 0 }
}

spec fn Tally.is_true_of(self, who: Int, pushes: [Push]) -> Bool {
  @pushes == pushes.count(push => push.who == who)
    and (if @pushes > 0 { @last < pushes.size and pushes[@last].who == who })
    and (every at, push in pushes {
      if push.who == who { at <= @last }
    })
}

// `fits` gives the letterings in which a name can be set.
pub fn Show.new(take record: Record, half_life: HalfLife?, fits: fn(Str) -> List<Letters>) -> Show {
  claim result.record == old record
  claim identical(
    result.furnace,
    Furnace(result.record, half_life else pace.fitted_furnace(result.record).half_life),
  )

  // Each person is billed with their own figure.
  claim every act in result.bill.acts {
    act.minutes
      == wording.to_minutes(result.furnace.cold_averted(result.record.names.size)[act.who])
  }

  furnace = if half_life is some(given) {
    Furnace(record, given)
  } else {
    pace.fitted_furnace(record)
  }

  averted = furnace.cold_averted(record.names.size)
  acts = List.filled_by(record.names.size, who => Act {
    who,
    minutes: wording.to_minutes(averted[who]),
    fits: fits(record.names[who]),
  })

  bill = Bill(acts)
  var tallies = List.filled(record.names.size, Tally {})
  for at, push in record.pushes {
    invariant tallies.sum(tally => tally.pushes) == at

    tallies[push.who] = Tally { pushes: tallies[push.who].pushes + 1, last: at }
  }

  // Before the bill sorts them, the acts are in the same order as the tallies.
  prove bill.acts.sum(act => pushes_in(tallies, act.who)) == record.pushes.size by {
    prove acts.map(act => pushes_in(tallies, act.who)) == tallies.map(tally => tally.pushes)
  }

  Show { record, furnace, bill, tallies }
}

pub fn Show.name(self, who: Person) -> Str { @record.names[who] }

pub fn Show.names(self, people: [Person]) -> Text {
  wording.list(people.map(who => @record.names[who]))
}

pub fn Show.pushes_by(self, people: [Person]) -> Int {
  claim result == @tallied(people)

  people.sum(who => @tallies[who].pushes)
}

spec fn Show.tallied(self, people: [Person]) -> Int { people.sum(who => pushes_in(@tallies, who)) }

// Those named and the others add up to the whole crew, and their pushes to all the pushes.
pub proof fn lineup_adds_up(show: Show, top: Top?) {
  spec lineup = show.bill.lineup(top)

  claim lineup.named().size + lineup.others.size == show.record.names.size
  claim show.tallied(lineup.named()) + show.tallied(lineup.others) == show.record.pushes.size
}
