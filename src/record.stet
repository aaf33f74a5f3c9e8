// A whole record, in a form that doesn't depend on the order of its lines.
part proofs/record

import time
import unicode
import ./entries { Entry }
import ./lookalikes { name_key }
import ./people { Renames }
import ./plain/reader
import ./problems { BadLine }
import ./safe_names { is_safe }

// A position in a record's `names`.
pub type Person = Size

pub data Push { at: Moment, date: time.Date, who: Person }

pub type Record { pub readonly names: List<Text>, pub readonly pushes: List<Push> }
  where pushes.size > 0
  claim is_alphabetical(@names)
  claim every push in @pushes { push.who < @names.size }
  claim every at in 1..@pushes.size { not @pushes[at].comes_before(@pushes[at - 1]) }

spec fn Push.comes_before(self, other: Push) -> Bool {
  (@at, @date.day_number(), @who) < (other.at, other.date.day_number(), other.who)
}

// Returns none if the input has no entries.
pub fn parse(input: [u8], renames: Renames = Renames()) -> Record? {
  spec lines = input.parts('\n')

  // Every line is read, and each that isn't skipped becomes one push by the right person.
  claim succeeds == (all_can_be_read(lines) and renames.all_match(entries_in(lines)))
  claim if succeeds { (result is none) == entries_in(lines).is_empty() }
  claim if succeeds and result is some(record) {
    record.is_made_from(renames.applied_to(entries_in(lines)))
  }

  claim if succeeds and result is some(record) {
    every name in record.names { is_safe(name) }
  }

  // Or else the first line that can't be read is named, with its own problem.
  claim if fails BadLine { number, problem } {
    1 <= number <= lines.size
      and all_can_be_read(lines[..number - 1])
      and reader.read_line(lines[number - 1]) fails reason
      and reason == problem
  }

  var found = List<Entry>(), number = 0
  for line in input.split('\n') {
    invariant number <= lines.size and _rest.remaining() == lines[number..]
    invariant all_can_be_read(lines[..number]) and found == entries_in(lines[..number])
    invariant every entry in found { is_safe(entry.name) }

    number += 1
    read = reader.read_line(line) catch problem { fail BadLine { number, problem } }
    if read is some(entry) { found.push(entry) }
  }

  Record.of(renames.apply(found))
}

spec fn all_can_be_read(lines: [[u8]]) -> Bool {
  every line in lines { reader.read_line(line) succeeds }
}

pub spec fn entries_in(lines: [[u8]]) -> [Entry] { lines.flat_map(line => entries_on(line)) }

spec fn entries_on(line: [u8]) -> [Entry] {
  if reader.read_line(line) returns some(entry) { [entry] } else { [] }
}

// Returns none if there are no entries.
pub fn Record.of(found: [Entry]) -> Record? {
  claim (result is none) == found.is_empty()
  claim if result is some(record) { record.pushes.size == found.size }
  claim if result is some(record) { record.is_made_from(found) }
  claim if result is some(record) {
    every name in record.names {
      any entry in found { entry.name == name }
    }
  }

  if found.is_empty() { return none }
  spellings = spellings_in(found)
  (names, people) = identify(spellings)

  // The first of each person's spellings is their usual one.
  prove every at in 0..spellings.size {
    if at == 0 or spellings[at - 1].key != spellings[at].key { is_usual(spellings[at].name, found) }
  }

  var pushes = found.map(entry => Push {
    at: entry.at,
    date: entry.date,
    who: people.get(entry.name) else panic("every spelling was identified"),
  })

  prove pushes.map(push => deed_of(names, push))
    == found.map(entry => (entry.at, entry.date, key_of(entry.name)))
  pushes.sort_by(push => (push.at, push.date.day_number(), push.who))
  Record { names, pushes }
}

// Each entry is one push, with its moment and its date, by the person whose name it has. The
// crew is those people and no others, each under their usual spelling.
pub spec fn Record.is_made_from(self, found: [Entry]) -> Bool {
  is_permutation(
    @pushes.map(push => deed_of(@names, push)),
    found.map(entry => (entry.at, entry.date, key_of(entry.name))),
  )
    and (every name in @names { is_usual(name, found) })
    and (every entry in found {
      any name in @names { key_of(name) == key_of(entry.name) }
    })
}

// The name is its person's commonest spelling, or of several the first in Unicode's order.
spec fn is_usual(name: Str, found: [Entry]) -> Bool {
  uses = uses_of(name, found)
  uses > 0 and every entry in found {
    if key_of(entry.name) == key_of(name) {
      uses_of(entry.name, found) < uses
        or (uses_of(entry.name, found) == uses and name <= entry.name)
    }
  }
}

spec fn deed_of(names: [Text], push: Push) -> (Moment, time.Date, [u8]) {
  (push.at, push.date, if push.who < names.size { key_of(names[push.who]) } else { [] })
}

spec fn uses_of(name: Str, found: [Entry]) -> Int { found.count(entry => entry.name == name) }

spec fn key_of(name: Str) -> [u8] { name_key(name).bytes }

// Nobody is listed twice.
spec fn is_alphabetical(names: [Text]) -> Bool {
  every later in 0..names.size {
    every earlier in 0..later { key_of(names[earlier]).less(key_of(names[later])) }
  }
}

// One way that a person's name was written, and how often.
data Spelling { key: Text, uses: Int, name: Text }

// Each person's spellings come together, with the commonest first.
fn spellings_in(found: [Entry]) -> List<Spelling> {
  claim is_grouped(result)
  claim are_ranked(result, found)

  var counts = Map<Text, Int>()
  for at, entry in found {
    invariant every name: Text { (counts.get(name) else 0) == uses_of(name, found[..at]) }
    invariant every _, uses in counts { uses > 0 }
    invariant every done in found[..at] { counts.has(done.name) }

    counts.increment(entry.name)
  }

  var spellings = counts.map((name, uses) => Spelling { key: name_key(name), uses, name })
  spellings.sort_by(spelling => (spelling.key[..], -spelling.uses, spelling.name[..]))
  spellings
}

// Names with the same key are one person, who goes by their commonest spelling. Returns the
// people's names, and the person that each spelling means.
fn identify(spellings: [Spelling]) -> (List<Text>, Map<Text, Person>) {
  proved require is_grouped(spellings)
  claim is_alphabetical(result.0)
  claim every name in result.0 {
    any at in 0..spellings.size {
      spellings[at].name == name and (at == 0 or spellings[at - 1].key != spellings[at].key)
    }
  }

  claim every name, who in result.1 {
    who < result.0.size and key_of(result.0[who]) == key_of(name)
  }

  var names = List<Text>(), people = Map<Text, Person>()
  for at, spelling in spellings {
    invariant if at > 0 { key_of(names[names.size - 1]) == spellings[at - 1].key }

    if at == 0 or spelling.key != spellings[at - 1].key { names.push(spelling.name) }
    people[spelling.name] = names.size - 1
  }

  (names, people)
}

pub fn Record.first(self) -> Push { @pushes[0] }
pub fn Record.last(self) -> Push { @pushes[@pushes.size - 1] }
pub fn Record.span(self) -> Duration { @last().at - @first().at }

// The time from the push before this one. It's a silence unless they share a moment.
pub fn Record.wait_before(self, at: Int) -> Duration { @pushes[at].at - @pushes[at - 1].at }

// The same pushes, moved earlier as far as it takes for no silence to be longer than `limit`.
// Their written dates stay as they were, so this isn't a record to print.
pub fn Record.with_silences_up_to(self, limit: Duration) -> Record {
  require limit > 0s
  claim result.pushes.size == @pushes.size
  claim every at in 1..@pushes.size { result.wait_before(at) == min(@wait_before(at), limit) }

  var pushes: List<Push> = [@pushes[0]]
  for at in 1..@pushes.size {
    invariant pushes.size == at and pushes[at - 1].at <= @pushes[at - 1].at
    invariant every i, push in pushes {
      push.who == @pushes[i].who and push.date == @pushes[i].date
    }

    invariant every i in 1..at {
      pushes[i].at - pushes[i - 1].at == min(@wait_before(i), limit)
    }

    pushes.push(Push { ..@pushes[at], at: pushes[at - 1].at + min(@wait_before(at), limit) })
  }

  Record { names: @names, pushes }
}
