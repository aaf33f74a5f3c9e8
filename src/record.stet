// A whole record, in a form that doesn't depend on the order of its lines.
import time
import unicode
import ./entries { Entry }

// A position in a record's `names`.
pub type Person = Size

pub data Push { at: Moment, date: time.Date, who: Person }

// The names are in alphabetical order, and the pushes in order of time.
pub type Record { pub readonly names: List<Text>, pub readonly pushes: List<Push> }
  where pushes.size > 0

pub data BadLine { number: Int, problem: entries.Problem }

// Returns none if the input has no entries.
pub fn parse(input: [u8]) -> Record? {
  spec lines = input.parts('\n')

  // Every line is read, and each that isn't skipped becomes one push.
  claim if succeeds { all_can_be_read(lines) }
  claim if succeeds { (result?.pushes.size else 0) == entries_in(lines).size }

  // Or else the first line that can't be read is named, with its own problem.
  claim if fails BadLine { number, problem } {
    1 <= number <= lines.size
      and all_can_be_read(lines[..number - 1])
      and entries.read_line(lines[number - 1]) fails reason
      and reason == problem
  }

  var found = List<Entry>(), number = 0
  for line in input.split('\n') {
    invariant number <= lines.size and _rest.remaining() == lines[number..]
    invariant all_can_be_read(lines[..number]) and found == entries_in(lines[..number])

    number += 1
    read = entries.read_line(line) catch problem { fail BadLine { number, problem } }
    if read is some(entry) { found.push(entry) }
  }

  Record.of(found)
}

spec fn all_can_be_read(lines: [[u8]]) -> Bool {
  every line in lines { entries.read_line(line) succeeds }
}

spec fn entries_in(lines: [[u8]]) -> [Entry] {
  lines.flat_map(line => if entries.read_line(line) returns some(entry) { [entry] } else { [] })
}

// Returns none if there are no entries.
pub fn Record.of(found: [Entry]) -> Record? {
  claim (result is none) == found.is_empty()
  claim if result is some(record) { record.pushes.size == found.size }

  if found.is_empty() { return none }
  (names, people) = identify(found)
  var pushes = found.map(entry => Push {
    at: entry.at,
    date: entry.date,
    who: people.get(entry.name) else panic("every spelling was identified"),
  })

  pushes.sort_by(push => (push.at, push.date.day_number(), push.who))
  Record { names, pushes }
}

// Names that differ only in case are one person, who goes by their commonest spelling. Returns the
// people's names, and the person that each spelling means.
fn identify(found: [Entry]) -> (List<Text>, Map<Text, Person>) {
  var uses = Map<Text, Int>()
  for entry in found { uses.increment(entry.name) }
  var spellings = uses.map((name, count) => (unicode.name_key(name), -count, name))
  spellings.sort()

  var names = List<Text>(), people = Map<Text, Person>()
  for same in spellings.chunks_by(((key, _, _)) => key) {
    for (_, _, name) in same { people[name] = names.size }
    names.push(same[0].2)
  }

  (names, people)
}

pub fn Record.first(self) -> Push { @pushes[0] }
pub fn Record.last(self) -> Push { @pushes[@pushes.size - 1] }
pub fn Record.span(self) -> Duration { @last().at - @first().at }
