// Why the order of a record's lines doesn't matter.
part of record

// The same lines in any order are refused alike, or give the very same record.
pub proof fn order_of_lines_is_ignored(a: [u8], b: [u8], renames: Renames) {
  require is_permutation(a.parts('\n'), b.parts('\n'))
  claim if parse(a, renames) fails _ { not (parse(b, renames) succeeds) }
  claim if parse(a, renames) returns first and parse(b, renames) returns second { first == second }

  (in_a, in_b) = (entries_in(a.parts('\n')), entries_in(b.parts('\n')))
  same_entries(a.parts('\n'), b.parts('\n'))
  permutation_map(in_a, in_b, entry => renames.renamed(entry))
  if parse(a, renames) returns some(x) and parse(b, renames) returns some(y) {
    same_record(x, renames.applied_to(in_a), y, renames.applied_to(in_b))
  }
}

proof fn same_entries(a: [[u8]], b: [[u8]]) {
  require is_permutation(a, b)
  claim is_permutation(entries_in(a), entries_in(b))
  claim all_can_be_read(a) == all_can_be_read(b)
  decreases a.size

  // Take one line out of both. The rest agree, and that line adds the same entries to each.
  if a.last() is some(line) and b.find(line) is some(at) {
    rest = b[..at] + b[at + 1..]
    prove b == b[..at] + [line] + b[at + 1..]
    prove is_permutation(a[..a.size - 1], rest)
    same_entries(a[..a.size - 1], rest)
    prove entries_in(a) == entries_in(a[..a.size - 1]) + entries_on(line)
    prove entries_in(rest) == entries_in(b[..at]) + entries_in(b[at + 1..])
    prove entries_in(b) == entries_in(b[..at]) + entries_on(line) + entries_in(b[at + 1..])
  }
}

// Only one record is made from given entries: they settle its names, and then its pushes.
pub proof fn same_record(x: Record, a: [Entry], y: Record, b: [Entry]) {
  require is_permutation(a, b), x.is_made_from(a), y.is_made_from(b)
  claim x == y

  names_are_kept(x, a, y, b)
  names_are_kept(y, b, x, a)
  same_members_sorted(x.names, y.names, (one, other) => key_of(one).less(key_of(other)))
  permutation_map(a, b, entry => (entry.at, entry.date, key_of(entry.name)))
  permutation_map(
    x.pushes.map(push => deed_of(x.names, push)),
    y.pushes.map(push => deed_of(x.names, push)),
    deed => push_for(x.names, deed),
  )

  // So the two records have the same pushes, and there's only one order to put them in.
  deeds_give_pushes(x)
  deeds_give_pushes(y)
  permutation_sorted(x.pushes, y.pushes, (one, other) => one.comes_before(other))
}

// Undoes `deed_of`, which it can because no two names have the same key.
spec fn push_for(names: [Text], deed: (Moment, time.Date, [u8])) -> Push {
  Push {
    at: deed.0,
    date: deed.1,
    who: Person.of(names.find_where(name => key_of(name) == deed.2) else 0) else 0,
  }
}

proof fn deeds_give_pushes(record: Record) {
  claim record.pushes
      .map(push => deed_of(record.names, push))
      .map(deed => push_for(record.names, deed))
    == record.pushes
}

proof fn names_are_kept(x: Record, a: [Entry], y: Record, b: [Entry]) {
  require is_permutation(a, b), x.is_made_from(a), y.is_made_from(b)
  claim every name in x.names { y.names.has(name) } by {
    prove any entry in b { entry.name == name }
    prove every other in y.names {
      if key_of(other) == key_of(name) { other == name }
    } by {
      one_is_usual(name, a, other, b)
    }
  }
}

proof fn one_is_usual(name: Text, a: [Entry], other: Text, b: [Entry]) {
  require is_permutation(a, b), is_usual(name, a), is_usual(other, b), key_of(name) == key_of(other)
  claim name == other

  prove uses_of(name, a) == uses_of(name, b) and uses_of(other, a) == uses_of(other, b)
}

// Every spelling is listed once with its true count, in order of preference.
spec fn are_ranked(spellings: [Spelling], found: [Entry]) -> Bool {
  (every later in 0..spellings.size {
    every earlier in 0..later { is_preferred(spellings[earlier], spellings[later]) }
  })
    and (every spelling in spellings {
      spelling.uses == uses_of(spelling.name, found) and spelling.uses > 0
    })
    and (every entry in found {
      any spelling in spellings { spelling.name == entry.name }
    })
}

spec fn is_preferred(a: Spelling, b: Spelling) -> Bool {
  if a.key != b.key {
    a.key < b.key
  } else if a.uses != b.uses {
    a.uses > b.uses
  } else {
    a.name < b.name
  }
}

spec fn is_grouped(spellings: [Spelling]) -> Bool {
  every at, spelling in spellings {
    spelling.key == key_of(spelling.name) and (at == 0 or spellings[at - 1].key <= spelling.key)
  }
}
