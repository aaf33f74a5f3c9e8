// What a chat's lines mean, for the claims in chat.stet.
part of chat

// A chat and a plain record of the same moments and people give the very same record.
pub proof fn same_as_plain_record(exported: [u8], settings: Settings, order: Order, plain: [u8]) {
  spec lines = lines_in(split_lines(exported))

  require works(order, settings.dates, lines)
  require is_permutation(meant_by(lines, settings, order), record.entries_in(plain.parts('\n')))

  claim if parse(exported, settings) returns read and record.parse(plain) returns some(other) {
    read.record == other
  }

  if parse(exported, settings) returns read and record.parse(plain) returns some(other) {
    record.same_record(
      read.record,
      meant_by(lines, settings, order),
      other,
      record.entries_in(plain.parts('\n')),
    )
  }
}

// The entries that the lines stand for in this order, after ignoring and renaming.
spec fn meant_by(lines: [ChatLine], settings: Settings, order: Order) -> [Entry] {
  settings.renames.applied_to(
    messages_in(lines.map(line => after_ignoring(line, settings.ignored)), order)
  )
}

spec fn messages_in(lines: [ChatLine], order: Order) -> [Entry] {
  lines.flat_map(line => messages_on(line, order))
}

spec fn messages_on(line: ChatLine, order: Order) -> [Entry] {
  :message(stamp, name) = line else return []
  date = stamp.date(order) else return []
  [Entry { at: date.start_of_day() + stamp.since_midnight, date, name }]
}

spec fn lines_in(typed: [[u8]]) -> [ChatLine] { typed.map(bytes => line_on(bytes)) }

spec fn line_on(bytes: [u8]) -> ChatLine {
  if chat_line.read(bytes) returns line { line } else { :blank }
}

// The order is the one that was given, if any, and every stamp's date exists in it.
spec fn works(order: Order, given: Order?, lines: [ChatLine]) -> Bool {
  (given is none or given == order) and every line in lines {
    if line.stamp() is some(stamp) { stamp.date(order) is not none }
  }
}

spec fn is_first_bad_line(number: Int, typed: [[u8]], given: Order?) -> Bool {
  1 <= number <= typed.size
    and are_good(typed[..number - 1], given)
    and not are_good(typed[..number], given)
}

// None of the lines is a bad one.
spec fn are_good(typed: [[u8]], given: Order?) -> Bool {
  lines = lines_in(typed)
  (every bytes in typed { chat_line.read(bytes) succeeds })
    and (works(:dmy, given, lines) or works(:mdy, given, lines))
    and begins_with_a_stamp(lines)
}

spec fn begins_with_a_stamp(lines: [ChatLine]) -> Bool {
  every at, line in lines {
    if line is :continuation {
      any earlier in 0..at { lines[earlier].stamp() is not none }
    }
  }
}
