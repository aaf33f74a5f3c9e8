// Reads a group chat, as a phone exports it, into a record.
part proofs/chat

import ./chat_line { ChatLine }
import ./entries { Entry }
import ./people { Ignored, Renames }
import ./problems { BadLine, Problem }
import ./record { Record }
import ./safe_names { is_safe }
import ./stamps { Order }

pub data Settings {
  dates: Order? = none,
  ignored: Ignored = Ignored([]),
  renames: Renames = Renames(),
}

pub data LineCounts { messages: Int, notices: Int, other_lines: Int }
pub data Chat { record: Record, counts: LineCounts }

pub table Refusal | message: LogLine {
  unsettled_order | "the day or the month could come first; give --dates dmy or --dates mdy"
  no_messages     | "the chat has no messages"
}

pub fn parse(input: [u8], settings: Settings = Settings {}) -> Chat {
  spec typed = split_lines(input)
  spec counted = lines_in(typed).map(line => after_ignoring(line, settings.ignored))

  // Every line is counted once, and each message is one push.
  claim if succeeds {
    result.counts.messages + result.counts.notices + result.counts.other_lines == typed.size
      and result.counts.messages == counted.count(line => line is :message(_, _))
      and result.counts.notices == counted.count(line => line is :notice(_))
      and result.counts.messages == result.record.pushes.size
  }

  // The order is never guessed: one works, and any that works gives this record.
  claim if succeeds { are_good(typed, settings.dates) }
  claim if succeeds {
    every order: Order {
      if works(order, settings.dates, lines_in(typed)) {
        result.record.is_made_from(meant_by(lines_in(typed), settings, order))
      }
    }
  }

  claim if succeeds {
    every name in result.record.names { is_safe(name) }
  }

  // A line that's named is the first bad one.
  claim if fails BadLine { number, .. } { is_first_bad_line(number, typed, settings.dates) }

  (written, orders) = read_lines(split_lines(input), settings.dates)
  lines = written.map(line => after_ignoring(line, settings.ignored))
  found = entries_in(lines, settled_order(lines, orders))
  prove every entry in found { is_safe(entry.name) }
  if found.is_empty() { fail Refusal.no_messages }

  settings.ignored.check_matched(written.filter_map(line => line.sender()))
  crew = Record.of(settings.renames.apply(found)) else panic("there's a message")
  Chat { record: crew, counts: count_lines(lines) }
}

// The line break that ends the input doesn't begin another line.
fn split_lines(input: [u8]) -> List<[u8]> {
  (input.strip_suffix("\n") else input).split('\n').list()
}

// Returns the lines, and the orders in which every stamp's date exists. There's at least one.
fn read_lines(typed: [[u8]], given: Order?) -> (List<ChatLine>, List<Order>) {
  claim succeeds == are_good(typed, given)
  claim if succeeds { result.0 == lines_in(typed) }
  claim if succeeds {
    every order: Order { result.1.has(order) == works(order, given, result.0) }
  }

  claim if succeeds {
    every line in result.0 {
      if line is :message(_, sender) { is_safe(sender) }
    }
  }

  claim if fails BadLine { number, .. } { is_first_bad_line(number, typed, given) }

  var lines = List<ChatLine>(), has_begun = false
  var orders: List<Order> = if given is some(order) { [order] } else { [:dmy, :mdy] }
  for at, bytes in typed {
    invariant lines == lines_in(typed[..at]) and are_good(typed[..at], given)
    invariant has_begun == any line in lines { line.stamp() is not none }
    invariant every order: Order { orders.has(order) == works(order, given, lines) }
    invariant every line in lines {
      if line is :message(_, sender) { is_safe(sender) }
    }

    number = at + 1
    line = chat_line.read(bytes) catch problem { fail BadLine { number, problem } }
    if line is :continuation and not has_begun { fail BadLine { number, problem: :no_stamp } }
    if line.stamp() is some(stamp) {
      has_begun = true
      orders.retain(order => stamp.date(order) is not none)
      if orders.is_empty() { fail BadLine { number, problem: date_problem(stamp) } }
    }

    lines.push(line)
  }

  (lines, orders)
}

// Says why a stamp ruled out the last order left.
fn date_problem(stamp: stamps.Stamp) -> Problem {
  if stamp.dmy is none and stamp.mdy is none { :bad_date } else { :other_order }
}

fn after_ignoring(line: ChatLine, ignored: Ignored) -> ChatLine {
  if line is :message(stamp, sender) and ignored.has(sender) { :notice(stamp) } else { line }
}

// If two orders are left, either will do so long as they give every message the same date.
fn settled_order(lines: [ChatLine], orders: [Order]) -> Order {
  claim if succeeds {
    every order in orders { messages_in(lines, order) == messages_in(lines, result) }
  }

  if orders.size > 1 and lines.any(line => line is :message(stamp, _) and stamp.dmy != stamp.mdy) {
    fail Refusal.unsettled_order
  }

  orders[0]
}

fn entries_in(lines: [ChatLine], order: Order) -> List<Entry> {
  claim result == messages_in(lines, order)
  claim result.size == lines.count(line => line is :message(_, _))
  claim every entry in result {
    any line in lines { line.sender() == entry.name }
  }

  var found = List<Entry>()
  for line in lines {
    :message(stamp, name) = line else continue
    date = stamp.date(order) else panic("every stamp's date exists in this order")
    found.push(Entry { at: date.start_of_day() + stamp.since_midnight, date, name })
  }

  found
}

fn count_lines(lines: [ChatLine]) -> LineCounts {
  LineCounts {
    messages: lines.count(line => line is :message(_, _)),
    notices: lines.count(line => line is :notice(_)),
    other_lines: lines.count(line => line is :blank | :continuation),
  }
}
