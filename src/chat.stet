// Reads a group chat, as a phone exports it, into a record.
import ./chat_line { Line }
import ./entries { Entry }
import ./people { Ignored, Renames }
import ./record { BadLine, Record }
import ./stamps { Order }

pub data Settings {
  dates: Order? = none,
  ignored: Ignored = Ignored([]),
  renames: Renames = Renames(),
}

pub data Tally { messages: Int, notices: Int, other_lines: Int }
pub data Chat { record: Record, tally: Tally }

pub table Refusal | message: LogLine {
  unsettled_order | "the day or the month could come first; give --dates dmy or --dates mdy"
  no_messages     | "the chat has no messages"
}

pub fn parse(input: [u8], settings: Settings = Settings {}) -> Chat {
  (written, orders) = read_lines(split_lines(input), settings.dates)
  lines = written.map(line => after_ignoring(line, settings.ignored))
  found = entries_in(lines, settled_order(lines, orders))
  if found.is_empty() { fail Refusal.no_messages }

  settings.ignored.check_matched(written.filter_map(line => line.sender()))
  crew = Record.of(settings.renames.apply(found)) else panic("there's a message")
  Chat { record: crew, tally: tally_of(lines) }
}

// The line break that ends the input doesn't begin another line.
fn split_lines(input: [u8]) -> List<[u8]> {
  (input.strip_suffix("\n") else input).split('\n').list()
}

// Returns the lines, and the orders in which every stamp's date exists. There's at least one.
fn read_lines(typed: [[u8]], given: Order?) -> (List<Line>, List<Order>) {
  var lines = List<Line>(), has_begun = false
  var orders: List<Order> = if given is some(order) { [order] } else { [:dmy, :mdy] }
  for at, bytes in typed {
    number = at + 1
    line = chat_line.read(bytes) catch problem { fail BadLine { number, problem } }
    if line is :continuation and not has_begun { fail BadLine { number, problem: :no_stamp } }
    if line.stamp() is some(stamp) {
      has_begun = true
      orders.retain(order => stamp.date(order) is not none)
      if orders.is_empty() { fail BadLine { number, problem: date_problem(stamp) } }
    }

    lines.push(line)
  }

  (lines, orders)
}

// Says why a stamp ruled out the last order left.
fn date_problem(stamp: stamps.Stamp) -> entries.Problem {
  if stamp.dmy is none and stamp.mdy is none { :bad_date } else { :other_order }
}

fn after_ignoring(line: Line, ignored: Ignored) -> Line {
  if line is :message(stamp, sender) and ignored.has(sender) { :notice(stamp) } else { line }
}

// If two orders are left, either will do so long as they give every message the same date.
fn settled_order(lines: [Line], orders: [Order]) -> Order {
  if orders.size > 1 and lines.any(line => line is :message(stamp, _) and stamp.dmy != stamp.mdy) {
    fail Refusal.unsettled_order
  }

  orders[0]
}

fn entries_in(lines: [Line], order: Order) -> List<Entry> {
  var found = List<Entry>()
  for line in lines {
    :message(stamp, name) = line else continue
    date = stamp.date(order) else panic("every stamp's date exists in this order")
    found.push(Entry { at: date.start_of_day() + stamp.since_midnight, date, name })
  }

  found
}

fn tally_of(lines: [Line]) -> Tally {
  Tally {
    messages: lines.count(line => line is :message(_, _)),
    notices: lines.count(line => line is :notice(_)),
    other_lines: lines.count(line => line is :blank | :continuation),
  }
}
