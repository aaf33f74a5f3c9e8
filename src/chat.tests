import ./samples { record_of }

// A chat in which Tom writes at midnight on each date.
fn on_dates(dates: [Text]) -> Text { dates.map(date => "{date}, 0:00 - Tom: hi\n").join("") }

fn dates_in(input: Str, dates: Order? = none) -> List<Text> {
  parse(input, Settings { dates }).record.pushes.map(push => "{push.date}")
}

test "any stamp can settle the order, even a later one or a notice's" {
  expect dates_in(on_dates(["1/2/24", "13/2/24"])) == ["2024-02-01", "2024-02-13"]
  expect dates_in(on_dates(["1/2/24", "2/13/24"])) == ["2024-01-02", "2024-02-13"]
  expect dates_in(on_dates(["1/2/24"]) + "2/13/24, 0:00 - Ann left") == ["2024-01-02"]
}

test "the order is asked for only if it changes a message's date" {
  unsettled = on_dates(["3/3/24", "1/2/24"])
  expect parse(unsettled) fails Refusal.unsettled_order
  expect dates_in(unsettled, :dmy) == ["2024-02-01", "2024-03-03"]
  expect dates_in(unsettled, :mdy) == ["2024-01-02", "2024-03-03"]
  expect dates_in(on_dates(["3/3/24", "2024-04-05"]) + "1/2/24, 0:00 - Ann left")
    == ["2024-03-03", "2024-04-05"]
}

// Both orders give the same record here, but they disagree on each message.
expect parse(on_dates(["1/2/24", "2/1/24"])) fails Refusal.unsettled_order

test "the bad line is the one that rules out the last order left" {
  mixed = on_dates(["1/2/24", "13/2/24", "2/14/24", "30/2/24"])
  expect dates_in(mixed, each(none, :dmy)) fails BadLine { number: 3, problem: :other_order }
  expect dates_in(mixed, :mdy) fails BadLine { number: 2, problem: :other_order }
  expect parse(
    on_dates(["1/2/24"]) + "{each("30/2/24", "2024-02-30")} 9:00 - Ann left"
  ) fails BadLine { number: 2, problem: :bad_date }
}

test "the first bad line is named, whatever is wrong with later ones" {
  (bad_date, bad_time) = ("30/2/24 9:00 - Tom: hi", "1/2/24 24:00 - Tom left")
  expect parse("\n{bad_date}\n{bad_time}") fails BadLine { number: 2, problem: :bad_date }
  expect parse("\n{bad_time}\n{bad_date}") fails BadLine { number: 2, problem: :no_such_time }
}

test "only blank lines may come before the first stamp" {
  chat = on_dates(["1/1/24"])
  expect parse("\u{feff}\r\n \n{chat}").record == record_of("2024-01-01 Tom")
  expect parse(
    "\n{each("hello", "# spring", "date,name", "2024-01-01 Tom")}\n{chat}"
  ) fails BadLine { number: 2, problem: :no_stamp }
}

expect parse(each("", "\n \n", "1/2/24 9:00 - Tom left\nTom: hi")) fails Refusal.no_messages

test "the last line break doesn't begin another line" {
  (end, other_lines) = each(("", 0), ("\n", 0), ("\r\n", 0), ("\n\n", 1), ("\nmore", 1))
  expect parse("1/1/24 9:00 - Tom: hi{end}").counts
    == LineCounts { messages: 1, notices: 0, other_lines }
}

fn ignoring(names: [Text], renames: [Text] = []) -> Settings {
  Settings { ignored: Ignored(names), renames: Renames.parse(renames) }
}

test "an ignored message can settle the order, but can't leave it unsettled" {
  settling = on_dates(["1/2/24"]) + "13/2/24 9:00 - Group: hi"
  expect parse(settling, ignoring(["Group"])).record == record_of("2024-02-01 Tom")
  unsettled = on_dates(["3/3/24"]) + "1/2/24 9:00 - Group: hi"
  expect parse(unsettled, ignoring(["Group", "GROUP"])).record == record_of("2024-03-03 Tom")
}

test "ignoring comes before renaming" {
  chat = on_dates(["3/3/24"]) + "4/4/24 0:00 - Ann: hi"
  expect parse(chat, ignoring(["Ann"], ["Tom=Ann"])).record == record_of("2024-03-03 Ann")
  expect parse(chat, ignoring(["Ann"], ["Ann=Ben"])) fails people.Unmatched { name: "Ann" }
  expect parse(chat, ignoring(["Ben"], ["Ann=Ben"])) fails people.Unmatched { name: "Ben" }
}

test "a name that matches nobody is reported only if the chat is otherwise good" {
  expect parse(on_dates(["3/3/24"]), ignoring(["Tom", "Tim"])) fails Refusal.no_messages
  expect parse(on_dates(["1/2/24"]), ignoring(["Tim"])) fails Refusal.unsettled_order
}
