import ./samples { Turns, record_from, record_of }

test "headings, comments, blank lines and Windows line endings aren't entries" {
  record = record_of("\u{feff}date,name\r\n# spring\r\n\r\n2024-03-09,Ben\r\n2024-03-01,Ada\r\n")
  expect record.pushes.map(push => "{push.date} {record.names[push.who]}")
    == ["2024-03-01 Ada", "2024-03-09 Ben"]
  expect record.span() == 24h * 8
}

test "one person goes by their commonest spelling, and repeated entries all count" {
  record = record_of("2024-03-01 ZOË\n2024-03-01 Zoe\u{308}\n2024-03-01 Zoë\n2024-03-01 Zoe")
  expect record.names == ["Zoe", "Zoë"]
  expect record.pushes.map(push => push.who) == [0, 1, 1, 1]
}

expect parse("") is none and parse("date,name\n# nothing yet\n") is none
expect parse("2024-03-01 Ada\n\nBen") fails BadLine { number: 3, problem: :no_date }
expect parse("\t2024-03-01\tbeans") fails BadLine { number: 1, problem: :no_name }
expect parse([0xff]) fails BadLine { number: 1, problem: :not_utf8 }

test "lines that end with a bare carriage return are refused, and not read as one" {
  first = each("2024-03-01 Ada", "2024-03-01,Ada,beans", "date,name,note", "# spring")
  expect parse("{first}\r2024-03-09,Ben\r") fails BadLine { number: 1, problem: :stray_return }
}

test "a heading or a byte-order mark means the same on any line" {
  line = each("date,name", "\u{feff}date,name", "\u{feff}Ada 2024-03-09", "\u{feff}# 2024-03-09")
  record = record_of("2024-03-01 Ada\n{line}")
  expect record == record_of("{line}\n2024-03-01 Ada") and record.names == ["Ada"]
}

test "a line with a date is never skipped as a heading" {
  expect parse("Day,From,2024-03-01") fails BadLine { number: 1, problem: :dated_heading }
  expect record_of("Day,2024-03-01,from").names == ["Day"]
}

test "every entry is kept, whatever the order" (turns: Turns) {
  record = record_from(turns)
  expect record == record_from(turns.reversed())
  expect record.pushes.map(push => push.at).is_sorted()
  expect record.pushes.map(push => "{push.at.seconds() / 3600} {record.names[push.who]}").sorted()
    == turns.map(turn => "{turn.hour} {turn.who.name}").sorted()
}
