import ../written { Loose, Note, OtherTime, Spelling }
import ./reader { read_line }
import ./readings { march_by, read }

test "a time of day, with or without an offset" {
  when = each(
    "2024-03-01 9:30",
    "2024-03-01,09:30",
    "2024-03-01 09:30:00 UTC",
    "2024-03-01T09:30:00.000000Z",
    "2024-03-01T12:30+03:00",
    "2024-03-01 12:30:00 +0300",
    "2024-02-29 23:30-10",
  )
  expect read(each("{when} Zoe", "Zoe,{when}")) == march_by("Zoe", day: 1, at: 9h + 30m)
}

expect read_line("2024-02-29 23:30-10 Zoe")?.date == time.Date.of(2024, 2, 29)

expect read("2024-03-01 {each("23:30+14:00", "09:30Z")} Ben")
  == march_by("Ben", day: 1, at: 9h + 30m)

expect read("2024-02-29 21:30-12:00: Ben") == march_by("Ben", day: 1, at: 9h + 30m)

test "a time that would have to be guessed at is refused" {
  expect read("2024-03-01 {each("25:00", "2:30pm", "10:00+3", "1:2")} Ada") == :refused(:bad_time)
  expect read("2024-03-01 2:30 {each("PM", "pm:")} Ada") == :refused(:unclear_time)
}

test "a zone, a pm or a second time isn't taken for a name" {
  unclear =
    each(" 10:00 GMT ", ",10:00,+03:00,", ",2:30,pm,", " 10:00:00,123 ", " 2pm ", " Ada2024-03-09 ")
  expect read("2024-03-01{unclear}Ben") == :refused(:unclear_time)
  no_offset = each("15:00-17:00", "10:00-12:01", "10:00+14:01", "10:00+0:3", "10:00 +20 100 123")
  expect read("2024-03-01 {no_offset} Ben") == :refused(:bad_time)
}

// A line in a form that isn't offered may be refused, but mustn't be misread.
fn expect_no_guess(line: Str, spelling: Spelling, minutes: Int) {
  expect read(line) is :refused(_) or read(line) == march_by(spelling.shown, 1, 1m * minutes)
}

test "however a time is written, the line is read as it was meant or is refused" (
  spelling: Spelling,
  note: Note,
) {
  name = spelling.typed
  for gap in [" ", ",", "\t", " - ", " — "] {
    for other in OtherTime.all {
      // "14:30:00,000,Ada" is in an offered form: it's somebody called 000, with a note.
      if other is :comma_ms and gap == "," { continue }
      expect_no_guess("{other.typed}{gap}{name}{note.typed}", spelling, 870)
      expect_no_guess("{name}{gap}{other.typed}{note.typed}", spelling, 870)
    }

    for loose in Loose.all {
      expect_no_guess("{loose.typed}{gap}{name}{note.typed}", spelling, loose.minutes)
      expect_no_guess("{name}{gap}{loose.typed}{note.typed}", spelling, loose.minutes)
    }
  }
}
