// Reads the stamp in each of its two forms.
fn stamp_of(when: Str) -> Stamp {
  line = each("{when} - Tom: hi", "[{when}] Tom: hi")
  (stamp, rest) = cut(line) else panic("it's stamped")
  expect rest == "Tom: hi"
  stamp
}

test "a date is read in both orders, unless its year comes first" {
  (march, december) = (time.Date.of(2024, 3, 12), time.Date.of(2024, 12, 3))
  comma = each(",", "")
  since_midnight = 18h + 30m
  for date in ["12/03/2024", "12.3.24", "12-03-24", "12/3-2024"] {
    expect stamp_of("{date}{comma} 18:30") == Stamp { dmy: march, mdy: december, since_midnight }
  }

  expect stamp_of("2024-03-12{comma} 18:30") == Stamp { dmy: march, mdy: march, since_midnight }
}

test "a stamp's date may exist in only one order, or in neither" {
  expect stamp_of("13/2/99 0:00")
    == Stamp { dmy: time.Date.of(2099, 2, 13), mdy: none, since_midnight: 0s }
  expect stamp_of("2/29/00 0:00")
    == Stamp { dmy: none, mdy: time.Date.of(2000, 2, 29), since_midnight: 0s }
  expect stamp_of("{each("29/2/23", "0/1/24", "13/13/24", "2024-13-01")} 0:00")
    == Stamp { dmy: none, mdy: none, since_midnight: 0s }
}

fn time_of(clock: Str) -> Duration { stamp_of("1/2/24, {clock}").since_midnight }

test "every hour of the day is read by either clock" {
  hour = each(0..24)
  on_dial = [12, 1, 2, 3, 4, 5, 6, 7, 8, 9, 10, 11][hour % 12]
  half = if hour < 12 { "am" } else { "pm" }
  expect time_of("{hour}:05") == 1h * hour + 5m
  expect time_of("{on_dial.zero_pad(2)}:59:59 {half}") == 1h * hour + 59m + 59s
}

test "am and pm come in any case, with or without dots and a space" {
  gap = each("", " ", "\u{a0}", "\u{202f}")
  (am, pm) = each(("am", "pm"), ("AM", "PM"), ("a.m.", "p.m."), ("A.m", "pM."))
  expect time_of("6:30{gap}{am}") == 6h + 30m and time_of("6:30{gap}{pm}") == 18h + 30m
}

test "an impossible time is refused, but only in a whole stamp" {
  clock = each("24:00", "9:60", "23:59:60", "0:30 am", "13:00 pm", "00:00PM")
  expect time_of(clock) fails :no_such_time
  expect cut("1/2/24, {clock} or so") is none
}

test "a line that only resembles a stamp has none" {
  line = each(
    "",
    "2024-05-01 Ben",
    "04/05/2024 at 10:00, or later",
    " 1/2/24, 9:30 - Tom: hi",
    "1/2/24,9:30 - Tom: hi",
    "1/2/24, 9:30 Tom: hi",
    "1/2/24, 9:30 – Tom: hi",
    "1/2/24, 9:30 -10:30: lunch",
    "1/2/24, 9:30] Tom: hi",
    "[1/2/24, 9:30 - Tom: hi",
    "1/2/024, 9:30 - Tom: hi",
    "001/2/24, 9:30 - Tom: hi",
    "2024/03/12, 9:30 - Tom: hi",
    "2024-3-12, 9:30 - Tom: hi",
    "1/2/24, 9:3 - Tom: hi",
    "1/2/24, 109:30 - Tom: hi",
    "1/2/24, 9:30:5 - Tom: hi",
    "1/2/24, 9:30  pm - Tom: hi",
  )
  expect cut(line) is none
}
