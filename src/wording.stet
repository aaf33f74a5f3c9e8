// How the poster words dates, lengths of time and lists.
import time

pub fn to_minutes(seconds: F64) -> Int {
  (seconds / 60.0).round().to_int() else panic("a length of time is finite")
}

// Days are the largest unit, since months and years have no exact length.
pub fn minutes(total: Int) -> Text {
  require total >= 0

  units = [(total / 1440, "day"), (total / 60 % 24, "hour"), (total % 60, "minute")]
  parts =
    units.filter(((count, _)) => count > 0).map(((count, unit)) => counted(count, unit, "{unit}s"))
  if parts.is_empty() { "0 minutes" } else { parts.join(" ") }
}

pub fn seconds(length: F64) -> Text { minutes(to_minutes(length)) }

// For a length of a minute or more that mustn't be rounded.
pub fn exactly(length: Duration) -> Text {
  (whole, over) = (length / 1m, (length - length.round_down(1m)).float_seconds())
  if over == 0.0 { return minutes(whole) }
  "{minutes(whole)} {over.to_fixed(6).without_trailing_zeros()} {if over == 1.0 { "second" } else { "seconds" }}"
}

pub fn counted(count: Int, one: Str, many: Str) -> Text {
  "{count.with_commas()} {if count == 1 { one } else { many }}"
}

pub fn pushes(count: Int) -> Text { counted(count, "push", "pushes") }

pub fn month(date: time.Date) -> Str { time.month_names[date.month - 1][..3] }

pub fn date(day: time.Date) -> Text { "{day.day} {month(day)} {day.year}" }

pub fn dates(first: time.Date, last: time.Date) -> Text {
  if first == last { "on {date(first)}" } else { "{date(first)} to {date(last)}" }
}

pub fn list(names: [Text]) -> Text {
  if names.size < 2 { return names.join("") }
  "{names[..names.size - 1].join(", ")} and {names[names.size - 1]}"
}

expect minutes(0) == "0 minutes" and minutes(1501) == "1 day 1 hour 1 minute"
expect minutes(1440 * 1200 + 59) == "1,200 days 59 minutes"
expect seconds(7170.0) == "2 hours" and seconds(7169.0) == "1 hour 59 minutes"
expect date(time.date(Moment.epoch())) == "1 Jan 1970"
expect list(["Ada"]) == "Ada" and list(["Ada", "Ben", "Cy"]) == "Ada, Ben and Cy"

test "a length of time reads back as the same number of minutes" (total: u32) {
  read = minutes(total).replace(",", "").words().list().chunks(2).list().sum(part => {
    unit = match part[1].trim_suffix("s") {
      "day" => 1440
      "hour" => 60
      else => 1
    }

    unit * (part[0].to_int() else panic("a count comes first"))
  })

  expect read == total
}
