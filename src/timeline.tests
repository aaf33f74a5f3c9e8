import ./model
import ./samples { Turns, entries_from, entry, record_from, record_of, record_with }

fn axis(first: Str, last: Str) -> Text { Timeline(record_of("{first} Ada\n{last} Ben"), 40).axis() }

expect axis("2023-11-01", "2024-03-01") == "Nov      Dec        2024      Feb"
expect axis("2023-02-01", "2024-06-01") == "    Apr     Jul    Oct     2024   Apr"
expect axis("2020-06-01", "2024-06-01") == "     2021      2022      2023      2024"
expect axis("2024-03-01", "2024-03-05") == "1 Mar     2 Mar     3 Mar     4 Mar"
expect axis("2024-03-01 9:00", "2024-03-01 13:00") == "09:00     10:00     11:00     12:00"

test "the heat falls from column to column until the furnace is cold" {
  record = record_of("2024-01-01 Ada\n2024-01-06 Ben")
  readings = Timeline(record, 5).readings(record, Furnace(record, 18h))
  expect readings[..3].map(reading => reading.in_hand / 3600.0) == [36.0, 12.0, 0.0]
  expect readings.map(reading => reading.warmth())
    == [:warm, :partly_cold, :cold, :cold, :partly_cold]
}

test "every push lands in its column, and any cold shows" (turns: Turns, columns: u8) {
  record = record_from(turns)
  furnace = Furnace(record, 7h)
  timeline = Timeline(record, Int(columns) + 1)
  readings = timeline.readings(record, furnace)
  expect readings.any(reading => reading.has_cold) == (furnace.cold_time() > 0.0)
  expect timeline.axis().size <= timeline.columns
  for push in record.pushes {
    column = timeline.column_of(push.at)
    expect timeline.start_of(column) <= push.at <= timeline.start_of(column + 1)
    expect readings[column].warmth() is not :cold
  }
}

test "a column shows the most warmth that any of its moments had in hand" (turns: Turns) {
  // With these two, the record is 15 columns of 27 hours, and each push is on the hour.
  found = [entry("zed", 0h), entry("zed", 405h)] + entries_from(turns)
  record = record_with(found)
  for column, reading in Timeline(record, 15).readings(record, Furnace(record, 7h)) {
    hours = List.filled_by(if column == 14 { 28 } else { 27 }, hour => 27 * column + hour)
    peak = hours.map(hour => model.in_hand(found, Moment.epoch() + 1h * hour, 7h)).max()
    expect peak is some(most) and (reading.in_hand - most).abs() < 0.001
  }
}
