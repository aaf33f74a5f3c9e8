// Divides a record's time into the chart's columns.
import time
import ./furnace { Furnace }
import ./record { Record }
import ./wording

pub type Timeline { start: Moment, span: Duration, pub readonly columns: Size } where columns > 0

// A record of one moment has one column.
pub fn Timeline.new(record: Record, columns: Size) -> Timeline {
  span = record.span()
  Timeline { start: record.first().at, span, columns: if span == 0s { 1 } else { columns } }
}

// The last column includes the record's last moment.
pub fn Timeline.column_of(self, at: Moment) -> Int {
  if at == @start + @span { return @columns - 1 }
  Int(i128((at - @start).micros()) * @columns / @span.micros())
}

// The first moment in a column.
fn Timeline.start_of(self, column: Int) -> Moment {
  @start + 1us * Int((i128(@span.micros()) * column + @columns - 1) / @columns)
}

pub type Warmth = warm | partly_cold | cold

// `in_hand` is the most warmth that the furnace had in hand during the column, in seconds.
pub data Reading { in_hand: F64 = 0.0, has_cold: Bool = false }

pub fn Reading.warmth(self) -> Warmth {
  if not @has_cold { :warm } else if @in_hand > 0.0 { :partly_cold } else { :cold }
}

pub fn Timeline.readings(self, record: Record, furnace: Furnace) -> List<Reading> {
  var readings = List.filled(@columns, Reading {})
  for at, push in record.pushes {
    next = record.pushes.get(at + 1) else push
    in_hand = furnace.time_in_hand(furnace.strokes[at].heat)
    for column in @column_of(push.at)..=@column_of(next.at) {
      from = (max(@start_of(column), push.at) - push.at).float_seconds()
      until = (min(@start_of(column + 1), next.at) - push.at).float_seconds()
      edit reading = readings[column]
      reading.in_hand = max(reading.in_hand, in_hand - from)
      if until > from and until > in_hand { reading.has_cold = true }
    }
  }

  readings
}

// The axis marks the finest unit that gets at least `min_columns`.
table Unit     | length: Duration | min_columns: Int {
  five_minutes | 5m               | 2
  hour         | 1h               | 1
  day          | 24h              | 1
  month        | 24h * 30         | 4
  quarter      | 24h * 91         | 5
  year         | 24h * 365        | 0
}

// Two moments have the same label only if they're in the same unit, or far apart.
fn Unit.label(self, at: Moment) -> Text {
  date = time.date(at)
  clock = time.time_of_day(at)
  match self {
    :five_minutes => "{clock.hour.zero_pad(2)}:{(clock.minute / 5 * 5).zero_pad(2)}"
    :hour => "{clock.hour.zero_pad(2)}:00"
    :day => "{date.day} {wording.month(date)}"
    :month | :quarter => {
      month = if self is :month { date.month } else { (date.month - 1) / 3 * 3 + 1 }
      if month == 1 { "{date.year}" } else { time.month_names[month - 1][..3] }
    }
    :year => "{date.year}"
  }
}

// Each label begins in the column where its hour, day, month or year does, in UTC.
pub fn Timeline.axis(self) -> Text {
  unit = Unit.all.first_where(unit => @span / unit.length * unit.min_columns <= @columns)
    else panic("years always fit")
  var axis = "", previous = unit.label(@start - 1us)
  for column in 0..@columns {
    label =
      unit.label(if column == @columns - 1 { @start + @span } else { @start_of(column + 1) - 1us })
    has_room = (axis.is_empty() or axis.size < column) and column + label.size <= @columns
    if label != previous and has_room { axis = axis.pad_end(column) + label }
    previous = label
  }

  axis
}
