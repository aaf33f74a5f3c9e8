// The band of heat, and below it a lane of strokes for each person.
import unicode
import ./lookalikes
import ./print { Ink, Line, Span, gap, span }
import ./show { Show }
import ./timeline { Reading, Timeline, Warmth }
import ./wording

const label_columns = 10

// The most strokes in one column of a lane. In a busier record, a stroke stands for several pushes.
const max_strokes = 12
const stroke_cells: List<Text> = [" ", "│", "║"]

// From the bottom row of the band to the top.
const flame: List<Ink> = [:scarlet, :ember, :orange, :amber, :gold, :straw, :cream]
const eighths: List<Text> = [" ", "▁", "▂", "▃", "▄", "▅", "▆", "▇", "█"]

pub fn draw(show: Show, width: Int) -> List<Line> {
  columns = width - label_columns - 2
  timeline = Timeline(show.record, columns)
  readings = timeline.readings(show.record, show.furnace)
  var lines = band(readings)
  lines.push(labeled("", :ash, readings.map(reading => hearth(reading.warmth()))))
  lines.push(labeled("", :ash, [span(timeline.axis(), :ash)]))

  counts = count_pushes(show, timeline)
  per_stroke = most(counts.map(row => most(row))).ceil_div(max_strokes)
  shares_label = find_shared_labels(show.record.names)
  for position, act in show.bill.acts {
    (name, ink) = (show.name(act.who), print.crew_ink(position))
    strokes = counts[act.who].map(pushes => pushes.ceil_div(per_stroke))
    if shares_label[act.who] {
      lines.extend(print.paragraph(name, ink, width) + lane("", ink, strokes))
    } else {
      lines.extend(lane(name, ink, strokes))
    }
  }

  lines.map(line => line + [gap(width - print.width_of(line))]) + [Line()] + key(per_stroke)
}

fn labeled(label: Str, ink: Ink, marks: [Span]) -> Line {
  [span(unicode.pad_start(cut_to_fit(label), label_columns), ink), gap(1)] + marks
}

fn cut_to_fit(label: Str) -> Text { unicode.truncate(label, label_columns) }

// For each name, whether its label would read the same as another's.
fn find_shared_labels(names: [Text]) -> List<Bool> {
  labels = names.map(name => lookalikes.fold(cut_to_fit(name)))
  var counts = Map<Text, Int>()
  for label in labels { counts.increment(label) }
  labels.map(label => counts.get(label) != 1)
}

// The height is how long the fire could last unaided, so it falls in a straight line as it cools.
fn band(readings: [Reading]) -> List<Line> {
  peak = readings.map(reading => reading.in_hand).max() else panic("there's a column")
  heights = readings.map(reading => {
    (reading.in_hand / peak * F64(8 * flame.size)).ceil().to_int() else panic("a push gives warmth")
  })

  List
    .filled_by(flame.size, row => {
      label = if row == flame.size - 1 { "hottest" } else if row == 0 { "embers" } else { "" }
      labeled(
        label,
        :ash,
        heights.map(height => span(eighths[(height - 8 * row).clamp(0, 8)], flame[row])),
      )
    })
    .reversed()
}

table hearth(warmth: Warmth) -> Span {
  :warm        => span("▀", :red)
  :partly_cold => span("-", :frost)
  :cold        => span("=", :frost)
}

// How many pushes each person made in each column.
fn count_pushes(show: Show, timeline: Timeline) -> List<List<Int>> {
  var counts = List.filled(show.record.names.size, List.filled(timeline.columns, 0))
  for push in show.record.pushes { counts[push.who][timeline.column_of(push.at)] += 1 }
  counts
}

fn most(counts: [Int]) -> Int { counts.max() else panic("there's a person and a column") }

// Strokes stand two to a cell, and a lane grows upward to hold its busiest column.
fn lane(name: Str, ink: Ink, strokes: [Int]) -> List<Line> {
  List
    .filled_by(most(strokes).ceil_div(2), row => {
      marks = strokes.map(count => stroke_cells[(count - 2 * row).clamp(0, 2)]).join("")
      labeled(if row == 0 { name } else { "" }, ink, [span(marks, ink)])
    })
    .reversed()
}

fn key(per_stroke: Int) -> List<Line> {
  worth = if per_stroke == 1 { "one push" } else { "up to {wording.pushes(per_stroke)}" }
  [
    [span("each stroke {stroke_cells[1]} is {worth} of air", :ash)],
    [
      hearth(:cold),
      span(" cold throughout   ", :ash),
      hearth(:partly_cold),
      span(" cold in part", :ash),
    ],
  ]
}
