// Lays out the whole poster.
import ./frame
import ./furnace { HalfLife }
import ./print { Line }
import ./record { Record }
import ./show { Show }
import ./wording

pub type Width = Int where 60 <= it <= 500

pub data Design { width: Width = 80, half_life: HalfLife? = none }

pub fn draw(take record: Record, design: Design) -> List<Line> {
  inner_width = design.width - frame.border_columns
  width = inner_width - 2
  show = Show(record, design.half_life, _ => :capitals)
  sections = [masthead(show, width), figures(show, width)]
  frame.framed(sections.flat_map(section => [Line()] + section), inner_width)
}

fn masthead(show: Show, width: Int) -> List<Line> {
  record = show.record
  pushes = wording.counted(record.pushes.size, "push", "pushes")
  (first, last) = (wording.date(record.first().date), wording.date(record.last().date))
  dates = if first == last { "on {first}" } else { "{first} to {last}" }
  [frame.ribbon("W H O   K E P T   T H E   F I R E")]
    + print.paragraph("AT AN IMAGINED FURNACE IN ANCIENT AKSUM", :gold, width)
    + print.paragraph(
      "{pushes} of air by a crew of {record.names.size.with_commas()}, {dates}",
      :cream,
      width,
    )
}

fn figures(show: Show, width: Int) -> List<Line> {
  [frame.heading("THE BILL", width)] + show.bill.places().flat_map(place => {
    print.paragraph("{show.names(place.people)}: {wording.minutes(place.minutes)}", :cream, width)
  })
}
