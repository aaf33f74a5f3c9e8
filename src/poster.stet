// Lays out the whole poster.
import ./billing { Letters, Top }
import ./chart
import ./frame
import ./furnace { HalfLife }
import ./headlines
import ./lettering
import ./print { Line }
import ./record { Record }
import ./scene
import ./show { Show }
import ./small_print
import ./wording

pub type Width = Int where 60 <= it <= 500

pub data Design {
  width: Width = 80,
  half_life: HalfLife? = none,
  invented_from: Int? = none,  // the seed, if the crew was made up
  top: Top? = none,            // how many to name on the bill, if not everyone
}

pub fn draw(take record: Record, design: Design) -> List<Line> {
  inner_width = design.width - frame.border_columns
  width = inner_width - 2
  show = Show(record, design.half_life, name => lettering.fits(name, width))
  sections = [
    masthead(show, width) + provenance(design, width),
    headlines.draw(show, design.top, width),
    stage(show, width),
    small_print.draw(show, width),
  ]
  frame.framed(sections.flat_map(section => [Line()] + section), inner_width)
}

fn masthead(show: Show, width: Int) -> List<Line> {
  record = show.record
  pushes = wording.pushes(record.pushes.size)
  dates = wording.dates(record.first().date, record.last().date)
  title(show, width)
    + print.paragraph("AT AN IMAGINED FURNACE IN ANCIENT AKSUM", :gold, width)
    + print.paragraph(
      "{pushes} of air by a crew of {record.names.size.with_commas()}, {dates}",
      :cream,
      width,
    )
}

fn provenance(design: Design, width: Int) -> List<Line> {
  seed = design.invented_from else return []
  notice = "No entries were given, so this crew is invented (--seed {seed})."
  print.paragraph(notice, :brass, width)
}

// The crew's colors need a darker ground than the poster's red.
fn stage(show: Show, width: Int) -> List<Line> {
  panel = [Line()] + scene.draw(show, width) + [Line()] + chart.draw(show, width) + [Line()]
  [frame.heading("AT THE BELLOWS", width)]
    + panel.map(line => print.on_paper(print.centered(line, width), :night))
}

// The title is drawn only if the headliner's letters will be bigger.
fn title(show: Show, width: Int) -> List<Line> {
  if Int(show.bill.letters[0]) > Int(Letters.small) {
    if lettering.set("Who Kept the Fire", :small, :cream, width) is some(drawn) { return drawn }
  }

  [[print.span("WHO KEPT THE FIRE", :cream)]]
}
