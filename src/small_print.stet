// The announcements at the foot of the poster, and how its figures were reached.
import unicode
import ./feats
import ./frame
import ./print { Line, gap }
import ./show { Show }
import ./wording

const label_columns = 18

pub fn draw(show: Show, width: Int) -> List<Line> {
  room = width - label_columns
  [frame.heading("THE SMALL PRINT", width), Line()]
    + notice("LONGEST SOLO", print.wrap(solo(show), room), width)
    + notice("NARROWEST RESCUE", print.wrap(rescue(show), room), width)
    + notice("LAST APPEARANCES", last_appearances(show, room), width)
    + [Line()]
    + print.paragraph(method(show), :brass, width)
    + print.paragraph("The furnace is imagined. None of this is history.", :brass, width)
}

fn notice(label: Str, rows: [Text], width: Int) -> List<Line> {
  List.filled_by(rows.size, at => {
    line = [
      print.bold((if at == 0 { label } else { "" }).pad_end(label_columns), :gold),
      print.span(rows[at], :cream),
    ]
    line + [gap(width - print.width_of(line))]
  })
}

fn solo(show: Show) -> Text {
  found = feats.longest_solo(show.record, show.furnace)
    else return "None. Nobody kept the fire alone from one push to the next."
  length = wording.seconds(found.length().float_seconds())
  dates = wording.dates(found.first.date, found.last.date)
  "{show.name(found.first.who)}, alone for {length}: {wording.pushes(found.pushes)}, {dates}."
}

fn rescue(show: Show) -> Text {
  found = feats.narrowest_rescue(show.record, show.furnace)
    else return "None. Nobody came back to a furnace that was still warm."
  spare = if found.spare < 60.0 { "under a minute" } else { wording.seconds(found.spare) }
  "{show.names(found.people)}, on {wording.date(found.push.date)}, with {spare} to spare."
}

// The most recent comes first, in as many columns as fit.
fn last_appearances(show: Show, width: Int) -> List<Text> {
  lasts = show.tallies
    .map(tally => show.record.pushes[tally.last])
    .sorted_by(push => (-push.at.micros(), push.who))
  cells = lasts.map(push => "{wording.date(push.date).pad_start(11)}  {show.name(push.who)}")
  cell_width =
    (cells.map(cell => unicode.display_width(cell)).max() else panic("there's a crew")) + 3
  if cell_width - 3 > width { return cells.flat_map(cell => print.wrap(cell, width)) }
  cells.chunks((width + 3) / cell_width)
    .map(row => "{row.map(cell => unicode.pad_end(cell, cell_width)).join("").trim_end()}")
}

fn method(show: Show) -> Text {
  half_life = wording.exactly(show.furnace.half_life)
  cold = wording.seconds(show.furnace.cold_time())
  "Every push adds the same heat, which halves in {half_life}. Below a quarter of one push, "
    + "the furnace is cold. With everyone at work, it stood cold for {cold}."
}
