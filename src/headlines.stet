// The bill as it's printed: each place's names in their lettering, with the figure below.
import unicode
import ./billing { Place, Top }
import ./frame
import ./lettering
import ./print { Ink, Line, bold, span }
import ./record { Person }
import ./show { Show }
import ./wording

pub fn draw(show: Show, top: Top?, width: Int) -> List<Line> {
  billing.Lineup { places, others } = show.bill.lineup(top)
  var lines = top_of_the_bill(show, places[0], width)
  for at, place in places[1..] {
    if at == 0 {
      lines.extend([Line(), frame.heading("ABLY SUPPORTED BY", width)])
    }

    // Places in plain type follow each other closely, as a list.
    if at == 0 or places[at].letters is not :plain { lines.push(Line()) }
    lines.extend(supporting(show, place, width))
  }

  if not others.is_empty() { lines.extend([Line()] + summed_up(show, others, width)) }
  lines
}

fn top_of_the_bill(show: Show, place: Place, width: Int) -> List<Line> {
  is_shared = place.people.size > 1
  heading = if is_shared { "SHARING THE TOP OF THE BILL" } else { "TOP OF THE BILL" }
  names = drawn_names(show, place, :gold, width) else plaque(show.names(place.people), width)
  whom = if is_shared {
    "any one of {show.names(place.people)}"
  } else {
    show.name(place.people[0])
  }

  figure = "{wording.minutes(place.minutes).upper_ascii()} LONGER"
  [frame.heading(heading, width), Line()]
    + names
    + print.paragraph("Without {whom}, the furnace would have stood cold", :cream, width)
    + [frame.ribbon(figure)]
    + print.paragraph(effort(show, place.people), :brass, width)
}

fn effort(show: Show, people: [Person]) -> Text {
  pushes = wording.pushes(show.pushes_by(people))
  if people.size == 1 { "with {pushes} of air" } else { "with {pushes} of air between them" }
}

fn supporting(show: Show, place: Place, width: Int) -> List<Line> {
  figure = "{wording.minutes(place.minutes)} more cold without"
  captions = place.people.flat_map(who => {
    pushes = wording.pushes(show.tallies[who].pushes)
    print.paragraph("{figure} {show.name(who)} ({pushes})", :cream, width)
  })

  if place.letters is :plain { return captions }
  ink = if place.letters is :medium { Ink.cream } else { :gold }
  (drawn_names(show, place, ink, width) else capitals(show.names(place.people), width)) + captions
}

fn summed_up(show: Show, others: [Person], width: Int) -> List<Line> {
  count = wording.counted(others.size, "other", "others")
  print.paragraph("and {count}, {effort(show, others)}", :cream, width)
}

// Returns none if the place is billed in ordinary type.
fn drawn_names(show: Show, place: Place, ink: Ink, width: Int) -> List<Line>? {
  var lines = List<Line>()
  for who in place.people {
    if not lines.is_empty() { lines.push([bold("&", ink)]) }
    lines.extend(try lettering.set(show.name(who), place.letters, ink, width))
  }

  lines
}

// The top billing for names that can't be drawn.
fn plaque(names: Str, width: Int) -> List<Line> {
  rows = capitals(names, width - 12)
  inner = (rows.map(row => print.width_of(row)).max() else panic("there's a name")) + 8
  side = [span("██", :gold)]
  [[span("▄".repeat(inner + 4), :gold)]]
    + ([Line()] + rows + [Line()]).map(row => side + print.centered(row, inner) + side)
    + [[span("▀".repeat(inner + 4), :gold)]]
}

fn capitals(names: Str, width: Int) -> List<Line> {
  upper = unicode.upper(names)
  spaced = unicode.graphemes(upper).list().join(" ")
  if can_be_spaced(upper) and unicode.display_width(spaced) <= width {
    return [[bold(spaced, :gold)]]
  }

  print.wrap(upper, width).map(row => [bold(row, :gold)])
}

// Spacing would tear apart a script whose letters join, such as Arabic.
fn can_be_spaced(text: Str) -> Bool {
  text.chars.all(c => unicode.script(c) is :common | :latin | :greek | :cyrillic | :ethiopic | :han)
}
