// Reads the printed poster back, as a person would, and compares what it says with the model.
import random
import unicode
import ./billing { Letters, Top }
import ./entries { Entry }
import ./lettering
import ./model { Credit }
import ./poster { Design, Width }
import ./print
import ./rendered { frame_thickness, inside_frame, poster_of, rows_of }
import ./samples { record_with, scattered }
import ./wording

// Text is compared without its spaces, so that it doesn't matter where a row breaks.
fn squeezed(text: Str) -> Text { text.words().list().join("") }

fn without(text: Str, unwanted: [Text]) -> Text {
  var kept: Text = text
  for piece in unwanted { kept = kept.replace(piece, "") }
  kept
}

// Cuts the text at some words that it has to contain.
fn cut_at(text: Str, words: Str) -> (Text, Text) {
  expect text.contains(squeezed(words))
  (before, after) = text.cut_text(squeezed(words))
  (before, after else "")
}

// The lettering in which `shown` has these names and nothing else, if there is one.
fn lettering_of(shown: Str, names: [Text], width: Int) -> Letters? {
  if shown.is_empty() { return :plain }
  if without(shown, ["▄", "▀", "█"]) == squeezed(unicode.upper(wording.list(names))) {
    return :capitals
  }

  Letters.all.first_where(letters => {
    drawn = names.filter_map(name => lettering.set(name, letters, :gold, width - 8))
    drawn.size == names.size
      and squeezed(drawn.map(lines => print.render(lines, :plain)).join("&")) == shown
  })
}

fn top_caption(tie: [Credit]) -> Text {
  names = wording.list(tie.map(credit => credit.name))
  (whom, between) = if tie.size == 1 { ("", "") } else { ("any one of", "between them") }
  "Without {whom} {names}, the furnace would have stood cold "
    + "▐ {wording.minutes(tie[0].minutes).upper_ascii()} LONGER ▌ "
    + "with {wording.pushes(tie.sum(credit => credit.pushes))} of air {between}"
}

fn caption(credit: Credit) -> Text {
  figure = wording.minutes(credit.minutes)
  "{figure} more cold without {credit.name} ({wording.pushes(credit.pushes)})"
}

fn last_line(others: [Credit]) -> Text {
  pushes = wording.pushes(others.sum(credit => credit.pushes))
  match others.size {
    0 => ""
    1 => "and 1 other, with {pushes} of air"
    else => "and {others.size} others, with {pushes} of air between them"
  }
}

// Accounts for every character from the title to the picture.
fn expect_true_bill(found: [Entry], half_life: Duration, width: Width, top: Top? = none) {
  everyone = model.places(found, half_life)
  (places, others) = model.named_and_others(everyone, top)
  rows = rows_of(poster_of(record_with(found), Design { width, half_life, top }))[5..]
  (title, below) =
    cut_at(without(squeezed(rows.join("")), ["─"]), "AT AN IMAGINED FURNACE IN ANCIENT AKSUM")
  crew = everyone.sum(tie => tie.size)
  expect below.starts_with(squeezed("{wording.pushes(found.size)} of air by a crew of {crew},"))

  heading = if places[0].size == 1 {
    "★ TOP OF THE BILL ★"
  } else {
    "★ SHARING THE TOP OF THE BILL ★"
  }

  var rest = cut_at(cut_at(below, heading).1, "★ AT THE BELLOWS ★").0, sizes = List<Int>()
  for at, tie in places {
    if at == 1 { rest = rest.trim_prefix(squeezed("★ ABLY SUPPORTED BY ★")) }
    words = if at == 0 { top_caption(tie) } else { tie.map(credit => caption(credit)).join("") }
    (shown, after) = cut_at(rest, words)
    letters = lettering_of(shown, tie.map(credit => credit.name), width)
      else panic("these aren't the names of {tie}: {shown}")
    sizes.push(Int(letters))
    rest = after
  }

  expect rest == squeezed(last_line(others))
  expect sizes.reversed().is_sorted() and sizes[1..].all(size => size < sizes[0])

  // The title is in ordinary type, or else in drawn letters that are smaller than the headliner's.
  expect title == squeezed("WHO KEPT THE FIRE")
    or (lettering_of(title, ["Who Kept the Fire"], width) is some(drawn) and Int(drawn) < sizes[0])

  // A headliner gets the biggest letters that their name fits.
  if places[0] is [alone] {
    fitting = lettering.fits(alone.name, width - 8).map(letters => Int(letters))
    expect sizes[0] == (fitting.max() else Int(Letters.capitals))
  }
}

// At 80 columns, these fit every size of letter from the biggest to none.
const cast: List<Text> = [
  "Ada", "ben", "Cy", "Zoë", "Aunt May", "Margaret", "Christopher", "Wolfeschlegelsteinhausen",
  "ሰላም", "火", "Dee", "Eve", "Fay", "Gus", "Hal", "Ife", "Jo", "Kit", "Lou", "Mo", "Ned", "Oz",
]

type CrewSize = Int where 1 <= it <= 22
type Hours = Int where 1 <= it <= 12

fn crew_of(size: CrewSize, seed: Int) -> List<Entry> {
  var rng = random.new(seed)
  scattered(rng.sample(cast, size), seed)
}

test "the printed bill has everyone once, in order, with their own figure and letters" (
  size: CrewSize,
  seed: Int,
  hours: Hours,
  width: Width,
) {
  expect_true_bill(crew_of(size, seed), 1h * hours, width)
}

test "so does a bill of 120 places" {
  // Each pushes twice, and the longer they wait between the two, the more cold they avert.
  found = List.filled_by(120, at => samples.entry("P{at}", 24h * 30 * at))
    + List.filled_by(120, at => samples.entry("P{at}", 24h * 30 * at + 7m * at))
  expect model.places(found, 12h).size == 120
  expect_true_bill(found, 12h, 80)
}

test "a shortened bill names the first few just as before, and sums up the rest" (
  size: CrewSize,
  seed: Int,
  hours: Hours,
  width: Width,
  top: CrewSize,
) {
  expect_true_bill(crew_of(size, seed), 1h * hours, width, top)
}

// Generated widths seldom land where a name only just fits its letters.
test "each name headlines in the biggest letters on the poster, at every narrow width" {
  name = each("Ada", "Margaret", "Christopher", "Mary Wollstonecraft", "ሰላም")
  found = [samples.entry(name, 0h), samples.entry("Bo", 100h), samples.entry("Al", 101h)]
  expect_true_bill(found, 1h, each(60..=84))
}

test "everyone has one lane in the bill's order, and one last appearance, latest first" (
  size: CrewSize,
  seed: Int,
) {
  found = crew_of(size, seed)
  names = model.places(found, 5h).flat_map(tie => tie.map(credit => credit.name))
  rows = rows_of(poster_of(record_with(found), Design { half_life: 5h }))
  axis = (rows.find_where(row => row.contains("embers")) else panic("there's a band")) + 2
  key = rows.find_where(row => row.contains("each stroke")) else panic("there's a key")
  labels = rows[axis + 1..key].map(row => squeezed(without(row, ["│", "║"])))
  expect labels.filter(label => label != "")
    == names.map(name => squeezed(unicode.truncate(name, 10)))

  lasts = found
    .filter(entry => not found.any(other => other.name == entry.name and other.at > entry.at))
    .sorted_by(entry => (-entry.at.seconds(), entry.name.lower_ascii()))
    .map(entry => squeezed("{wording.date(entry.date)} {entry.name}"))
  listed = cut_at(cut_at(squeezed(rows.join("")), "LAST APPEARANCES").1, "Every push adds").0
  expect listed == Set.of(lasts).keys().join("")
}

// A character as a terminal shows it. `codes` has its color, and then its background's.
data Cell { char: Char, codes: List<Int> }

fn cells_of(line: Str) -> List<Cell> {
  line.split_text("\u{1b}[").list()[1..].flat_map(run => {
    (style, text) = run.cut('m')
    codes = style.split_text("8;5;").list()[1..].filter_map(part => part.cut(';').0.to_int())
    (text else "").char_list().map(char => Cell { char, codes })
  })
}

fn text_of(row: [Cell]) -> Text { row.map(cell => "{cell.char}").join("") }

fn column_of(row: [Cell], name: Str) -> Int? {
  text = text_of(row)
  text[..try text.find_bytes(" {name} ")].char_count() + 1
}

test "a person's robe, name and strokes are all one color, which is theirs alone" (
  size: CrewSize,
  seed: Int,
  is_wide: Bool,
) {
  found = scattered(List.filled_by(size, at => "N{at.zero_pad(2)}"), seed)
  design = Design { half_life: 5h, width: if is_wide { 260 } else { 80 } }
  all = poster_of(record_with(found), design, :ansi256).lines()
  top = all.find_where(line => line.contains("AT THE BELLOWS")) else panic("there's a picture")
  end = all.find_where(line => line.contains("each stroke")) else panic("there's a key")
  rows = all[top + 2..end].map(line => inside_frame(cells_of(line)))
  (picture, labels, chart) = (rows[..9], rows[9], rows[10..])
  crew_codes = List.filled_by(12, at => print.crew_ink(at).code)

  var colors = List<Int>()
  for position, credit in model.places(found, 5h).flat_map(tie => tie) {
    lane = chart.first_where(row => column_of(row, credit.name) is not none) else panic("no lane")
    color = lane[column_of(lane, credit.name) else panic("it was found")].codes[0]
    expect lane.all(cell => cell.char == ' ' or cell.codes[0] == color)
    expect if position < 12 { not colors.has(color) } else { color == colors[position - 12] }
    colors.push(color)

    // The middle of a name is below its worker's robe.
    expect (column_of(labels, credit.name) is not none) == (is_wide or position < 6)
    middle = (column_of(labels, credit.name) else continue) + 1
    expect labels[middle].codes[0] == color
    worn = picture.flat_map(row => row[middle].codes).filter(code => crew_codes.has(code))
    expect Set.of(worn).keys() == [color]
  }
}

// The rows inside the frame, in color. The lights beside them have to alternate.
fn lit_rows(found: [Entry], design: Design) -> List<List<Cell>> {
  all = poster_of(record_with(found), design, :ansi256).lines()
  rows = inside_frame(all).map(line => cells_of(line))
  for at, row in rows {
    side = if at % 2 == 0 { "║●║" } else { "║ ║" }
    expect text_of(row.first_items(frame_thickness)) == side
    expect text_of(row.last_items(frame_thickness)) == side
  }

  rows.map(row => inside_frame(row))
}

fn row_with(rows: [List<Cell>], words: [Text]) -> Int? {
  rows.find_where(row => words.all(word => text_of(row).contains(word)))
}

test "shortening the bill only swaps its last rows for an empty one and the others" (
  size: CrewSize,
  seed: Int,
  top: CrewSize,
) {
  found = crew_of(size, seed)
  (whole, short) = (lit_rows(found, Design {}), lit_rows(found, Design { top }))
  others = row_with(short, ["other", "of air"]) else {
    expect short == whole
    return
  }

  gap = (row_with(whole, ["AT THE BELLOWS"]) else panic("there's a picture")) - 1
  expect short == whole[..others - 1] + [whole[gap], short[others]] + whole[gap..]
  expect text_of(short[others - 2]).contains("push")
  caption_codes: List<Int> = [print.Ink.cream.code, print.Ink.red.code]
  expect short[others].all(cell => cell.char == ' ' or cell.codes == caption_codes)
}
