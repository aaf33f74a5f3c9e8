// Lines of colored text, and how they reach a terminal.
import colors { ColorSupport }
import unicode
import unicode/wrapping

// `code` is in the 256-color palette, and `basic` is the nearest of the 16 colors.
pub table Ink | code: Int | basic: Int {
  shadow      | 52        | 0
  red         | 88        | 1
  scarlet     | 160       | 9
  gold        | 220       | 11
  brass       | 178       | 3
  cream       | 230       | 15
  ember       | 202       | 9
  orange      | 208       | 3
  amber       | 214       | 3
  straw       | 228       | 11
  night       | 233       | 0
  ash         | 248       | 7
  frost       | 111       | 12
  hair        | 238       | 8
  skin        | 94        | 3
  leather     | 180       | 7
  earth       | 95        | 1
  clay        | 131       | 1
  turquoise   | 44        | 14
  rose        | 211       | 13
  leaf        | 113       | 10
  violet      | 141       | 5
  apricot     | 215       | 3
  sky         | 75        | 12
  linen       | 255       | 15
  coral       | 203       | 9
  jade        | 36        | 2
  lemon       | 191       | 11
  orchid      | 170       | 6
  sage        | 151       | 7
}

const crew_inks: List<Ink> = [
  :turquoise,
  :rose,
  :leaf,
  :violet,
  :apricot,
  :sky,
  :linen,
  :coral,
  :jade,
  :lemon,
  :orchid,
  :sage,
]

// A person's color, by their position on the bill. In a large crew the colors come round again.
pub fn crew_ink(position: Size) -> Ink { crew_inks[position % crew_inks.size] }

// A span with no paper of its own takes that of whatever it's laid on.
pub data Span {
  text: Text,
  ink: Ink = :gold,
  paper: Ink? = none,
  is_bold: Bool = false,
  uncolored: Text? = none,  // what to print instead, in the same width, if there's no color
}

pub type Line = List<Span>

pub fn span(text: Str, ink: Ink) -> Span { Span { text, ink } }
pub fn bold(text: Str, ink: Ink) -> Span { Span { text, ink, is_bold: true } }
pub fn gap(columns: Int) -> Span { Span { text: " ".repeat(columns) } }

pub fn width_of(line: [Span]) -> Int { line.sum(part => unicode.display_width(part.text)) }

pub fn centered(line: [Span], width: Int) -> Line {
  require width_of(line) <= width

  spare = width - width_of(line)
  [gap(spare / 2)] + line + [gap(spare - spare / 2)]
}

pub fn on_paper(line: [Span], paper: Ink) -> Line {
  line.map(part => Span { ..part, paper: part.paper else paper })
}

// Breaks text at its spaces, and inside any word that's too wide for a line.
pub fn wrap(text: Str, width: Int) -> List<Text> {
  rows = wrapping.at_spaces(text, F64(width), word => F64(unicode.display_width(word)))
  rows.flat_map(row => split_to_fit(row, width))
}

fn split_to_fit(text: Str, width: Int) -> List<Text> {
  var pieces: List<Text> = [""], used = 0
  for grapheme in unicode.graphemes(text) {
    // In some scripts, one grapheme can be piled up to any width.
    shown = unicode.truncate(grapheme, width)
    columns = unicode.display_width(shown)
    if used + columns > width {
      pieces.push("")
      used = 0
    }

    pieces[pieces.size - 1].add(shown)
    used += columns
  }

  pieces
}

pub fn paragraph(text: Str, ink: Ink, width: Int) -> List<Line> {
  wrap(text, width).map(row => [span(row, ink)])
}

// Each line resets its colors, so that it can be shown or cut by itself.
pub fn render(lines: [Line], support: ColorSupport) -> Text {
  var output = ""
  for line in lines {
    var current = ""
    for part in line {
      wanted = style(part, support)
      if wanted != current and not part.text.is_empty() {
        output.add("\u{1b}[0{wanted}m")
        current = wanted
      }

      output.add(if wanted.is_empty() { part.uncolored else part.text } else { part.text })
    }

    output.add(if current.is_empty() { "\n" } else { "\u{1b}[0m\n" })
  }

  output
}

fn style(part: Span, support: ColorSupport) -> Text {
  weight = if part.is_bold { ";1" } else { "" }
  match support {
    :plain | :no_color => ""
    :ansi16 => {
      paper = part.paper.map(ink => ";{basic_code(ink) + 10}") else ""
      "{weight};{basic_code(part.ink)}{paper}"
    }
    :ansi256 | :true_color => {
      paper = part.paper.map(ink => ";48;5;{ink.code}") else ""
      "{weight};38;5;{part.ink.code}{paper}"
    }
  }
}

fn basic_code(ink: Ink) -> Int {
  if ink.basic < 8 { 30 + ink.basic } else { 82 + ink.basic }
}
