// The poster's border and ornaments.
import ./print { Line, Span, span }

// The columns that the border takes up, on both sides together.
pub const border_columns = 6

// Centers each line on red, inside a ring of marquee lights and under a striped awning.
pub fn framed(body: [Line], inner_width: Int) -> List<Line> {
  var lines: List<Line> = [
    rail("╔═╦", "╦═╗", inner_width),
    lights(inner_width),
    rail("╠═╬", "╬═╣", inner_width),
  ]
  for at, line in awning(inner_width) + body {
    side = [span("║", :brass), span(if at % 2 == 0 { "●" } else { " " }, :cream), span("║", :brass)]
    lines.push(side + print.centered(line, inner_width) + side)
  }

  lines.extend([
    rail("╠═╬", "╬═╣", inner_width),
    lights(inner_width),
    rail("╚═╩", "╩═╝", inner_width),
  ])
  lines.map(line => print.on_paper(line, :red))
}

fn rail(left: Str, right: Str, inner_width: Int) -> Line {
  [span("{left}{"═".repeat(inner_width)}{right}", :brass)]
}

fn lights(inner_width: Int) -> Line {
  corner = [span("║", :brass), span("★", :gold), span("║", :brass)]
  bulbs = "●" + "   ●".repeat((inner_width - 3) / 4)
  corner + print.centered([span(bulbs, :cream)], inner_width) + corner
}

fn awning(width: Int) -> List<Line> { [stripes("██████", width), stripes(" ▀██▀ ", width)] }

// Repeats the stripe outward from the middle, in gold and scarlet by turns.
fn stripes(stripe: Str, width: Int) -> Line {
  shape = stripe.char_list()
  List.filled_by(width, column => {
    from_middle = column - (width - shape.size) / 2
    is_gold = from_middle.floor_div(shape.size) % 2 == 0
    span("{shape[from_middle.floor_mod(shape.size)]}", if is_gold { :gold } else { :scarlet })
  })
}

// A rule across the poster, with a few words in the middle of it.
pub fn heading(words: Str, width: Int) -> Line {
  middle = print.bold(" ★ {words} ★ ", :gold)
  rule = span("─".repeat((width - print.width_of([middle])) / 2), :brass)
  [rule, middle, rule]
}

// Red words on a gold ribbon.
pub fn ribbon(words: Str) -> Line {
  middle = Span { text: " {words} ", ink: :red, paper: :gold, is_bold: true }
  [span("▐", :gold), middle, span("▌", :gold)]
}
