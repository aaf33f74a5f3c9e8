// Pictures made of square pixels, two to a character cell.
import ./print { Ink, Line, Span }

pub type Picture { pub readonly width: Size, pub readonly height: Size, pixels: List<Ink?> }

pub fn Picture.new(width: Size, height: Size) -> Picture {
  Picture { width, height, pixels: List.filled(width * height, none) }
}

pub fn Picture.fill(edit self, left: Int, top: Int, width: Int, height: Int, ink: Ink) {
  require left >= 0 and left + width <= @width and top >= 0 and top + height <= @height

  for y in top..top + height {
    for x in left..left + width { @pixels[y * @width + x] = ink }
  }
}

pub fn Picture.lines(self) -> List<Line> {
  List.filled_by(@height.ceil_div(2), row => List.filled_by(@width, x => {
    upper = @pixels[2 * row * @width + x]
    lower = if 2 * row + 1 < @height { @pixels[(2 * row + 1) * @width + x] } else { none }
    Span { ..cell(upper, lower), uncolored: block(is_solid(upper), is_solid(lower)) }
  }))
}

fn cell(upper: Ink?, lower: Ink?) -> Span {
  match (upper, lower) {
    // Paper fills the gaps that some terminals leave between rows of blocks.
    (some(ink), some(paper)) => Span { text: if ink == paper { "█" } else { "▀" }, ink, paper }
    (some(ink), none) => print.span("▀", ink)
    (none, some(ink)) => print.span("▄", ink)
    (none, none) => print.gap(1)
  }
}

// Without color a picture is a silhouette, which a shadow would only blur.
fn is_solid(pixel: Ink?) -> Bool { pixel is some(ink) and ink is not :shadow }

table block(upper: Bool, lower: Bool) -> Str {
  true  | true  => "█"
  true  | false => "▀"
  false | true  => "▄"
  false | false => " "
}

test "two inks share a cell, and a shadow only shows in color" {
  var picture = Picture(2, 3)
  picture.fill(0, 0, 2, 3, :shadow)
  picture.fill(0, 0, 1, 3, :gold)
  picture.fill(1, 1, 1, 1, :cream)
  expect print.render(picture.lines(), :plain) == "█▄\n▀ \n"
  expect picture.lines()[0][1] is Span { ink: :shadow, paper: some(:cream), .. }
}
