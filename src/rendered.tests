// Whole posters as text, for the other modules' tests.
import colors { ColorSupport }
import ./poster { Design }
import ./print
import ./record { Record }

// The frame is this many characters thick, on each of its four sides.
pub const frame_thickness = 3

pub fn poster_of(
  take crew: Record,
  design: Design = Design {},
  support: ColorSupport = :plain,
) -> Text {
  print.render(poster.draw(crew, design), support)
}

// Drops the frame from both ends of a row, or of a list of rows.
pub fn inside_frame<T: Copy>(items: [T]) -> List<T> {
  items[frame_thickness..items.size - frame_thickness].list()
}

// Each row of a plain poster, without the frame on its left and its right.
pub fn rows_of(printed: Str) -> List<Text> {
  printed.lines().map(line => inside_frame(line.char_list()).map(c => "{c}").join(""))
}
