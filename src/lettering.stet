// Sets words in big letters.
import text_search
import unicode
import unicode/wrapping
import ./billing { Letters }
import ./fonts { Glyph }
import ./picture { Picture }
import ./print { Ink, Line }

// Each dot of a glyph becomes `across` by `down` pixels.
data Face { is_slab: Bool, across: Size, down: Size }

table face_of(letters: Letters) -> Face? {
  :giant              => Face { is_slab: true, across: 2, down: 2 }
  :tall               => Face { is_slab: true, across: 1, down: 2 }
  :narrow             => Face { is_slab: false, across: 1, down: 3 }
  :medium             => Face { is_slab: true, across: 1, down: 1 }
  :small              => Face { is_slab: false, across: 1, down: 1 }
  :capitals or :plain => none
}

const max_rows = 2
const space_dots = 2

// The drawn letterings in which a name can be set.
pub fn fits(name: Str, width: Int) -> List<Letters> {
  Letters.all.filter(letters => {
    face_of(letters) is some(face) and face.break_into_rows(name, width) is not none
  })
}

// Returns none if the letters aren't drawn ones, or the words can't be set in them.
pub fn set(words: Str, letters: Letters, ink: Ink, width: Int) -> List<Line>? {
  face = try face_of(letters)
  rows = try face.break_into_rows(words, width)
  rows.flat_map(row => face.draw(row, ink).lines())
}

// The words in the fonts' own characters, or none if they have a letter that the fonts lack.
// Accents and symbols are dropped, so whoever uses big letters has to give the name as it's written
// too.
fn spell(words: Str) -> Text? {
  var spelled = ""
  for c in text_search.fold(words).upper_ascii().replace("’", "'").chars {
    if fonts.slab.has(c) {
      spelled.push_char(c)
    } else if unicode.is_letter(c) or unicode.is_digit(c) {
      return none
    } else {
      spelled.add(" ")
    }
  }

  // Marks alone, such as what's left of ^_^, would be smaller than the letters of a lower place.
  if spelled.bytes.any(c => c.is_letter() or c.is_digit()) { spelled } else { none }
}

fn Face.break_into_rows(self, words: Str, width: Int) -> List<Text>? {
  capitals = try spell(words)
  rows = wrapping.at_spaces(capitals, F64(width), word => F64(@width_of(word)))
  if rows.size > max_rows or rows.any(row => @width_of(row) > width) { return none }
  rows
}

fn Face.glyph(self, c: Char) -> Glyph {
  (if @is_slab { fonts.slab.get(c) } else { fonts.compact.get(c) }) else panic("it has the glyph")
}

// A glyph's width and the gap after it, which is where its shadow falls.
fn Face.advance(self, c: Char) -> Int {
  @across * if c == ' ' { space_dots } else { @glyph(c)[0].size + 1 }
}

fn Face.width_of(self, row: Str) -> Int { row.char_list().sum(c => @advance(c)) }

fn Face.draw(self, row: Str, ink: Ink) -> Picture {
  height = @glyph('A').size * @down
  var picture = Picture(@width_of(row), height + 1), left = 0
  for c in row.chars {
    if c != ' ' {
      if @is_slab { @stamp(edit picture, c, left + 1, 1, :shadow) }
      @stamp(edit picture, c, left, 0, ink)
    }

    left += @advance(c)
  }

  picture
}

fn Face.stamp(self, edit picture: Picture, c: Char, left: Int, top: Int, ink: Ink) {
  for y, dots in @glyph(c) {
    for x, dot in dots.bytes {
      if dot == '#' {
        picture.fill(left + x * @across, top + y * @down, @across, @down, ink)
      }
    }
  }
}
