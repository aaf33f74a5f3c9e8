// The poster's two alphabets. In each block, the first line names the glyphs that are drawn below.

// A glyph is its rows from the top, with # for ink.
pub type Glyph = List<Text>

pub const slab: Map<Char, Glyph> = read(slab_sheet)
pub const compact: Map<Char, Glyph> = read(compact_sheet)

fn read(sheet: Str) -> Map<Char, Glyph> {
  var glyphs = Map<Char, Glyph>()
  for block in sheet.split_text("\n\n") {
    rows = block.lines().map(line => line.words().list())
    for at, label in rows[0] { glyphs[Char(label[0])] = rows[1..].map(row => "{row[at]}") }
  }

  glyphs
}

const slab_sheet = """
  A      B      C      D      E      F      G      H      I    J      K      L      M
  ..##.. #####. .##### #####. ###### ###### .##### ##..## #### ..#### ###.## ####.. ##...##
  .####. .##.## ##..## .##.## .##..# .##..# ##...# ##..## .##. ...##. .##.## .##... ###.###
  ##..## .##.## ##.... .##.## .##... .##... ##.... ##..## .##. ...##. .####. .##... #######
  ##..## .####. ##.... .##.## .####. .####. ##.### ###### .##. ...##. .###.. .##... ##.#.##
  ###### .##.## ##.... .##.## .##... .##... ##..## ##..## .##. ##.##. .####. .##... ##...##
  ##..## .##.## ##..## .##.## .##..# .##... ##..## ##..## .##. ##.##. .##.## .##..# ##...##
  ##..## #####. .####. #####. ###### ####.. .####. ##..## #### .###.. ###.## ###### ##...##

  N      O      P      Q      R      S      T      U      V      W       X      Y      Z
  ##..## .####. #####. .####. #####. .##### ###### ##..## ##..## ##...## ##..## ##..## ######
  ###.## ##..## .##.## ##..## .##.## ##...# #.##.# ##..## ##..## ##...## ##..## ##..## #...##
  ###.## ##..## .##.## ##..## .##.## ###... ..##.. ##..## ##..## ##...## .####. ##..## ...##.
  ###### ##..## .####. ##..## .####. .####. ..##.. ##..## ##..## ##.#.## ..##.. .####. ..##..
  ##.### ##..## .##... ##.### .##.## ...### ..##.. ##..## ##..## ####### .####. ..##.. .##...
  ##.### ##..## .##... .####. .##.## #...## ..##.. ##..## .####. ###.### ##..## ..##.. ##...#
  ##..## .####. ####.. ...### ###.## #####. .####. .####. ..##.. ##...## ##..## .####. ######

  0     1    2     3     4     5     6     7     8     9     -   .  '  _    &
  .###. .##. .###. ####. ##.## ##### .###. ##### .###. .###. ... .. ## .... .###...
  ##.## ###. ##.## ...## ##.## ##... ##... #..## ##.## ##.## ... .. ## .... ##.##..
  ##.## .##. ...## ...## ##.## ####. ####. ...## ##.## ##.## ... .. #. .... .###...
  ##.## .##. ..##. .###. ##### ...## ##.## ..##. .###. .#### ### .. .. .... .###.##
  ##.## .##. .##.. ...## ...## ...## ##.## .##.. ##.## ...## ... .. .. .... ##.###.
  ##.## .##. ##... ...## ...## ##.## ##.## .##.. ##.## ...## ... ## .. .... ##..##.
  .###. #### ##### ####. ...## .###. .###. .##.. .###. .###. ... ## .. #### .###.##
  """

const compact_sheet = """
  A   B   C   D   E   F   G    H   I   J   K   L   M
  .#. ##. .## ##. ### ### .### #.# ### ..# #.# #.. #...#
  #.# #.# #.. #.# #.. #.. #... #.# .#. ..# #.# #.. ##.##
  ### ##. #.. #.# ##. ##. #.## ### .#. ..# ##. #.. #.#.#
  #.# #.# #.. #.# #.. #.. #..# #.# .#. #.# #.# #.. #...#
  #.# ##. .## ##. ### #.. .##. #.# ### .#. #.# ### #...#

  N    O    P   Q    R   S   T   U   V   W     X   Y   Z
  #..# .##. ##. .##. ##. .## ### #.# #.# #...# #.# #.# ###
  ##.# #..# #.# #..# #.# #.. .#. #.# #.# #...# #.# #.# ..#
  #.## #..# ##. #..# ##. .#. .#. #.# #.# #.#.# .#. .#. .#.
  #..# #..# #.. #.#. #.# ..# .#. #.# #.# ##.## #.# .#. #..
  #..# .##. #.. .#.# #.# ##. .#. ### .#. #...# #.# .#. ###

  0   1   2   3   4   5   6   7   8   9   -  . ' _   &
  ### .#. ##. ##. #.# ### .## ### ### ### .. . # ... .#..
  #.# ##. ..# ..# #.# #.. #.. ..# #.# #.# .. . # ... #.#.
  #.# .#. .#. .#. ### ##. ### .#. ### ### ## . . ... .#..
  #.# .#. #.. ..# ..# ..# #.# .#. #.# ..# .. . . ... #.##
  ### ### ### ##. ..# ##. ### .#. ### ##. .. # . ### .###
  """

test "both alphabets have the same glyphs, and each is a rectangle of its own" {
  expect slab.keys() == compact.keys() and slab.size == 41
  (glyphs, height) = each((slab.values(), 7), (compact.values(), 5))
  expect Set.of(glyphs).size == glyphs.size
  for glyph in glyphs {
    expect glyph.size == height and glyph.all(row => row.size == glyph[0].size)
  }
}
