// Lettering for the legend, the captions and the cores' labels, in capitals of 5 by 7 dots.
import ./band { Band, Color }

const glyph_columns = 5
const glyph_rows = 7
const dot_size = 2  // in pixels
const advance = (glyph_columns + 1) * dot_size

pub const height = glyph_rows * dot_size

const alphabet = "ABCDEFGHIJKLMNOPQRSTUVWXYZ0123456789./%π +-"
const glyphs_per_line = 14

const sheet = """
  .###. ####. .###. ####. ##### ##### .###. #...# .###. ..### #...# #.... #...# #...#
  #...# #...# #...# #...# #.... #.... #...# #...# ..#.. ...#. #..#. #.... ##.## #...#
  #...# #...# #.... #...# #.... #.... #.... #...# ..#.. ...#. #.#.. #.... #.#.# ##..#
  ##### ####. #.... #...# ####. ####. #.### ##### ..#.. ...#. ##... #.... #.#.# #.#.#
  #...# #...# #.... #...# #.... #.... #...# #...# ..#.. ...#. #.#.. #.... #...# #..##
  #...# #...# #...# #...# #.... #.... #...# #...# ..#.. #..#. #..#. #.... #...# #...#
  #...# ####. .###. ####. ##### #.... .#### #...# .###. .##.. #...# ##### #...# #...#

  .###. ####. .###. ####. .#### ##### #...# #...# #...# #...# #...# ##### .###. ..#..
  #...# #...# #...# #...# #.... ..#.. #...# #...# #...# #...# #...# ....# #...# .##..
  #...# #...# #...# #...# #.... ..#.. #...# #...# #...# .#.#. .#.#. ...#. #..## ..#..
  #...# ####. #...# ####. .###. ..#.. #...# #...# #.#.# ..#.. ..#.. ..#.. #.#.# ..#..
  #...# #.... #.#.# #.#.. ....# ..#.. #...# #...# #.#.# .#.#. ..#.. .#... ##..# ..#..
  #...# #.... #..#. #..#. ....# ..#.. #...# .#.#. #.#.# #...# ..#.. #.... #...# ..#..
  .###. #.... .##.# #...# ####. ..#.. .###. ..#.. .#.#. #...# ..#.. ##### .###. .###.

  .###. .###. ...#. ##### ..##. ##### .###. .###. ..... ....# ##..# ..... ..... .....
  #...# #...# ..##. #.... .#... ....# #...# #...# ..... ...#. ##.#. ..... ..... ..#..
  ....# ....# .#.#. ####. #.... ...#. #...# #...# ..... ...#. ...#. ##### ..... ..#..
  ...#. ..##. #..#. ....# ####. ..#.. .###. .#### ..... ..#.. ..#.. .#.#. ..... #####
  ..#.. ....# ##### ....# #...# .#... #...# ....# ..... .#... .#... .#.#. ..... ..#..
  .#... #...# ...#. #...# #...# .#... #...# ...#. .##.. .#... .#.## .#.#. ..... ..#..
  ##### .###. ...#. .###. .###. .#... .###. .##.. .##.. #.... #..## .#.## ..... .....

  .....
  .....
  .....
  #####
  .....
  .....
  .....
  """

// Each glyph has a bit for each of its dots, row by row from the lowest bit.
const glyphs: Map<Char, Int> = read_sheet()

fn read_sheet() -> Map<Char, Int> {
  lines = sheet.lines()
  var found = Map<Char, Int>()
  for index, letter in alphabet.char_list() {
    top = index / glyphs_per_line * (glyph_rows + 1)
    left = index % glyphs_per_line * (glyph_columns + 1)
    var bits = 0
    for dot in 0..glyph_rows * glyph_columns {
      if lines[top + dot / glyph_columns][left + dot % glyph_columns] == '#' { bits |= 1 << dot }
    }

    found[letter] = bits
  }

  found
}

pub fn width_of(text: Str) -> Int { text.char_count() * advance - dot_size }

// Which part of a text goes at the given x.
pub type Anchor = left | center | right

pub fn draw(edit band: Band, text: Str, x: Int, top: Int, color: Color, anchor: Anchor = :left) {
  if top >= band.bottom or top + height <= band.top { return }

  width = width_of(text)
  var left = match anchor {
    :left => x
    :center => x - width / 2
    :right => x - width
  }

  for letter in text.chars {
    bits = glyphs.get(letter) else panic("labels use only the font's letters")
    for down in 0..height {
      for right in 0..glyph_columns * dot_size {
        dot = down / dot_size * glyph_columns + right / dot_size
        if (bits >> dot) & 1 == 1 { band.blend(left + right, top + down, color, 1.0) }
      }
    }

    left += advance
  }
}
