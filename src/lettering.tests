// Reads numbers back from a picture's pixels. It has its own shapes, so that it notices a font
// whose digits are wrong or out of order.
import ./band { Color }
import ./legend

const symbols = "0123456789. "

const shapes = """
  .###. ..#.. .###. .###. ...#. ##### ..##. ##### .###. .###. ..... .....
  #...# .##.. #...# #...# ..##. #.... .#... ....# #...# #...# ..... .....
  #..## ..#.. ....# ....# .#.#. ####. #.... ...#. #...# #...# ..... .....
  #.#.# ..#.. ...#. ..##. #..#. ....# ####. ..#.. .###. .#### ..... .....
  ##..# ..#.. ..#.. ....# ##### ....# #...# .#... #...# ....# ..... .....
  #...# ..#.. .#... #...# ...#. #...# #...# .#... #...# ...#. .##.. .....
  .###. .###. ##### .###. ...#. .###. .###. .#... .###. .##.. .##.. .....
  """

// Reads `count` places, the first of which has its top left at this pixel. Anything but a digit, a
// point or a space is read as a question mark.
pub fn read_label(rows: [List<Color>], left: Int, top: Int, count: Size) -> Text {
  List.filled_by(count, place => symbol_at(rows, left + 12 * place, top)).join("")
}

fn symbol_at(rows: [List<Color>], left: Int, top: Int) -> Text {
  for index, symbol in symbols.char_list() {
    if has_shape(rows, left, top, index) { return "{symbol}" }
  }

  "?"
}

// Each dot is two pixels wide and two high.
fn has_shape(rows: [List<Color>], left: Int, top: Int, index: Int) -> Bool {
  lines = shapes.lines()
  for y in 0..14 {
    for x in 0..10 {
      is_inked = lines[y / 2][6 * index + x / 2] == '#'
      if (rows[top + y][left + x] == legend.label_color) != is_inked { return false }
    }
  }

  true
}
