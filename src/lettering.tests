// Reads numbers back from a picture's pixels. It has its own shapes, so that it notices a font
// whose digits are wrong or out of order.
import ./band { Color }
import ./layout { core_color, letter_advance, letter_height, letter_width }
import ./legend

const symbols = "0123456789. +-"

const shapes = """
  .###. ..#.. .###. .###. ...#. ##### ..##. ##### .###. .###. ..... ..... ..... .....
  #...# .##.. #...# #...# ..##. #.... .#... ....# #...# #...# ..... ..... ..#.. .....
  #..## ..#.. ....# ....# .#.#. ####. #.... ...#. #...# #...# ..... ..... ..#.. .....
  #.#.# ..#.. ...#. ..##. #..#. ....# ####. ..#.. .###. .#### ..... ..... ##### #####
  ##..# ..#.. ..#.. ....# ##### ....# #...# .#... #...# ....# ..... ..... ..#.. .....
  #...# ..#.. .#... #...# ...#. #...# #...# .#... #...# ...#. .##.. ..... ..#.. .....
  .###. .###. ##### .###. ...#. .###. .###. .#... .###. .##.. .##.. ..... ..... .....
  """

// Reads `count` places, the first of which has its top left at this pixel. Anything but a digit, a
// sign, a point or a space is read as a question mark.
pub fn read_label(
  rows: [List<Color>],
  left: Int,
  top: Int,
  count: Size,
  ink: Color = legend.label_color,
) -> Text {
  List.filled_by(count, place => symbol_at(rows, left + letter_advance * place, top, ink)).join("")
}

fn symbol_at(rows: [List<Color>], left: Int, top: Int, ink: Color) -> Text {
  for index, symbol in symbols.char_list() {
    if has_shape(rows, left, top, index, ink) { return "{symbol}" }
  }

  "?"
}

// Each dot is two pixels wide and two high.
fn has_shape(rows: [List<Color>], left: Int, top: Int, index: Int, ink: Color) -> Bool {
  lines = shapes.lines()
  for y in 0..letter_height {
    for x in 0..letter_width {
      is_inked = lines[y / 2][6 * index + x / 2] == '#'
      if (rows[top + y][left + x] == ink) != is_inked { return false }
    }
  }

  true
}

// A core's label, with the top left of its sign.
pub data Charge { text: Text, left: Int, top: Int }

// Reads every signed number that's in yellow and to the left of the legend, from the top down.
pub fn read_charges(rows: [List<Color>]) -> List<Charge> {
  var charges = List<Charge>()
  for top in 0..rows.size - letter_height {
    for left in 0..layout.legend_left(rows) {
      if rows[top + 6][left] != core_color { continue }
      var text = symbol_at(rows, left, top, core_color)
      if text != "+" and text != "-" { continue }
      while symbol_at(rows, left + letter_advance * text.size, top, core_color).parse_digits(10)
          is some(digit) {
        text.add("{digit}")
      }

      if text.size > 1 { charges.push(Charge { text, left, top }) }
    }
  }

  charges
}
