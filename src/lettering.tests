// Reads numbers back from a picture's pixels. It has its own shapes, so that it notices a font
// whose digits are wrong or out of order.
import ./band { Color }
import ./legend

const symbols = "0123456789. +-"

const shapes = """
  .###. ..#.. .###. .###. ...#. ##### ..##. ##### .###. .###. ..... ..... ..... .....
  #...# .##.. #...# #...# ..##. #.... .#... ....# #...# #...# ..... ..... ..#.. .....
  #..## ..#.. ....# ....# .#.#. ####. #.... ...#. #...# #...# ..... ..... ..#.. .....
  #.#.# ..#.. ...#. ..##. #..#. ....# ####. ..#.. .###. .#### ..... ..... ##### #####
  ##..# ..#.. ..#.. ....# ##### ....# #...# .#... #...# ....# ..... ..... ..#.. .....
  #...# ..#.. .#... #...# ...#. #...# #...# .#... #...# ...#. .##.. ..... ..#.. .....
  .###. .###. ##### .###. ...#. .###. .###. .#... .###. .##.. .##.. ..... ..... .....
  """

// Reads `count` places, the first of which has its top left at this pixel. Anything but a digit, a
// sign, a point or a space is read as a question mark.
pub fn read_label(
  rows: [List<Color>],
  left: Int,
  top: Int,
  count: Size,
  ink: Color = legend.label_color,
) -> Text {
  List.filled_by(count, place => symbol_at(rows, left + 12 * place, top, ink)).join("")
}

fn symbol_at(rows: [List<Color>], left: Int, top: Int, ink: Color) -> Text {
  for index, symbol in symbols.char_list() {
    if has_shape(rows, left, top, index, ink) { return "{symbol}" }
  }

  "?"
}

// Each dot is two pixels wide and two high.
fn has_shape(rows: [List<Color>], left: Int, top: Int, index: Int, ink: Color) -> Bool {
  lines = shapes.lines()
  for y in 0..14 {
    for x in 0..10 {
      is_inked = lines[y / 2][6 * index + x / 2] == '#'
      if (rows[top + y][left + x] == ink) != is_inked { return false }
    }
  }

  true
}

// A core's label, with the top left of its sign.
pub data Charge { text: Text, left: Int, top: Int }

// Reads every signed number that's in yellow and to the left of the legend, from the top down.
pub fn read_charges(rows: [List<Color>]) -> List<Charge> {
  yellow: Color = 0xff_ee_00
  var charges = List<Charge>()
  for top in 0..rows.size - 14 {
    for left in 0..rows[0].size - 24 - legend.width {
      if rows[top + 6][left] != yellow { continue }
      var text = symbol_at(rows, left, top, yellow)
      if text != "+" and text != "-" { continue }
      while symbol_at(rows, left + 12 * text.size, top, yellow).parse_digits(10) is some(digit) {
        text.add("{digit}")
      }

      if text.size > 1 { charges.push(Charge { text, left, top }) }
    }
  }

  charges
}
