// Names the pictures, and recognizes those that an earlier run left.

const min_digits = 4

// Numbers are padded to one width, so that the names sort in order.
pub fn picture_name(index: Int, count: Int) -> Text {
  "frame-{(index + 1).zero_pad(max("{count}".size, min_digits))}.png"
}

// Whether some run could give a picture this name, but not one with `count` frames.
pub fn is_leftover(name: Str, count: Int) -> Bool {
  digits = name.strip_prefix("frame-")?.strip_suffix(".png") else return false
  number = digits.parse_digits(10) else return false
  if digits.size < min_digits or number == 0 { return false }
  number > count or name != picture_name(number - 1, count)
}
