import random
import ./decoding { decode_png }

test "a picture reads back, whether it's flat, nearly flat or noise" {
  width = each(1, 37)
  height = each(1, max_band_height, 2 * max_band_height + 1)
  mask = each(0, 0x03_03_03, 0xff_ff_ff)

  var rng = random.new(1)
  rows = List.filled_by(height, _ => List.filled_by(width, _ => u32(rng.below(1 << 24) & mask)))
  file = encode(width, height, (edit band) => {
    for y in band.top..band.bottom { band.row(y).copy_from(rows[y]) }
  })

  expect decode_png(file) == rows
}
