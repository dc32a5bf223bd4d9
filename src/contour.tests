import random
import ./band { black, channels }

// The plain version tries every level between a pixel and each neighbor that it has.
fn plain_coverage(rows: [List<F32>], x: Int, levels: Int) -> F64 {
  here = F64(rows[1][x])
  var most = 0.0
  for (column, row) in [(x - 1, 1), (x + 1, 1), (x, 0), (x, 2)] {
    there = F64(rows[row].get(column) else continue)
    for number in 1..=levels {
      level = F64(number) / F64(levels + 1) / 1.00002
      if (here < level) != (there < level) { most = max(most, (there - level) / (there - here)) }
    }
  }

  most
}

test "lines are where the plain version puts them, and nowhere else" {
  levels = u8(each(0, 1, 4, 255))
  width = each(1, 2, 3, 200)
  var rng = random.new(u64(width))
  rows = List.filled_by(3, _ => List.filled_by(width, _ => F32(rng.below(101)) / 100.0))

  var colors = List.filled(width, black)
  draw(rows[0], rows[1], rows[2], levels, edit colors)
  for x, color in colors {
    expected = plain_coverage(rows, x, levels)
    if expected == 0.0 { expect color == black }
    expect F64(channels(color)[0]).is_near(255.0 * 0.55 * expected, 1.0)
  }
}

test "a flat region has no lines, even at a level, at zero or at the peak" {
  size = F32(each(0..=5)) / 5.0
  wobble = [size.nextafter(0.0), size, size.nextafter(2.0), size]
  expect coverage(wobble[each(0..3)], wobble, 4) == 0.0
}
