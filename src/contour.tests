import random
import ./band { black, channels }
import ./helpers { frame_of }

// The plain version tries every level between a pixel and each neighbor that it has.
fn plain_coverage(rows: [List<F32>], x: Int, levels: Levels) -> F64 {
  here = F64(rows[1][x])
  var most = 0.0
  for (column, row) in [(x - 1, 1), (x + 1, 1), (x, 0), (x, 2)] {
    there = F64(rows[row].get(column) else continue)
    for number in 1..=Int(levels.count) {
      level = F64(number) / (F64(levels.count) + 1.0) + F64(levels.lift)
      if (here < level) != (there < level) { most = max(most, (there - level) / (there - here)) }
    }
  }

  most
}

test "lines are where the plain version puts them, and nowhere else" {
  levels = Levels { count: u8(each(0, 1, 4, 255)), lift: F32(each(0.00002, 0.002)) }
  width = each(1, 2, 3, 200)
  var rng = random.new(u64(width))
  most = each(100, 250)  // in hundredths of the peak size
  rows = List.filled_by(3, _ => List.filled_by(width, _ => F32(rng.below(most + 1)) / 100.0))

  var colors = List.filled(width, black)
  draw(rows[0], rows[1], rows[2], levels, edit colors)
  for x, color in colors {
    expected = plain_coverage(rows, x, levels)
    if expected == 0.0 { expect color == black }
    for channel in channels(color) { expect F64(channel).is_near(255.0 * 0.55 * expected, 1.0) }
  }
}

test "levels are raised by 2 units, within 0.002% to 0.2% of the peak size" {
  (peak, lift) = each((1, 0.002), (1000, 0.002), (20_000, 0.0001), (2_000_000_000, 0.00002))
  expect F64(Levels(4, Scale.of([frame_of(1, [(peak, 0)])])).lift).is_near(lift, 1e-9)
}

test "a flat region has no lines, even at a level, at zero or at the peak" {
  size = F32(each(0..=5)) / 5.0
  wobble = [size.nextafter(0.0), size, size.nextafter(2.0), size]
  expect coverage(wobble[each(0..3)], wobble, Levels { count: 4, lift: 0.00002 }) == 0.0
}
