// Defines where a contour may be, for the claims: by trying every level with every neighbor.
part of contour

pub spec fn is_on_a_line(above: [F32], sizes: [F32], below: [F32], levels: Levels, x: Int) -> Bool {
  require 0 <= x < sizes.size, above.size == sizes.size, below.size == sizes.size

  neighbors = [sizes[max(x - 1, 0)], sizes[min(x + 1, sizes.size - 1)], above[x], below[x]]
  is_beside_a_level(sizes[x], neighbors, levels)
}

pub spec fn is_beside_a_level(size: F32, neighbors: [F32; 4], levels: Levels) -> Bool {
  opaque
  any number in 1..=Int(levels.count) { is_crossed(number, size, neighbors, levels) }
}

spec fn is_crossed(number: Int, size: F32, neighbors: [F32; 4], levels: Levels) -> Bool {
  any neighbor in neighbors {
    rises_to(number, size, neighbor, levels) or rises_to(number, neighbor, size, levels)
  }
}

// Whether `low` is under this level and `high` isn't.
spec fn rises_to(number: Int, low: F32, high: F32, levels: Levels) -> Bool {
  0 < number <= levels.count
    and in_steps(low, levels).floor() < F32(number) <= in_steps(high, levels)
}

spec fn in_steps(size: F32, levels: Levels) -> F32 {
  if size <= levels.lift { 0.0 } else { (size - levels.lift) * (F32(levels.count) + 1.0) }
}

// This rules out NaN, and anything that could overflow.
pub spec fn is_size(size: F32) -> Bool { 0.0 <= size <= 1e12 }

proof fn the_nearest_levels_are_crossed(
  size: F32,
  neighbors: [F32; 4],
  levels: Levels,
  highest: F32,
  lowest: F32,
) {
  require is_size(size), every neighbor in neighbors { is_size(neighbor) }
  require any neighbor in neighbors { highest == in_steps(neighbor, levels) }
  require any neighbor in neighbors { lowest == in_steps(neighbor, levels) }

  spec here = in_steps(size, levels)
  spec under = min(here.floor(), F32(levels.count))
  claim if under - lowest > 0.0 { is_beside_a_level(size, neighbors, levels) }
  claim if under + 1.0 <= F32(levels.count) and highest - (under + 1.0) > 0.0 {
    is_beside_a_level(size, neighbors, levels)
  }

  spec number = here.to_int_clamped(0, levels.count)
  prove 0.0 <= here <= 1e15, 0.0 <= lowest <= 1e15, 0.0 <= highest <= 1e15
  the_level_under(here, levels)
  adding_one_is_exact(under, number)
  if under - lowest > 0.0 {
    a_positive_gap(lowest, under)
    prove 0 < number <= levels.count, lowest.floor() < F32(number) <= here
    prove every neighbor in neighbors {
      if lowest == in_steps(neighbor, levels) { in_steps(neighbor, levels).floor() < F32(number) }
    } by {
      a_positive_gap(in_steps(neighbor, levels), under)
    }

    prove is_crossed(number, size, neighbors, levels)
  }

  if under + 1.0 <= F32(levels.count) and highest - (under + 1.0) > 0.0 {
    a_positive_gap(under + 1.0, highest)
    prove under + 1.0 == F32(number + 1)
    prove number < levels.count, here.floor() < under + 1.0 <= highest
    prove is_crossed(number + 1, size, neighbors, levels)
  }
}

proof fn the_level_under(here: F32, levels: Levels) {
  require 0.0 <= here <= 1e15
  claim F32(here.to_int_clamped(0, levels.count)) == min(here.floor(), F32(levels.count))
  claim min(here.floor(), F32(levels.count)) <= here
}

proof fn adding_one_is_exact(under: F32, number: Int) {
  require 0 <= number <= 255, F32(number) == under
  claim under + 1.0 == F32(number + 1), 0.0 <= under < under + 1.0 <= 256.0

  prove F32(number) + 1.0 == F32(number + 1)
}

proof fn a_positive_gap(low: F32, high: F32) {
  require 0.0 <= low <= 1e15, 0.0 <= high <= 1e15, high - low > 0.0
  claim low.floor() <= low < high
}
