// Draws lines of constant size. A line is shared between the two pixels that it passes between,
// by how near it comes to each, which keeps it smooth and about one pixel wide on any slope.
part contour_levels

import ./band { Color, mix, white }
import ./scale { Scale }

pub type Count = u8

// A share of the peak size. The most is about half a step between 255 levels.
type Lift = F32 where 0.0 <= it <= 0.002

// The levels are evenly spaced between zero and the peak size, and then each is raised by `lift`.
pub data Levels { count: Count, lift: Lift }

// A plane wave's size may be exactly at a level. Rounding its samples and the peak to integers can
// put it up to √2 units over, and between samples it's no higher. So a level that's 2 units higher
// clears all of it. The least lift allows for the error of floats.
pub fn Levels.new(count: Count, scale: Scale) -> Levels {
  Levels { count, lift: F32(2.0 / scale.peak_size()).clamp(0.00002, 0.002) }
}

const opacity: F32 = 0.55

// The first three are the sizes in neighboring rows of pixels, as shares of the peak size.
pub simd fn draw(above: [F32], sizes: [F32], below: [F32], levels: Levels, edit colors: [Color]) {
  require colors.size > 0
  require above.size == colors.size, sizes.size == colors.size, below.size == colors.size
  proved require every x in 0..colors.size {
    colors[x] <= white and is_size(above[x]) and is_size(sizes[x]) and is_size(below[x])
  }

  claim every x in 0..colors.size {
    colors[x] == old colors[x] or is_on_a_line(above, sizes, below, levels, x)
  }

  last = colors.size - 1
  for x in 1..last {
    share = coverage(sizes[x], [sizes[x - 1], sizes[x + 1], above[x], below[x]], levels)
    colors[x] = mix(colors[x], white, opacity * share)
  }

  // At each end, a pixel stands in for its own missing neighbor.
  for x in 0..=last by max(last, 1) {
    invariant every at in 0..colors.size {
      colors[at] <= white
        and (colors[at] == old colors[at] or is_on_a_line(above, sizes, below, levels, at))
    }

    neighbors = [sizes[max(x - 1, 0)], sizes[min(x + 1, last)], above[x], below[x]]
    colors[x] = mix(colors[x], white, opacity * coverage(sizes[x], neighbors, levels))
  }
}

// A pixel's share of a line, from 0 to 1. It's 0 unless a level lies between it and a neighbor.
inline fn coverage(size: F32, neighbors: [F32; 4], levels: Levels) -> F32 {
  proved require is_size(size), every neighbor in neighbors { is_size(neighbor) }
  claim result == 0.0 or is_beside_a_level(size, neighbors, levels)

  [a, b, c, d] = neighbors
  here = height_of(size, levels)
  highest = height_of(max(max(a, b), max(c, d)), levels)
  lowest = height_of(min(min(a, b), min(c, d)), levels)

  under = min(here.floor(), F32(levels.count))
  over = under + 1.0
  proof the_nearest_levels_are_crossed(size, neighbors, levels, highest, lowest)
  uphill = if over <= F32(levels.count) { nearness(over - here, highest - over) } else { 0.0 }
  downhill = nearness(here - under, under - lowest)
  max(uphill, downhill)
}

// In these units, the levels are the whole numbers from 1 to their count.
inline fn height_of(size: F32, levels: Levels) -> F32 {
  max(size - levels.lift, 0.0) * (F32(levels.count) + 1.0)
}

// `gap` is from the pixel's size to a level, and `beyond` is from there on to the neighbor's.
inline fn nearness(gap: F32, beyond: F32) -> F32 {
  if beyond > 0.0 { beyond / (gap + beyond) } else { 0.0 }
}
