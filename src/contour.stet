// Draws lines of constant size. A line is shared between the two pixels that it passes between,
// by how near it comes to each, which keeps it smooth and about one pixel wide on any slope.
part contour_levels

import ./band { Color, mix, white }

// How many levels there are. They're evenly spaced between zero and the peak size.
pub type Levels = u8

const opacity: F32 = 0.55

// Each level is lowered by a hair. Otherwise rounding would speckle a region whose size is exactly
// at a level, as a plane wave's may be.
const level_bias: F32 = 1.00002

// The first three are the sizes in neighboring rows of pixels, as shares of the peak size.
pub simd fn draw(above: [F32], sizes: [F32], below: [F32], levels: Levels, edit colors: [Color]) {
  require colors.size > 0
  require above.size == colors.size, sizes.size == colors.size, below.size == colors.size
  proved require every x in 0..colors.size {
    colors[x] <= white and is_size(above[x]) and is_size(sizes[x]) and is_size(below[x])
  }

  claim every x in 0..colors.size {
    colors[x] == old colors[x] or is_on_a_line(above, sizes, below, levels, x)
  }

  last = colors.size - 1
  for x in 1..last {
    share = coverage(sizes[x], [sizes[x - 1], sizes[x + 1], above[x], below[x]], levels)
    colors[x] = mix(colors[x], white, opacity * share)
  }

  // At each end, a pixel stands in for its own missing neighbor.
  for x in 0..=last by max(last, 1) {
    invariant every at in 0..colors.size {
      colors[at] <= white
        and (colors[at] == old colors[at] or is_on_a_line(above, sizes, below, levels, at))
    }

    neighbors = [sizes[max(x - 1, 0)], sizes[min(x + 1, last)], above[x], below[x]]
    colors[x] = mix(colors[x], white, opacity * coverage(sizes[x], neighbors, levels))
  }
}

// A pixel's share of a line, from 0 to 1. It's 0 unless a level lies between it and a neighbor.
inline fn coverage(size: F32, neighbors: [F32; 4], levels: Levels) -> F32 {
  proved require is_size(size), every neighbor in neighbors { is_size(neighbor) }
  claim result == 0.0 or is_beside_a_level(size, neighbors, levels)

  // In these units, the levels are the whole numbers from 1 to `levels`.
  unit = (F32(levels) + 1.0) * level_bias
  here = size * unit
  highest = max(max(neighbors[0], neighbors[1]), max(neighbors[2], neighbors[3])) * unit
  lowest = min(min(neighbors[0], neighbors[1]), min(neighbors[2], neighbors[3])) * unit

  under = min(here.floor(), F32(levels))
  over = under + 1.0
  proof the_nearest_levels_are_crossed(size, neighbors, levels, highest, lowest)
  uphill = if over <= F32(levels) { nearness(over - here, highest - over) } else { 0.0 }
  downhill = nearness(here - under, under - lowest)
  max(uphill, downhill)
}

// `gap` is from the pixel's size to a level, and `beyond` is from there on to the neighbor's.
inline fn nearness(gap: F32, beyond: F32) -> F32 {
  if beyond > 0.0 { beyond / (gap + beyond) } else { 0.0 }
}
