// Draws lines of constant size. A line is shared between the two pixels that it passes between,
// by how near it comes to each, which keeps it smooth and about one pixel wide on any slope.
import ./band { Color, mix, white }

// How many levels there are. They're evenly spaced between zero and the peak size.
pub type Levels = u8

const opacity: F32 = 0.55

// Each level is lowered by a hair. Otherwise rounding would speckle a region whose size is exactly
// at a level, as a plane wave's may be.
const level_bias: F32 = 1.00002

// The first three are the sizes in neighboring rows of pixels, as shares of the peak size.
pub simd fn draw(above: [F32], sizes: [F32], below: [F32], levels: Levels, edit colors: [Color]) {
  require colors.size > 0
  require above.size == colors.size, sizes.size == colors.size, below.size == colors.size

  last = colors.size - 1
  for x in 1..last {
    share = coverage(sizes[x], [sizes[x - 1], sizes[x + 1], above[x], below[x]], levels)
    colors[x] = mix(colors[x], white, opacity * share)
  }

  // At each end, a pixel stands in for its own missing neighbor.
  for x in 0..=last by max(last, 1) {
    neighbors = [sizes[max(x - 1, 0)], sizes[min(x + 1, last)], above[x], below[x]]
    colors[x] = mix(colors[x], white, opacity * coverage(sizes[x], neighbors, levels))
  }
}

// A pixel's share of a line, from 0 to 1. It's 0 unless a level lies between it and a neighbor.
inline fn coverage(size: F32, neighbors: [F32; 4], levels: Levels) -> F32 {
  // In these units, the levels are the whole numbers from 1 to `levels`.
  unit = (F32(levels) + 1.0) * level_bias
  here = size * unit
  highest = max(max(neighbors[0], neighbors[1]), max(neighbors[2], neighbors[3])) * unit
  lowest = min(min(neighbors[0], neighbors[1]), min(neighbors[2], neighbors[3])) * unit

  under = min(here.floor(), F32(levels))
  over = under + 1.0
  uphill = if over <= F32(levels) { nearness(over - here, highest - over) } else { 0.0 }
  downhill = nearness(here - under, under - lowest)
  max(uphill, downhill)
}

// `gap` is from the pixel's size to a level, and `beyond` is from there on to the neighbor's.
inline fn nearness(gap: F32, beyond: F32) -> F32 {
  if beyond > 0.0 { beyond / (gap + beyond) } else { 0.0 }
}
