// Paints a frame's values, with phase as hue and probability as brightness.
part brightness

import ./band { Color, black, channels, mix }
import ./contour
import ./hue
import ./interpolation { Interpolator, PixelRow, Zoom, share_of_peak, span, pixel_value }
import ./scale { Scale }
import ./wave { Frame }

pub data Plot { frame: read Frame, scale: Scale, zoom: Zoom, contours: contour.Levels = 0 }

pub fn Plot.width(self) -> Size { span(@frame.columns, @zoom) }

pub fn Plot.height(self) -> Size { span(@frame.rows, @zoom) }

// Passes `put` the number and the colors of each row in `top..bottom` that the plot has.
pub fn Plot.paint(self, top: Int, bottom: Int, put: fn(Int, [Color])) {
  (first, end) = (max(top, 0), min(bottom, @height()))
  if first >= end { return }

  // Contours look at the rows on each side. At the plot's edge, a row stands in for its neighbor.
  var interpolator = Interpolator(@frame, @scale, @zoom)
  var above = PixelRow(@width()), row = PixelRow(@width()), below = PixelRow(@width())
  interpolator.fill(max(first - 1, 0), edit above)
  interpolator.fill(first, edit row)

  var colors = List.filled(@width(), black)
  for y in first..end {
    interpolator.fill(min(y + 1, @height() - 1), edit below)
    hue.paint(row.re, row.im, edit colors)
    shade(row.sizes, edit colors)
    contour.draw(above.sizes, row.sizes, below.sizes, @contours, edit colors)
    put(y, colors)
    swap(edit above, edit row)
    swap(edit row, edit below)
  }
}

// A pixel's light is the square of its value, so scaling a color by the size makes its light
// proportional to the probability.
simd fn shade(sizes: [F32], edit colors: [Color]) {
  require sizes.size == colors.size
  claim every x in 0..colors.size { colors[x] == mix(black, old colors[x], sizes[x]) }

  for x in 0..colors.size { colors[x] = mix(black, colors[x], sizes[x]) }
}
