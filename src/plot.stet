// Paints a frame's values, with phase as hue and probability as brightness.
part brightness

import ./band { Color, black, channels, mix }
import ./contour
import ./hue
import ./interpolation { Interpolator, PixelRow, Zoom, share_of_peak, span, pixel_value }
import ./scale { Scale }
import ./wave { Frame }

pub data Plot { frame: read Frame, scale: Scale, zoom: Zoom, contours: contour.Count = 0 }

pub fn Plot.width(self) -> Size { span(@frame.columns, @zoom) }

pub fn Plot.height(self) -> Size { span(@frame.rows, @zoom) }

// Passes `put` the number and the colors of each row in `top..bottom` that the plot has.
pub fn Plot.paint(self, top: Int, bottom: Int, put: fn(Int, [Color])) {
  // Off the contours, a pixel's color depends only on its interpolated value and the scale.
  claim before put_row(y, colors, _) {
    0 <= y < @height()
      and colors.size == @width()
      and every x, color in colors { color == @color_at(x, y) or @is_on_a_contour(x, y) }
  }

  (first, end) = (max(top, 0), min(bottom, @height()))
  if first >= end { return }

  // Contours look at the rows on each side. At the plot's edge, a row stands in for its neighbor.
  var interpolator = Interpolator(@frame, @scale, @zoom)
  var above = PixelRow(@width()), row = PixelRow(@width()), below = PixelRow(@width())
  interpolator.fill(max(first - 1, 0), edit above)
  interpolator.fill(first, edit row)

  levels = contour.Levels(@contours, @scale)
  var colors = List.filled(@width(), black)
  for y in first..end {
    invariant @has_row(max(y - 1, 0), above),
      @has_row(min(y, @height() - 1), row),
      colors.size == @width()

    interpolator.fill(min(y + 1, @height() - 1), edit below)
    prove @has_row(min(y + 1, @height() - 1), below)
    hue.paint(row.re, row.im, edit colors)
    shade(row.sizes, edit colors)
    prove every x in 0..colors.size { colors[x] == @color_at(x, y) }
    contour.draw(above.contour_sizes, row.contour_sizes, below.contour_sizes, levels, edit colors)
    put_row(y, colors, put)
    swap(edit above, edit row)
    swap(edit row, edit below)
  }
}

// A claim can't name the calls of a parameter, so they go through this.
inline fn put_row(y: Int, colors: [Color], put: fn(Int, [Color])) { put(y, colors) }

// A pixel's light is the square of its value, so scaling a color by the size makes its light
// proportional to the probability.
simd fn shade(sizes: [F32], edit colors: [Color]) {
  require sizes.size == colors.size
  claim every x in 0..colors.size { colors[x] == mix(black, old colors[x], sizes[x]) }

  for x in 0..colors.size { colors[x] = mix(black, colors[x], sizes[x]) }
}
