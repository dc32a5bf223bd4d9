// Defines a pixel's color for the claims, and shows how near its floats and bytes come to the rule.
part of plot

// The color that a pixel has before any contour is laid over it.
spec fn Plot.color_at(self, x: Int, y: Int) -> Color {
  require x >= 0, y >= 0

  (re, im) = pixel_value(@frame, @scale, @zoom, x, y)
  mix(black, hue.phase_color(re, im), share_of_peak(re, im, @scale))
}

spec fn Plot.share_at(self, x: Int, y: Int) -> F32 {
  require x >= 0, y >= 0
  claim contour.is_size(result)

  (re, im) = pixel_value(@frame, @scale, @zoom, x, y)
  proof a_share_is_accurate(re, im, @scale)
  share_of_peak(re, im, @scale)
}

spec fn Plot.contour_size_at(self, x: Int, y: Int) -> F32 {
  require x >= 0, y >= 0
  claim contour.is_size(result)

  (re, im) = pixel_value(@frame, @scale, @zoom, x, y)
  proof a_share_is_accurate(re, im, @scale)
  proof interpolation.a_calm_cell_has_no_dip(@frame, @scale, @zoom, x, y)
  interpolation.contour_size(@frame, @scale, @zoom, x, y)
}

// Whether a contour's level lies between this pixel's size and that of one that's beside it.
spec fn Plot.is_on_a_contour(self, x: Int, y: Int) -> Bool {
  require 0 <= x < @width(), 0 <= y < @height()

  neighbors = [
    @contour_size_at(max(x - 1, 0), y),
    @contour_size_at(min(x + 1, @width() - 1), y),
    @contour_size_at(x, max(y - 1, 0)),
    @contour_size_at(x, min(y + 1, @height() - 1)),
  ]
  contour.is_beside_a_level(@contour_size_at(x, y), neighbors, contour.Levels(@contours, @scale))
}

spec fn Plot.has_row(self, y: Int, row: PixelRow) -> Bool {
  y >= 0
    and row.re.size == @width()
    and row.im.size == @width()
    and row.sizes.size == @width()
    and row.contour_sizes.size == @width()
    and every x in 0..@width() {
      identical((row.re[x], row.im[x]), pixel_value(@frame, @scale, @zoom, x, y))
        and identical(row.sizes[x], @share_at(x, y))
        and identical(row.contour_sizes[x], @contour_size_at(x, y))
    }
}

// Each channel is within about one level in 255 of the hue's own, times a share whose square is the
// probability over the peak. So its light, which is its square, is proportional to the probability.
pub proof fn brightness_follows_the_scale(plot: Plot, x: Size, y: Size, channel: Int) {
  require 0 <= channel < 3

  spec value = pixel_value(plot.frame, plot.scale, plot.zoom, x, y)
  spec (re, im) = (value.0, value.1)
  spec probability = F64(re) * F64(re) + F64(im) * F64(im)
  spec share = F64(share_of_peak(re, im, plot.scale))
  claim (share * share * plot.scale.peak_probability_as_float() - probability).abs()
    <= 1e-5 * probability + 1e-9

  spec full = F64(channels(hue.phase_color(re, im))[channel])
  claim (F64(channels(plot.color_at(x, y))[channel]) - full * min(share, 1.0)).abs() <= 1.01

  a_share_is_accurate(re, im, plot.scale)
  shading_is_accurate(hue.phase_color(re, im), share_of_peak(re, im, plot.scale), channel)
}

proof fn a_share_is_accurate(re: F32, im: F32, scale: Scale) {
  require re.abs() <= 1e11, im.abs() <= 1e11

  spec probability = F64(re) * F64(re) + F64(im) * F64(im)
  spec share = F64(share_of_peak(re, im, scale))
  claim 0.0 <= share_of_peak(re, im, scale) <= 1e12
  claim (share * share * scale.peak_probability_as_float() - probability).abs()
    <= 1e-5 * probability + 1e-9

  spec peak = scale.peak_probability_as_float()
  spec size = F64((re * re + im * im).sqrt())
  spec gain = F64(F32(1.0 / peak.sqrt()))
  prove 1.0 <= peak <= 2e19
  prove 0.0 <= size <= 2e11
  prove (size * size - probability).abs() <= 1e-6 * probability + 1e-20
  prove 1e-10 <= gain <= 1.1
  prove (gain * gain * peak - 1.0).abs() <= 1e-6
  prove (share - size * gain).abs() <= 1e-7 * size * gain + 1e-40
}

proof fn shading_is_accurate(color: Color, share: F32, channel: Int) {
  require 0 <= channel < 3, 0.0 <= share <= 1e12

  spec full = channels(color)[channel]
  spec shaded = channels(mix(black, color, share))[channel]
  claim (F64(shaded) - F64(full) * min(F64(share), 1.0)).abs() <= 1.01

  spec weight = band.weight_of(share)
  prove shaded == (full * weight + 128) / 256
  spec product: Int = full * weight
  prove (F64(product) - F64(full) * F64(weight)).abs() <= 0.001
  prove (256.0 * F64(shaded) - F64(product)).abs() <= 128.001
  prove (F64(weight) - 256.0 * min(F64(share), 1.0)).abs() <= 0.502
}
