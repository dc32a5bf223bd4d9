// Defines a pixel's color for the claims, and shows how near its floats and bytes come to the rule.
part of plot

// The color that a pixel has before any contour is laid over it.
spec fn Plot.color_at(self, x: Int, y: Int) -> Color {
  require x >= 0, y >= 0

  (re, im) = pixel_value(@frame, @zoom, x, y)
  mix(black, hue.phase_color(re, im), share_of_peak(re, im, @scale))
}

// Each channel is within about one level in 255 of the hue's own, times a share whose square is the
// probability over the peak. So its light, which is its square, is proportional to the probability.
pub proof fn brightness_follows_the_scale(plot: Plot, x: Size, y: Size, channel: Int) {
  require 0 <= channel < 3

  // Only the sample -2147483648,-2147483648 has a higher peak, which the prover can't convert.
  require plot.scale.peak < 1 << 63

  spec value = pixel_value(plot.frame, plot.zoom, x, y)
  spec (re, im) = (value.0, value.1)
  spec probability = F64(re) * F64(re) + F64(im) * F64(im)
  spec share = F64(share_of_peak(re, im, plot.scale))
  claim (share * share * F64(plot.scale.peak) - probability).abs() <= 1e-5 * probability + 1e-9

  spec full = F64(channels(hue.phase_color(re, im))[channel])
  claim (F64(channels(plot.color_at(x, y))[channel]) - full * min(share, 1.0)).abs() <= 1.01

  a_share_is_accurate(re, im, plot.scale)
  shading_is_accurate(hue.phase_color(re, im), share_of_peak(re, im, plot.scale), channel)
}

proof fn a_share_is_accurate(re: F32, im: F32, scale: Scale) {
  require re.abs() <= 1e11, im.abs() <= 1e11, scale.peak < 1 << 63

  spec probability = F64(re) * F64(re) + F64(im) * F64(im)
  spec share = F64(share_of_peak(re, im, scale))
  claim 0.0 <= share_of_peak(re, im, scale) <= 1e12
  claim (share * share * F64(scale.peak) - probability).abs() <= 1e-5 * probability + 1e-9

  spec peak = F64(scale.peak)
  spec size = F64((re * re + im * im).sqrt())
  spec gain = F64(F32(1.0 / peak.sqrt()))
  prove 1.0 <= peak <= 2e19
  prove 0.0 <= size <= 2e11
  prove (size * size - probability).abs() <= 1e-6 * probability + 1e-20
  prove 1e-10 <= gain <= 1.1
  prove (gain * gain * peak - 1.0).abs() <= 1e-6
  prove (share - size * gain).abs() <= 1e-7 * size * gain + 1e-40
}

proof fn shading_is_accurate(color: Color, share: F32, channel: Int) {
  require 0 <= channel < 3, 0.0 <= share <= 1e12

  spec full = channels(color)[channel]
  spec shaded = channels(mix(black, color, share))[channel]
  claim (F64(shaded) - F64(full) * min(F64(share), 1.0)).abs() <= 1.01

  spec weight = band.weight_of(share)
  prove shaded == (full * weight + 128) / 256
  spec product: Int = full * weight
  prove (F64(product) - F64(full) * F64(weight)).abs() <= 0.001
  prove (256.0 * F64(shaded) - F64(product)).abs() <= 128.001
  prove (F64(weight) - 256.0 * min(F64(share), 1.0)).abs() <= 0.502
}
