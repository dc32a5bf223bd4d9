// Interpolates in 64-bit floats, for rows that have a sample above a chosen peak size. Such a
// sample can be billions of times that size, and then a 32-bit float's rounding would light up a
// zero.
part of interpolation

// Most runs have no sample above the peak, and spend no time on looking for one.
fn needs_fine_blend(samples: [Sample], scale: Scale) -> Bool {
  scale.is_exceeded() and samples.any(sample => scale.is_above_peak(sample.probability()))
}

// Works out the pixel row that's `share` of the way from one row of samples to the next.
simd fn blend_finely(
  upper: [Sample],
  lower: [Sample],
  zoom: Zoom,
  share: F64,
  edit re: [F32],
  edit im: [F32],
) {
  require re.size == im.size
  proved require upper.size > 0, upper.size == lower.size
  claim every x in 0..re.size {
    identical((re[x], im[x]), fine_value(upper, lower, zoom, x, share))
  }

  step = 1.0 / F64(zoom)
  for column in 0..upper.size - 1 {
    invariant every x in 0..column * zoom {
      x < re.size and identical((re[x], im[x]), fine_value(upper, lower, zoom, x, share))
    }

    (left_re, left_im) = down_column(upper[column], lower[column], share)
    (right_re, right_im) = down_column(upper[column + 1], lower[column + 1], share)
    start = column * zoom
    for offset in 0..zoom {
      re[start + offset] = F32(finely_between(left_re, right_re, F64(offset) * step))
      im[start + offset] = F32(finely_between(left_im, right_im, F64(offset) * step))
    }
  }

  last = upper.size - 1
  (last_re, last_im) = down_column(upper[last], lower[last], share)
  re[last * zoom..].fill(F32(last_re))
  im[last * zoom..].fill(F32(last_im))
}

fn down_column(upper: Sample, lower: Sample, share: F64) -> (F64, F64) {
  (
    finely_between(F64(upper.re), F64(lower.re), share),
    finely_between(F64(upper.im), F64(lower.im), share),
  )
}

fn finely_between(from: F64, to: F64, share: F64) -> F64 {
  claim if share == 0.0 and from.abs() <= 1e10 and to.abs() <= 1e10 { result == from }

  from + (to - from) * share
}

// The rest defines which pixels get such a value, and what it is, for the claims.

spec fn is_fine_row(frame: Frame, scale: Scale, row: Int) -> Bool {
  require row >= 0

  needs_fine_blend(frame.row(min(row, frame.rows - 1)), scale)
    or needs_fine_blend(frame.row(min(row + 1, frame.rows - 1)), scale)
}

spec fn fine_value(upper: [Sample], lower: [Sample], zoom: Zoom, x: Int, down: F64) -> (F32, F32) {
  require upper.size > 0, upper.size == lower.size, x >= 0
  claim if 0.0 <= down <= 1.0 { result.0.abs() <= 1e11 and result.1.abs() <= 1e11 }

  column = min(x / zoom, upper.size - 1)
  left = down_column(upper[column], lower[column], down)
  if column + 1 == upper.size { return (F32(left.0), F32(left.1)) }

  right = down_column(upper[column + 1], lower[column + 1], down)
  across = F64(x % zoom) * (1.0 / F64(zoom))
  (F32(finely_between(left.0, right.0, across)), F32(finely_between(left.1, right.1, across)))
}

proof fn a_sample_is_its_fine_value(upper: [Sample], lower: [Sample], zoom: Zoom, column: Size) {
  require column < upper.size, upper.size == lower.size

  spec sample = upper[column]
  claim fine_value(upper, lower, zoom, column * zoom, 0.0)
    == (F32(F64(sample.re)), F32(F64(sample.im)))

  prove column * zoom / zoom == column, column * zoom % zoom == 0
  prove F64(column * zoom % zoom) * (1.0 / F64(zoom)) == 0.0
  prove down_column(sample, lower[column], 0.0) == (F64(sample.re), F64(sample.im))
}
