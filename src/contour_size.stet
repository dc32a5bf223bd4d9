// Defines the size that contours follow, for the claims, and shows that it has no false dips.
part of interpolation

// The size that contours follow at a pixel, as a share of the peak size.
pub spec fn contour_size(frame: Frame, scale: Scale, zoom: Zoom, x: Int, y: Int) -> F32 {
  require x >= 0, y >= 0

  (re, im) = pixel_value(frame, scale, zoom, x, y)
  if calm.is_calm_at(frame, cell_at(x, frame.columns, zoom), cell_at(y, frame.rows, zoom)) {
    upper = size_along_row(frame.row(min(y / zoom, frame.rows - 1)), scale, zoom, x)
    lower = size_along_row(frame.row(min(y / zoom + 1, frame.rows - 1)), scale, zoom, x)
    between(upper, lower, F32(y % zoom) / F32(zoom))
  } else {
    share_of_peak(re, im, scale)
  }
}

// A pixel on a shared side belongs to the cell to its right or below it. The last side has no such
// cell, so it belongs to the one before.
spec fn cell_at(pixel: Int, samples: Int, zoom: Zoom) -> Int {
  min(pixel / zoom, max(samples - 2, 0))
}

spec fn size_along_row(samples: [Sample], scale: Scale, zoom: Zoom, x: Int) -> F32 {
  require samples.size > 0, x >= 0

  left = own_size(samples[min(x / zoom, samples.size - 1)], scale)
  right = samples.get(x / zoom + 1) else return left
  between(left, own_size(right, scale), F32(x % zoom) * (1.0 / F32(zoom)))
}

spec fn own_size(sample: Sample, scale: Scale) -> F32 {
  claim 0.0 <= result <= 1e10

  share_of_peak(F32(sample.re), F32(sample.im), scale)
}

spec fn has_sizes(samples: [Sample], scale: Scale, zoom: Zoom, sizes: [F32]) -> Bool {
  samples.size > 0
    and every x in 0..sizes.size { identical(sizes[x], size_along_row(samples, scale, zoom, x)) }
}

spec fn shows_calm(frame: Frame, zoom: Zoom, row: Int, is_calm: [Bool]) -> Bool {
  row >= 0 and every x in 0..is_calm.size {
    is_calm[x]
      == calm.is_calm_at(frame, cell_at(x, frame.columns, zoom), min(row, max(frame.rows - 2, 0)))
  }
}

// In a calm cell, the size stays between the least and the greatest of its corners', to within
// 0.0003% of the greatest. So there's no dip between samples of one size, whatever their phases.
pub proof fn a_calm_cell_has_no_dip(frame: Frame, scale: Scale, zoom: Zoom, x: Int, y: Int) {
  require x >= 0, y >= 0

  spec (left, top) = (cell_at(x, frame.columns, zoom), cell_at(y, frame.rows, zoom))
  spec (right, bottom) = (min(left + 1, frame.columns - 1), min(top + 1, frame.rows - 1))
  spec (top_row, bottom_row) = (frame.row(top), frame.row(bottom))
  spec (a, b) = (own_size(top_row[left], scale), own_size(top_row[right], scale))
  spec (c, d) = (own_size(bottom_row[left], scale), own_size(bottom_row[right], scale))
  spec (low, high) = (F64(min(min(a, b), min(c, d))), F64(max(max(a, b), max(c, d))))
  spec size = contour_size(frame, scale, zoom, x, y)
  claim if calm.is_calm_at(frame, left, top) {
    0.0 <= size <= 1e12 and low - 3.0 * slack(high) <= F64(size) <= high + 3.0 * slack(high)
  }

  prove 0.0 <= low <= high <= 2e10
  prove low <= F64(a) <= high, low <= F64(b) <= high, low <= F64(c) <= high, low <= F64(d) <= high
  spec (upper, lower) = (min(y / zoom, frame.rows - 1), min(y / zoom + 1, frame.rows - 1))
  prove upper == top or upper == bottom, lower == bottom
  a_row_stays_between(frame.row(upper), scale, zoom, x, low, high)
  a_row_stays_between(frame.row(lower), scale, zoom, x, low, high)
  shares_are_at_most_one(y % zoom, zoom)
  a_second_blend_stays_between(
    size_along_row(frame.row(upper), scale, zoom, x),
    size_along_row(frame.row(lower), scale, zoom, x),
    F32(y % zoom) / F32(zoom),
    low,
    high,
  )
}

proof fn a_row_stays_between(
  samples: [Sample],
  scale: Scale,
  zoom: Zoom,
  x: Int,
  low: F64,
  high: F64,
) {
  require samples.size > 0, x >= 0, 0.0 <= low <= high <= 2e10

  spec column = cell_at(x, samples.size, zoom)
  spec left = own_size(samples[column], scale)
  spec right = own_size(samples[min(column + 1, samples.size - 1)], scale)

  require low <= F64(left) <= high, low <= F64(right) <= high

  claim is_near_range(size_along_row(samples, scale, zoom, x), low, high)

  if x / zoom + 1 < samples.size {
    a_blend_stays_between(left, right, F32(x % zoom) * (1.0 / F32(zoom)), low, high)
  } else {
    prove identical(size_along_row(samples, scale, zoom, x), right)
  }
}

proof fn a_second_blend_stays_between(from: F32, to: F32, share: F32, low: F64, high: F64) {
  require 0.0 <= share <= 1.0, 0.0 <= low <= high <= 2e10
  require is_near_range(from, low, high), is_near_range(to, low, high)

  spec size = between(from, to, share)
  claim 0.0 <= size <= 1e12 and low - 3.0 * slack(high) <= F64(size) <= high + 3.0 * slack(high)

  a_blend_stays_between(from, to, share, low - slack(high), high + slack(high))
}

spec fn is_near_range(size: F32, low: F64, high: F64) -> Bool {
  size >= 0.0 and low - slack(high) <= F64(size) <= high + slack(high)
}

spec fn slack(size: F64) -> F64 { 1e-6 * size + 1e-30 }

proof fn shares_are_at_most_one(offset: Int, zoom: Zoom) {
  require 0 <= offset < zoom
  claim 0.0 <= F32(offset) * (1.0 / F32(zoom)) <= 1.0, 0.0 <= F32(offset) / F32(zoom) <= 1.0
}

proof fn a_blend_stays_between(from: F32, to: F32, share: F32, low: F64, high: F64) {
  require from >= 0.0, to >= 0.0, 0.0 <= share <= 1.0, -1e11 <= low, high <= 1e11
  require low <= F64(from) <= high, low <= F64(to) <= high
  claim is_near_range(between(from, to, share), low, high)

  spec gap = to - from
  prove -from <= gap <= 1e12
  prove -from <= gap * share
}
