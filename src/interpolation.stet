// Interpolates a frame's real and imaginary parts across rows of pixels. Angles are never
// interpolated, so it doesn't matter where they wrap.
part contour_size, fine_blend

import ./calm
import ./scale { Scale }
import ./wave { Cell, Frame, Sample }

// The distance in pixels from one sample to the next. Every sample falls exactly on a pixel.
pub type Zoom = Int where 1 <= it <= 1024

// A wave function in one dimension has a single row or column, which is spread into a strip.
pub const strip_breadth = 512

// The pixels from the first of `samples` to the last, including both.
pub fn span(samples: Int, zoom: Zoom) -> Int {
  if samples == 1 { strip_breadth } else { (samples - 1) * zoom + 1 }
}

// Each pixel's value, in the input's units, and two shares of the peak size: the value's size,
// which brightness follows, and the size that contours follow.
pub data PixelRow { re: List<F32>, im: List<F32>, sizes: List<F32>, contour_sizes: List<F32> }

pub fn PixelRow.new(width: Size) -> PixelRow {
  zeros = List.filled(width, F32(0))
  PixelRow { re: zeros, im: zeros, sizes: zeros, contour_sizes: zeros }
}

// A row of samples that's been interpolated to the plot's width. `sizes` is interpolated from the
// samples' own sizes.
data StretchedRow { re: List<F32>, im: List<F32>, sizes: List<F32> }

// Keeps the rows of samples above and below the current pixel row stretched to full width. Each
// pixel row between them is then one vectorized blend, whatever the zoom.
pub type Interpolator {
  pub readonly frame: read Frame,
  pub readonly scale: Scale,
  pub readonly zoom: Zoom,
  upper_row: Int? = none,
  upper: StretchedRow,
  lower: StretchedRow,
  is_calm: List<Bool>,    // whether each pixel between those rows is in a calm cell
  is_fine: Bool = false,  // whether those rows need `blend_finely`
}
  claim @upper.has_width(span(@frame.columns, @zoom)), @lower.has_width(span(@frame.columns, @zoom))
  claim @is_calm.size == span(@frame.columns, @zoom)
  // The stretched rows are never stale.
  claim if @upper_row is some(row) {
    0 <= row < @frame.rows
      and is_stretched(@frame.row(row), @zoom, @upper.re, @upper.im)
      and is_stretched(@frame.row(min(row + 1, @frame.rows - 1)), @zoom, @lower.re, @lower.im)
      and has_sizes(@frame.row(row), @scale, @zoom, @upper.sizes)
      and has_sizes(@frame.row(min(row + 1, @frame.rows - 1)), @scale, @zoom, @lower.sizes)
      and shows_calm(@frame, @zoom, row, @is_calm)
      and @is_fine == is_fine_row(@frame, @scale, row)
  }

pub fn Interpolator.new(frame: Frame, scale: Scale, zoom: Zoom) -> Interpolator {
  zeros = List.filled(span(frame.columns, zoom), F32(0))
  blank = StretchedRow { re: zeros, im: zeros, sizes: zeros }
  is_calm = List.filled(zeros.size, false)
  Interpolator { frame, scale, zoom, upper: blank, lower: blank, is_calm }
}

// Works out pixel row `y`. It's quickest to go downward. Below the frame, its last row repeats.
pub fn Interpolator.fill(edit self, y: Size, edit out: PixelRow) {
  claim out.re.size == span(@frame.columns, @zoom),
    out.im.size == out.re.size,
    out.sizes.size == out.re.size,
    out.contour_sizes.size == out.re.size
  claim every x in 0..out.re.size {
    identical((out.re[x], out.im[x]), pixel_value(@frame, @scale, @zoom, x, y))
      and identical(out.sizes[x], share_of_peak(out.re[x], out.im[x], @scale))
      and identical(out.contour_sizes[x], contour_size(@frame, @scale, @zoom, x, y))
  }

  row = min(y / @zoom, @frame.rows - 1)
  if @upper_row != row { @move_to(row) }

  @blend_values(row, y % @zoom, edit out.re, edit out.im)
  measure(out.re, out.im, @scale, edit out.sizes)
  blend(@upper.sizes, @lower.sizes, F32(y % @zoom) / F32(@zoom), edit out.contour_sizes)
  replace_unless(@is_calm, out.sizes, edit out.contour_sizes)
}

// Gets ready for the pixels between this row of samples and the next.
fn Interpolator.move_to(edit self, row: Size) {
  (upper, lower) = (@frame.row(row), row_below(@frame, row))
  if @upper_row == row - 1 {
    swap(edit @upper, edit @lower)
  } else {
    stretch(upper, @zoom, edit @upper.re, edit @upper.im)
    stretch_sizes(upper, @scale, @zoom, edit @upper.sizes)
  }

  stretch(lower, @zoom, edit @lower.re, edit @lower.im)
  stretch_sizes(lower, @scale, @zoom, edit @lower.sizes)
  stretch_calm(@frame, @zoom, row, edit @is_calm)
  @is_fine = needs_fine_blend(upper, @scale) or needs_fine_blend(lower, @scale)
  @upper_row = row
}

// Works out the values that are `offset` pixels below a row of samples, in 64-bit or 32-bit floats.
fn Interpolator.blend_values(self, row: Size, offset: Size, edit re: [F32], edit im: [F32]) {
  if @is_fine {
    share = F64(offset) / F64(@zoom)
    blend_finely(@frame.row(row), row_below(@frame, row), @zoom, share, edit re, edit im)
  } else {
    share = F32(offset) / F32(@zoom)
    blend(@upper.re, @lower.re, share, edit re)
    blend(@upper.im, @lower.im, share, edit im)
  }
}

// The last row stands in for the one below it.
fn row_below(frame: Frame, row: Size) -> [Sample] { frame.row(min(row + 1, frame.rows - 1)) }

simd fn stretch(samples: [Sample], zoom: Zoom, edit re: [F32], edit im: [F32]) {
  proved require samples.size > 0, re.size == im.size
  claim is_stretched(samples, zoom, re, im)

  step = 1.0 / F32(zoom)
  for column in 0..samples.size - 1 {
    invariant every x in 0..column * zoom {
      x < re.size and identical((re[x], im[x]), along_row(samples, zoom, x))
    }

    (left, right) = (samples[column], samples[column + 1])
    start = column * zoom
    for offset in 0..zoom {
      re[start + offset] = between(F32(left.re), F32(right.re), F32(offset) * step)
      im[start + offset] = between(F32(left.im), F32(right.im), F32(offset) * step)
    }
  }

  last = samples.size - 1
  re[last * zoom..].fill(F32(samples[last].re))
  im[last * zoom..].fill(F32(samples[last].im))
}

simd fn stretch_sizes(samples: [Sample], scale: Scale, zoom: Zoom, edit sizes: [F32]) {
  proved require samples.size > 0
  claim has_sizes(samples, scale, zoom, sizes)

  gain = F32(1.0 / scale.peak_size())
  step = 1.0 / F32(zoom)
  var left = size_of(F32(samples[0].re), F32(samples[0].im), gain)
  for column in 0..samples.size - 1 {
    right = size_of(F32(samples[column + 1].re), F32(samples[column + 1].im), gain)
    start = column * zoom
    for offset in 0..zoom {
      sizes[start + offset] = between(left, right, F32(offset) * step)
    }

    left = right
  }

  sizes[(samples.size - 1) * zoom..].fill(left)
}

// The frame's last row and last column go with the cells before them.
fn stretch_calm(frame: Frame, zoom: Zoom, row: Size, edit is_calm: [Bool]) {
  claim shows_calm(frame, zoom, row, is_calm)

  top_row = min(row, max(frame.rows - 2, 0))
  (top, bottom) = (frame.row(top_row), frame.row(min(top_row + 1, frame.rows - 1)))
  cells = max(frame.columns - 1, 1)
  for left in 0..cells {
    invariant every x in 0..is_calm.size {
      spec column = cell_at(x, frame.columns, zoom)
      if column < left { is_calm[x] == calm.is_calm_at(frame, column, top_row) }
    }

    right = min(left + 1, frame.columns - 1)
    cell = Cell {
      top_left: top[left],
      top_right: top[right],
      bottom_left: bottom[left],
      bottom_right: bottom[right],
    }

    end = if left + 1 < cells { right * zoom } else { is_calm.size }
    prove calm.is_calm(cell) == calm.is_calm_at(frame, left, top_row)
    is_calm[left * zoom..end].fill(calm.is_calm(cell))
  }
}

simd fn blend(upper: [F32], lower: [F32], share: F32, edit out: [F32]) {
  require upper.size == out.size, lower.size == out.size
  claim every x in 0..out.size { identical(out[x], between(upper[x], lower[x], share)) }

  for x in 0..out.size { out[x] = between(upper[x], lower[x], share) }
}

simd fn measure(re: [F32], im: [F32], scale: Scale, edit sizes: [F32]) {
  require re.size == sizes.size, im.size == sizes.size
  claim every x in 0..sizes.size { identical(sizes[x], share_of_peak(re[x], im[x], scale)) }

  gain = F32(1.0 / scale.peak_size())
  for x in 0..sizes.size { sizes[x] = size_of(re[x], im[x], gain) }
}

simd fn replace_unless(is_kept: [Bool], others: [F32], edit out: [F32]) {
  require is_kept.size == out.size, others.size == out.size
  claim every x in 0..out.size {
    identical(out[x], if is_kept[x] { old out[x] } else { others[x] })
  }

  for x in 0..out.size {
    out[x] = if is_kept[x] { out[x] } else { others[x] }
  }
}

inline fn size_of(re: F32, im: F32, gain: F32) -> F32 { (re * re + im * im).sqrt() * gain }

fn between(from: F32, to: F32, share: F32) -> F32 {
  claim if share == 0.0 and from.abs() <= 1e10 and to.abs() <= 1e10 { result == from }

  from + (to - from) * share
}

// The rest defines a pixel's value for the claims, from the four samples around it.

pub spec fn pixel_value(frame: Frame, scale: Scale, zoom: Zoom, x: Int, y: Int) -> (F32, F32) {
  require x >= 0, y >= 0
  claim result.0.abs() <= 1e11, result.1.abs() <= 1e11

  top = frame.row(min(y / zoom, frame.rows - 1))
  bottom = frame.row(min(y / zoom + 1, frame.rows - 1))
  if is_fine_row(frame, scale, y / zoom) {
    return fine_value(top, bottom, zoom, x, F64(y % zoom) / F64(zoom))
  }

  (upper, lower) = (along_row(top, zoom, x), along_row(bottom, zoom, x))
  share = F32(y % zoom) / F32(zoom)
  (between(upper.0, lower.0, share), between(upper.1, lower.1, share))
}

spec fn along_row(samples: [Sample], zoom: Zoom, x: Int) -> (F32, F32) {
  require samples.size > 0, x >= 0
  claim result.0.abs() <= 1e10, result.1.abs() <= 1e10

  left = samples[min(x / zoom, samples.size - 1)]
  right = samples.get(x / zoom + 1) else return (F32(left.re), F32(left.im))
  share = F32(x % zoom) * (1.0 / F32(zoom))
  (between(F32(left.re), F32(right.re), share), between(F32(left.im), F32(right.im), share))
}

pub proof fn a_sample_falls_on_its_pixel(
  frame: Frame,
  scale: Scale,
  zoom: Zoom,
  column: Size,
  row: Size,
) {
  require column < frame.columns, row < frame.rows

  spec sample = frame.samples[row * frame.columns + column]
  spec value = pixel_value(frame, scale, zoom, column * zoom, row * zoom)

  // An F64 holds a part exactly, so these two say the same. The prover doesn't know that.
  claim if is_fine_row(frame, scale, row) {
    value == (F32(F64(sample.re)), F32(F64(sample.im)))
  } else {
    value == (F32(sample.re), F32(sample.im))
  }

  prove column * zoom / zoom == column, column * zoom % zoom == 0, row * zoom / zoom == row
  prove F32(column * zoom % zoom) * (1.0 / F32(zoom)) == 0.0,
    F32(row * zoom % zoom) / F32(zoom) == 0.0
  prove along_row(frame.row(row), zoom, column * zoom) == (F32(sample.re), F32(sample.im))
  prove identical(F64(row * zoom % zoom) / F64(zoom), 0.0)
  a_sample_is_its_fine_value(frame.row(row), frame.row(min(row + 1, frame.rows - 1)), zoom, column)
}

pub spec fn share_of_peak(re: F32, im: F32, scale: Scale) -> F32 {
  (re * re + im * im).sqrt() * F32(1.0 / scale.peak_probability_as_float().sqrt())
}

spec fn is_stretched(samples: [Sample], zoom: Zoom, re: [F32], im: [F32]) -> Bool {
  samples.size > 0
    and re.size == im.size
    and every x in 0..re.size { identical((re[x], im[x]), along_row(samples, zoom, x)) }
}

spec fn StretchedRow.has_width(self, width: Int) -> Bool {
  @re.size == width and @im.size == width and @sizes.size == width
}
