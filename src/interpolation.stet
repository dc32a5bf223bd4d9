// Interpolates a frame's real and imaginary parts across rows of pixels. Angles are never
// interpolated, so it doesn't matter where they wrap.
import ./scale { Scale }
import ./wave { Frame, Sample }

// The distance in pixels from one sample to the next. Every sample falls exactly on a pixel.
pub type Zoom = Int where 1 <= it <= 1024

// A wave function in one dimension has a single row or column, which is spread into a strip.
pub const strip_breadth = 512

// The pixels from the first of `samples` to the last, including both.
pub fn span(samples: Int, zoom: Zoom) -> Int {
  if samples == 1 { strip_breadth } else { (samples - 1) * zoom + 1 }
}

// Each pixel's value, in the input's units, and its size, as a share of the peak size.
pub data PixelRow { re: List<F32>, im: List<F32>, sizes: List<F32> }

pub fn PixelRow.new(width: Size) -> PixelRow {
  zeros = List.filled(width, F32(0))
  PixelRow { re: zeros, im: zeros, sizes: zeros }
}

// A row of samples that's been interpolated to the plot's width.
data StretchedRow { re: List<F32>, im: List<F32> }

// Keeps the rows of samples above and below the current pixel row stretched to full width. Each
// pixel row between them is then one vectorized blend, whatever the zoom.
pub type Interpolator {
  frame: read Frame,
  zoom: Zoom,
  gain: F32,
  upper_row: Int? = none,
  upper: StretchedRow,
  lower: StretchedRow,
}

pub fn Interpolator.new(frame: Frame, scale: Scale, zoom: Zoom) -> Interpolator {
  zeros = List.filled(span(frame.columns, zoom), F32(0))
  blank = StretchedRow { re: zeros, im: zeros }
  Interpolator { frame, zoom, gain: F32(1.0 / scale.peak_size()), upper: blank, lower: blank }
}

// Works out pixel row `y`. It's quickest to go downward. Below the frame, its last row repeats.
pub fn Interpolator.fill(edit self, y: Size, edit out: PixelRow) {
  last_row = @frame.rows - 1
  row = min(y / @zoom, last_row)
  if @upper_row != row {
    if @upper_row == row - 1 {
      swap(edit @upper, edit @lower)
    } else {
      stretch(@frame.row(row), @zoom, edit @upper.re, edit @upper.im)
    }

    stretch(@frame.row(min(row + 1, last_row)), @zoom, edit @lower.re, edit @lower.im)
    @upper_row = row
  }

  share = F32(y % @zoom) / F32(@zoom)
  blend(@upper.re, @lower.re, share, edit out.re)
  blend(@upper.im, @lower.im, share, edit out.im)
  measure(out.re, out.im, @gain, edit out.sizes)
}

simd fn stretch(samples: [Sample], zoom: Zoom, edit re: [F32], edit im: [F32]) {
  step = 1.0 / F32(zoom)
  for column in 0..samples.size - 1 {
    (left, right) = (samples[column], samples[column + 1])
    start = column * zoom
    for offset in 0..zoom {
      re[start + offset] = between(F32(left.re), F32(right.re), F32(offset) * step)
      im[start + offset] = between(F32(left.im), F32(right.im), F32(offset) * step)
    }
  }

  last = samples.size - 1
  re[last * zoom..].fill(F32(samples[last].re))
  im[last * zoom..].fill(F32(samples[last].im))
}

simd fn blend(upper: [F32], lower: [F32], share: F32, edit out: [F32]) {
  require upper.size == out.size, lower.size == out.size

  for x in 0..out.size { out[x] = between(upper[x], lower[x], share) }
}

simd fn measure(re: [F32], im: [F32], gain: F32, edit sizes: [F32]) {
  require re.size == sizes.size, im.size == sizes.size

  for x in 0..sizes.size { sizes[x] = (re[x] * re[x] + im[x] * im[x]).sqrt() * gain }
}

fn between(from: F32, to: F32, share: F32) -> F32 { from + (to - from) * share }
