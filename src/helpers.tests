// What the tests of several modules share.
import random
import ./hue
import ./vortex { Vortex }
import ./wave { Frame, Sample }

// `value` takes a column and a row, and returns the real and imaginary parts there.
pub fn frame_by(columns: Size, rows: Size, value: fn(Int, Int) -> (Int, Int)) -> Frame {
  samples = List.filled_by(columns * rows, at => {
    (re, im) = value(at % columns, at / columns)
    Sample { re: i32(re), im: i32(im) }
  })

  Frame { columns, rows, samples }
}

pub fn frame_of(columns: Size, values: [(Int, Int)]) -> Frame {
  frame_by(columns, values.size / columns, (column, row) => values[row * columns + column])
}

// Each part is drawn evenly from -limit to limit.
pub fn random_frame(columns: Size, rows: Size, limit: Int, seed: Int) -> Frame {
  var rng = random.new(u64(seed))
  frame_by(
    columns,
    rows,
    (_, _) => (rng.below(2 * limit + 1) - limit, rng.below(2 * limit + 1) - limit),
  )
}

// The marks that a frame's cells would get if each were a frame by itself, with no chain.
pub fn vortices_of_each_cell(frame: Frame) -> List<Vortex> {
  var vortices = List<Vortex>()
  for row in 0..frame.rows - 1 {
    for column in 0..frame.columns - 1 {
      alone = Frame { columns: 2, rows: 2, samples: frame.cell(column, row).corners().list() }
      for found in vortex.find_all(alone, 0) { vortices.push(Vortex { ..found, column, row }) }
    }
  }

  vortices
}

// Plain bilinear interpolation: each sample counts by how near it is, out to a distance of 1.
pub fn blend_at(frame: Frame, x: F64, y: F64, measure: fn(Sample) -> F64) -> F64 {
  var total = 0.0
  for at, sample in frame.samples {
    across = max(1.0 - (x - F64(at % frame.columns)).abs(), 0.0)
    down = max(1.0 - (y - F64(at / frame.columns)).abs(), 0.0)
    total += across * down * measure(sample)
  }

  total
}

pub fn value_at(frame: Frame, x: F64, y: F64) -> (F64, F64) {
  (blend_at(frame, x, y, sample => F64(sample.re)), blend_at(frame, x, y, sample => F64(sample.im)))
}

// The color of one value's phase, at full brightness.
pub fn color_of(re: F32, im: F32) -> u32 {
  var out = [u32(0)]
  hue.paint([re], [im], edit out)
  out[0]
}
