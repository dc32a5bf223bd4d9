// What the tests of several modules share.
import random
import ./hue
import ./region { Position }
import ./vortex { Vortex }
import ./wave { Frame, Sample }

// `value` takes a column and a row, and returns the real and imaginary parts there.
pub fn frame_by(columns: Size, rows: Size, value: fn(Int, Int) -> (Int, Int)) -> Frame {
  samples = List.filled_by(columns * rows, at => {
    (re, im) = value(at % columns, at / columns)
    Sample { re: i32(re), im: i32(im) }
  })

  Frame { columns, rows, samples }
}

pub fn frame_of(columns: Size, values: [(Int, Int)]) -> Frame {
  frame_by(columns, values.size / columns, (column, row) => values[row * columns + column])
}

// The real and imaginary parts that a size and a phase are rounded to.
pub fn rounded(size: F64, phase: F64) -> (Int, Int) {
  ((size * phase.cos()).round().to_int_clamped(), (size * phase.sin()).round().to_int_clamped())
}

// Each part is drawn evenly from -limit to limit.
pub fn random_frame(columns: Size, rows: Size, limit: Int, seed: Int) -> Frame {
  var rng = random.new(u64(seed))
  frame_by(
    columns,
    rows,
    (_, _) => (rng.below(2 * limit + 1) - limit, rng.below(2 * limit + 1) - limit),
  )
}

// The marks that a frame's cells would get if each were a frame by itself, with no chain.
pub fn vortices_of_each_cell(frame: Frame) -> List<Vortex> {
  var vortices = List<Vortex>()
  for row in 0..frame.rows - 1 {
    for column in 0..frame.columns - 1 {
      alone = Frame { columns: 2, rows: 2, samples: frame.cell(column, row).corners().list() }
      for found in vortex.find_all(alone, 0) {
        vortices.push(Vortex { ..found, position: Position { column, row } })
      }
    }
  }

  vortices
}

// Plain bilinear interpolation: each sample counts by how near it is, out to a distance of 1.
pub fn blend_at(frame: Frame, x: F64, y: F64, measure: fn(Sample) -> F64) -> F64 {
  var total = 0.0
  for at, sample in frame.samples {
    across = max(1.0 - (x - F64(at % frame.columns)).abs(), 0.0)
    down = max(1.0 - (y - F64(at / frame.columns)).abs(), 0.0)
    total += across * down * measure(sample)
  }

  total
}

pub fn value_at(frame: Frame, x: F64, y: F64) -> (F64, F64) {
  (blend_at(frame, x, y, sample => F64(sample.re)), blend_at(frame, x, y, sample => F64(sample.im)))
}

// The color of one value's phase, at full brightness.
pub fn color_of(re: F32, im: F32) -> u32 {
  var out = [u32(0)]
  hue.paint([re], [im], edit out)
  out[0]
}

// A field of phase with a few vortices of charges from -3 to 3, and with some samples zeroed or
// negated. So it has cores of many shapes, with holes and slits, where noise has just one.
pub fn pitted_frame(columns: Size, rows: Size, size: Int, seed: Int) -> Frame {
  var rng = random.new(u64(seed))
  centers = List.filled_by(1 + rng.below(6), _ => {
    (rng.float() * F64(columns - 1), rng.float() * F64(rows - 1), F64(rng.below(7) - 3))
  })

  damage = rng.below(15)
  frame_by(columns, rows, (column, row) => {
    var phase = 0.0
    for (x, y, charge) in centers { phase += charge * (y - F64(row)).atan2(F64(column) - x) }
    factor = F64(if rng.below(100) < damage { -rng.below(2) * size } else { size })
    rounded(factor, phase)
  })
}

// The angle that the phase gains from one sample to another, in turns, if that side is clear.
pub fn clear_step(from: Sample, to: Sample, floor: Int) -> F64? {
  if [from, to].any(end => F64(end.re).hypot(F64(end.im)) <= F64(floor)) { return none }

  turns = (F64(to.im).atan2(F64(to.re)) - F64(from.im).atan2(F64(from.re))).to_degrees() / 360.0
  step = turns - turns.round()
  if step.abs() < 0.25 - 1e-14 { step } else { none }
}

// For each side of a cell, counterclockwise: the cell beyond it, and its `clear_step`.
pub fn steps_around(frame: Frame, floor: Int, at: Position) -> List<(Position, F64?)> {
  Position { column, row } = at
  walk = [(0, 0), (0, 1), (1, 1), (1, 0), (0, 0)].map(
    ((x, y)) => frame.samples[(row + y) * frame.columns + column + x]
  )
  beyond = [(-1, 0), (0, 1), (1, 0), (0, -1)].map(((x, y)) => Position {
    column: column + x,
    row: row + y,
  })

  List.filled_by(4, side => (beyond[side], clear_step(walk[side], walk[side + 1], floor)))
}

// The turns along the border of these cells, by adding up angles, if all of it is clear.
pub fn turns_by_angles(frame: Frame, floor: Int, cells: Set<Position>) -> Int? {
  var total = 0.0
  for at in cells {
    for (beyond, step) in steps_around(frame, floor, at) {
      if not cells.has(beyond) { total += try step }
    }
  }

  expect total.is_near(total.round(), 1e-9)
  total.round().to_int()
}
