import graph
import random
import ./helpers { frame_by, frame_of, random_frame, rounded, value_at, vortices_of_each_cell }
import ./noise { default_floor }
import ./scale { Scale }

fn vortex_at(column: Int, row: Int, spin: Spin) -> Vortex {
  Vortex { position: Position { column, row }, spin }
}

test "a vortex and an antivortex are each found in their own cell" {
  // This is (z - a) times the conjugate of (z - b), with y pointing up.
  frame = frame_by(8, 6, (column, row) => {
    (ax, ay) = (10 * column - 15, 25 - 10 * row)
    (bx, by) = (10 * column - 55, 35 - 10 * row)
    (ax * bx + ay * by, ay * bx - ax * by)
  })

  expect find_all(frame, 0) == [vortex_at(1, 2, :counterclockwise), vortex_at(5, 3, :clockwise)]
}

test "one corner that's exactly at the noise floor is enough to withhold a mark" {
  var corners = [(-30, 40), (30, 40), (-30, -40), (30, -40)]
  edit faint = corners[each(0..4)]
  faint = (faint.0 / 10, faint.1 / 10)
  expect find_all(frame_of(2, corners), 4).size == 1
  expect find_all(frame_of(2, corners), 5).is_empty()
}

test "a stationary state's nodes aren't marked, whatever its phase" {
  phase = F64(each(0..72) * 5).to_radians()
  frame = frame_by(12, 12, (column, row) => {
    size = 30_000.0 * (0.9 * F64(column) + 0.05 * F64(row * row) + 0.3).sin()
    rounded(size, phase)
  })

  expect find_all(frame, 0).is_empty()
}

// Rounds a wave function on 128 by 128 samples, from -extent to extent with y pointing up. `value`
// takes x and y, and returns a signed size and a phase.
fn sampled(extent: F64, value: fn(F64, F64) -> (F64, F64)) -> Frame {
  frame_by(128, 128, (column, row) => {
    (size, phase) = value(extent * (F64(column) / 63.5 - 1.0), extent * (1.0 - F64(row) / 63.5))
    rounded(size, phase)
  })
}

test "hydrogen's 3p state has a vortex at its center, and none on its ring-shaped node" {
  frame = sampled(25.0, (x, y) => {
    r = x.hypot(y)
    (7500.0 * r * (6.0 - r) * (-r / 3.0).exp(), y.atan2(x))
  })

  expect find_all(frame, default_floor(Scale.of([frame]))) == [vortex_at(63, 63, :counterclockwise)]
}

test "straight nodes aren't marked, though the phase varies along them" {
  frame = sampled(4.0, (x, y) => (30_000.0 * (2.0 * y).sin(), 3.0 * x))
  expect find_all(frame, default_floor(Scale.of([frame]))).size == 0
}

fn flips_by_angles(a: Sample, b: Sample) -> Bool {
  if [a, b].has(Sample { re: 0, im: 0 }) { return true }

  apart = (F64(a.im).atan2(F64(a.re)) - F64(b.im).atan2(F64(b.re))).abs().to_degrees()
  min(apart, 360.0 - apart) > 135.0 + 1e-12
}

// The plain version, which merges the cells on each side of every flip in the frame.
fn plain_vortices(frame: Frame, floor: NoiseFloor) -> List<Vortex> {
  width = frame.columns - 1
  cells = List.filled_by(width * (frame.rows - 1), at => frame.cell(at % width, at / width))
  var sets = graph.UnionFind()
  for at, cell in cells {
    if at % width > 0 and flips_by_angles(cell.top_left, cell.bottom_left) {
      _ = sets.union(at, at - 1)
    }

    if at >= width and flips_by_angles(cell.top_left, cell.top_right) {
      _ = sets.union(at, at - width)
    }
  }

  var clockwise = Set<Int>(), counterclockwise = Set<Int>()
  for at, cell in cells {
    if winding.turns(cell) == -1 { clockwise.add(sets.find(at)) }
    if winding.turns(cell) == 1 { counterclockwise.add(sets.find(at)) }
  }

  nodes = clockwise.intersection(counterclockwise)
  var vortices = List<Vortex>()
  for at, cell in cells {
    if spin_of(cell, floor) is some(spin) and not nodes.has(sets.find(at)) {
      vortices.push(vortex_at(at % width, at / width, spin))
    }
  }

  vortices
}

test "a mark is withheld exactly where its chain winds both ways" {
  // Small parts give many zeros, rounded nodes and angles of exactly 135 degrees.
  limit = each(1, 2, 5, 1000, 2_147_483_647)
  (columns, rows) = each((2, 40), (40, 2), (5, 4), (23, 17))
  floor = u32(each(0, limit / 2))
  for seed in 0..10 {
    frame = random_frame(columns, rows, limit, seed)
    expect find_all(frame, floor) == plain_vortices(frame, floor)
  }
}

test "a vortex inside a ring-shaped node is the only mark, wherever the ring is" {
  var rng = random.new(u64(each(0..20)))
  (center_x, center_y) = (rng.float(), rng.float())
  (radius, stretch, phase) = (8.0 + 40.0 * rng.float(), 1.0 + rng.float(), 7.0 * rng.float())
  (spin, turns) = each((Spin.counterclockwise, 1.0), (Spin.clockwise, -1.0))
  frame = sampled(63.5, (x, y) => {
    (across, up) = (x - 0.5 - center_x, stretch * (y - 0.5 - center_y))
    r = across.hypot(up)
    (1000.0 * r * (radius - r), turns * up.atan2(across) + phase)
  })

  expect find_all(frame, 0) == [vortex_at(64, 62, spin)]
}

test "a vortex is marked however small or flattened it is, if rounding can't explain it" {
  expect find_all(frame_of(2, [(0, 1), (1, 0), (-1, 0), (0, -1)]), 0).size == 1
  expect find_all(frame_of(2, [(-9000, 1), (9000, 1), (-9000, -1), (9000, -1)]), 0).size == 1
}

test "a cell that winds is hidden if it's just flat enough for rounding to explain" {
  // Less than a half from 100,1, the slope is over 1/201. Near 101,0, it's under 1/201.
  (re, marks) = each((100, 0), (101, 1))
  frame = frame_of(2, [(-100, 0), (100, 1), (-100, -1), (re, 0)])
  expect winding.turns(frame.cell(0, 0)) == 1
  expect find_all(frame, 0).size == marks
}

test "a single row or column has no cells" {
  expect find_all(frame_of(each(1, 4), [(9, 0), (0, 9), (-9, 0), (0, -9)]), 0).is_empty()
}

// Where a vortex is, as a column and a row with fractions.
fn Vortex.center(self, frame: Frame) -> (F64, F64) {
  (right, down) = @place_in_cell(frame)
  (F64(@position.column) + right, F64(@position.row) + down)
}

test "a center needn't be in the middle of its cell" {
  frame = frame_by(3, 3, (column, row) => (4 * column - 5, 3 - 4 * row))
  expect find_all(frame, 0).map(vortex => vortex.center(frame)) == [(1.25, 0.75)]
}

test "the interpolated value is zero at every center" {
  limit = each(5, 1000, 2_147_483_647)
  frame = random_frame(16, 16, limit, each(0..4))
  vortices = vortices_of_each_cell(frame)
  expect vortices.size > 20
  for vortex in vortices {
    (x, y) = vortex.center(frame)
    expect (x.floor(), y.floor()) == (F64(vortex.position.column), F64(vortex.position.row))
    (re, im) = value_at(frame, x, y)
    expect re.hypot(im) < 1e-9 * F64(limit)
  }
}

fn expect_center_at_zero(corners: [Sample]) {
  frame = Frame { columns: 2, rows: 2, samples: corners }
  for vortex in find_all(frame, 0) {
    (x, y) = vortex.center(frame)
    (re, im) = value_at(frame, x, y)
    expect re.hypot(im) < 1e-6 * Scale.of([frame]).peak_size()
  }
}

test "the value is zero at the center of a cell with corners of very different sizes" (
  sizes: [u32; 8],
) {
  parts = sizes.map(size => i32(size / 2))
  expect_center_at_zero([
    Sample { re: -parts[0], im: parts[1] },
    Sample { re: parts[2], im: parts[3] },
    Sample { re: -parts[4], im: -parts[5] },
    Sample { re: parts[6], im: -parts[7] },
  ])
}

test "the value is zero at the center of every cell with parts from -1 to 2" {
  // The quadratic often degenerates in these.
  for digits in 0..1 << 16 {
    parts = List.filled_by(8, at => i32(((digits >> (2 * at)) & 3) - 1))
    expect_center_at_zero(parts.chunks(2).map(pair => Sample { re: pair[0], im: pair[1] }))
  }
}
