import math { pi, tau }
import ./helpers { frame_of, random_frame }

fn turns_of(corners: [(Int, Int)]) -> Int? { turns(frame_of(2, corners).cell(0, 0)) }

// x + iy, with y pointing up, and then x - iy.
expect turns_of([(-1, 1), (1, 1), (-1, -1), (1, -1)]) == 1
expect turns_of([(-1, -1), (1, -1), (-1, 1), (1, 1)]) == -1

// The zero is outside the cell, on its left side, and at its corner.
expect turns_of([(1, 1), (3, 1), (1, -1), (3, -1)]) == 0
expect turns_of([(0, 1), (2, 1), (0, -1), (2, -1)]) is none
expect turns_of([(0, 0), (2, 0), (0, -2), (2, -2)]) is none

test "a side that misses zero by less than a float can tell is still judged exactly" {
  // The cross product along the right side is -1 in the first cell, and 1 in the second.
  n = 2_147_483_647
  expect turns_of([(-n, n), (n, n - 1), (-n, n), (1 - n, 2 - n)]) == 0
  expect turns_of([(-n, n), (n - 1, n - 2), (-n, n), (-n, 1 - n)]) == 1
}

// The textbook's way: add up the differences of angles, each brought within half a turn.
fn turns_by_angles(cell: Cell) -> Int? {
  walk = [cell.bottom_left, cell.bottom_right, cell.top_right, cell.top_left, cell.bottom_left]
  if walk.has(Sample { re: 0, im: 0 }) { return none }

  angles = walk.map(corner => F64(corner.im).atan2(F64(corner.re)))
  var total = 0.0
  for side in 0..4 {
    step = (angles[side + 1] - angles[side] + pi).floor_mod(tau) - pi
    if step.abs() > pi - 1e-12 { return none }
    total += step
  }

  (total / tau).round().to_int()
}

test "the turns are those that adding up angles gives" {
  frame = random_frame(30, 30, each(1, 3, 1000, 2_147_483_647), 1)
  for row in 0..29 {
    for column in 0..29 {
      cell = frame.cell(column, row)
      expect turns(cell) == turns_by_angles(cell)
    }
  }
}
