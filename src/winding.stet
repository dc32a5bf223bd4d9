// Counts the turns that the phase makes around a cell. It uses only integers, so it's exact.
must not panic

import ./wave { Cell, Sample }

// The turns that the phase gains on a counterclockwise walk around the cell, as it's pictured.
// Returns none if the value is zero somewhere on the way, because there's no phase there.
//
// Along a side, the interpolated value moves in a straight line from one corner's value to the
// next. So it's enough to count how often those four lines cross the positive real axis.
pub fn turns(cell: Cell) -> Int? {
  claim (result is none) == has_zero_on_border(cell)
  claim if result is some(n) { 4 * n == quarter_turns_around(cell) }

  if keeps_a_sign(cell) { return 0 }

  left = try crossings(cell.top_left, cell.bottom_left)
  bottom = try crossings(cell.bottom_left, cell.bottom_right)
  right = try crossings(cell.bottom_right, cell.top_right)
  top = try crossings(cell.top_right, cell.top_left)
  left + bottom + right + top
}

// Whether one of the parts has the same sign at all four corners. That settles nearly every cell.
fn keeps_a_sign(cell: Cell) -> Bool {
  [a, b, c, d] = cell.corners()
  have_one_sign(a.re, b.re, c.re, d.re) or have_one_sign(a.im, b.im, c.im, d.im)
}

fn have_one_sign(a: i32, b: i32, c: i32, d: i32) -> Bool {
  min(min(a, b), min(c, d)) > 0 or max(max(a, b), max(c, d)) < 0
}

// Returns 1 if the line between two values crosses the positive real axis upward, -1 if it crosses
// downward, and none if it meets zero. The axis itself counts as above.
pub fn crossings(from: Sample, to: Sample) -> Int? {
  claim (result is none) == meets_zero(from, to)
  claim if result is some(n) {
    -1 <= n <= 1 and quarter_turns(from, to) == quadrant(to) - quadrant(from) + 4 * n
  }

  turn = from.cross(to)
  rises = Int(is_upper(to)) - Int(is_upper(from))
  if turn == 0 and (rises != 0 or from.probability() == 0 or to.probability() == 0) { return none }
  if rises == turn.sign() { rises } else { 0 }
}

// Whether the phase is at least 0 and less than half a turn.
fn is_upper(sample: Sample) -> Bool { sample.im > 0 or (sample.im == 0 and sample.re > 0) }

// The rest defines winding in another way, for the claims: by adding up steps between quadrants.

pub spec fn quarter_turns_around(cell: Cell) -> Int {
  quarter_turns(cell.top_left, cell.bottom_left)
    + quarter_turns(cell.bottom_left, cell.bottom_right)
    + quarter_turns(cell.bottom_right, cell.top_right)
    + quarter_turns(cell.top_right, cell.top_left)
}

pub spec fn has_zero_on_border(cell: Cell) -> Bool {
  meets_zero(cell.top_left, cell.bottom_left)
    or meets_zero(cell.bottom_left, cell.bottom_right)
    or meets_zero(cell.bottom_right, cell.top_right)
    or meets_zero(cell.top_right, cell.top_left)
}

spec fn meets_zero(a: Sample, b: Sample) -> Bool {
  a.re * b.im == a.im * b.re and a.re * b.re <= 0 and a.im * b.im <= 0
}

// The phase goes the shorter way around.
pub spec fn quarter_turns(from: Sample, to: Sample) -> Int {
  match (quadrant(to) - quadrant(from) + 4) % 4 {
    0 => 0
    1 => 1
    2 => if from.re * to.im > from.im * to.re { 2 } else { -2 }
    else => -1
  }
}

pub spec fn quadrant(sample: Sample) -> Int {
  if sample.re > 0 and sample.im >= 0 { return 0 }
  if sample.im > 0 { return 1 }
  if sample.re < 0 { 2 } else { 3 }
}

// The phase wraps on the real axis, whether angles start at 0 or at -π. Values that stay on one
// side of zero never count as a turn, however often they cross that axis.
pub proof fn wraparound_is_not_a_turn(cell: Cell, side: Int) {
  require side == 1 or side == -1
  require side * cell.top_left.re > 0, side * cell.top_right.re > 0
  require side * cell.bottom_left.re > 0, side * cell.bottom_right.re > 0

  claim turns(cell) == 0
}

// A real wave function changes sign at its nodes, but its phase doesn't wind.
pub proof fn real_values_never_wind(cell: Cell) {
  require cell.top_left.im == 0, cell.top_right.im == 0
  require cell.bottom_left.im == 0, cell.bottom_right.im == 0

  claim turns(cell) is none or turns(cell) == 0
}

// Four steps that are each under 90 degrees can't make a turn. Each would have to enter the next
// quadrant, and end less far into it than it began in the last.
pub proof fn acute_steps_never_wind(cell: Cell) {
  require dot(cell.top_left, cell.bottom_left) > 0, dot(cell.bottom_left, cell.bottom_right) > 0
  require dot(cell.bottom_right, cell.top_right) > 0, dot(cell.top_right, cell.top_left) > 0

  claim quarter_turns_around(cell) == 0

  an_acute_step(cell.top_left, cell.bottom_left)
  an_acute_step(cell.bottom_left, cell.bottom_right)
  an_acute_step(cell.bottom_right, cell.top_right)
  an_acute_step(cell.top_right, cell.top_left)
}

proof fn an_acute_step(from: Sample, to: Sample) {
  require dot(from, to) > 0
  claim -1 <= quarter_turns(from, to) <= 1
  claim (quarter_turns(from, to) - quadrant(to) + quadrant(from)) % 4 == 0
  claim if quarter_turns(from, to) == 1 { slope_falls(from, to) }
  claim if quarter_turns(from, to) == -1 { slope_falls(to, from) }
}

// Whether the second sample is less far into its quadrant than the first.
spec fn slope_falls(a: Sample, b: Sample) -> Bool { across(b) * along(a) < across(a) * along(b) }

// A sample's parts, once it's turned back into the first quadrant.
spec fn along(a: Sample) -> Int {
  if quadrant(a) % 2 == 0 { Int(a.re).abs() } else { Int(a.im).abs() }
}

spec fn across(a: Sample) -> Int {
  if quadrant(a) % 2 == 0 { Int(a.im).abs() } else { Int(a.re).abs() }
}

spec fn dot(a: Sample, b: Sample) -> Int { a.re * b.re + a.im * b.im }
