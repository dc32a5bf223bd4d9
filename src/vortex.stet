// Decides which cells get a vortex mark, and where in its cell each mark goes.
must only panic explicitly

import ./chain { Chains }
import ./noise { NoiseFloor }
import ./region { Position, comes_before, is_cell }
import ./rounding { is_rounded_node }
import ./wave { Cell, Frame, Sample }
import ./winding

// The way to walk around a vortex so that the phase rises.
pub type Spin = counterclockwise | clockwise

pub data Vortex { position: Position, spin: Spin } where position.column >= 0 and position.row >= 0

pub fn Vortex.charge(self) -> Int {
  if @spin is :counterclockwise { 1 } else { -1 }
}

// Lists a frame's vortices, row by row.
pub fn find_all(frame: Frame, floor: NoiseFloor) -> List<Vortex> {
  claim every vortex in result { is_vortex_of(frame, floor, vortex) }
  claim every vortex: Vortex {
    if is_vortex_of(frame, floor, vortex) { result.has(vortex) }
  }

  claim is_in_order(result)

  var found = List<Vortex>(), chains = Chains(frame)
  for row in 0..frame.rows - 1 {
    // No vortex has been missed in the cells so far.
    invariant every vortex: Vortex {
      if vortex.position.row < row and is_vortex_of(frame, floor, vortex) { found.has(vortex) }
    }

    // Those found so far are all in earlier rows, so adding to the end keeps the order.
    invariant is_in_order(found), every vortex in found { vortex.position.row < row }

    for column in 0..frame.columns - 1 {
      invariant every vortex: Vortex {
        if comes_before(vortex.position, column, row) and is_vortex_of(frame, floor, vortex) {
          found.has(vortex)
        }
      }

      position = Position { column, row }
      if spin_of(frame.cell(column, row), floor) is some(spin)
          and not chains.winds_both_ways(position) {
        found.push(Vortex { position, spin })
      }
    }
  }

  found
}

// Row by row, and from left to right in each. So no cell comes twice, even with another spin.
pub spec fn is_in_order(vortices: [Vortex]) -> Bool {
  every later, vortex in vortices {
    at = vortex.position
    every earlier in 0..later { comes_before(vortices[earlier].position, at.column, at.row) }
  }
}

pub proof fn a_filter_keeps_the_order(vortices: [Vortex], keeps: fn(Vortex) -> Bool) {
  require is_in_order(vortices)
  claim is_in_order(vortices.filter(keeps))

  if vortices.size > 0 {
    a_filter_keeps_the_order(vortices[..vortices.size - 1], keeps)
  }
}

pub spec fn is_vortex_of(frame: Frame, floor: NoiseFloor, vortex: Vortex) -> Bool {
  at = vortex.position
  is_cell(frame, at)
    and spin_of(frame.cell(at.column, at.row), floor) == vortex.spin
    and not chain.is_in_two_way_chain(frame, at)
}

// Judges a cell by itself. Returns none if it isn't to be marked, whatever its chain.
fn spin_of(cell: Cell, floor: NoiseFloor) -> Spin? {
  claim (result is not none)
    == (has_loud_corners(cell, floor)
      and not winding.has_zero_on_border(cell)
      and winding.quarter_turns_around(cell) != 0
      and not rounding.rounding_explains(cell))

  // A mark stands for exactly one whole turn, in the direction that it shows.
  claim if result == :counterclockwise { winding.quarter_turns_around(cell) == 4 }
  claim if result == :clockwise { winding.quarter_turns_around(cell) == -4 }

  turns = try winding.turns(cell)
  if turns == 0 or is_rounded_node(cell) { return none }
  if cell.corners().any(corner => corner.probability() <= u64(floor) * floor) { return none }
  if turns > 0 { :counterclockwise } else { :clockwise }
}

spec fn has_loud_corners(cell: Cell, floor: NoiseFloor) -> Bool {
  is_loud(cell.top_left, floor)
    and is_loud(cell.top_right, floor)
    and is_loud(cell.bottom_left, floor)
    and is_loud(cell.bottom_right, floor)
}

spec fn is_loud(sample: Sample, floor: NoiseFloor) -> Bool {
  sample.re * sample.re + sample.im * sample.im > floor * floor
}

// The exception for rounded nodes never hides a plain vortex, with a corner inside each quadrant.
// Two neighboring quadrants are enough.
pub proof fn a_plain_vortex_is_not_a_node(cell: Cell) {
  require cell.corners().any(corner => corner.re > 0 and corner.im > 0)
  require cell.corners().any(corner => corner.re < 0 and corner.im > 0)

  claim not is_rounded_node(cell)
}

// More generally, it hides only a cell whose values are all within √2 units of one line through
// zero.
pub proof fn only_a_flat_vortex_is_hidden(cell: Cell, floor: NoiseFloor, a: Sample, b: Sample) {
  require has_loud_corners(cell, floor), not winding.has_zero_on_border(cell)
  require winding.quarter_turns_around(cell) != 0
  require cell.corners().has(a), cell.corners().has(b), rounding.strays_from(a, b)

  claim spin_of(cell, floor) is not none

  rounding.a_stray_cannot_be_aligned(a, b)
}

// And it's wide enough. Values of one phase, or its opposite, never get a mark by being rounded.
pub proof fn a_stationary_state_has_no_marks(
  cell: Cell,
  floor: NoiseFloor,
  re: Int,
  im: Int,
  divisor: Int,
) {
  require re != 0 or im != 0
  require every corner in cell.corners() { rounding.is_rounded_multiple(corner, re, im, divisor) }

  claim spin_of(cell, floor) is none

  prove rounding.rounding_explains(cell) by {
    prove every a in cell.corners() {
      every b in cell.corners() { rounding.can_be_aligned(a, b) }
    } by {
      rounding.rounded_multiples_can_be_aligned(a, b, re, im, divisor)
    }
  }
}

// Where the interpolated value is zero, as shares of the way across the cell and down it.
pub fn Vortex.place_in_cell(self, frame: Frame) -> (F64, F64) {
  require is_cell(frame, @position)

  cell = frame.cell(@position.column, @position.row)
  turns = if @spin is :counterclockwise { 1.0 } else { -1.0 }

  // Swapping columns with rows is a reflection, so it reverses the spin.
  transposed = Cell { ..cell, top_right: cell.bottom_left, bottom_left: cell.top_right }
  (depth_of_zero(transposed, -turns), depth_of_zero(cell, turns))
}

// How far down a vortex's cell its zero is, from 0 to 1.
//
// At that depth the values on the left and right sides are opposite, so their cross product is
// zero. It's a quadratic in the depth, and its slope there has the sign of `turns`.
fn depth_of_zero(cell: Cell, turns: F64) -> F64 {
  claim result.is_nan() or 0.0 <= result <= 1.0

  top = i128(cell.top_left.cross(cell.top_right))
  mixed = i128(cell.top_left.cross(cell.bottom_right)) + cell.bottom_left.cross(cell.top_right)
  bottom = i128(cell.bottom_left.cross(cell.bottom_right))
  (a, b, c) = (F64(top - mixed + bottom), F64(mixed - 2 * top), F64(top))

  // Of the root's two formulas, use the one that doesn't cancel. Rounding is all that the `max`
  // and the `clamp` correct.
  slope = turns * max(b * b - 4.0 * a * c, 0.0).sqrt()
  depth = if b * slope > 0.0 { -2.0 * c / (b + slope) } else { (slope - b) / (2.0 * a) }
  depth.clamp(0.0, 1.0)
}
