// Defines the turns that the phase makes along the border of some cells, for the claims. They come
// to the sum of what each cell has by itself, because a side between two of them cancels.
import ./noise { NoiseFloor }
import ./region { Position, is_cell, is_clear_side }
import ./sums
import ./wave { Frame, Side }
import ./winding { quadrant, quarter_turns }

// Some cells whose whole border is clear, as those inside a loop of clear sides are.
pub spec fn is_fenced(frame: Frame, floor: NoiseFloor, cells: [Position]) -> Bool {
  region.are_distinct(cells) and every at in cells {
    is_cell(frame, at) and every side: Side {
      has_beyond(cells, at, side) or is_clear_at(frame, floor, at, side)
    }
  }
}

// Each side on the border is walked with the cells on the left, so a hole's border counts too.
pub spec fn quarter_turns_along(frame: Frame, cells: [Position]) -> Int {
  cells.sum(at => border_steps(frame, cells, at))
}

spec fn border_steps(frame: Frame, cells: [Position], at: Position) -> Int {
  border_step(frame, cells, at, :left)
    + border_step(frame, cells, at, :bottom)
    + border_step(frame, cells, at, :right)
    + border_step(frame, cells, at, :top)
}

spec fn border_step(frame: Frame, cells: [Position], at: Position, side: Side) -> Int {
  if not is_cell(frame, at) or has_beyond(cells, at, side) { return 0 }

  (from, to) = frame.cell(at.column, at.row).ends(side)
  quarter_turns(from, to)
}

pub spec fn has_beyond(cells: [Position], at: Position, side: Side) -> Bool {
  any other in cells { is_beyond(at, side, other) }
}

pub spec fn is_beyond(at: Position, side: Side, other: Position) -> Bool {
  other.column == at.column + side.across and other.row == at.row + side.down
}

pub spec fn is_clear_at(frame: Frame, floor: NoiseFloor, at: Position, side: Side) -> Bool {
  if not is_cell(frame, at) { return false }

  (from, to) = frame.cell(at.column, at.row).ends(side)
  is_clear_side(from, to, floor)
}

// The quarter turns around one cell, supposing that no unclear side crosses the positive real axis.
pub spec fn circulation(frame: Frame, floor: NoiseFloor, at: Position) -> Int {
  flow(frame, floor, at, :left)
    + flow(frame, floor, at, :bottom)
    + flow(frame, floor, at, :right)
    + flow(frame, floor, at, :top)
}

spec fn flow(frame: Frame, floor: NoiseFloor, at: Position, side: Side) -> Int {
  opaque
  if not is_cell(frame, at) { return 0 }

  (from, to) = frame.cell(at.column, at.row).ends(side)
  if is_clear_side(from, to, floor) {
    quarter_turns(from, to)
  } else {
    quadrant(to) - quadrant(from)
  }
}

spec fn flow_to(frame: Frame, floor: NoiseFloor, at: Position, side: Side, other: Position) -> Int {
  if is_beyond(at, side, other) { flow(frame, floor, at, side) } else { 0 }
}

// What a cell's circulation has from the side that it shares with another.
spec fn shared_flow(frame: Frame, floor: NoiseFloor, at: Position, other: Position) -> Int {
  flow_to(frame, floor, at, :left, other)
    + flow_to(frame, floor, at, :bottom, other)
    + flow_to(frame, floor, at, :right, other)
    + flow_to(frame, floor, at, :top, other)
}

proof fn a_clear_side_reverses(a: wave.Sample, b: wave.Sample, floor: NoiseFloor) {
  claim is_clear_side(a, b, floor) == is_clear_side(b, a, floor)
  claim if is_clear_side(a, b, floor) { quarter_turns(a, b) == -quarter_turns(b, a) }
}

proof fn a_shared_side_cancels(frame: Frame, floor: NoiseFloor, a: Position, b: Position) {
  require is_cell(frame, a), is_cell(frame, b)
  claim shared_flow(frame, floor, a, b) == -shared_flow(frame, floor, b, a)

  cell = frame.cell(a.column, a.row)
  a_clear_side_reverses(cell.top_left, cell.bottom_left, floor)
  a_clear_side_reverses(cell.bottom_left, cell.bottom_right, floor)
  a_clear_side_reverses(cell.bottom_right, cell.top_right, floor)
  a_clear_side_reverses(cell.top_right, cell.top_left, floor)
}

proof fn a_side_is_shared_or_on_the_border(
  frame: Frame,
  floor: NoiseFloor,
  cells: [Position],
  at: Position,
  side: Side,
) {
  require is_fenced(frame, floor, cells), cells.has(at)
  claim flow(frame, floor, at, side)
    == border_step(frame, cells, at, side)
      + cells.sum(other => flow_to(frame, floor, at, side, other))
}

pub proof fn the_border_has_the_cells_turns(frame: Frame, floor: NoiseFloor, cells: [Position]) {
  require is_fenced(frame, floor, cells)
  claim quarter_turns_along(frame, cells) == cells.sum(at => circulation(frame, floor, at))

  prove every a in cells {
    every b in cells {
      shared_flow(frame, floor, a, b) == -shared_flow(frame, floor, b, a)
    }
  } by {
    a_shared_side_cancels(frame, floor, a, b)
  }

  prove every at in cells {
    circulation(frame, floor, at) - border_steps(frame, cells, at)
      == cells.sum(other => shared_flow(frame, floor, at, other))
  } by {
    a_side_is_shared_or_on_the_border(frame, floor, cells, at, :left)
    a_side_is_shared_or_on_the_border(frame, floor, cells, at, :bottom)
    a_side_is_shared_or_on_the_border(frame, floor, cells, at, :right)
    a_side_is_shared_or_on_the_border(frame, floor, cells, at, :top)
  }

  sums.exchanges_cancel(
    cells,
    (a, b) => shared_flow(frame, floor, a, b),
    at => circulation(frame, floor, at) - border_steps(frame, cells, at),
  )
}
