// The phase flips across a nodal line, and the cells along it wind one way or the other by accident
// of where the samples fall. Two cells that share a flipping side are *linked*, and a *chain* is
// all the cells that links connect. One that winds both ways is taken for a node.
must only panic explicitly

import ./wave { Frame, Sample }
import ./winding

// Names a cell, by its top left corner.
pub data Position { column: Int, row: Int }

pub spec fn is_in_two_way_chain(frame: Frame, at: Position) -> Bool {
  chain_winds(frame, at, 1) and chain_winds(frame, at, -1)
}

spec fn chain_winds(frame: Frame, at: Position, turns: Int) -> Bool {
  any other: Position { are_chained(frame, at, other) and cell_winds(frame, other, turns) }
}

spec fn cell_winds(frame: Frame, at: Position, turns: Int) -> Bool {
  is_cell(frame, at) and winding.turns(frame.cell(at.column, at.row)) == turns
}

spec data Links { count: Int }

spec fn are_chained(frame: Frame, a: Position, b: Position) -> Bool {
  any links: Links { are_within(frame, a, b, links.count) }
}

spec fn are_within(frame: Frame, a: Position, b: Position, links: Int) -> Bool {
  a == b or (links > 0 and any last: Position {
    are_within(frame, a, last, links - 1) and are_linked(frame, last, b)
  })
}

spec fn are_linked(frame: Frame, a: Position, b: Position) -> Bool {
  links_right_or_down(frame, a, b) or links_right_or_down(frame, b, a)
}

spec fn links_right_or_down(frame: Frame, a: Position, b: Position) -> Bool {
  if not (is_cell(frame, a) and is_cell(frame, b)) { return false }

  cell = frame.cell(a.column, a.row)
  (b.column == a.column + 1 and b.row == a.row and is_flip(cell.top_right, cell.bottom_right))
    or (b.column == a.column and b.row == a.row + 1 and is_flip(cell.bottom_left, cell.bottom_right))
}

spec fn is_cell(frame: Frame, at: Position) -> Bool {
  0 <= at.column < frame.columns - 1 and 0 <= at.row < frame.rows - 1
}

// An angle is over 135 degrees if its cosine is negative, with a square of over a half.
spec fn is_flip(a: Sample, b: Sample) -> Bool {
  dot = a.re * b.re + a.im * b.im
  (a.re == 0 and a.im == 0)
    or (b.re == 0 and b.im == 0)
    or (dot < 0 and 2 * dot * dot > (a.re * a.re + a.im * a.im) * (b.re * b.re + b.im * b.im))
}
