// The phase flips across a nodal line, and the cells along it wind one way or the other by accident
// of where the samples fall. Two cells that share a flipping side are *linked*, and a *chain* is
// all the cells that links connect. One that winds both ways is taken for a node.
must only panic explicitly

import bitset { BitSet }
import ./region { Position, are_connected, holds, is_cell, number_of }
import ./wave { Frame }
import ./winding

// One frame's chains. Each is explored once, and only if one of its cells is asked about.
// The sets hold cells, by `number_of`.
pub type Chains { pub readonly frame: read Frame, explored: BitSet, two_way: BitSet }
  claim region.holds_whole_regions(@frame, :flipping, @explored)
  claim every at: Position {
    holds(@frame, @two_way, at)
      == (holds(@frame, @explored, at) and is_in_two_way_chain(@frame, at))
  }

pub fn Chains.new(frame: Frame) -> Chains {
  Chains { frame, explored: BitSet(), two_way: BitSet() }
}

// Whether this cell's chain has one cell that winds clockwise and another counterclockwise.
pub fn Chains.winds_both_ways(edit self, at: Position) -> Bool {
  require is_cell(@frame, at)
  claim result == is_in_two_way_chain(@frame, at)

  if not @explored.has(number_of(@frame, at)) {
    cells = region.explore(@frame, :flipping, at, edit @explored)
    proof a_chain_winds_as_its_cells_do(@frame, at, cells, 1)
    proof a_chain_winds_as_its_cells_do(@frame, at, cells, -1)
    if any_winds(@frame, cells, 1) and any_winds(@frame, cells, -1) {
      region.add_cells(@frame, cells, edit @two_way)
    }
  }

  @two_way.has(number_of(@frame, at))
}

fn any_winds(frame: Frame, cells: [Position], turns: Int) -> Bool {
  proved require every at in cells { is_cell(frame, at) }
  claim result == any at in cells { cell_winds(frame, at, turns) }

  cells.any(at => winding.turns(frame.cell(at.column, at.row)) == turns)
}

// The rest defines chains for the claims.

pub spec fn is_in_two_way_chain(frame: Frame, at: Position) -> Bool {
  chain_winds(frame, at, 1) and chain_winds(frame, at, -1)
}

spec fn chain_winds(frame: Frame, at: Position, turns: Int) -> Bool {
  any other: Position {
    are_connected(frame, :flipping, at, other) and cell_winds(frame, other, turns)
  }
}

spec fn cell_winds(frame: Frame, at: Position, turns: Int) -> Bool {
  is_cell(frame, at) and winding.turns(frame.cell(at.column, at.row)) == turns
}

proof fn a_chain_winds_as_its_cells_do(
  frame: Frame,
  start: Position,
  cells: [Position],
  turns: Int,
) {
  require region.is_region_of(frame, :flipping, start, cells)
  claim every at in cells {
    chain_winds(frame, at, turns) == any other in cells { cell_winds(frame, other, turns) }
  }

  prove every at in cells {
    every other: Position {
      are_connected(frame, :flipping, at, other) == cells.has(other)
    }
  } by {
    region.any_cell_has_the_same_region(frame, :flipping, start, cells, at, other)
  }
}
