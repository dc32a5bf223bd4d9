// Where the wave is dark or its phase turns fast, the samples can't tell how each cell winds. A
// *core* is a region of such cells, joined by sides that aren't clear. The phase can still be
// followed along its border, which gives its *charge*.
must only panic explicitly

part core_lemmas

import bitset { BitSet }
import ./border { circulation, is_beyond, is_clear_at, is_fenced }
import ./noise { NoiseFloor }
import ./region { Position, are_connected, are_linked, comes_before, holds, is_cell, number_of }
import ./wave { Frame, Side }
import ./winding

// The list of cells begins with the first, row by row.
pub data Core { cells: List<Position>, charge: Int }

// Lists a frame's cores in the order of their first cells, leaving out the open ones.
pub fn find_closed(frame: Frame, floor: NoiseFloor) -> List<Core> {
  claim are_the_closed_cores(frame, floor, result)

  var cores = List<Core>(), explored = BitSet()
  for row in 0..frame.rows - 1 {
    for column in 0..frame.columns - 1 {
      // The closed cores that begin before this cell are listed already.
      invariant are_found_before(frame, floor, cores, explored, column, row)

      at = Position { column, row }
      if not explored.has(number_of(frame, at)) and has_unclear_side(frame, floor, at) {
        add_core(frame, floor, at, edit cores, edit explored)
      }
    }
  }

  cores
}

// Explores the core whose first cell this is, and lists it if it's closed.
fn add_core(
  frame: Frame,
  floor: NoiseFloor,
  first: Position,
  edit cores: List<Core>,
  edit explored: BitSet,
) {
  require is_cell(frame, first)
  proved require is_in_a_core(frame, floor, first), not holds(frame, explored, first)
  proved require are_found_before(frame, floor, cores, explored, first.column, first.row)
  claim are_found_before(frame, floor, cores, explored, first.column + 1, first.row)

  cells = region.explore(frame, :unclear(floor), first, edit explored)
  proof every_cell_has_an_unclear_side(frame, floor, first, cells)
  if cells.any(at => is_open(frame, floor, at)) {
    proof one_open_cell_opens_a_core(frame, floor, first, cells)
    return
  }

  proof a_closed_core_is_fenced(frame, floor, first, cells)
  charge = charge_of(frame, floor, cells)
  prove is_closed_core(frame, floor, Core { cells, charge })
  cores.push(Core { cells, charge })
}

fn has_unclear_side(frame: Frame, floor: NoiseFloor, at: Position) -> Bool {
  require is_cell(frame, at)
  claim result == is_in_a_core(frame, floor, at)

  Side.all.any(side => not is_clear_toward(frame, floor, at, side))
}

fn is_clear_toward(frame: Frame, floor: NoiseFloor, at: Position, side: Side) -> Bool {
  require is_cell(frame, at)
  claim result == is_clear_at(frame, floor, at, side)

  (from, to) = frame.cell(at.column, at.row).ends(side)
  region.is_clear(from, to, floor)
}

// Every side on a closed core's border is clear, and a clear side inside it is walked once each
// way, which cancels. So it's enough to count crossings on all the clear sides of all its cells.
fn charge_of(frame: Frame, floor: NoiseFloor, cells: [Position]) -> Int {
  proved require is_fenced(frame, floor, cells)
  claim 4 * result == border.quarter_turns_along(frame, cells)

  proof border.the_border_has_the_cells_turns(frame, floor, cells)
  var charge = 0
  for done, at in cells {
    invariant 4 * charge == cells[..done].sum(cell => circulation(frame, floor, cell)),
      charge.abs() <= 4 * done

    charge += clear_crossings(frame, floor, at)
  }

  charge
}

// Whether this cell has a side on the frame's edge that isn't clear.
fn is_open(frame: Frame, floor: NoiseFloor, at: Position) -> Bool {
  require is_cell(frame, at)
  claim result == is_open_at(frame, floor, at)

  Side.all.any(
    side => not is_cell(frame, at.beyond(side)) and not is_clear_toward(frame, floor, at, side)
  )
}

fn clear_crossings(frame: Frame, floor: NoiseFloor, at: Position) -> Int {
  require is_cell(frame, at)
  claim 4 * result == circulation(frame, floor, at), -4 <= result <= 4

  cell = frame.cell(at.column, at.row)
  Side.all.sum(side => {
    (from, to) = cell.ends(side)
    if not region.is_clear(from, to, floor) { return 0 }
    winding.crossings(from, to) else panic("a clear side doesn't meet zero")
  })
}

// The rest defines cores for the claims.

pub spec fn are_the_closed_cores(frame: Frame, floor: NoiseFloor, cores: [Core]) -> Bool {
  are_closed_and_in_order(frame, floor, cores) and every at: Position {
    if is_in_a_core(frame, floor, at) { is_listed_or_open(frame, floor, cores, at) }
  }
}

pub spec fn are_closed_and_in_order(frame: Frame, floor: NoiseFloor, cores: [Core]) -> Bool {
  (every core in cores { core.cells.size > 0 and is_closed_core(frame, floor, core) })
    and every later, core in cores {
      every earlier in 0..later {
        comes_before(cores[earlier].cells[0], core.cells[0].column, core.cells[0].row)
      }
    }
}

pub spec fn is_closed_core(frame: Frame, floor: NoiseFloor, core: Core) -> Bool {
  opaque
  first = core.cells.first() else return false
  is_in_a_core(frame, floor, first)
    and region.is_region_of(frame, :unclear(floor), first, core.cells)
    and (every at in core.cells { not comes_before(at, first.column, first.row) })
    and is_fenced(frame, floor, core.cells)
    and 4 * core.charge == border.quarter_turns_along(frame, core.cells)
}

pub spec fn is_in_a_core(frame: Frame, floor: NoiseFloor, at: Position) -> Bool {
  opaque
  is_cell(frame, at) and any side: Side { not is_clear_at(frame, floor, at, side) }
}

spec fn is_listed_or_open(frame: Frame, floor: NoiseFloor, cores: [Core], at: Position) -> Bool {
  (any core in cores { core.cells.has(at) }) or is_in_an_open_core(frame, floor, at)
}

spec fn is_in_an_open_core(frame: Frame, floor: NoiseFloor, at: Position) -> Bool {
  opaque
  any other: Position {
    are_connected(frame, :unclear(floor), at, other) and is_open_at(frame, floor, other)
  }
}

spec fn is_open_at(frame: Frame, floor: NoiseFloor, at: Position) -> Bool {
  opaque
  is_cell(frame, at)
    and ((at.column == 0 and not is_clear_at(frame, floor, at, :left))
      or (at.row == frame.rows - 2 and not is_clear_at(frame, floor, at, :bottom))
      or (at.column == frame.columns - 2 and not is_clear_at(frame, floor, at, :right))
      or (at.row == 0 and not is_clear_at(frame, floor, at, :top)))
}

// The search has dealt with every core that has a cell before this one.
spec fn are_found_before(
  frame: Frame,
  floor: NoiseFloor,
  cores: [Core],
  explored: BitSet,
  column: Int,
  row: Int,
) -> Bool {
  region.holds_whole_regions(frame, :unclear(floor), explored)
    and are_closed_and_in_order(frame, floor, cores)
    and (every core in cores { comes_before(core.cells[0], column, row) })
    and (every at: Position {
      if comes_before(at, column, row) and is_in_a_core(frame, floor, at) {
        holds(frame, explored, at)
      }
    })
    and every at: Position {
      if holds(frame, explored, at) { is_listed_or_open(frame, floor, cores, at) }
    }
}
