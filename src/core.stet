// Where the wave is dark or its phase turns fast, the samples can't tell how each cell winds. A
// *core* is a region of such cells, joined by sides that aren't clear. The phase can still be
// followed along its border, which gives its *charge*.
must only panic explicitly

import bitset { BitSet }
import ./region { Position, is_cell, number_of }
import ./vortex { NoiseFloor }
import ./wave { Frame, Side }
import ./winding

// The list of cells begins with the first, row by row.
pub data Core { cells: List<Position>, charge: Int }

// Lists a frame's cores in the order of their first cells, leaving out the open ones.
pub fn find_closed(frame: Frame, floor: NoiseFloor) -> List<Core> {
  var cores = List<Core>(), explored = BitSet()
  for row in 0..frame.rows - 1 {
    for column in 0..frame.columns - 1 {
      at = Position { column, row }
      if not explored.has(number_of(frame, at)) and has_unclear_side(frame, floor, at) {
        cells = region.explore(frame, :unclear(floor), at, edit explored)
        if charge_of(frame, floor, cells) is some(charge) { cores.push(Core { cells, charge }) }
      }
    }
  }

  cores
}

fn has_unclear_side(frame: Frame, floor: NoiseFloor, at: Position) -> Bool {
  require is_cell(frame, at)

  Side.all.any(side => not is_clear(frame, floor, at, side))
}

fn is_clear(frame: Frame, floor: NoiseFloor, at: Position, side: Side) -> Bool {
  require is_cell(frame, at)

  (from, to) = frame.cell(at.column, at.row).ends(side)
  region.is_clear(from, to, floor)
}

// Returns none if the core is open.
//
// Every side on a closed core's border is clear, and a clear side inside it is walked once each
// way, which cancels. So it's enough to count crossings on all the clear sides of all its cells.
fn charge_of(frame: Frame, floor: NoiseFloor, cells: [Position]) -> Int? {
  require every at in cells { is_cell(frame, at) }

  if cells.any(at => is_open(frame, floor, at)) { return none }
  cells.sum(at => clear_crossings(frame, floor, at))
}

// Whether this cell has a side on the frame's edge that isn't clear.
fn is_open(frame: Frame, floor: NoiseFloor, at: Position) -> Bool {
  require is_cell(frame, at)

  Side.all.any(side => not is_cell(frame, at.beyond(side)) and not is_clear(frame, floor, at, side))
}

fn clear_crossings(frame: Frame, floor: NoiseFloor, at: Position) -> Int {
  require is_cell(frame, at)

  cell = frame.cell(at.column, at.row)
  Side.all.sum(side => {
    (from, to) = cell.ends(side)
    if not region.is_clear(from, to, floor) { return 0 }
    winding.crossings(from, to) else panic("a clear side doesn't meet zero")
  })
}
