// Decides what a frame's picture shows and its line tells: which marks stay, and which cores.
must only panic explicitly

import bitset { BitSet }
import ./core { Core }
import ./region { Position, is_cell, number_of }
import ./vortex { NoiseFloor, Spin, Vortex }
import ./wave { Frame }

pub data ShownCore { cells: List<Position>, charge: Int }

// `cores` is none if they weren't asked for.
pub data Findings { vortices: List<Vortex>, cores: List<ShownCore>? }

pub fn Findings.of(frame: Frame, floor: NoiseFloor, wants_cores: Bool) -> Findings {
  vortices = vortex.find_all(frame, floor)
  if not wants_cores { return Findings { vortices, cores: none } }

  pluses = cells_marked(frame, vortices, :counterclockwise)
  minuses = cells_marked(frame, vortices, :clockwise)
  var shown = List<ShownCore>(), overruled = BitSet()
  for found in core.find_all(frame, floor) {
    charge = found.charge else continue
    marks = count_in(frame, pluses, found.cells) - count_in(frame, minuses, found.cells)
    if -1 <= charge <= 1 and marks == charge { continue }

    region.add_cells(frame, found.cells, edit overruled)
    if charge != 0 { shown.push(ShownCore { cells: found.cells, charge }) }
  }

  staying = vortices.filter(mark => not overruled.has(number_of(frame, mark.position())))
  Findings { vortices: staying, cores: shown }
}

// A charge as it's written, such as +2, -1 or 0.
pub fn signed(charge: Int) -> Text {
  if charge > 0 { "+{charge}" } else { "{charge}" }
}

fn cells_marked(frame: Frame, vortices: [Vortex], spin: Spin) -> BitSet {
  var set = BitSet()
  cells = vortices.filter(mark => mark.spin == spin).map(mark => mark.position())
  region.add_cells(frame, cells, edit set)
  set
}

fn count_in(frame: Frame, set: BitSet, cells: [Position]) -> Int {
  require every at in cells { is_cell(frame, at) }

  cells.count(at => set.has(number_of(frame, at)))
}
