// Decides what a frame's picture shows and its line tells: which marks stay, and which cores.
must only panic explicitly

import bitset { BitSet }
import ./core { Core }
import ./region { Position, is_cell, number_of }
import ./vortex { NoiseFloor, Spin, Vortex }
import ./wave { Frame }

// The cores are those that are shown. They're none if they weren't asked for.
pub data Findings { vortices: List<Vortex>, cores: List<Core>? }

pub fn Findings.of(frame: Frame, floor: NoiseFloor, wants_cores: Bool) -> Findings {
  vortices = vortex.find_all(frame, floor)
  if not wants_cores { return Findings { vortices, cores: none } }

  pluses = cells_marked(frame, vortices, :counterclockwise)
  minuses = cells_marked(frame, vortices, :clockwise)
  var cores = core.find_closed(frame, floor)
  cores.retain(found => {
    marks = count_in(frame, pluses, found.cells) - count_in(frame, minuses, found.cells)
    found.charge.abs() > 1 or marks != found.charge
  })

  var overruled = BitSet()
  for found in cores { region.add_cells(frame, found.cells, edit overruled) }
  staying = vortices.filter(mark => not overruled.has(number_of(frame, mark.position())))
  cores.retain(found => found.charge != 0)
  Findings { vortices: staying, cores }
}

// A charge as it's written, such as +2, -1 or 0.
pub fn signed(charge: Int) -> Text {
  if charge > 0 { "+{charge}" } else { "{charge}" }
}

fn cells_marked(frame: Frame, vortices: [Vortex], spin: Spin) -> BitSet {
  var set = BitSet()
  cells = vortices.filter(mark => mark.spin == spin).map(mark => mark.position())
  region.add_cells(frame, cells, edit set)
  set
}

fn count_in(frame: Frame, set: BitSet, cells: [Position]) -> Int {
  require every at in cells { is_cell(frame, at) }

  cells.count(at => set.has(number_of(frame, at)))
}
