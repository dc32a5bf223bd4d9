// Decides what a frame's picture shows and its line tells: which marks stay, and which cores.
must only panic explicitly

part findings_lemmas

import bitset { BitSet }
import ./border { circulation, is_fenced, quarter_turns_along }
import ./core { Core }
import ./noise { NoiseFloor }
import ./region { Position, holds, is_cell, number_of }
import ./sums
import ./vortex { Spin, Vortex }
import ./wave { Frame }

// The cores are those that are shown. They're none if they weren't asked for.
pub data Findings { vortices: List<Vortex>, cores: List<Core>? }

pub fn Findings.of(frame: Frame, floor: NoiseFloor, wants_cores: Bool) -> Findings {
  spec marks = vortex.find_all(frame, floor)
  claim vortex.is_in_order(result.vortices), (result.cores is not none) == wants_cores
  claim if not wants_cores { result.vortices == marks }
  claim if wants_cores {
    follows_the_rule(result, marks, core.find_closed(frame, floor))
  }

  // A mark that stays is one of the usual ones, and isn't in a shown core.
  claim every mark in result.vortices { marks.has(mark) }
  claim if result.cores is some(shown) {
    every found in shown {
      (every at in found.cells { is_cell(frame, at) })
        and every mark in result.vortices { not found.cells.has(mark.position) }
    }
  }

  // Inside a clear border, what's shown adds up to the turns along it.
  claim if result.cores is some(shown) {
    every area: List<Position> {
      if is_fenced(frame, floor, area) {
        4 * (marks_in(result.vortices, area) + charges_in(shown, area))
          == quarter_turns_along(frame, area)
      }
    }
  }

  vortices = vortex.find_all(frame, floor)
  if not wants_cores { return Findings { vortices, cores: none } }

  closed = core.find_closed(frame, floor)
  prove every area: List<Position> {
    if is_fenced(frame, floor, area) {
      4 * (marks_in(staying(vortices, closed), area) + charges_in(shown_of(vortices, closed), area))
        == quarter_turns_along(frame, area)
    }
  } by {
    what_is_shown_adds_up(frame, floor, vortices, closed, area)
  }

  weigh(frame, vortices, closed)
}

// Sets each core's charge against the marks that stand in it.
fn weigh(frame: Frame, marks: [Vortex], take cores: List<Core>) -> Findings {
  proved require vortex.is_in_order(marks), every mark in marks { is_cell(frame, mark.position) }
  proved require every found in cores {
    region.are_distinct(found.cells) and every at in found.cells { is_cell(frame, at) }
  }

  claim follows_the_rule(result, marks, old cores), vortex.is_in_order(result.vortices)

  pluses = cells_marked(frame, marks, :counterclockwise)
  minuses = cells_marked(frame, marks, :clockwise)
  prove every found in cores {
    marks_in(marks, found.cells)
      == found.cells.count(at => holds(frame, pluses, at))
        - found.cells.count(at => holds(frame, minuses, at))
  } by {
    marks_can_be_counted_by_cell(
      marks,
      found.cells,
      at => holds(frame, pluses, at),
      at => holds(frame, minuses, at),
    )
  }

  cores.retain(found => {
    total = count_in(frame, pluses, found.cells) - count_in(frame, minuses, found.cells)
    not (-1 <= found.charge <= 1 and total == found.charge)
  })

  prove cores == (old cores).filter(found => overrules(found, marks))

  var overruled = BitSet()
  for done, found in cores {
    invariant every at: Position {
      holds(frame, overruled, at) == any earlier in cores[..done] { earlier.cells.has(at) }
    }

    region.add_cells(frame, found.cells, edit overruled)
  }

  vortices = marks.filter(mark => not overruled.has(number_of(frame, mark.position)))
  prove every mark in marks {
    holds(frame, overruled, mark.position) != stays(mark, marks, old cores)
  }

  proof vortex.a_filter_keeps_the_order(marks, mark => stays(mark, marks, old cores))
  cores.retain(found => found.charge != 0)
  Findings { vortices, cores }
}

// A charge as it's written, such as +2, -1 or 0.
pub fn signed(charge: Int) -> Text {
  if charge > 0 { "+{charge}" } else { "{charge}" }
}

fn cells_marked(frame: Frame, vortices: [Vortex], spin: Spin) -> BitSet {
  proved require every mark in vortices { is_cell(frame, mark.position) }
  claim every at: Position { holds(frame, result, at) == is_marked(vortices, at, spin) }

  var set = BitSet()
  cells = vortices.filter(mark => mark.spin == spin).map(mark => mark.position)
  region.add_cells(frame, cells, edit set)
  set
}

fn count_in(frame: Frame, set: BitSet, cells: [Position]) -> Int {
  proved require every at in cells { is_cell(frame, at) }
  claim result == cells.count(at => holds(frame, set, at)), 0 <= result <= cells.size

  cells.count(at => set.has(number_of(frame, at)))
}

// The rest states the rule for the claims. `marks` are the usual ones, and `cores` the closed ones.

pub spec fn follows_the_rule(found: Findings, marks: [Vortex], cores: [Core]) -> Bool {
  found.vortices == staying(marks, cores)
    and found.cores is some(shown)
    and shown == shown_of(marks, cores)
}

spec fn staying(marks: [Vortex], cores: [Core]) -> [Vortex] {
  marks.filter(mark => stays(mark, marks, cores))
}

spec fn stays(mark: Vortex, marks: [Vortex], cores: [Core]) -> Bool {
  not any found in cores { overrules(found, marks) and found.cells.has(mark.position) }
}

spec fn shown_of(marks: [Vortex], cores: [Core]) -> [Core] {
  cores.filter(found => overrules(found, marks)).filter(found => found.charge != 0)
}

spec fn overrules(found: Core, marks: [Vortex]) -> Bool {
  found.charge.abs() >= 2 or marks_in(marks, found.cells) != found.charge
}

pub spec fn marks_in(marks: [Vortex], cells: [Position]) -> Int {
  marks.sum(mark => if cells.has(mark.position) { mark.charge() } else { 0 })
}

pub spec fn charges_in(cores: [Core], area: [Position]) -> Int {
  cores.sum(found => if is_inside(found, area) { found.charge } else { 0 })
}

spec fn is_inside(found: Core, area: [Position]) -> Bool {
  every at in found.cells { area.has(at) }
}

spec fn is_marked(marks: [Vortex], at: Position, spin: Spin) -> Bool {
  any mark in marks { mark.position == at and mark.spin == spin }
}
