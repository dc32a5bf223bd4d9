// A *region* is all the cells that links connect. Two cells are *linked* if they share a side of
// the kind that a rule names.
must only panic explicitly

part region_lemmas

import bitset { BitSet }
import ./calm
import ./noise { NoiseFloor }
import ./wave { Cell, Frame, Sample, Side }

// Names a cell, by its top left corner.
pub data Position { column: Int, row: Int }

pub fn Position.beyond(self, side: Side) -> Position {
  require 0 <= @column <= 1 << 56, 0 <= @row <= 1 << 56

  Position { column: @column + side.across, row: @row + side.down }
}

// Sides that flip make chains, and sides that aren't clear make cores.
pub type Rule = flipping | unclear(floor: NoiseFloor)

// Returns the cells of a region that hasn't been explored, and adds them to `explored`.
pub fn explore(frame: Frame, rule: Rule, start: Position, edit explored: BitSet) -> List<Position> {
  require is_cell(frame, start)
  proved require holds_whole_regions(frame, rule, explored), not holds(frame, explored, start)
  claim is_region_of(frame, rule, start, result)
  claim every at in result { not holds(frame, old explored, at) }
  claim result[0] == start, are_distinct(result)
  claim every at: Position {
    holds(frame, explored, at) == (holds(frame, old explored, at) or result.has(at))
  }

  add_cell(frame, start, edit explored)
  var cells: List<Position> = [start], done = 0
  while done < cells.size {
    invariant every at in cells { is_cell(frame, at) and are_connected(frame, rule, start, at) }
    invariant every at in cells { not holds(frame, old explored, at) }

    // So once every cell is done, no link leads out of the list.
    invariant every index in 0..done { has_links_of(frame, rule, cells, cells[index]) }

    current = cells[done]
    links = links_from(frame, rule, current)
    prove every next: Position {
      if are_linked(frame, rule, current, next) { are_connected(frame, rule, start, next) }
    } by {
      a_link_extends_a_region(frame, rule, start, current, next)
    }

    for side, link in links {
      invariant every at: Position {
        holds(frame, explored, at) == (holds(frame, old explored, at) or cells.has(at))
      }

      invariant every at in cells { is_cell(frame, at) and are_connected(frame, rule, start, at) }
      invariant every index in 0..side {
        if links[index] is some(next) { holds(frame, explored, next) }
      }

      if link is some(next) and add_cell(frame, next, edit explored) { cells.push(next) }
    }

    done += 1
  }

  cells
}

// For each of a cell's sides, the cell that it links to, if any. The sides aren't in the order of
// `Side.all`, and have to stay as they are. They set the order of a region's cells, which breaks
// ties in `label.beside`, so any other order would move some labels.
fn links_from(frame: Frame, rule: Rule, at: Position) -> [Position?; 4] {
  require is_cell(frame, at)
  claim every next: Position { result.has(next) == are_linked(frame, rule, at, next) }

  cell = frame.cell(at.column, at.row)
  [
    link_across(frame, rule, at, cell, :left),
    link_across(frame, rule, at, cell, :right),
    link_across(frame, rule, at, cell, :top),
    link_across(frame, rule, at, cell, :bottom),
  ]
}

inline fn link_across(frame: Frame, rule: Rule, at: Position, cell: Cell, side: Side) -> Position? {
  next = at.beyond(side)
  if not is_cell(frame, next) { return none }

  (from, to) = cell.ends(side)
  is_link = match rule {
    :flipping => flips(from, to)
    :unclear(floor) => not is_clear(from, to, floor)
  }

  if is_link { next } else { none }
}

// Whether both ends of a side are above the noise floor, with phases less than 90 degrees apart.
pub fn is_clear(a: Sample, b: Sample, floor: NoiseFloor) -> Bool {
  claim result == is_clear_side(a, b, floor)

  min(a.probability(), b.probability()) > u64(floor) * floor and calm.is_acute(a, b)
}

// Whether either end of a side is zero, or their phases are more than 135 degrees apart. At
// exactly 135, the dot product is negative and as large as the cross product.
fn flips(a: Sample, b: Sample) -> Bool {
  claim result == is_flip(a, b)

  dot = i128(Int(a.re) * b.re) + Int(a.im) * b.im
  cross = i128(a.cross(b))
  proof squares_keep_their_order(cross.abs(), -dot)
  a.probability() == 0 or b.probability() == 0 or cross.abs() < -dot
}

pub fn is_cell(frame: Frame, at: Position) -> Bool {
  0 <= at.column < frame.columns - 1 and 0 <= at.row < frame.rows - 1
}

pub fn number_of(frame: Frame, at: Position) -> Size {
  require is_cell(frame, at)

  at.row * frame.columns + at.column
}

// Returns true if the cell wasn't in the set.
fn add_cell(frame: Frame, cell: Position, edit set: BitSet) -> ignorable Bool {
  require is_cell(frame, cell)
  claim result == not holds(frame, old set, cell)
  claim every at: Position {
    holds(frame, set, at) == (holds(frame, old set, at) or at == cell)
  }

  set.add(number_of(frame, cell))
}

pub fn add_cells(frame: Frame, cells: [Position], edit set: BitSet) {
  proved require every at in cells { is_cell(frame, at) }
  claim every at: Position {
    holds(frame, set, at) == (holds(frame, old set, at) or cells.has(at))
  }

  for cell in cells { add_cell(frame, cell, edit set) }
}

// The rest defines regions for the claims.

// Row by row, and from left to right in each.
pub spec fn comes_before(at: Position, column: Int, row: Int) -> Bool {
  at.row < row or (at.row == row and at.column < column)
}

spec data Links { count: Int }  // Unlike a plain Int, this count has no limit.

pub spec fn are_connected(frame: Frame, rule: Rule, a: Position, b: Position) -> Bool {
  opaque
  any links: Links { are_within(frame, rule, a, b, links.count) }
}

// Whether at most this many links lead from one cell to the other.
spec fn are_within(frame: Frame, rule: Rule, a: Position, b: Position, links: Int) -> Bool {
  a == b
    or (links > 0 and any last: Position {
      are_within(frame, rule, a, last, links - 1) and are_linked(frame, rule, last, b)
    })
}

pub spec fn are_linked(frame: Frame, rule: Rule, a: Position, b: Position) -> Bool {
  opaque
  links_right_or_down(frame, rule, a, b) or links_right_or_down(frame, rule, b, a)
}

spec fn links_right_or_down(frame: Frame, rule: Rule, a: Position, b: Position) -> Bool {
  if not (is_cell(frame, a) and is_cell(frame, b)) { return false }

  cell = frame.cell(a.column, a.row)
  (b.column == a.column + 1
      and b.row == a.row
      and is_linking(rule, cell.top_right, cell.bottom_right))
    or (b.column == a.column
      and b.row == a.row + 1
      and is_linking(rule, cell.bottom_left, cell.bottom_right))
}

spec fn is_linking(rule: Rule, a: Sample, b: Sample) -> Bool {
  match rule {
    :flipping => is_flip(a, b)
    :unclear(floor) => not is_clear_side(a, b, floor)
  }
}

// An angle is under 90 degrees if its cosine is positive.
pub spec fn is_clear_side(a: Sample, b: Sample, floor: NoiseFloor) -> Bool {
  opaque
  a.re * a.re + a.im * a.im > floor * floor
    and b.re * b.re + b.im * b.im > floor * floor
    and a.re * b.re + a.im * b.im > 0
}

// An angle is over 135 degrees if its cosine is negative, with a square of over a half.
spec fn is_flip(a: Sample, b: Sample) -> Bool {
  opaque
  dot = a.re * b.re + a.im * b.im
  (a.re == 0 and a.im == 0)
    or (b.re == 0 and b.im == 0)
    or (dot < 0 and 2 * dot * dot > (a.re * a.re + a.im * a.im) * (b.re * b.re + b.im * b.im))
}

pub spec fn is_region_of(frame: Frame, rule: Rule, start: Position, cells: [Position]) -> Bool {
  cells.has(start) and every at in cells {
    is_cell(frame, at)
      and are_connected(frame, rule, start, at)
      and has_links_of(frame, rule, cells, at)
  }
}

pub spec fn are_distinct(cells: [Position]) -> Bool {
  every later, at in cells {
    every earlier in 0..later { cells[earlier] != at }
  }
}

pub spec fn has_links_of(frame: Frame, rule: Rule, cells: [Position], at: Position) -> Bool {
  every next: Position {
    if are_linked(frame, rule, at, next) { cells.has(next) }
  }
}

pub spec fn holds(frame: Frame, set: BitSet, at: Position) -> Bool {
  opaque
  is_cell(frame, at) and set.has(number_of(frame, at))
}

pub spec fn holds_whole_regions(frame: Frame, rule: Rule, set: BitSet) -> Bool {
  every a: Position, b: Position {
    if are_linked(frame, rule, a, b) { holds(frame, set, a) == holds(frame, set, b) }
  }
}
