// Why the cells that unclear sides join have a clear border, and how cores lie within a loop.
part of core

proof fn a_join_is_an_unclear_side(frame: Frame, floor: NoiseFloor, a: Position, b: Position) {
  claim are_linked(frame, :unclear(floor), a, b)
    == (is_cell(frame, a) and is_cell(frame, b) and any side: Side {
      is_beyond(a, side, b) and not is_clear_at(frame, floor, a, side)
    })
}

proof fn every_cell_has_an_unclear_side(
  frame: Frame,
  floor: NoiseFloor,
  first: Position,
  cells: [Position],
) {
  require region.is_region_of(frame, :unclear(floor), first, cells),
    is_in_a_core(frame, floor, first)
  claim every at in cells { is_in_a_core(frame, floor, at) } by {
    if at != first {
      region.a_connection_ends_in_a_link(frame, :unclear(floor), first, at)
    }
  }
}

proof fn one_open_cell_opens_a_core(
  frame: Frame,
  floor: NoiseFloor,
  first: Position,
  cells: [Position],
) {
  require region.is_region_of(frame, :unclear(floor), first, cells)
  require any at in cells { is_open_at(frame, floor, at) }
  claim every at in cells { is_in_an_open_core(frame, floor, at) }

  prove every at in cells {
    every other in cells { are_connected(frame, :unclear(floor), at, other) }
  } by {
    region.any_cell_has_the_same_region(frame, :unclear(floor), first, cells, at, other)
  }
}

proof fn a_closed_core_is_fenced(
  frame: Frame,
  floor: NoiseFloor,
  first: Position,
  cells: [Position],
) {
  require region.is_region_of(frame, :unclear(floor), first, cells), region.are_distinct(cells)
  require every at in cells { not is_open_at(frame, floor, at) }
  claim is_fenced(frame, floor, cells)

  prove every at in cells {
    every side: Side {
      border.has_beyond(cells, at, side) or is_clear_at(frame, floor, at, side)
    }
  } by {
    a_join_is_an_unclear_side(frame, floor, at, at.beyond(side))
  }
}

proof fn no_join_crosses_a_fence(
  frame: Frame,
  floor: NoiseFloor,
  area: [Position],
  a: Position,
  b: Position,
) {
  require is_fenced(frame, floor, area), area.has(a), are_connected(frame, :unclear(floor), a, b)
  claim area.has(b), not is_open_at(frame, floor, b)

  region.a_region_has_no_way_out(frame, :unclear(floor), area, a, b)
}

pub proof fn a_core_is_on_one_side_of_a_fence(
  frame: Frame,
  floor: NoiseFloor,
  core: Core,
  area: [Position],
) {
  require is_closed_core(frame, floor, core), is_fenced(frame, floor, area)
  claim core.cells.size > 0
  claim every a in core.cells {
    every b in core.cells {
      if area.has(a) { area.has(b) }
    }
  } by {
    region.any_cell_has_the_same_region(frame, :unclear(floor), core.cells[0], core.cells, a, b)
    no_join_crosses_a_fence(frame, floor, area, a, b)
  }
}

pub proof fn no_core_inside_a_fence_is_open(
  frame: Frame,
  floor: NoiseFloor,
  cores: [Core],
  area: [Position],
  at: Position,
) {
  require are_the_closed_cores(frame, floor, cores), is_fenced(frame, floor, area)
  require area.has(at), is_in_a_core(frame, floor, at)
  claim any core in cores { core.cells.has(at) }

  prove every other: Position {
    if are_connected(frame, :unclear(floor), at, other) { not is_open_at(frame, floor, other) }
  } by {
    no_join_crosses_a_fence(frame, floor, area, at, other)
  }
}

pub spec fn are_apart(cores: [Core]) -> Bool {
  every later, core in cores {
    every earlier in 0..later {
      every at in core.cells { not cores[earlier].cells.has(at) }
    }
  }
}

pub proof fn no_cell_is_in_two_cores(frame: Frame, floor: NoiseFloor, cores: [Core]) {
  require are_closed_and_in_order(frame, floor, cores)
  claim are_apart(cores)

  prove every later, core in cores {
    every earlier in 0..later {
      every at in core.cells { not cores[earlier].cells.has(at) }
    }
  } by {
    a_core_is_on_one_side_of_a_fence(frame, floor, cores[earlier], core.cells)
  }
}

pub proof fn only_a_core_winds(frame: Frame, floor: NoiseFloor, at: Position) {
  require is_cell(frame, at), not is_in_a_core(frame, floor, at)
  claim winding.quarter_turns_around(frame.cell(at.column, at.row)) == 0
  claim circulation(frame, floor, at) == 0

  cell = frame.cell(at.column, at.row)
  winding.acute_steps_never_wind(cell)
}
