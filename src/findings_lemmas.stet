// Why the marks that stay and the charges that are shown add up to the turns around them.
part of findings

proof fn marks_can_be_counted_by_cell(
  marks: [Vortex],
  cells: [Position],
  is_plus: fn(Position) -> Bool,
  is_minus: fn(Position) -> Bool,
) {
  require vortex.is_in_order(marks), region.are_distinct(cells)
  require every at in cells {
    is_plus(at) == is_marked(marks, at, :counterclockwise)
      and is_minus(at) == is_marked(marks, at, :clockwise)
  }

  claim marks_in(marks, cells) == cells.count(is_plus) - cells.count(is_minus)

  prove every at in cells {
    marks_in(marks, [at]) == Int(is_plus(at)) - Int(is_minus(at))
  } by {
    a_cell_has_one_mark(marks, at)
  }

  sums.by_groups(
    marks,
    cells,
    (mark, at) => mark.position == at,
    mark => if cells.has(mark.position) { mark.charge() } else { 0 },
    at => marks_in(marks, [at]),
  )
}

proof fn a_cell_has_one_mark(marks: [Vortex], at: Position) {
  require vortex.is_in_order(marks)
  claim marks_in(marks, [at])
    == Int(is_marked(marks, at, :counterclockwise)) - Int(is_marked(marks, at, :clockwise))

  if marks.size > 0 { a_cell_has_one_mark(marks[..marks.size - 1], at) }
}

// The turns along a clear border are the charges of the cores inside it, shown or not.
proof fn turns_are_those_of_the_cores(
  frame: Frame,
  floor: NoiseFloor,
  cores: [Core],
  area: [Position],
) {
  require core.are_the_closed_cores(frame, floor, cores), is_fenced(frame, floor, area)
  claim quarter_turns_along(frame, area) == 4 * charges_in(cores, area)

  border.the_border_has_the_cells_turns(frame, floor, area)
  core.no_cell_is_in_two_cores(frame, floor, cores)
  prove every at in area {
    circulation(frame, floor, at) == 0 or any found in cores { found.cells.has(at) }
  } by {
    if core.is_in_a_core(frame, floor, at) {
      core.no_core_inside_a_fence_is_open(frame, floor, cores, area, at)
    } else {
      core.only_a_core_winds(frame, floor, at)
    }
  }

  prove every found in cores {
    (if is_inside(found, area) { 4 * found.charge } else { 0 })
      == area.sum(at => if found.cells.has(at) { circulation(frame, floor, at) } else { 0 })
  } by {
    turns_of_one_core(frame, floor, found, area)
  }

  sums.by_groups(
    area,
    cores,
    (at, found) => found.cells.has(at),
    at => circulation(frame, floor, at),
    found => if is_inside(found, area) { 4 * found.charge } else { 0 },
  )
}

proof fn turns_of_one_core(frame: Frame, floor: NoiseFloor, found: Core, area: [Position]) {
  require core.is_closed_core(frame, floor, found), is_fenced(frame, floor, area)
  claim area.sum(at => if found.cells.has(at) { circulation(frame, floor, at) } else { 0 })
    == if is_inside(found, area) { 4 * found.charge } else { 0 }

  core.a_core_is_on_one_side_of_a_fence(frame, floor, found, area)
  if is_inside(found, area) {
    border.the_border_has_the_cells_turns(frame, floor, found.cells)
    sums.over_a_subset(area, found.cells, at => circulation(frame, floor, at))
  } else {
    prove every at in area { not found.cells.has(at) }
  }
}

// The marks that stay in an area are those of the cores inside it that don't overrule theirs.
proof fn marks_are_those_of_the_cores(
  frame: Frame,
  floor: NoiseFloor,
  marks: [Vortex],
  cores: [Core],
  area: [Position],
) {
  require every mark in marks { vortex.is_vortex_of(frame, floor, mark) }
  require core.are_the_closed_cores(frame, floor, cores), is_fenced(frame, floor, area)
  claim marks_in(staying(marks, cores), area) == cores.sum(found => kept_charge(found, marks, area))

  core.no_cell_is_in_two_cores(frame, floor, cores)
  prove every mark in marks {
    if area.has(mark.position) {
      any found in cores { found.cells.has(mark.position) }
    }
  } by {
    if not core.is_in_a_core(frame, floor, mark.position) {
      core.only_a_core_winds(frame, floor, mark.position)
    }

    core.no_core_inside_a_fence_is_open(frame, floor, cores, area, mark.position)
  }

  prove every found in cores {
    kept_charge(found, marks, area) == marks.sum(mark => if found.cells.has(mark.position) {
      kept_mark(mark, marks, cores, area)
    } else {
      0
    })
  } by {
    core.a_core_is_on_one_side_of_a_fence(frame, floor, found, area)
    marks_of_one_core(marks, cores, found, area)
  }

  sums.by_groups(
    marks,
    cores,
    (mark, found) => found.cells.has(mark.position),
    mark => kept_mark(mark, marks, cores, area),
    found => kept_charge(found, marks, area),
  )
}

proof fn marks_of_one_core(marks: [Vortex], cores: [Core], found: Core, area: [Position]) {
  require core.are_apart(cores), cores.has(found)
  require is_inside(found, area) or every at in found.cells { not area.has(at) }
  claim kept_charge(found, marks, area) == marks.sum(mark => if found.cells.has(mark.position) {
    kept_mark(mark, marks, cores, area)
  } else {
    0
  })

  prove every mark in marks {
    if found.cells.has(mark.position) { stays(mark, marks, cores) != overrules(found, marks) }
  }
}

spec fn kept_mark(mark: Vortex, marks: [Vortex], cores: [Core], area: [Position]) -> Int {
  if stays(mark, marks, cores) and area.has(mark.position) { mark.charge() } else { 0 }
}

spec fn kept_charge(found: Core, marks: [Vortex], area: [Position]) -> Int {
  if is_inside(found, area) and not overrules(found, marks) { found.charge } else { 0 }
}

proof fn what_is_shown_adds_up(
  frame: Frame,
  floor: NoiseFloor,
  marks: [Vortex],
  cores: [Core],
  area: [Position],
) {
  require every mark in marks { vortex.is_vortex_of(frame, floor, mark) }
  require core.are_the_closed_cores(frame, floor, cores), is_fenced(frame, floor, area)
  claim 4 * (marks_in(staying(marks, cores), area) + charges_in(shown_of(marks, cores), area))
    == quarter_turns_along(frame, area)

  turns_are_those_of_the_cores(frame, floor, cores, area)
  marks_are_those_of_the_cores(frame, floor, marks, cores, area)
}
