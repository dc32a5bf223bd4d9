// Why exploring from any cell of a region finds the same cells.
part of region

proof fn connected_within(frame: Frame, rule: Rule, a: Position, b: Position, links: Links) {
  require are_within(frame, rule, a, b, links.count)
  claim are_connected(frame, rule, a, b)
}

proof fn a_link_extends_a_region(frame: Frame, rule: Rule, a: Position, b: Position, c: Position) {
  require are_connected(frame, rule, a, b), are_linked(frame, rule, b, c)
  claim are_connected(frame, rule, a, c)

  prove every links: Links {
    if are_within(frame, rule, a, b, links.count) { are_connected(frame, rule, a, c) }
  } by {
    connected_within(frame, rule, a, c, Links { count: max(links.count, 0) + 1 })
  }
}

pub proof fn any_cell_has_the_same_region(
  frame: Frame,
  rule: Rule,
  start: Position,
  cells: [Position],
  a: Position,
  b: Position,
) {
  require is_region_of(frame, rule, start, cells), cells.has(a)
  claim are_connected(frame, rule, a, b) == cells.has(b)

  prove every links: Links {
    if are_within(frame, rule, a, b, links.count) { cells.has(b) }
  } by {
    links_stay_inside(frame, rule, cells, a, b, links.count)
  }

  if cells.has(b) {
    prove every links: Links {
      if are_within(frame, rule, start, a, links.count) { are_connected(frame, rule, a, b) }
    } by {
      the_start_can_move(frame, rule, start, a, b, links.count)
    }
  }
}

proof fn links_stay_inside(
  frame: Frame,
  rule: Rule,
  cells: [Position],
  a: Position,
  b: Position,
  links: Int,
) {
  require every at in cells { has_links_of(frame, rule, cells, at) }
  require cells.has(a), are_within(frame, rule, a, b, links)
  claim cells.has(b)

  prove every last: Position {
    if links > 0 and are_within(frame, rule, a, last, links - 1) { cells.has(last) }
  } by {
    links_stay_inside(frame, rule, cells, a, last, links - 1)
  }
}

proof fn a_link_can_come_first(
  frame: Frame,
  rule: Rule,
  a: Position,
  b: Position,
  c: Position,
  links: Int,
) {
  require are_linked(frame, rule, a, b), are_within(frame, rule, b, c, links)
  claim are_within(frame, rule, a, c, max(links, 0) + 1)

  prove every last: Position {
    if links > 0 and are_within(frame, rule, b, last, links - 1) {
      are_within(frame, rule, a, last, links)
    }
  } by {
    a_link_can_come_first(frame, rule, a, b, last, links - 1)
  }
}

proof fn the_start_can_move(
  frame: Frame,
  rule: Rule,
  start: Position,
  a: Position,
  b: Position,
  links: Int,
) {
  require are_within(frame, rule, start, a, links), are_connected(frame, rule, start, b)
  claim are_connected(frame, rule, a, b)

  prove every last: Position {
    if links > 0
        and are_within(frame, rule, start, last, links - 1)
        and are_linked(frame, rule, last, a) {
      are_connected(frame, rule, a, b)
    }
  } by {
    the_start_can_move(frame, rule, start, last, b, links - 1)
    prove every rest: Links {
      if are_within(frame, rule, last, b, rest.count) { are_connected(frame, rule, a, b) }
    } by {
      a_link_can_come_first(frame, rule, a, last, b, rest.count)
    }
  }
}

proof fn squares_keep_their_order(a: Int, b: Int) {
  require a >= 0
  claim (a < b) == (b > 0 and a * a < b * b)
}

pub proof fn a_region_has_no_way_out(
  frame: Frame,
  rule: Rule,
  cells: [Position],
  a: Position,
  b: Position,
) {
  require every at in cells { has_links_of(frame, rule, cells, at) }
  require cells.has(a), are_connected(frame, rule, a, b)
  claim cells.has(b)

  prove every links: Links {
    if are_within(frame, rule, a, b, links.count) { cells.has(b) }
  } by {
    links_stay_inside(frame, rule, cells, a, b, links.count)
  }
}

pub proof fn a_connection_ends_in_a_link(frame: Frame, rule: Rule, a: Position, b: Position) {
  require are_connected(frame, rule, a, b), a != b
  claim any last: Position { are_linked(frame, rule, b, last) }
}
