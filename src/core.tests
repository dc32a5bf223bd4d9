import graph
import ./helpers { frame_by, frame_of, pitted_frame, random_frame, steps_around, turns_by_angles }

fn charges(frame: Frame) -> List<Int> { find_closed(frame, 0).map(core => core.charge) }

test "a zero on a sample makes a core of the four cells around it" {
  sign = each(1, -1)
  frame = frame_by(5, 5, (column, row) => (column - 2, sign * (2 - row)))
  expect charges(frame) == [sign]
  expect find_closed(frame, 0)[0].cells.map(at => (at.column, at.row)).sorted()
    == [(1, 1), (1, 2), (2, 1), (2, 2)]
}

test "a core that reaches the edge is open only if a side there isn't clear" {
  expect charges(frame_by(3, 3, (column, row) => (column - 1, 1 - row))) == [1]
  expect charges(frame_by(3, 3, (column, row) => (column - 1, -row))).is_empty()
}

test "a dark ring has charge 0, whatever it surrounds" {
  frame = frame_by(11, 11, (column, row) => {
    (x, y) = (column - 5, 5 - row)
    if max(x.abs(), y.abs()) == 3 { (0, 0) } else { (x, y) }
  })

  expect charges(frame) == [0, 1]
}

test "a strip has no cores" {
  expect charges(frame_of(each(1, 4), [(9, 0), (0, 0), (-9, 0), (0, -9)])).is_empty()
}

// The plain version, which merges cells across every unclear side, and adds up angles.
fn plain_cores(frame: Frame, floor: NoiseFloor) -> List<(Set<Position>, Int)> {
  width = frame.columns - 1
  cells =
    List.filled_by(width * (frame.rows - 1), at => Position { column: at % width, row: at / width })
  var sets = graph.UnionFind(), unclear = Set<Int>()
  for index, at in cells {
    for (beyond, step) in steps_around(frame, floor, at) {
      if step is not none { continue }
      unclear.add(index)
      if cells.find(beyond) is some(other) { _ = sets.union(index, other) }
    }
  }

  var groups = Map<Int, Set<Position>>()
  for index in unclear {
    groups.get_or_insert(sets.find(index), Set()).add(cells[index])
  }

  groups.values().filter_map(group => (group, try turns_by_angles(frame, floor, group)))
}

fn expect_plain_cores(frame: Frame, floor: NoiseFloor) {
  cores = find_closed(frame, floor)
  expect cores.map(core => (Set.of(core.cells), core.charge)) == plain_cores(frame, floor)
}

test "cores and their charges are those of the plain version" {
  // Small sizes give many samples at the floor, and angles of exactly 90 degrees.
  (size, floor) = each((2, 0), (2, 1), (5, 4), (1000, 0), (2_147_483_647, 2_000_000_000))
  (columns, rows) = each((3, 20), (20, 3), (18, 16))
  for seed in 0..30 {
    expect_plain_cores(pitted_frame(columns, rows, size, seed), u32(floor))
  }

  expect_plain_cores(random_frame(columns, rows, size, 1), u32(floor))
}
