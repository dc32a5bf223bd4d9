import ./region { Position }

fn core_in_columns(columns: [Int]) -> Core {
  Core { cells: columns.map(column => Position { column, row: 0 }), charge: 1 }
}

test "of the cells that are equally far toward a side, a label goes beside the first listed" {
  (columns, side) = (each([1, 0, 2], [2, 1, 0]), each(Side.top, Side.bottom))
  expect beside(core_in_columns(columns), side, origin: 24, zoom: 50, space_width: 500)
    == beside(core_in_columns(columns[..1]), side, origin: 24, zoom: 50, space_width: 500)
}
