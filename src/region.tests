import ./helpers { frame_of }

test "a side is clear under 90 degrees, if both ends are above the noise floor" {
  (re, im, floor, expected) = each(
    (1, 100, 0, true),
    (0, 100, 0, false),
    (0, 0, 0, false),
    (3, 4, 4, true),
    (3, 4, 5, false),
    (2_147_483_647, -2_147_483_648, 99, true),
  )

  (a, b) = (Sample { re: 100, im: 0 }, Sample { re: i32(re), im: i32(im) })
  expect is_clear(a, b, u32(floor)) == expected
  expect is_clear(b, a, u32(floor)) == expected
}

test "each rule links cells by its own kind of side" {
  // From the left, the three shared sides flip, turn by 90 degrees and have a faint end.
  frame = frame_of(5, [(9, 0); 5].list() + [(9, 0), (-9, 0), (0, 9), (1, 0), (9, 0)])
  (rule, size) = each((Rule.flipping, 2), (Rule.unclear(0), 3), (Rule.unclear(1), 4))
  var explored = BitSet()
  expect explore(frame, rule, Position { column: 0, row: 0 }, edit explored)
    == List.filled_by(size, column => Position { column, row: 0 })
}

test "a region's cells are listed left, right, up and then down, which labels depend on" {
  zeros = frame_of(4, [(0, 0); 16])
  var explored = BitSet()
  cells = explore(zeros, :flipping, Position { column: 1, row: 1 }, edit explored)
  expect cells.map(at => (at.column, at.row))
    == [(1, 1), (0, 1), (2, 1), (1, 0), (1, 2), (0, 0), (0, 2), (2, 0), (2, 2)]
}
