test "text is drawn at its anchor, and only in the band's own rows" {
  (x, anchor) = each((0, Anchor.left), (17, Anchor.center), (34, Anchor.right))
  var band = Band(34, 4, 14)
  draw(edit band, "L2π", x, 0, 1, anchor)

  dots = List.filled_by(5, row => {
    List
      .filled_by(17, column => if band.row(4 + 2 * row)[2 * column] == 1 { "#" } else { "." })
      .join("")
  })

  expect dots.join("\n") == """
    #.........#.#####
    #........#...#.#.
    #.......#....#.#.
    #......#.....#.#.
    #####.#####..#.##
    """
}
