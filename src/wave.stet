// A wave function's values on a grid.
must not panic

// The complex value at one point of the grid.
pub data Sample { re: i32, im: i32 }

// The square of the sample's size. It isn't normalized.
pub fn Sample.probability(self) -> u64 {
  claim result == @re * @re + @im * @im

  u64(Int(@re) * @re) + u64(Int(@im) * @im)
}

// The grid at one moment. Its samples are stored row by row, from the top left.
pub data Frame { columns: Size, rows: Size, samples: List<Sample> }
  where columns >= 1 and rows >= 1 and samples.size == columns * rows

pub fn Frame.row(self, row: Size) -> [Sample] {
  require row < @rows
  claim result.size == @columns

  @samples[row * @columns..(row + 1) * @columns]
}

expect Sample { re: 3, im: -4 }.probability() == 25
expect Sample { re: i32.min_value(), im: i32.min_value() }.probability() == u64(1) << 63
