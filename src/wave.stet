// A wave function's values on a grid.
must not panic

// The complex value at one point of the grid.
pub data Sample { re: i32, im: i32 }

// The square of the sample's size. It isn't normalized.
pub fn Sample.probability(self) -> u64 {
  claim result == @re * @re + @im * @im

  u64(Int(@re) * @re) + u64(Int(@im) * @im)
}

// The cross product, which is positive if `other` is less than half a turn counterclockwise.
pub fn Sample.cross(self, other: Sample) -> Int { Int(@re) * other.im - Int(@im) * other.re }

// The grid at one moment. Its samples are stored row by row, from the top left.
pub data Frame { columns: Size, rows: Size, samples: List<Sample> }
  where columns >= 1 and rows >= 1 and samples.size == columns * rows

pub spec fn have_one_size(frames: [Frame]) -> Bool {
  every frame in frames {
    frame.columns == frames[0].columns and frame.rows == frames[0].rows
  }
}

pub fn Frame.row(self, row: Size) -> [Sample] {
  require row < @rows
  claim result.size == @columns

  @samples[row * @columns..(row + 1) * @columns]
}

// The square between four neighboring samples.
pub data Cell { top_left: Sample, top_right: Sample, bottom_left: Sample, bottom_right: Sample }

pub fn Cell.corners(self) -> [Sample; 4] {
  // The rule for rounding and its claims both use this, so neither could notice a missing corner.
  claim result.has(@top_left), result.has(@top_right)
  claim result.has(@bottom_left), result.has(@bottom_right)

  [@top_left, @top_right, @bottom_left, @bottom_right]
}

// A cell's sides, with the step in columns and rows to the cell beyond each.
pub table Side | across: Int | down: Int {
  left         | -1          | 0
  bottom       | 0           | 1
  right        | 1           | 0
  top          | 0           | -1
}

// A side's ends, in the order that a walk with the cell on its left passes them, as it's pictured.
pub fn Cell.ends(self, side: Side) -> (Sample, Sample) {
  match side {
    :left => (@top_left, @bottom_left)
    :bottom => (@bottom_left, @bottom_right)
    :right => (@bottom_right, @top_right)
    :top => (@top_right, @top_left)
  }
}

// A cell is named by the column and row of its top left corner.
pub fn Frame.cell(self, column: Size, row: Size) -> Cell {
  require column + 1 < @columns, row + 1 < @rows
  claim result.top_left == @samples[row * @columns + column]
  claim result.top_right == @samples[row * @columns + column + 1]
  claim result.bottom_left == @samples[(row + 1) * @columns + column]
  claim result.bottom_right == @samples[(row + 1) * @columns + column + 1]

  top = @row(row)
  bottom = @row(row + 1)
  Cell {
    top_left: top[column],
    top_right: top[column + 1],
    bottom_left: bottom[column],
    bottom_right: bottom[column + 1],
  }
}

expect Sample { re: 3, im: -4 }.probability() == 25
expect Sample { re: i32.min_value(), im: i32.min_value() }.probability() == u64(1) << 63
