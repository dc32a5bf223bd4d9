// A cell is *calm* if no corner is zero, and the phases at the ends of each side differ by less
// than 90 degrees. The phase can't circle a zero there, so a dip in the interpolated value's size
// is put down to the interpolation, and contours ignore it.
import ./wave { Cell, Frame, Sample }

pub inline fn is_calm(cell: Cell) -> Bool {
  is_acute(cell.top_left, cell.top_right)
    and is_acute(cell.bottom_left, cell.bottom_right)
    and is_acute(cell.top_left, cell.bottom_left)
    and is_acute(cell.top_right, cell.bottom_right)
}

// The two products are compared, since their sum can overflow.
pub inline fn is_acute(a: Sample, b: Sample) -> Bool { Int(a.re) * b.re > -(Int(a.im) * b.im) }

// The rest defines a calm cell for the claims.

// A cell is named by its top left corner. In a strip, its two samples are two corners each.
pub spec fn is_calm_at(frame: Frame, column: Int, row: Int) -> Bool {
  require 0 <= column < frame.columns, 0 <= row < frame.rows

  (top, bottom) = (frame.row(row), frame.row(min(row + 1, frame.rows - 1)))
  right = min(column + 1, frame.columns - 1)
  is_calm_side(top[column], top[right])
    and is_calm_side(bottom[column], bottom[right])
    and is_calm_side(top[column], bottom[column])
    and is_calm_side(top[right], bottom[right])
}

// The dot product is the two sizes times the cosine of the angle between the phases.
spec fn is_calm_side(a: Sample, b: Sample) -> Bool {
  a.probability() > 0 and b.probability() > 0 and a.re * b.re + a.im * b.im > 0
}
