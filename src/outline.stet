// A shown core's border is a solid yellow line with a black edge. So it shows on any color, and
// looks nothing like a contour, which only pales what's under it.
import bitset { BitSet }
import ./band { Band, Color, Rect, black }
import ./core { Core }
import ./interpolation { Zoom }
import ./region { Position, is_cell, number_of }
import ./wave { Frame, Side }

pub const color: Color = 0xff_ee_00

// The width of the black on each side of a line.
pub const edge = 1

// Returns a line for each side on the cores' borders, in order of their tops. The first sample's
// pixel is `origin` pixels across and down.
pub fn lines_around(frame: Frame, cores: [Core], origin: Int, zoom: Zoom) -> List<Rect> {
  proved require every shown in cores {
    every at in shown.cells { is_cell(frame, at) }
  }

  var lines = List<Rect>(), inside = BitSet()
  for shown in cores {
    region.add_cells(frame, shown.cells, edit inside)
    for at in shown.cells {
      for side in Side.all {
        beyond = at.beyond(side)
        if is_cell(frame, beyond) and inside.has(number_of(frame, beyond)) { continue }
        lines.push(line_along(square_of(at, origin, zoom), side))
      }
    }

    // Clearing the whole set would cost the frame's size for each core.
    for at in shown.cells { inside.remove(number_of(frame, at)) }
  }

  lines.sort_by_int(line => line.top)
  lines
}

// A cell's pixels, including those of its four corners.
pub fn square_of(at: Position, origin: Int, zoom: Zoom) -> Rect {
  (left, top) = (origin + at.column * zoom, origin + at.row * zoom)
  Rect { left, top, right: left + zoom + 1, bottom: top + zoom + 1 }
}

pub fn line_along(square: Rect, side: Side) -> Rect {
  match side {
    :left => Rect { ..square, right: square.left + 1 }
    :bottom => Rect { ..square, top: square.bottom - 1 }
    :right => Rect { ..square, left: square.right - 1 }
    :top => Rect { ..square, bottom: square.top + 1 }
  }
}

// Searches the lines from `lines_around` for those that could reach the rows `top..bottom`.
pub fn lines_near(lines: [Rect], zoom: Zoom, top: Int, bottom: Int) -> [Rect] {
  first = lines.partition_point(line => line.top + zoom + edge < top)
  lines[first..lines.partition_point(line => line.top - edge < bottom)]
}

// All the edges go first, so that none cuts another line.
pub fn draw(edit band: Band, lines: [Rect]) {
  for line in lines { band.fill_rect(line.grown(edge), black) }
  for line in lines { band.fill_rect(line, color) }
}
