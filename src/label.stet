// A shown core's charge is written beside its line, on a black plate that keeps it readable.
import bitset { BitSet }
import ./band { Band, Rect, black }
import ./core { Core }
import ./findings { signed }
import ./font
import ./interpolation { Zoom }
import ./outline
import ./wave { Frame, Side }

pub const padding = 2
const plate_height = font.height + 2 * padding

// Space is taken up in square tiles of this many pixels a side.
const tile = 4

// This far from its own line, a label shares no tile with it.
const gap = outline.edge + tile - 1

pub data Label { text: Text, plate: Rect }

pub fn Label.new(charge: Int, left: Int, top: Int) -> Label {
  plate = Rect { left, top, right: left + width_of(charge), bottom: top + plate_height }
  Label { text: signed(charge), plate }
}

fn width_of(charge: Int) -> Int { font.width_of(signed(charge)) + 2 * padding }

// Each side on a border gives less than a quarter turn, so no charge is as large as the cells'
// count.
pub fn greatest_width(frame: Frame) -> Int { width_of((frame.columns - 1) * (frame.rows - 1)) }

// The part of a picture, from its top left, where labels may go, and what's already drawn there.
pub type Space { width: Size, height: Size, occupied: BitSet }

pub fn Space.new(width: Size, height: Size) -> Space { Space { width, height, occupied: BitSet() } }

pub fn Space.occupy(edit self, rect: Rect) {
  each_tile_row(rect, @width, (from, to) => { _ = @occupied.add_range(from, to) })
}

fn Space.crowding(self, rect: Rect) -> Int {
  var tiles = 0
  each_tile_row(rect, @width, (from, to) => { tiles += @occupied.count_in(from, to) })
  tiles
}

fn Space.contains(self, rect: Rect) -> Bool {
  rect.left >= 0 and rect.top >= 0 and rect.right <= @width and rect.bottom <= @height
}

// Passes `visit` the range of numbers for each row of the tiles that a rectangle touches.
fn each_tile_row(rect: Rect, space_width: Int, visit: fn(Size, Size)) {
  for row in rect.top / tile..rect.bottom.ceil_div(tile) {
    start = row * space_width.ceil_div(tile)
    visit(start + rect.left / tile, start + rect.right.ceil_div(tile))
  }
}

// Returns a label for each core, in order of their tops. Each goes where it covers the least.
pub fn place_all(cores: [Core], origin: Int, zoom: Zoom, edit space: Space) -> List<Label> {
  var labels = List<Label>()
  for shown in cores {
    places = [Side.top, Side.bottom, Side.right, Side.left]
      .map(side => beside(shown, side, origin, zoom, space.width))
      .filter(place => space.contains(place.plate))
    best = places.min_by(place => space.crowding(place.plate))
      else panic("the layout leaves room above every core")
    space.occupy(best.plate)
    labels.push(best)
  }

  labels.sort_by_int(label => label.plate.top)
  labels
}

// The label beyond the cell that's furthest toward this side, where it can't cover its own line.
// A tie goes to the cell that's listed first, so it goes by the order in `region.links_from`.
fn beside(shown: Core, side: Side, origin: Int, zoom: Zoom, space_width: Int) -> Label {
  furthest = shown.cells.max_by(at => side.across * at.column + side.down * at.row)
    else panic("a core has cells")
  around = outline.square_of(furthest, origin, zoom).grown(gap)
  width = width_of(shown.charge)
  centered_left = ((around.left + around.right - width) / 2).clamp(0, space_width - width)
  centered_top = (around.top + around.bottom - plate_height) / 2
  match side {
    :top => Label(shown.charge, centered_left, around.top - plate_height)
    :bottom => Label(shown.charge, centered_left, around.bottom)
    :right => Label(shown.charge, around.right, centered_top)
    :left => Label(shown.charge, around.left - width, centered_top)
  }
}

// Draws those of the labels from `place_all` that reach the band.
pub fn draw_all(edit band: Band, labels: [Label]) {
  first = labels.partition_point(label => label.plate.bottom <= band.top)
  end = labels.partition_point(label => label.plate.top < band.bottom)
  for label in labels[first..end] { draw(edit band, label) }
}

pub fn draw(edit band: Band, label: Label) {
  band.fill_rect(label.plate, black)
  font.draw(
    edit band,
    label.text,
    label.plate.left + padding,
    label.plate.top + padding,
    outline.color,
  )
}
