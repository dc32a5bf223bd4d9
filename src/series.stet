// Lays out the pictures of one run. They share a size, a brightness scale and a legend.
// The plot is at the top left, with the legend to its right and a caption at the bottom.
import ./band { Band }
import ./contour
import ./font
import ./interpolation { Zoom }
import ./legend
import ./marker
import ./plot { Plot }
import ./png
import ./scale { Scale }
import ./vortex { NoiseFloor, Vortex }
import ./wave { Frame }

const margin = 24  // It has room for a mark at the plot's edge.
const caption_height = 12 + font.height
const default_plot_side = 640

// What's none is chosen to suit the frames.
pub data Choices { zoom: Zoom? = none, floor: NoiseFloor? = none, contours: contour.Levels = 0 }

// The pictures would be wider or taller than a PNG file can be.
pub data TooLarge {}

pub type Series {
  frames: [Frame],
  scale: Scale,
  zoom: Zoom,
  floor: NoiseFloor,
  contours: contour.Levels,
  legend_panel: Band,
  width: png.Side,
  height: png.Side,
}
  // The scale comes from all of the frames, and never from just the one that's being painted.
  claim @scale == Scale.of(@frames)
  // The layout is worked out from the first frame.
  claim wave.have_one_size(@frames)

pub data Picture { png_file: List<u8>, vortices: List<Vortex> }

pub fn Series.new(frames: [Frame], choices: Choices) -> Series {
  require not frames.is_empty()
  require frames.all(frame => frame.columns == frames[0].columns and frame.rows == frames[0].rows)
  proved require frames.size > 0, wave.have_one_size(frames)

  scale = Scale.of(frames)
  zoom = choices.zoom else default_zoom(frames[0])
  floor = choices.floor else vortex.default_floor(scale)

  plot = Plot { frame: frames[0], scale, zoom }
  width = png.Side.of(plot.width() + legend.width + 3 * margin) else fail TooLarge {}
  height = png.Side.of(max(plot.height(), legend.height) + caption_height + 2 * margin)
    else fail TooLarge {}
  legend_panel = legend.paint(scale, choices.contours, floor)
  Series { frames, scale, zoom, floor, contours: choices.contours, legend_panel, width, height }
}

fn default_zoom(frame: Frame) -> Zoom {
  cells = max(max(frame.columns, frame.rows) - 1, 1)
  max(default_plot_side / cells, 1)
}

pub fn Series.picture(self, index: Size) -> Picture {
  frame = @frames[index]
  vortices = vortex.find_all(frame, @floor)
  caption = "FRAME {index + 1} OF {@frames.size}"
  png_file = png.encode(@width, @height, (edit band) => {
    band.fill(legend.background)
    @paint_plot(edit band, frame)
    @paint_marks(edit band, frame, vortices)
    @copy_legend(edit band)
    font.draw(edit band, caption, margin, @height - margin - font.height, legend.label_color)
  })

  Picture { png_file, vortices }
}

fn Series.paint_plot(self, edit band: Band, frame: Frame) {
  plot = Plot { frame, scale: @scale, zoom: @zoom, contours: @contours }
  plot.paint(band.top - margin, band.bottom - margin, (y, colors) => {
    band.row(margin + y)[margin..margin + colors.size].copy_from(colors)
  })
}

fn Series.copy_legend(self, edit band: Band) {
  right = @width - margin
  for y in max(band.top, margin)..min(band.bottom, margin + legend.height) {
    band.row(y)[right - legend.width..right].copy_from(@legend_panel.row(y - margin))
  }
}

// The vortices are in order of their rows, so a search finds those that can reach the band.
fn Series.paint_marks(self, edit band: Band, frame: Frame, vortices: [Vortex]) {
  first = vortices.partition_point(found => @pixel_at(F64(found.row + 1)) + marker.reach < band.top)
  end = vortices.partition_point(found => @pixel_at(F64(found.row)) - marker.reach < band.bottom)
  for found in vortices[first..end] {
    (column, row) = found.center(frame)
    marker.draw(edit band, @pixel_at(column), @pixel_at(row), found.spin)
  }
}

// Converts a column or a row of the grid to one of the picture.
fn Series.pixel_at(self, position: F64) -> Int {
  margin + ((position * F64(@zoom)).round().to_int() else panic("a position is inside the grid"))
}
