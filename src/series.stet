// Lays out the pictures of one run. They share a size, a brightness scale and a legend.
// The plot is at the top left, with the legend to its right and a caption at the bottom.
import ./band { Band, Rect }
import ./contour
import ./findings { Findings }
import ./font
import ./interpolation { Zoom }
import ./label { Label }
import ./legend
import ./marker
import ./noise { NoiseFloor }
import ./outline
import ./plot { Plot }
import ./png
import ./scale { PeakSize, Scale }
import ./vortex { Vortex }
import ./wave { Frame }

const margin = 24          // It has room for a mark at the plot's edge, or a label above it.
const label_clearance = 8  // from the legend and the caption
const caption_height = 12 + font.height
const default_plot_side = 640
const max_plot_pixels = 1_000_000_000

// What's none is chosen to suit the frames.
pub data Choices {
  zoom: Zoom? = none,
  peak_size: PeakSize? = none,
  floor: NoiseFloor? = none,
  contours: contour.Count = 0,
  wants_cores: Bool = false,
}

// A plot would have too many pixels. Its size leaves out the margins and the legend.
pub data TooLarge { width: Size, height: Size }

pub fn TooLarge.message(self) -> Text {
  "a plot would be {@width} by {@height} pixels, which is more than {max_plot_pixels}"
}

pub type Series {
  pub readonly frames: [Frame],
  pub readonly scale: Scale,
  zoom: Zoom,
  pub readonly floor: NoiseFloor,
  contours: contour.Count,
  pub readonly wants_cores: Bool,
  legend_panel: Band,
  width: png.Dimension,
  height: png.Dimension,
}
  // The scale is for all of the frames, and never for just the one that's being painted.
  claim @scale.greatest_probability == scale.greatest_probability_of(@frames)
  // The layout is worked out from the first frame.
  claim wave.have_one_size(@frames)
  // No run has a huge plot to paint.
  claim every frame in @frames { pixel_count(frame, @zoom) <= 1_000_000_000 }
  // The legend describes the settings that the plots and marks are made with.
  claim @legend_panel == legend.paint(@scale, @contours, @floor, has_cores: @wants_cores)

pub data Picture { png_file: List<u8>, findings: Findings }

pub fn Series.new(frames: [Frame], choices: Choices) -> Series {
  proved require frames.size > 0, wave.have_one_size(frames)
  claim fails == (pixel_count(frames[0], choices.zoom else default_zoom(frames[0])) > 1_000_000_000)
  claim if succeeds { result.scale == Scale.of(frames, choices.peak_size) }

  scale = Scale.of(frames, choices.peak_size)
  zoom = choices.zoom else default_zoom(frames[0])
  floor = choices.floor else noise.default_floor(scale)

  Choices { contours, wants_cores, .. } = choices
  legend_panel = legend.paint(scale, contours, floor, has_cores: wants_cores)

  plot = Plot { frame: frames[0], scale, zoom }
  if i128(plot.width()) * plot.height() > max_plot_pixels {
    fail TooLarge { width: plot.width(), height: plot.height() }
  }

  label_room = if wants_cores { label.greatest_width(frames[0]) + label_clearance } else { 0 }
  width = max(plot.width() + 2 * margin, label_room) + legend.width + margin
  height = max(plot.height(), legend_panel.bottom) + caption_height + 2 * margin
  Series { frames, scale, zoom, floor, contours, wants_cores, legend_panel, width, height }
}

spec fn pixel_count(frame: Frame, zoom: Zoom) -> Int {
  interpolation.span(frame.columns, zoom) * interpolation.span(frame.rows, zoom)
}

fn default_zoom(frame: Frame) -> Zoom {
  cells = max(max(frame.columns, frame.rows) - 1, 1)
  max(default_plot_side / cells, 1)
}

pub fn Series.picture(self, index: Size) -> Picture {
  claim result.findings == Findings.of(@frames[index], @floor, @wants_cores)

  frame = @frames[index]
  found = Findings.of(frame, @floor, @wants_cores)
  lines = outline.lines_around(frame, found.cores else [], margin, @zoom)
  labels = @place_labels(frame, found, lines)
  png_file = png.encode(
    @width,
    @height,
    (edit band) => @paint_band(edit band, index, found.vortices, lines, labels),
  )
  Picture { png_file, findings: found }
}

fn Series.place_labels(self, frame: Frame, found: Findings, lines: [Rect]) -> List<Label> {
  cores = found.cores else return []

  right = @width - margin - legend.width - label_clearance
  var space = label.Space(right, @height - margin - font.height - label_clearance)
  for line in lines { space.occupy(line.grown(outline.edge)) }
  for mark in found.vortices {
    (x, y) = @center_of(mark, frame)
    space.occupy(Rect { left: x, top: y, right: x + 1, bottom: y + 1 }.grown(marker.reach))
  }

  label.place_all(cores, margin, @zoom, edit space)
}

fn Series.paint_band(
  self,
  edit band: Band,
  index: Size,
  vortices: [Vortex],
  lines: [Rect],
  labels: [Label],
) {
  proved require index < @frames.size,
    vortices == Findings.of(@frames[index], @floor, @wants_cores).vortices
  proved require vortex.is_in_order(vortices)

  // The plot and the marks are this frame's, and the marks go on top.
  claim Series.paint_plot.calls.size == 1, Series.paint_marks.calls.size == 1
  claim before Series.paint_plot(_, _, frame) {
    frame == @frames[index] and not Series.paint_marks called
  }

  claim before Series.paint_marks(_, _, frame, marked) {
    frame == @frames[index] and marked == vortices
  }

  frame = @frames[index]
  band.fill(legend.background)
  @paint_plot(edit band, frame)
  outline.draw(edit band, outline.lines_near(lines, @zoom, band.top, band.bottom))
  @paint_marks(edit band, frame, vortices)
  label.draw_all(edit band, labels)
  @copy_legend(edit band)
  caption = "FRAME {index + 1} OF {@frames.size}"
  font.draw(edit band, caption, margin, @height - margin - font.height, legend.label_color)
}

fn Series.paint_plot(self, edit band: Band, frame: Frame) {
  claim before Plot.paint(plot, _, _, _) {
    plot.frame == frame
      and plot.scale == @scale
      and plot.zoom == @zoom
      and plot.contours == @contours
  }

  plot = Plot { frame, scale: @scale, zoom: @zoom, contours: @contours }
  plot.paint(band.top - margin, band.bottom - margin, (y, colors) => {
    band.row(margin + y)[margin..margin + colors.size].copy_from(colors)
  })
}

fn Series.copy_legend(self, edit band: Band) {
  right = @width - margin
  for y in max(band.top, margin)..min(band.bottom, margin + @legend_panel.bottom) {
    band.row(y)[right - legend.width..right].copy_from(@legend_panel.row(y - margin))
  }
}

// The vortices are in order of their rows, so a search finds those that can reach the band.
fn Series.paint_marks(self, edit band: Band, frame: Frame, vortices: [Vortex]) {
  proved require vortex.is_in_order(vortices)

  // Each mark stands in the cell of a listed vortex, and has its sign.
  claim before marker.draw(_, x, y, spin) {
    any found in vortices { @is_mark_of(found, x, y, spin) }
  }

  // The search misses none that could show in the band, and none is drawn twice.
  claim every found in vortices {
    if @can_reach(found, old band.top, old band.bottom) {
      any marker.draw(_, x, y, spin) returned _ { @is_mark_of(found, x, y, spin) }
    }
  }

  claim marker.draw.calls.size
    == vortices.count(found => @can_reach(found, old band.top, old band.bottom))

  first = vortices.partition_point(
    found => margin + (found.position.row + 1) * @zoom + marker.reach < band.top
  )
  end = vortices.partition_point(
    found => margin + found.position.row * @zoom - marker.reach < band.bottom
  )
  spec (top, bottom) = (band.top, band.bottom)
  prove every at, found in vortices { @can_reach(found, top, bottom) == (first <= at < end) }
  prove vortices.count(found => @can_reach(found, top, bottom)) == end - first

  for at in first..end {
    found = vortices[at]
    (x, y) = @center_of(found, frame)
    marker.draw(edit band, x, y, found.spin)
  }
}

inline fn Series.center_of(self, found: Vortex, frame: Frame) -> (Int, Int) {
  claim @is_mark_of(found, result.0, result.1, found.spin)

  (right, down) = found.place_in_cell(frame)
  (@pixel_at(found.position.column, right), @pixel_at(found.position.row, down))
}

// The picture's column or row that's a share of the way from one of the grid's to the next.
fn Series.pixel_at(self, start: Size, share: F64) -> Int {
  proved require share.is_nan() or 0.0 <= share <= 1.0
  claim start * @zoom <= result - margin <= (start + 1) * @zoom

  offset = (share * F64(@zoom)).round().to_int() else panic("a vortex's cell has a zero")
  margin + start * @zoom + offset
}

spec fn Series.is_mark_of(self, found: Vortex, x: Int, y: Int, spin: vortex.Spin) -> Bool {
  spin == found.spin
    and found.position.column * @zoom <= x - margin <= (found.position.column + 1) * @zoom
    and found.position.row * @zoom <= y - margin <= (found.position.row + 1) * @zoom
}

// Whether a mark anywhere in this vortex's cell could touch the picture's rows `top..bottom`.
spec fn Series.can_reach(self, found: Vortex, top: Int, bottom: Int) -> Bool {
  top <= margin + (found.position.row + 1) * @zoom + marker.reach
    and margin + found.position.row * @zoom - marker.reach < bottom
}
