// Reads back the pictures that a run has saved. They're numbered from 1, and are in the folder out
// unless another is given.
import crc { crc32 }
import server/scenarios { read_file_bytes }
import ../band { Color, white }
import ../decoding { decode_png }
import ../layout { legend_left, legend_width, letter_advance, letter_width, margin }
import ../lettering { read_label }
import ../vortex { Spin }

pub fn name_of(number: Int) -> Text { "frame-{number.zero_pad(4)}.png" }

pub fn saved_file(number: Int, folder: Str = "out") -> List<u8>? {
  read_file_bytes("{folder}/{name_of(number)}")
}

pub fn saved_files(folder: Str, count: Int) -> List<List<u8>?> {
  List.filled_by(count, index => saved_file(index + 1, folder))
}

// A CRC-32 for each picture in a folder, up to the first that's missing.
pub fn checksums(folder: Str) -> List<u32> {
  var sums = List<u32>()
  while saved_file(sums.size + 1, folder) is some(file) { sums.push(crc32(0, file)) }
  sums
}

pub fn saved_pixels(number: Int) -> List<List<Color>> {
  decode_png(saved_file(number) else panic("no picture was saved"))
}

// The plot of a saved picture, which is `side` pixels each way.
pub fn saved_plot(number: Int, side: Int = layout.default_plot_side) -> List<List<Color>> {
  saved_pixels(number)[margin..margin + side].map(row => copy row[margin..margin + side])
}

// The plot's width, if it hasn't been given a wider gap before the legend.
pub fn plot_width(rows: [List<Color>]) -> Int { legend_left(rows) - 2 * margin }

// The sign of the mark whose center is at this pixel, if there is one.
pub fn mark_at(rows: [List<Color>], x: Int, y: Int) -> Spin? {
  bar_and_ring = [(0, 0), (-3, 0), (3, 0), (-7, 0), (7, 0), (0, -7), (0, 7)]
  if bar_and_ring.any(((right, down)) => rows[y + down][x + right] != white) { return none }
  if rows[y - 3][x] == white { :counterclockwise } else { :clockwise }
}

pub fn marks_in_plot(number: Int) -> List<Spin> {
  rows = saved_pixels(number)
  var marks = List<Spin>()
  for y in margin..rows.size - margin {
    for x in margin..margin + plot_width(rows) {
      if mark_at(rows, x, y) is some(spin) { marks.push(spin) }
    }
  }

  marks
}

// Reads the last places of a line in the legend, which ends at the legend's right edge.
pub fn read_legend(rows: [List<Color>], top: Int, places: Size) -> Text {
  width = (places - 1) * letter_advance + letter_width
  read_label(rows, legend_left(rows) + legend_width - width, margin + top, places)
}

// The peak size, the contour step and the noise floor.
pub fn legend_numbers(rows: [List<Color>]) -> List<Text> {
  tops = [layout.peak_size_top, layout.contour_step_top, layout.noise_floor_top]
  tops.map(top => "{read_legend(rows, top, places: 11).trim()}")
}
