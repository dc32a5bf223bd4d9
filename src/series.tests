import ./band { Color, channels, white }
import ./core { Core }
import ./decoding { decode_png }
import ./helpers { color_of, frame_by, pitted_frame, random_frame, vortices_of_each_cell }
import ./layout
import ./lettering { Charge, read_charges }

fn flat(re: Int) -> Frame { frame_by(2, 2, (_, _) => (re, 0)) }

fn pixels(series: Series, index: Size) -> List<List<Color>> {
  decode_png(series.picture(index).png_file)
}

test "a value has one color in every frame, whatever else that frame holds" {
  frames = [flat(500), frame_by(2, 2, (column, _) => (500 + 500 * column, 0))]
  series = Series(frames, Choices { zoom: 4 })
  (faint, bright) = (pixels(series, 0)[margin], pixels(series, 1)[margin])
  expect faint[margin] == bright[margin]

  // Only the peak of the whole series has full brightness.
  full = color_of(1.0, 0.0)
  expect bright[margin + 4] == full
  expect channels(faint[margin]).list() == channels(full).map(value => value.ceil_div(2))
}

test "with a chosen peak size, a plot is the same whatever other frames are in the run" {
  // No real part is negative, so there's no vortex. The other frame is dimmer or far brighter.
  frame = frame_by(4, 4, (column, row) => (300 * column, 200 * (row * column - 4)))
  other = random_frame(4, 4, each(0, 2000, 2_147_483_647), 1)
  choices = Choices { zoom: 9, peak_size: each(1, 700, 5000, 4_294_967_295), contours: 4 }
  alone = pixels(Series([frame], choices), 0)
  among = pixels(Series([other, frame], choices), 1)
  for y in margin..margin + 28 { expect among[y][..margin + 28] == alone[y][..margin + 28] }
}

test "a frame of zeros is black" {
  expect pixels(Series([flat(0)], Choices { zoom: 4 }), 0)[margin + 2][margin + 2] == 0
}

test "the default zoom fits the longer side into 640 pixels, if it can" {
  (columns, rows, zoom) = each((1, 1, 640), (65, 3, 10), (3, 66, 9), (2000, 1, 1))
  expect default_zoom(frame_by(columns, rows, (_, _) => (0, 0))) == zoom
}

test "a plot that's over 2^31 pixels wide is refused as too large, with its true size" {
  samples = List.filled(2_100_000, wave.Sample { re: 0, im: 0 })
  frame = Frame { columns: samples.size, rows: 1, samples }
  expect Series([frame], Choices { zoom: 1024 }) fails TooLarge {
    width: 2_150_398_977,
    height: 512,
  }
}

test "a plot may have a billion pixels and no more, whatever its margins and legend add" {
  // These make plots of 1953125 by 512, which is exactly a billion, and of 31621 by 31621.
  // The last two numbers are the size with one more sample each way.
  (columns, rows, zoom, width, height) = each(
    (2357, 1, 829, 1_953_954, 512),
    (1, 2357, 829, 512, 1_953_954),
    (1_953_125, 1, 1, 1_953_126, 512),
    (32, 32, 1020, 32_641, 32_641),
  )

  choices = Choices { zoom, wants_cores: each(false, true) }
  expect Series([frame_by(columns, rows, (_, _) => (0, 0))], choices).zoom == zoom
  larger = frame_by(columns + Int(columns > 1), rows + Int(rows > 1), (_, _) => (0, 0))
  expect Series([larger], choices) fails TooLarge { width, height }
}

test "a plus or a minus is drawn at the zero" {
  sign = each(1, -1)
  frames = [frame_by(2, 2, (column, row) => (400 * column - 100, sign * (300 - 400 * row)))]
  rows = pixels(Series(frames, Choices { zoom: 32 }), 0)
  (x, y) = (margin + 8, margin + 24)
  expect [rows[y][x - 3], rows[y][x + 3], rows[y - 7][x], rows[y + 7][x]] == [white; 4]
  expect (rows[y - 3][x] == white) == (sign == 1)

  quiet = pixels(Series(frames, Choices { zoom: 32, floor: 142 }), 0)
  expect not quiet[y][..x + marker.reach].has(white)
}

test "no mark is cut off where two bands meet" {
  frames = [random_frame(4, 12, 1000, 1)]
  series = Series(frames, Choices { zoom: each(1, 7) })
  vortices = vortices_of_each_cell(frames[0])
  expect vortices.size > 5

  var whole = Band(80, 0, 130)
  series.paint_marks(edit whole, frames[0], vortices)
  for y in 0..130 {
    var thin = Band(80, y, y + 1)
    series.paint_marks(edit thin, frames[0], vortices)
    expect thin.row(y) == whole.row(y)
  }
}

test "a picture is its plot with the listed marks on top, and none is cut off at an edge" {
  (columns, rows, zoom) = each((2, 60, 1), (40, 2, 3), (7, 9, 11))
  frames = [random_frame(columns, rows, 1000, 1), random_frame(columns, rows, 300, 2)]
  series = Series(frames, Choices { zoom, contours: 3, floor: 20 })
  index = each(0, 1)
  picture = series.picture(index)
  expect picture.findings.vortices.size > 2

  // The plain version has one band, and draws every mark without a search.
  plot = Plot { frame: frames[index], scale: Scale.of(frames), zoom, contours: 3 }
  var plain = Band(plot.width() + 2 * margin, 0, plot.height() + 2 * margin)
  plain.fill(legend.background)
  plot.paint(0, plot.height(), (y, colors) => {
    for x, color in colors { plain.row(margin + y)[margin + x] = color }
  })

  for found in picture.findings.vortices {
    (right, down) = found.place_in_cell(frames[index])
    x = ((F64(found.position.column) + right) * F64(zoom)).round().to_int_clamped()
    y = ((F64(found.position.row) + down) * F64(zoom)).round().to_int_clamped()
    marker.draw(edit plain, margin + x, margin + y, found.spin)
  }

  painted = decode_png(picture.png_file)
  for y in 0..plain.bottom { expect painted[y][..plain.width] == plain.row(y) }
}

test "every picture has the legend of the whole series" {
  frames = [flat(7), random_frame(2, 2, 5000, 1)]
  series = Series(frames, Choices { zoom: 4, contours: 2, floor: 9 })
  expected = legend.paint(Scale.of(frames), 2, 9)
  rows = pixels(series, each(0, 1))
  left = margin + 5 + margin
  for y in 0..expected.bottom {
    expect rows[margin + y][left..left + legend.width] == expected.row(y)
  }
}

// Each pixel along a side that has a shown core on just one hand, by its offset in the plot.
fn plain_border(shown: [Core], zoom: Int) -> Set<(Int, Int)> {
  var border = Set<(Int, Int)>()
  for one in shown {
    cells = Set.of(one.cells.map(at => (at.column, at.row)))
    for (column, row) in cells {
      for step in 0..=zoom {
        (x, y) = (column * zoom, row * zoom)
        if not cells.has((column - 1, row)) { border.add((x, y + step)) }
        if not cells.has((column + 1, row)) { border.add((x + zoom, y + step)) }
        if not cells.has((column, row - 1)) { border.add((x + step, y)) }
        if not cells.has((column, row + 1)) { border.add((x + step, y + zoom)) }
      }
    }
  }

  border
}

test "a picture with cores is its plot with their borders, the staying marks and the labels" {
  zoom = each(1, 8, 23)
  frames = [pitted_frame(16, 14, 1000, each(1, 2, 3, 4))]
  series = Series(frames, Choices { zoom, contours: 3, wants_cores: true })
  picture = series.picture(0)
  border = plain_border(picture.findings.cores else [], zoom)
  expect border.size > 0

  var plain = Band(series.width, 0, series.height)
  plain.fill(legend.background)
  series.paint_plot(edit plain, frames[0])
  for (x, y) in border {
    for at in 0..9 {
      plain.row(margin + y + at / 3 - 1)[margin + x + at % 3 - 1] = band.black
    }
  }

  for (x, y) in border { plain.row(margin + y)[margin + x] = layout.core_color }
  series.paint_marks(edit plain, frames[0], picture.findings.vortices)
  lines = outline.lines_around(frames[0], picture.findings.cores else [], margin, zoom)
  for one in series.place_labels(frames[0], picture.findings, lines) { label.draw(edit plain, one) }

  painted = decode_png(picture.png_file)
  end = 15 * zoom + 1 + 2 * margin
  for y in 0..13 * zoom + 1 + 2 * margin { expect painted[y][..end] == plain.row(y)[..end] }
}

test "with cores, every legend has their key, even if its picture shows none" {
  frames = [
    frame_by(3, 3, (_, _) => (7, 0)),
    frame_by(3, 3, (column, row) => (column - 1, 1 - row)),
  ]
  rows = pixels(Series(frames, Choices { zoom: 2, wants_cores: true }), each(0, 1))
  expected = legend.paint(Scale.of(frames), 0, 0, has_cores: true)
  left = margin + 5 + margin
  for y in 0..expected.bottom {
    expect rows[margin + y][left..left + legend.width] == expected.row(y)
  }
}

test "a charge is written once, just above its core, at any zoom" {
  (zoom, sign) = (each(1, 2, 37, 400), each(1, -1))
  frames = [frame_by(3, 3, (column, row) => (column - 1, sign * (1 - row)))]
  rows = pixels(Series(frames, Choices { zoom, wants_cores: true }), 0)
  (text, left) = (if sign > 0 { "+1" } else { "-1" }, margin + (zoom + 1) / 2 - 11)
  expect read_charges(rows) == [Charge { text, left, top: 4 }]
  expect rows[2][left - 2..left + 24] == [band.black; 26]
}

test "a long label on a narrow plot is whole, and clear of the legend" {
  // The phase rises by a sixth of a turn at each step down the left side, and up the right.
  (turns, zoom) = (each(9, 100, 1000), each(1, 3))
  phases = [(10, 0), (5, 9), (-5, 9), (-10, 0), (-5, -9), (5, -9)]
  frames = [
    frame_by(3, 3 * turns + 1, (column, row) => {
      if column == 1 and 0 < row < 3 * turns { return (0, 0) }
      phases[(if column == 0 { row } else { 6 * turns - row }) % 6]
    }),
  ]

  series = Series(frames, Choices { zoom, wants_cores: true })
  expect read_charges(pixels(series, 0)[..40]) is [Charge { text, left, .. }]
    and text == "+{turns}"
    and left + layout.letter_advance * text.size <= series.width - margin - legend.width - 8
}

test "a label moves to a free side, so that it hides no mark and no other core" {
  // A zero on a sample makes a core. The other zero is 14 or 15 pixels above it.
  (above, cores) = each((28, 2), (29, 1))
  frames = [
    frame_by(60, 60, (column, row) => {
      (x, y) = (2 * column - 60, 60 - 2 * row)
      (other_x, other_y) = (x - above % 2, y - above)
      (x * other_x - y * other_y, x * other_y + y * other_x)
    }),
  ]

  rows = pixels(Series(frames, Choices { zoom: 1, floor: 0, wants_cores: true }), 0)
  charges = read_charges(rows)
  expect charges.size == cores and charges.all(charge => charge.text == "+1")
  expect charges[charges.size - 1].top == margin + 38
}
