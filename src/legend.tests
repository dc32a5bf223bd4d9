import ./helpers { frame_of }
import ./layout

test "a value has the same color in the wheel as in a plot" {
  (re, im) = each((60, 0), (0, 30), (-48, 20), (-9, -70), (41, -41))

  // With a peak size of 84, a value's parts are its offsets from the wheel's center.
  frame = frame_of(2, [(re, im), (84, 0)])
  scale = Scale.of([frame])
  panel = paint(scale, 0, 0)
  var plotted = black
  Plot { frame, scale, zoom: 1 }.paint(0, 1, (_, colors) => { plotted = colors[0] })
  expect panel.row(layout.wheel_y - im)[width / 2 + re] == plotted
}

test "the wheel's contours are at even steps of its radius" {
  scale = Scale.of([frame_of(1, [(30_000, 0)])])
  (contours, step) = each((3, 21), (11, 7))
  (bare, ringed) = (paint(scale, 0, 0), paint(scale, u8(contours), 0))
  for right in 0..=wheel_radius {
    x = width / 2 + right
    expect (ringed.row(layout.wheel_y)[x] != bare.row(layout.wheel_y)[x])
      == (0 < right < wheel_radius and right % step == 0)
  }
}

// The wheel's pixels, row by row, without those on its rim that blend into the background.
fn wheel_colors(scale: Scale, contours: contour.Count) -> List<Color> {
  panel = paint(scale, contours, 0)
  var colors = List<Color>()
  for down in -wheel_radius..=wheel_radius {
    reach = (wheel_radius * wheel_radius - down * down).isqrt()
    colors.extend(panel.row(layout.wheel_y + down)[width / 2 - reach..=width / 2 + reach])
  }

  colors
}

test "with any number of contours, most of the wheel keeps its colors, and above 20 all of it" {
  scale = Scale.of([frame_of(1, [(30_000, 0)])])
  bare = wheel_colors(scale, 0)
  contours = each(1..=255)
  colors = wheel_colors(scale, u8(contours))
  paled = List.filled_by(bare.size, at => at).count(at => colors[at] != bare[at])
  expect paled < bare.size / 2
  expect (paled > 0) == (contours <= 20)
}

fn has_label(panel: Band, text: Str, left: Int, top: Int) -> Bool {
  var alone = Band(width, top, top + font.height)
  alone.fill(background)
  font.draw(edit alone, text, left, top, label_color)
  end = min(left + layout.letter_advance * text.char_count(), width)
  for y in top..alone.bottom {
    if panel.row(y)[left..end] != alone.row(y)[left..end] { return false }
  }

  true
}

test "the wheel's angles rise counterclockwise from the right" {
  (text, left, top) = each(("0", 232, 117), ("π/2", 123, 18), ("π", 38, 117), ("3π/2", 117, 216))
  expect has_label(paint(Scale.of([]), 0, 0), text, left, top)
}

test "the key has a plus beside counterclockwise, and a minus beside clockwise" {
  (text, top, is_plus) = each(
    ("COUNTERCLOCKWISE", layout.plus_key_top, true),
    ("CLOCKWISE", layout.minus_key_top, false),
  )
  panel = paint(Scale.of([]), 0, 0)
  expect has_label(panel, text, 30, top)
  expect panel.row(top + 7)[13] == band.white
  expect (panel.row(top + 4)[10] == band.white) == is_plus
}

test "the key to cores goes below the rest, which stays as it is" {
  (bare, keyed) = (paint(Scale.of([]), 4, 0), paint(Scale.of([]), 4, 0, has_cores: true))
  expect (bare.bottom, keyed.bottom) == (layout.legend_height, layout.legend_height_with_cores)
  for y in 0..bare.bottom { expect keyed.row(y) == bare.row(y) }
  expect has_label(keyed, "BORDER", 40, layout.border_key_top)
  expect keyed.row(layout.border_key_top)[4..18] == [outline.color; 14]
  expect has_label(keyed, "CHARGE IN TURNS", 40, layout.charge_key_top)
  expect keyed.row(layout.charge_key_top + 6)[2..12] == [outline.color; 10]
}

test "the bar's light rises evenly, as the probability does" {
  bar = paint(Scale.of([frame_of(1, [(9, 0)])]), 0, 0)
  for x, color in bar.row(layout.bar_top) {
    light = F64(x) / F64(width - 1)
    for channel in band.channels(color) { expect F64(channel).is_near(164.0 * light.sqrt(), 1.0) }
  }
}

test "the bar ends in PEAK, or in PEAK+ if that's exceeded, and the rest stays as it is" {
  usual = paint(Scale.of([]), 4, 0)
  exceeded = paint(Scale.of([frame_of(1, [(2, 0)])], chosen: 1), 4, 0)
  (left, top) = (222, layout.bar_labels_top)
  expect has_label(usual, " PEAK", left, top)
  expect has_label(exceeded, "PEAK+", left, top)
  for y in 0..usual.bottom {
    end = if top <= y < top + font.height { left } else { width }
    expect exceeded.row(y)[..end] == usual.row(y)[..end]
  }
}

test "the smallest and the largest numbers can be shown" {
  part = each(0, 1, -2_147_483_648)
  scale = Scale.of([frame_of(1, [(part, part)])])
  expect paint(scale, u8(each(1, 255)), u32.max_value()).width == width
}

expect size_text(5.0) == "5"
expect size_text(1.0 / 256.0) == "0.004"
expect size_text(3_037_000_499.976) == "3037000500"
