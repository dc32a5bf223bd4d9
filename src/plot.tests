import math { tau }
import random
import ./band { channels }
import ./helpers { blend_at, color_of, frame_by, frame_of, random_frame, rounded, value_at }

fn pixels(plot: Plot) -> List<List<Color>> {
  var rows = List<List<Color>>()
  plot.paint(0, plot.height(), (_, colors) => rows.push(copy colors))
  rows
}

// The plain version, which uses no tables, vectors or stretched rows.
fn plain_channels(plot: Plot, x: Int, y: Int) -> List<F64> {
  across = min(F64(x) / F64(plot.zoom), F64(plot.frame.columns - 1))
  down = min(F64(y) / F64(plot.zoom), F64(plot.frame.rows - 1))
  (re, im) = value_at(plot.frame, across, down)
  probability = min((re * re + im * im) / F64(plot.scale.peak_probability), 1.0)
  channels(hue.wheel_color(im.atan2(re))).map(full => (F64(full).powi(2) * probability).sqrt())
}

fn expect_like_plain(frame: Frame, zoom: Zoom, peak: scale.PeakSize? = none) {
  plot = Plot { frame, scale: Scale.of([frame], peak), zoom }
  for y, row in pixels(plot) {
    for x, color in row {
      // The angle's step accounts for up to 2 levels of 255, and rounding the brightness for 1.
      for channel, exact in plain_channels(plot, x, y) {
        expect F64(channels(color)[channel]).is_near(exact, 3.0)
      }
    }
  }
}

test "every pixel has the plain version's color" {
  expect_like_plain(random_frame(5, 4, each(1, 1000, 2_147_483_647), each(0..3)), each(1, 2, 9))
}

test "any cell has the plain version's colors" (corners: [wave.Sample; 4]) {
  expect_like_plain(Frame { columns: 2, rows: 2, samples: corners.list() }, 5)
}

test "a cell with the highest possible peak has the plain version's colors" {
  low = -2_147_483_648
  expect_like_plain(frame_of(2, [(low, low), (0, low), (-1 - low, 7), (0, 0)]), 9)
}

test "a frame has the plain version's colors with a chosen peak above its largest size or below" {
  (limit, peak) = each(
    (1, 1),
    (1000, 1),
    (1000, 400),
    (1000, 5000),
    (2_147_483_647, 1),
    (2_147_483_647, 1_000_000_000),
    (2_147_483_647, 4_294_967_295),
  )
  expect_like_plain(random_frame(5, 4, limit, each(0..3)), each(1, 2, 9), peak)
}

test "any cell has the plain version's colors with any peak size" (
  corners: [wave.Sample; 4],
  peak: scale.PeakSize,
) {
  expect_like_plain(Frame { columns: 2, rows: 2, samples: corners.list() }, 5, peak)
}

test "colors and contours are the plain version's where samples far above the peak nearly cancel" {
  (large, other, peak) = each(
    (2_145_577_793, -2_145_577_408, 1),
    (2_145_577_793, -2_145_577_408, 100),
    (2_000_000_000, -2_000_000_000, 1000),
    (2_000_000_000, -500_000_000, 1),
  )

  // They're on a cell's diagonal, along its top or bottom, down its side, or in a strip.
  a = (large, 0)
  b = (other, 1)
  zero = (0, 0)
  frame = each(
    frame_of(2, [zero, (large, 0), (other, 0), zero]),
    frame_of(2, [a, b, zero, zero]),
    frame_of(2, [zero, zero, a, b]),
    frame_of(2, [zero, a, zero, b]),
    frame_of(2, [a, b]),
    frame_of(1, [a, b]),
  )
  zoom = each(5, 82)
  expect_like_plain(frame, zoom, peak)
  expect_plain_contours(frame, zoom, peak)
}

test "above the peak size, a value has its hue's own color, and no contour" {
  (re, im) = each((10, 0), (-10, 0), (6, 8), (-8, 6), (0, -10))
  frame = frame_of(4, [1, 2, 5, 200_000_000].map(times => (times * re, times * im)))
  plot = Plot { frame, scale: Scale.of([frame], each(1, 9, 10)), zoom: 8, contours: 4 }
  expect pixels(plot)[0] == List.filled(25, color_of(F32(re), F32(im)))
}

test "there's no stripe where the phase wraps around" {
  // The phase goes from 174 to -174 degrees, or from 6 to 354. Interpolating those numbers would
  // pass through every other hue.
  re = each(-1000, 1000)
  frame = frame_of(each(1, 2), [(re, 100), (re, -100)])
  on_axis = channels(color_of(F32(re), 0.0))
  for color in pixels(Plot { frame, scale: Scale.of([frame]), zoom: 40 }).flatten() {
    for channel, value in channels(color) { expect (Int(value) - on_axis[channel]).abs() < 20 }
  }
}

test "a node between opposite values is black" {
  frame = frame_of(2, [(500, 0), (-500, 0)])
  expect pixels(Plot { frame, scale: Scale.of([frame]), zoom: 2 }) == List.filled(
    interpolation.strip_breadth,
    [color_of(1.0, 0.0), black, color_of(-1.0, 0.0)].list(),
  )
}

test "painting in bands gives the same rows as painting all at once" {
  frame = random_frame(4, 5, 1000, 1)
  plot = Plot { frame, scale: Scale.of([frame]), zoom: each(1, 6), contours: u8(each(0, 4)) }
  var rows = List<List<Color>>()
  for top in -8..40 by 4 {
    plot.paint(top, top + 4, (_, colors) => rows.push(copy colors))
  }

  expect rows == pixels(plot)
}

test "contours fall at even steps of the size, across rows and down columns" {
  columns = each(1, 2)
  (unit, lines) = each((1000, [10, 20, 30].list()), (1, [10, 11, 20, 21, 30, 31]))
  frame = frame_of(columns, [(0, 0), (600 * unit, 800 * unit)])
  bare = Plot { frame, scale: Scale.of([frame]), zoom: 40 }
  (before, after) = (pixels(bare).flatten(), pixels(Plot { ..bare, contours: 3 }).flatten())
  stride = if columns == 1 { bare.width() } else { 1 }
  for at in 0..=40 {
    expect (before[at * stride] != after[at * stride]) == lines.has(at)
  }
}

test "a wave of one size has no contours, though it's at a level or the peak, and is rounded" {
  least_peak = each(1000.0, 30_000.0, 100_000.0, 1e9)
  zoom = each(1, 2, 7)
  var rng = random.new(u64(zoom))
  for _ in 0..300 {
    contours = u8(1 + rng.below(if rng.below(2) == 0 { 9 } else { 255 }))
    steps = Int(contours) + 1
    peak = least_peak * (1.0 + rng.float())
    size = peak * F64(1 + rng.below(steps)) / F64(steps)

    // Between samples the size dips, but with this spread, by under a tenth of a step.
    (phase, spread) = (tau * rng.float(), rng.float() * (0.8 / F64(steps)).sqrt())
    frame = frame_by(4, 4, (_, _) => rounded(size, phase + spread * rng.float()))
    brightest = frame_of(1, [rounded(peak, tau * rng.float())])
    bare = Plot { frame, scale: Scale.of([frame, brightest]), zoom }
    expect pixels(Plot { ..bare, contours }) == pixels(bare)
  }
}

test "a wave of any one size has no contours, at over four samples a wavelength each way" {
  (columns, rows, zoom) = each((5, 4, 1), (5, 4, 2), (4, 5, 7), (3, 1, 4), (1, 3, 4))
  var rng = random.new(u64(zoom))
  for _ in 0..60 {
    // Rounding could take a size across a level that's within a few units, so none is that near.
    contours = u8(1 + rng.below(if rng.below(2) == 0 { 9 } else { 255 }))
    step = 30_000.0 / (F64(contours) + 1.0)
    size = step * F64(rng.below(Int(contours)) + 1) + 4.0 + (step - 4.0) * rng.float()

    phase = tau * rng.float()
    (across, down) = (tau * 0.48 * (rng.float() - 0.5), tau * 0.48 * (rng.float() - 0.5))
    frame =
      frame_by(columns, rows, (x, y) => rounded(size, phase + across * F64(x) + down * F64(y)))
    bare = Plot { frame, scale: Scale.of([frame, frame_of(1, [(30_000, 0)])]), zoom }
    expect pixels(Plot { ..bare, contours }) == pixels(bare)
  }
}

// The plain version goes by angles. Its margin keeps a right angle from passing for less.
fn is_plainly_calm(frame: Frame, left: Int, top: Int) -> Bool {
  (right, bottom) = (min(left + 1, frame.columns - 1), min(top + 1, frame.rows - 1))
  around = [(left, top), (right, top), (right, bottom), (left, bottom)].map(
    ((column, row)) => frame.row(row)[column]
  )
  phases = around.map(corner => F64(corner.im).atan2(F64(corner.re)))
  turns = List.filled_by(4, side => (phases[side] - phases[(side + 1) % 4]).abs() / tau)
  around.all(corner => corner.probability() > 0)
    and turns.all(turn => min(turn, 1.0 - turn) < 0.25 - 1e-12)
}

// The size that contours should follow at a pixel, as a share of the peak size.
fn plain_contour_size(plot: Plot, x: Int, y: Int) -> F32 {
  frame = plot.frame
  across = min(F64(x) / F64(plot.zoom), F64(frame.columns - 1))
  down = min(F64(y) / F64(plot.zoom), F64(frame.rows - 1))
  left = min(x / plot.zoom, max(frame.columns - 2, 0))
  top = min(y / plot.zoom, max(frame.rows - 2, 0))

  (re, im) = value_at(frame, across, down)
  corners_size = blend_at(frame, across, down, sample => F64(sample.re).hypot(F64(sample.im)))
  size = if is_plainly_calm(frame, left, top) { corners_size } else { re.hypot(im) }
  F32(size / plot.scale.peak_size())
}

fn expect_plain_contours(frame: Frame, zoom: Zoom, peak: scale.PeakSize? = none) {
  bare = Plot { frame, scale: Scale.of([frame], peak), zoom }
  sizes = List.filled_by(bare.height(), y => {
    List.filled_by(bare.width(), x => plain_contour_size(bare, x, y))
  })

  var expected = pixels(bare)
  for y, row in pixels(Plot { ..bare, contours: 6 }) {
    (above, below) = (sizes[max(y - 1, 0)], sizes[min(y + 1, sizes.size - 1)])
    contour.draw(above, sizes[y], below, contour.Levels(6, bare.scale), edit expected[y])
    for x, color in row {
      for channel, value in channels(color) {
        expect (Int(value) - channels(expected[y][x])[channel]).abs() <= 1
      }
    }
  }
}

test "contours follow the corners' sizes in calm cells, and the value's size in the others" {
  (columns, rows, frames) = each((2, 2, 60), (5, 4, 20), (4, 1, 4), (1, 4, 4))
  (zoom, unit) = each((1, 1000), (2, 1), (5, 1000), (3, 400_000_000))

  // With so few values, about half of the cells are calm, and zeros and right angles are common.
  var rng = random.new(u64(zoom))
  for _ in 0..frames {
    frame = frame_by(columns, rows, (_, _) => (unit * rng.below(6), unit * (rng.below(7) - 3)))
    expect_plain_contours(frame, zoom)
  }
}

test "contours are the plain version's at the ends of the samples' range" {
  (low, high) = (-2_147_483_648, 2_147_483_647)
  other = each((low, low), (low, high), (high, low), (high, -high), (low, 0), (high, high), (-1, 0))
  expect_plain_contours(frame_of(2, [(low, low), other, (low, low), other]), 9)
}

test "contours are the plain version's where a cell has corners on both sides of a chosen peak" {
  (zoom, peak) = (each(1, 5), each(1, 1500, 4000, 20_000))
  var rng = random.new(u64(peak))
  for _ in 0..10 {
    frame = frame_by(5, 4, (_, _) => (1000 * rng.below(6), 1000 * (rng.below(7) - 3)))
    expect_plain_contours(frame, zoom, peak)
  }
}

test "a single sample fills a square" {
  frame = frame_of(1, [(0, 7)])
  expect pixels(Plot { frame, scale: Scale.of([frame]), zoom: 3, contours: 4 })
    == List.filled(512, List.filled(512, color_of(0.0, 1.0)))
}
