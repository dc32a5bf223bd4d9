import math { tau }
import random
import ./band { channels }
import ./helpers { color_of, frame_by, frame_of, random_frame, value_at }

fn pixels(plot: Plot) -> List<List<Color>> {
  var rows = List<List<Color>>()
  plot.paint(0, plot.height(), (_, colors) => rows.push(copy colors))
  rows
}

// The plain version, which uses no tables, vectors or stretched rows.
fn plain_channels(plot: Plot, x: Int, y: Int) -> List<F64> {
  (re, im) = value_at(plot.frame, F64(x) / F64(plot.zoom), F64(y) / F64(plot.zoom))
  probability = (re * re + im * im) / F64(plot.scale.peak)
  channels(hue.wheel_color(im.atan2(re))).map(full => (F64(full).powi(2) * probability).sqrt())
}

fn expect_like_plain(frame: Frame, zoom: Zoom) {
  plot = Plot { frame, scale: Scale.of([frame]), zoom }
  for y, row in pixels(plot) {
    for x, color in row {
      // The angle's step accounts for up to 2 levels of 255, and rounding the brightness for 1.
      for channel, exact in plain_channels(plot, x, y) {
        expect F64(channels(color)[channel]).is_near(exact, 3.0)
      }
    }
  }
}

test "every pixel has the plain version's color" {
  expect_like_plain(random_frame(5, 4, each(1, 1000, 2_147_483_647), each(0..3)), each(1, 2, 9))
}

test "so does every pixel of any cell" (corners: [wave.Sample; 4]) {
  expect_like_plain(Frame { columns: 2, rows: 2, samples: corners.list() }, 5)
}

test "and of a cell with the highest possible peak" {
  low = -2_147_483_648
  expect_like_plain(frame_of(2, [(low, low), (0, low), (-1 - low, 7), (0, 0)]), 9)
}

test "there's no stripe where the phase wraps around" {
  // The phase goes from 174 to -174 degrees, or from 6 to 354. Interpolating those numbers would
  // pass through every other hue.
  re = each(-1000, 1000)
  frame = frame_of(each(1, 2), [(re, 100), (re, -100)])
  on_axis = channels(color_of(F32(re), 0.0))
  for color in pixels(Plot { frame, scale: Scale.of([frame]), zoom: 40 }).flatten() {
    for channel, value in channels(color) { expect (Int(value) - on_axis[channel]).abs() < 20 }
  }
}

test "a node between opposite values is black" {
  frame = frame_of(2, [(500, 0), (-500, 0)])
  expect pixels(Plot { frame, scale: Scale.of([frame]), zoom: 2 }) == List.filled(
    interpolation.strip_breadth,
    [color_of(1.0, 0.0), black, color_of(-1.0, 0.0)].list(),
  )
}

test "painting in bands gives the same rows as painting all at once" {
  frame = random_frame(4, 5, 1000, 1)
  plot = Plot { frame, scale: Scale.of([frame]), zoom: each(1, 6), contours: u8(each(0, 4)) }
  var rows = List<List<Color>>()
  for top in -8..40 by 4 {
    plot.paint(top, top + 4, (_, colors) => rows.push(copy colors))
  }

  expect rows == pixels(plot)
}

test "contours fall at even steps of the size, across rows and down columns" {
  columns = each(1, 2)
  (unit, lines) = each((1000, [10, 20, 30].list()), (1, [10, 11, 20, 21, 30, 31]))
  frame = frame_of(columns, [(0, 0), (600 * unit, 800 * unit)])
  bare = Plot { frame, scale: Scale.of([frame]), zoom: 40 }
  (before, after) = (pixels(bare).flatten(), pixels(Plot { ..bare, contours: 3 }).flatten())
  stride = if columns == 1 { bare.width() } else { 1 }
  for at in 0..=40 {
    expect (before[at * stride] != after[at * stride]) == lines.has(at)
  }
}

fn rounded(size: F64, phase: F64) -> (Int, Int) {
  ((size * phase.cos()).round().to_int_clamped(), (size * phase.sin()).round().to_int_clamped())
}

test "a wave of one size has no contours, though it's at a level or the peak, and is rounded" {
  least_peak = each(1000.0, 30_000.0, 100_000.0, 1e9)
  zoom = each(1, 2, 7)
  var rng = random.new(u64(zoom))
  for _ in 0..300 {
    contours = u8(1 + rng.below(if rng.below(2) == 0 { 9 } else { 255 }))
    steps = Int(contours) + 1
    peak = least_peak * (1.0 + rng.float())
    size = peak * F64(1 + rng.below(steps)) / F64(steps)

    // Between samples the size dips, but with this spread, by under a tenth of a step.
    (phase, spread) = (tau * rng.float(), rng.float() * (0.8 / F64(steps)).sqrt())
    frame = frame_by(4, 4, (_, _) => rounded(size, phase + spread * rng.float()))
    brightest = frame_of(1, [rounded(peak, tau * rng.float())])
    bare = Plot { frame, scale: Scale.of([frame, brightest]), zoom }
    expect pixels(Plot { ..bare, contours }) == pixels(bare)
  }
}

test "a single sample fills a square" {
  frame = frame_of(1, [(0, 7)])
  expect pixels(Plot { frame, scale: Scale.of([frame]), zoom: 3, contours: 4 })
    == List.filled(512, List.filled(512, color_of(0.0, 1.0)))
}
