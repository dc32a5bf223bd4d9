import ./band { channels }
import ./helpers { color_of }

fn phase_step(re: F32, im: F32) -> u32 { unfolded(arctangents[nearest_slope(re, im)], re, im) }

test "the axes and diagonals get their exact steps" {
  directions = [(1, 0), (1, 1), (0, 1), (-1, 1), (-1, 0), (-1, -1), (0, -1), (1, -1)]
  for octant, (re, im) in directions { expect Int(phase_step(F32(re), F32(im))) == 128 * octant }
}

expect phase_step(0.0, 0.0) == 0

test "the tables give every angle to within 0.3 degrees, at any size" {
  size = each(1e-12, 1.0, 3e9)
  for tenth in 0..3600 {
    degrees = F64(tenth) / 10.0
    step =
      phase_step(F32(size * degrees.to_radians().cos()), F32(size * degrees.to_radians().sin()))
    error = (F64(step) * 360.0 / 1024.0 - degrees + 180.0).floor_mod(360.0) - 180.0
    expect error.abs() < 0.3
  }
}

test "the wheel has no seam, even where it wraps around" {
  for step, color in wheel {
    next = channels(wheel[(step + 1) % wheel.size])
    for channel, value in channels(color) { expect (Int(value) - next[channel]).abs() <= 2 }
  }
}

test "every hue is vivid, and as light as the others" {
  for color in wheel {
    [red, green, blue] = channels(color)
    (lightness, a, b) = colors.rgb(red, green, blue).to_oklab()
    expect lightness.is_near(0.72, 0.005)
    expect a.hypot(b) > 0.1
  }
}

test "positive values are red, and negative ones are cyan" {
  [red, green, blue] = channels(color_of(1.0, 0.0))
  expect red / 2 > green and red / 2 > blue

  opposite = channels(color_of(-1.0, 0.0))
  expect opposite[0] < opposite[1] / 2 and opposite[0] < opposite[2] / 2
}
