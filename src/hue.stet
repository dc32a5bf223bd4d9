// Turns a value's angle into a color, through two small tables that are computed at build time.
import colors
import math { tau }
import ./band { Color, rgb }

const steps_per_turn = 1024
const slope_steps = 256

// The angle, in steps, of each slope from 0 to 1. Symmetry gives the other seven octants.
const arctangents: List<u32> = List.filled_by(slope_steps + 1, slope => {
  turns = (F64(slope) / F64(slope_steps)).atan() / tau
  u32((turns * F64(steps_per_turn)).round().to_int() else panic("an angle is finite"))
})

const wheel: List<Color> =
  List.filled_by(steps_per_turn, step => { wheel_color(tau * F64(step) / F64(steps_per_turn)) })

// Phase 0 is red, followed by yellow, green, cyan, blue and magenta. To the eye they're all equally
// light, since a plain rainbow's bright yellow and cyan would pass for stripes of probability.
pub fn wheel_color(phase: F64) -> Color {
  hue = phase + F64(22).to_radians()  // This is where Oklab has red.

  // A smooth curve just inside the most vivid colors that a screen has at this lightness.
  chroma = 0.145 + 0.03 * (hue - 0.175).cos() + 0.02 * (2.0 * (hue - 2.618)).cos()
  color = colors.oklab(0.72, chroma * hue.cos(), chroma * hue.sin())
  rgb(color.red(), color.green(), color.blue())
}

// Gives each value the color of its phase, at full brightness.
pub simd fn paint(re: [F32], im: [F32], edit out: [Color]) {
  require re.size == out.size, im.size == out.size
  claim every x in 0..out.size { out[x] == phase_color(re[x], im[x]) }

  // The lookups have passes of their own, or they'd keep the arithmetic from being vectorized.
  for x in 0..out.size { out[x] = nearest_slope(re[x], im[x]) }
  for x in 0..out.size { out[x] = arctangents[out[x]] }
  for x in 0..out.size { out[x] = unfolded(out[x], re[x], im[x]) }
  for x in 0..out.size { out[x] = wheel[out[x]] }
}

pub spec fn phase_color(re: F32, im: F32) -> Color {
  opaque
  wheel[unfolded(arctangents[nearest_slope(re, im)], re, im)]
}

// Folds a value into the first octant, and returns its slope there. Zero gets a slope of 0.
inline fn nearest_slope(re: F32, im: F32) -> u32 {
  is_steep = im.abs() > re.abs()
  rise = if is_steep { re.abs() } else { im.abs() }
  run = if is_steep { im.abs() } else { re.abs() }
  slope = rise / (run + F32.smallest_normal())
  u32((slope * F32(slope_steps) + 0.5).to_int_clamped(0, slope_steps))
}

// Reflects an angle from the first octant back into the value's own.
inline fn unfolded(angle: u32, re: F32, im: F32) -> u32 {
  in_quadrant = if im.abs() > re.abs() { steps_per_turn / 4 -% angle } else { angle }
  in_half = if re < 0.0 { steps_per_turn / 2 -% in_quadrant } else { in_quadrant }
  (if im < 0.0 { steps_per_turn -% in_half } else { in_half }) % steps_per_turn
}
