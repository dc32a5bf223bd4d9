// The legend is painted once, and copied into every picture.
import ./band { Band, Color, Rect, black, mix }
import ./contour
import ./font
import ./label
import ./marker
import ./noise { NoiseFloor }
import ./outline
import ./plot { Plot }
import ./scale { Scale }
import ./vortex { Spin }
import ./wave { Frame, Sample }

pub const background: Color = 0x1b_1d_22
pub const label_color: Color = 0xa4_aa_b6
const heading_color: Color = 0xf0_f2_f5
const full_gray: Color = 0xa4_a4_a4  // It's as light as the hues are.

const max_rings = 20  // Any more would wash out the wheel's colors, so it then has none.

pub const width = 280
const wheel_radius = 84
const bar_height = 18
const line_height = 24
const heading_height = line_height + 2  // where a key follows
const fact_gap = 10                     // above the numbers of a section

// Where the parts are, from the top down. The angles' labels stand above the wheel and below it.
const phase_top = 0
const wheel_center = phase_top + 40 + wheel_radius
const probability_top = wheel_center + wheel_radius + 48
const bar_top = probability_top + line_height
const bar_labels_top = bar_top + bar_height + 6
const peak_size_top = bar_labels_top + line_height + fact_gap
const contour_step_top = peak_size_top + line_height
const vortices_top = contour_step_top + 50
const marks_top = vortices_top + heading_height
const noise_floor_top = marks_top + 2 * line_height + fact_gap
const height_without_cores = noise_floor_top + font.height + 2

// Only a run with cores has these.
const cores_top = height_without_cores + line_height
const border_top = cores_top + heading_height
const charge_top = border_top + line_height
const height_with_cores = charge_top + font.height

pub fn paint(
  scale: Scale,
  contours: contour.Count,
  floor: NoiseFloor,
  has_cores: Bool = false,
) -> Band {
  var panel = Band(width, 0, if has_cores { height_with_cores } else { height_without_cores })
  panel.fill(background)

  font.draw(edit panel, "PHASE", 0, phase_top, heading_color)
  rings = if contours <= max_rings { contours } else { 0 }
  paint_wheel(edit panel, width / 2, wheel_center, rings)

  font.draw(edit panel, "PROBABILITY", 0, probability_top, heading_color)
  paint_bar(edit panel, scale)
  paint_fact(edit panel, peak_size_top, "PEAK SIZE", size_text(scale.peak_size()))
  if contours > 0 {
    step = scale.peak_size() / (F64(contours) + 1.0)
    paint_fact(edit panel, contour_step_top, "CONTOUR STEP", size_text(step))
  }

  font.draw(edit panel, "VORTICES", 0, vortices_top, heading_color)
  for line, spin in Spin.all { paint_mark(edit panel, marks_top + line * line_height, spin) }
  paint_fact(edit panel, noise_floor_top, "NOISE FLOOR", "{floor}")
  if has_cores { paint_core_key(edit panel) }
  panel
}

// The wheel is the complex plane out to the peak size. It's a plot of x + iy, so its hues,
// brightness and contours can't disagree with a frame's. Its cell isn't calm, so it has rings.
fn paint_wheel(edit panel: Band, x: Int, y: Int, contours: contour.Count) {
  size: i32 = 1 << 20  // It's large, so that the contours' allowance for rounding doesn't show.
  corners = [(-size, size), (size, size), (-size, -size), (size, -size)]
  plane = Frame { columns: 2, rows: 2, samples: corners.map(((re, im)) => Sample { re, im }) }

  // The scale comes from a value on the rim. Choosing `size` as the plane's peak won't do, since
  // its corners would exceed that, and interpolating them in 64 bits changes some rings' pixels.
  rim = Frame { columns: 1, rows: 1, samples: [Sample { re: size, im: 0 }] }

  square = Plot { frame: plane, scale: Scale.of([rim]), zoom: 2 * wheel_radius, contours }
  square.paint(0, square.height(), (row, colors) => {
    for column, color in colors {
      (right, down) = (column - wheel_radius, row - wheel_radius)
      inside = F32(wheel_radius) + 0.5 - F32(right).hypot(F32(down))
      panel.blend(x + right, y + down, color, inside.clamp(0.0, 1.0))
    }
  })

  outside = wheel_radius + 8
  font.draw(edit panel, "0", x + outside, y - font.height / 2, label_color)
  font.draw(edit panel, "π/2", x, y - outside - font.height, label_color, :center)
  font.draw(edit panel, "π", x - outside, y - font.height / 2, label_color, :right)
  font.draw(edit panel, "3π/2", x, y + outside, label_color, :center)
}

// Probability rises evenly along the bar, from zero to the peak. Any more is no brighter.
fn paint_bar(edit panel: Band, scale: Scale) {
  for y in bar_top..bar_top + bar_height {
    for x in 0..width {
      panel.row(y)[x] = mix(black, full_gray, (F32(x) / F32(width - 1)).sqrt())
    }
  }

  font.draw(edit panel, "0", 0, bar_labels_top, label_color)
  font.draw(edit panel, "50%", width / 2, bar_labels_top, label_color, :center)
  end = if scale.is_exceeded() { "PEAK+" } else { "PEAK" }
  font.draw(edit panel, end, width, bar_labels_top, label_color, :right)
}

fn paint_mark(edit panel: Band, top: Int, spin: Spin) {
  marker.draw(edit panel, marker.reach, top + font.height / 2, spin)
  font.draw(edit panel, spin.name.upper_ascii(), 3 * marker.reach, top, label_color)
}

fn paint_core_key(edit panel: Band) {
  font.draw(edit panel, "CORES", 0, cores_top, heading_color)

  size = font.height
  square = Rect { left: 4, top: border_top, right: 4 + size, bottom: border_top + size }
  outline.draw(edit panel, wave.Side.all.map(side => outline.line_along(square, side)))
  font.draw(edit panel, "BORDER", 4 * marker.reach, border_top, label_color)

  label.draw(edit panel, label.Label(charge: 2, left: 0, top: charge_top - label.padding))
  font.draw(edit panel, "CHARGE IN TURNS", 4 * marker.reach, charge_top, label_color)
}

fn paint_fact(edit panel: Band, top: Int, name: Str, value: Str) {
  font.draw(edit panel, name, 0, top, label_color)
  font.draw(edit panel, value, width, top, label_color, :right)
}

fn size_text(size: F64) -> Text { "{size.round_to(if size < 1000.0 { 3 } else { 0 })}" }
