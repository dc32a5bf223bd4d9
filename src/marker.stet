// A vortex's mark is a white ring around a plus for counterclockwise, or a minus for clockwise.
// Its dark outline keeps it readable on any color.
import ./band { Band, black, white }
import ./vortex { Spin }

// No pixel that's further than this from the center is touched.
pub const reach = 10

const ring_radius = 7.0
const arm_length = 3.0

type Offset = Int where -reach <= it <= reach

// One pixel of a mark, by its offset from the center, and the opacities of black and white there.
data Dot { right: Offset, down: Offset, outline: F32, ink: F32 }

const plus_dots = dots_for(:counterclockwise)
const minus_dots = dots_for(:clockwise)

pub fn draw(edit band: Band, x: Int, y: Int, spin: Spin) {
  claim before Band.blend(_, column, row, _, _) {
    (column - x).abs() <= reach and (row - y).abs() <= reach
  }

  for dot in if spin is :counterclockwise { plus_dots } else { minus_dots } {
    band.blend(x + dot.right, y + dot.down, black, dot.outline)
    band.blend(x + dot.right, y + dot.down, white, dot.ink)
  }
}

fn dots_for(spin: Spin) -> List<Dot> {
  var dots = List<Dot>()
  for down in -reach..=reach {
    for right in -reach..=reach {
      distance = F32(distance_to_strokes(F64(right), F64(down), spin))
      outline = 0.7 * (2.5 - distance).clamp(0.0, 1.0)
      ink = (1.2 - distance).clamp(0.0, 1.0)
      if outline > 0.0 { dots.push(Dot { right, down, outline, ink }) }
    }
  }

  dots
}

fn distance_to_strokes(x: F64, y: F64, spin: Spin) -> F64 {
  ring = (x.hypot(y) - ring_radius).abs()
  level_bar = max(x.abs() - arm_length, 0.0).hypot(y)
  upright_bar = max(y.abs() - arm_length, 0.0).hypot(x)
  min(ring, if spin is :counterclockwise { min(level_bar, upright_bar) } else { level_bar })
}
