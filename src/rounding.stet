// A stationary state is often a real function times one phase, so its values lie on a line through
// zero. Rounding them to integers scatters them a little to each side of that line, which would
// otherwise string false vortices along every node.
must not panic

part rounding_lemmas

import ./wave { Cell, Sample }

pub fn is_rounded_node(cell: Cell) -> Bool {
  claim result == rounding_explains(cell)

  corners = cell.corners()
  corners.all(a => corners.all(b => may_be_parallel(a, b)))
}

// Whether moving each part by less than a half could bring the cross product to zero.
fn may_be_parallel(a: Sample, b: Sample) -> Bool {
  claim result == can_be_aligned(a, b)

  reach = Int(a.re).abs() + Int(a.im).abs() + Int(b.re).abs() + Int(b.im).abs()
  reach == 0 or 2 * i128(a.cross(b)).abs() < reach
}

// The rest defines the rule in another way, for the claims: by trying the moves.

pub spec fn rounding_explains(cell: Cell) -> Bool {
  every a in cell.corners() {
    every b in cell.corners() { can_be_aligned(a, b) }
  }
}

// If moves of a half can put `b` on either side of `a`'s line, smaller ones can put it on that
// line.
pub spec fn can_be_aligned(a: Sample, b: Sample) -> Bool {
  opaque
  can_be_moved_to_side(a, b, 1) and can_be_moved_to_side(a, b, -1)
}

// Each part is doubled, and then moved by one.
spec fn can_be_moved_to_side(a: Sample, b: Sample, side: Int) -> Bool {
  any a_re in [2 * a.re - 1, 2 * a.re + 1] {
    any a_im in [2 * a.im - 1, 2 * a.im + 1] {
      any b_re in [2 * b.re - 1, 2 * b.re + 1] {
        any b_im in [2 * b.im - 1, 2 * b.im + 1] { side * (a_re * b_im - a_im * b_re) > 0 }
      }
    }
  }
}

// Whether `b` is at least √2 units from the line through zero and `a`, and is no larger than `a`.
// That distance is their cross product divided by the size of `a`.
pub spec fn strays_from(a: Sample, b: Sample) -> Bool {
  cross = a.re * b.im - a.im * b.re
  squared = a.re * a.re + a.im * a.im
  0 < b.re * b.re + b.im * b.im <= squared and cross * cross >= 2 * squared
}

// Whether the sample is less than a half, in each part, from a multiple of (re + i im) / divisor.
pub spec fn is_rounded_multiple(sample: Sample, re: Int, im: Int, divisor: Int) -> Bool {
  any size: Int {
    2 * (divisor * sample.re - size * re).abs() < divisor
      and 2 * (divisor * sample.im - size * im).abs() < divisor
  }
}
