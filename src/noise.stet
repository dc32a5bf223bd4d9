// The noise floor keeps marks and clear sides away from samples too small to have a sure phase.
must only panic explicitly

import ./scale { Scale }

// A size, in the input's units. Samples that are no larger are taken to be noise.
pub type NoiseFloor = u32

// A thousandth of the input's largest size, rounded down. It ignores a chosen peak, so that the
// marks do too. Without one, anything that small is painted black.
pub fn default_floor(scale: Scale) -> NoiseFloor {
  spec greatest = scale.greatest_probability
  claim 1_000_000 * result * result <= greatest < 1_000_000 * (result + 1) * (result + 1)

  u32(scale.greatest_probability.isqrt() / 1000)
}
