// The one brightness scale that all frames share.
must not panic

import ./wave { Frame, Sample }

// Only this module can make a Scale. `peak` is the probability that gets full brightness.
pub type Scale { pub readonly peak: u64, is_chosen: Bool = false } where peak >= 1

// A size, in the input's units, that's chosen to get full brightness.
pub type PeakSize = Int where 1 <= it <= 4_294_967_295

// Samples may be larger than this scale's peak size.
pub fn Scale.with_peak_size(size: PeakSize) -> Scale {
  claim result.peak == size * size

  Scale { peak: u64(size) * u64(size), is_chosen: true }
}

// The peak is the greatest probability in any frame, or 1 if everything is zero.
pub fn Scale.of(frames: [Frame]) -> Scale {
  // No sample is too bright to show.
  claim every frame in frames {
    every sample in frame.samples { sample.probability() <= result.peak }
  }

  // And the pictures are no darker than they have to be.
  claim result.peak == 1 or any frame in frames {
    any sample in frame.samples { sample.probability() == result.peak }
  }

  var peak: u64 = 1
  for frame in frames { peak = max(peak, peak_of(frame)) }
  Scale { peak }
}

// Whether the peak is a chosen one, and one of these samples is above it. A peak that comes from
// the frames is above none of theirs, so no time goes to looking.
pub fn Scale.is_exceeded_by(self, samples: [Sample]) -> Bool {
  @is_chosen and samples.any(sample => sample.probability() > @peak)
}

// The size that gets full brightness.
pub fn Scale.peak_size(self) -> F64 { @peak_as_float().sqrt() }

// The prover can't bound a conversion from 2^63 up, so the peak goes in two halves. Each is exact,
// which leaves the same one rounding.
pub fn Scale.peak_as_float(self) -> F64 {
  claim 1.0 <= result <= 2e19
  claim if @peak < 1 << 63 { result == F64(@peak) }
  claim (result - 2.0 * F64(@peak / 2)).abs() <= 1.0 + 1e-15 * result

  if @peak < 1 << 63 { return F64(Int(@peak)) }
  F64(@peak >> 32) * 4_294_967_296.0 + F64(@peak & 0xffff_ffff)
}

simd fn peak_of(frame: Frame) -> u64 {
  claim every sample in frame.samples { sample.probability() <= result }
  claim result == 0 or any sample in frame.samples { sample.probability() == result }

  var peak: u64 = 0
  for sample in frame.samples { peak = max(peak, sample.probability()) }
  peak
}
