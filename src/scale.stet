// The one brightness scale that all frames share. Its *peak* is what gets full brightness.
must not panic

import ./wave { Frame }

// A size, in the input's units, that's chosen to get full brightness.
pub type PeakSize = Int where 1 <= it <= 4_294_967_295

// It holds probabilities, which are sizes squared, since a sample's size is seldom a whole number.
// Only this module can make a Scale.
pub type Scale {
  pub readonly peak_probability: u64,
  pub readonly greatest_probability: u64,  // of any sample in the frames, or 1 if all are zero
} where peak_probability >= 1 and greatest_probability >= 1

// The peak is the chosen size, or else the largest in any frame.
pub fn Scale.of(frames: [Frame], chosen: PeakSize? = none) -> Scale {
  claim result.greatest_probability == greatest_probability_of(frames)
  claim if chosen is some(size) {
    result.peak_probability == size * size
  } else {
    result.peak_probability == result.greatest_probability
  }

  claim result.is_exceeded() == any frame in frames {
    any sample in frame.samples { sample.probability() > result.peak_probability }
  }

  greatest_probability = greatest_probability_of(frames)
  peak_probability = chosen.map(size => u64(size) * u64(size)) else greatest_probability
  Scale { peak_probability, greatest_probability }
}

pub fn Scale.is_above_peak(self, probability: u64) -> Bool { probability > @peak_probability }

// Whether any sample in the frames is above the peak, as only a chosen one allows.
pub fn Scale.is_exceeded(self) -> Bool { @is_above_peak(@greatest_probability) }

// The size that gets full brightness.
pub fn Scale.peak_size(self) -> F64 { @peak_probability_as_float().sqrt() }

// The prover can't bound a conversion from 2^63 up, so the peak goes in two halves. Each is exact,
// which leaves the same one rounding.
pub fn Scale.peak_probability_as_float(self) -> F64 {
  claim 1.0 <= result <= 2e19
  claim if @peak_probability < 1 << 63 { result == F64(@peak_probability) }
  claim (result - 2.0 * F64(@peak_probability / 2)).abs() <= 1.0 + 1e-15 * result

  if @peak_probability < 1 << 63 { return F64(Int(@peak_probability)) }
  F64(@peak_probability >> 32) * 4_294_967_296.0 + F64(@peak_probability & 0xffff_ffff)
}

// It's 1 if everything is zero.
pub fn greatest_probability_of(frames: [Frame]) -> u64 {
  // With this as the peak, no sample is too bright to show.
  claim every frame in frames {
    every sample in frame.samples { sample.probability() <= result }
  }

  // And the pictures are no darker than they have to be.
  claim result == 1 or any frame in frames {
    any sample in frame.samples { sample.probability() == result }
  }

  var greatest: u64 = 1
  for frame in frames { greatest = max(greatest, greatest_in_frame(frame)) }
  greatest
}

simd fn greatest_in_frame(frame: Frame) -> u64 {
  claim every sample in frame.samples { sample.probability() <= result }
  claim result == 0 or any sample in frame.samples { sample.probability() == result }

  var greatest: u64 = 0
  for sample in frame.samples { greatest = max(greatest, sample.probability()) }
  greatest
}
