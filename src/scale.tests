import ./helpers { frame_of }

test "the brightest frame sets the scale, wherever it comes" {
  var frames = List.filled(3, frame_of(2, [(1, 0), (0, -2)]))
  frames[each(0..3)] = frame_of(2, [(0, 0), (-30, 40)])
  expect Scale.of(frames).peak_probability == 2500
  expect Scale.of(frames).peak_size() == 50.0
}

expect Scale.of([frame_of(1, [(0, 0)])]).peak_probability == 1

expect Scale.of([frame_of(1, [(-(1 << 31), -(1 << 31))])]).peak_probability_as_float()
  == F64(u64(1) << 63)

test "a chosen peak size is kept exactly" (size: PeakSize) {
  expect Scale.of([], size).peak_size() == F64(size)
}

test "a chosen peak size is kept exactly, even if no sample could be that large" {
  size = each(3_037_000_499, 3_037_000_500, 4_000_000_001, 4_294_967_295)
  expect Scale.of([], size).peak_size() == F64(size)
}
