import ./helpers { frame_of }

test "a value has the same color in the wheel as in a plot" {
  (re, im) = each((60, 0), (0, 30), (-48, 20), (-9, -70), (41, -41))

  // With a peak size of 84, a value's parts are its offsets from the wheel's center.
  frame = frame_of(2, [(re, im), (84, 0)])
  scale = Scale.of([frame])
  panel = paint(scale, 0, 0)
  var plotted = black
  Plot { frame, scale, zoom: 1 }.paint(0, 1, (_, colors) => { plotted = colors[0] })
  expect panel.row(124 - im)[width / 2 + re] == plotted
}

test "the wheel's contours are at even steps of its radius" {
  scale = Scale.of([frame_of(1, [(30_000, 0)])])
  (bare, ringed) = (paint(scale, 0, 0), paint(scale, 3, 0))
  for right in 0..=wheel_radius {
    x = width / 2 + right
    expect (ringed.row(124)[x] != bare.row(124)[x]) == (right is 21 | 42 | 63)
  }
}

test "the bar's light rises evenly, as the probability does" {
  bar = paint(Scale.of([frame_of(1, [(9, 0)])]), 0, 0)
  for x, color in bar.row(280) {
    light = F64(x) / F64(width - 1)
    for channel in band.channels(color) { expect F64(channel).is_near(164.0 * light.sqrt(), 1.0) }
  }
}

test "the smallest and the largest numbers can be shown" {
  part = each(0, 1, -2_147_483_648)
  scale = Scale.of([frame_of(1, [(part, part)])])
  expect paint(scale, u8(each(1, 255)), u32.max_value()).width == width
}

expect size_text(5.0) == "5"
expect size_text(1.0 / 256.0) == "0.004"
expect size_text(3_037_000_499.976) == "3037000500"
