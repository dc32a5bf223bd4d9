// Which pairs of samples rounding can bring into line, and which it can't.
part of rounding

pub proof fn a_stray_cannot_be_aligned(a: Sample, b: Sample) {
  require strays_from(a, b)
  claim not can_be_aligned(a, b)

  spec reach = Int(a.re).abs() + Int(a.im).abs() + Int(b.re).abs() + Int(b.im).abs()
  spec cross: Int = a.re * b.im - a.im * b.re
  square_of_a_sum(Int(a.re).abs(), Int(a.im).abs())
  square_of_a_sum(Int(b.re).abs(), Int(b.im).abs())
  square_of_a_sum(Int(a.re).abs() + Int(a.im).abs(), Int(b.re).abs() + Int(b.im).abs())
  product_grows(2 * cross.abs() + 1, 2 * cross.abs() + 1, reach, reach)
  prove 0 < reach <= 2 * cross.abs()
}

proof fn square_of_a_sum(a: Int, b: Int) { claim (a + b) * (a + b) <= 2 * (a * a + b * b) }

pub proof fn rounded_multiples_can_be_aligned(
  a: Sample,
  b: Sample,
  re: Int,
  im: Int,
  divisor: Int,
) {
  require re != 0 or im != 0
  require is_rounded_multiple(a, re, im, divisor), is_rounded_multiple(b, re, im, divisor)
  claim can_be_aligned(a, b)

  // Their cross product is a combination of how far each is off the line.
  a_rounded_multiple_is_near_its_line(a, re, im, divisor)

  // The same goes for the other.
  a_rounded_multiple_is_near_its_line(b, re, im, divisor)
  spec cross: Int = a.re * b.im - a.im * b.re
  spec (a_off, b_off) = (a.re * im - a.im * re, b.re * im - b.im * re)
  spec length = re.abs() + im.abs()
  spec reach = Int(a.re).abs() + Int(a.im).abs() + Int(b.re).abs() + Int(b.im).abs()
  bound_of_a_difference(cross, re, b.re, a_off, a.re, b_off, length - 1)
  bound_of_a_difference(cross, im, b.im, a_off, a.im, b_off, length - 1)
  prove 2 * cross.abs() * length <= reach * (length - 1)
  prove may_be_parallel(a, b)
}

proof fn a_rounded_multiple_is_near_its_line(sample: Sample, re: Int, im: Int, divisor: Int) {
  require re != 0 or im != 0, is_rounded_multiple(sample, re, im, divisor)
  claim 2 * (sample.re * im - sample.im * re).abs() < re.abs() + im.abs()

  spec off = sample.re * im - sample.im * re
  prove every size: Int {
    if 2 * (divisor * sample.re - size * re).abs() < divisor
        and 2 * (divisor * sample.im - size * im).abs() < divisor {
      2 * off.abs() * divisor <= (re.abs() + im.abs()) * (divisor - 1)
    }
  } by {
    bound_of_a_difference(
      off,
      divisor,
      im,
      divisor * sample.re - size * re,
      re,
      divisor * sample.im - size * im,
      divisor - 1,
    )
  }
}

proof fn bound_of_a_difference(c: Int, k: Int, x: Int, u: Int, y: Int, v: Int, most: Int) {
  require c * k == x * u - y * v, 2 * u.abs() <= most, 2 * v.abs() <= most
  claim 2 * c.abs() * k.abs() <= (x.abs() + y.abs()) * most
}
