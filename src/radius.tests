test "a radius is the same however it was written" {
  expect Radius.from_int(3) == Radius.from_square(18, 2)
  expect Radius.from_float(2.5) == Radius.from_square(25, 4)
  expect Radius.from_float(-0.0) == Radius.zero()
  expect "{Radius.from_float(2.5).square()}" == "(25, 4)"
  expect "{Radius.from_float(0.0).square()}" == "(0, 1)"
}

test "radii that no float tells apart are still in order" {
  (smaller, larger) = (Radius.from_int(Int.max_value() - 1), Radius.from_int(Int.max_value()))
  expect smaller.to_float() == larger.to_float()
  expect smaller.compare(larger) == -1 and larger.compare(smaller) == 1 and smaller != larger
}

test "what isn't a length is refused" {
  expect Radius.from_int(-1) fails InvalidRadius {}
  expect Radius.from_float(each(-5e-324, F64.nan(), F64.infinity())) fails InvalidRadius {}
  expect Radius.from_square(-1) fails InvalidRadius {}
  expect Radius.from_square(1, each(0, -1)) fails InvalidRadius {}
}

test "a float comes back unchanged" (length: F64) {
  if length.is_finite() {
    expect Radius.from_float(length.abs()).to_float() == length.abs()
  }
}

test "the extreme floats come back unchanged" {
  length = each(0.0, 5e-324, F64.smallest_normal(), 0.1, F64.max_value())
  expect Radius.from_float(length).to_float() == length
}

test "a radius rounds up to the very next float" (numerator: Size, denominator: Size) {
  radius = Radius.from_square(numerator + 1, denominator + 1)
  length = radius.to_float()
  expect Radius.from_float(length).compare(radius) >= 0
  expect Radius.from_float(length.nextafter(0.0)).compare(radius) < 0
}

// The nearest float to this root is 1.7320508075688772, which is below it.
expect "{Radius.from_square(3)}" == "1.7320508075688774"

// This is a float, and the fewest digits that name it are 1152921504606847200.
expect "{Radius.from_int((1 << 60) + 256)}" == "1152921504606847232"

test "any float is its exact value" {
  length = each(5e-324, 3e-310, F64.smallest_normal(), 0.1, 1.0, 3.0, F64.max_value())
  (fraction, exponent) = length.frexp()
  digits = Integer.from_float(fraction.ldexp(53)) else panic("it's finite")
  (numerator, denominator) = Radius.from_float(length).square()
  expect numerator.shl(2400) == digits.pow(2).mul(denominator).shl(2400 + 2 * (exponent - 53))
}

test "a radius beside a float rounds up to the right one" (length: F64) {
  if not length.is_finite() or length == 0.0 or length.abs() == F64.max_value() { return }
  exact = Radius.from_float(length.abs())
  (numerator, denominator) = (exact.numerator.shl(200), exact.denominator.shl(200))
  expect root_of(numerator.sub_int(1), denominator).to_float() == length.abs()
  expect root_of(numerator.add_int(1), denominator).to_float()
    == length.abs().nextafter(F64.infinity())
}

test "two floats' radii differ by what the floats do, even at the ends of their range" {
  x = each(0.0, 5e-324, 1.5e-323, F64.smallest_normal(), 1.0, 2.0.powi(1000), 2.0.powi(1023))
  y = each(x, x.nextafter(0.0), x * 1.5, x / 4.0, 0.0)
  (a, b) = (Radius.from_float(x), Radius.from_float(y))
  expect (difference(a, b) - (x - y)).abs() <= (x - y).abs() * 1e-15
  expect difference(b, a) == -difference(a, b)
}

// `compare_sums` shares no code with `difference`.
fn expect_rounded_down(a: Radius, b: Radius) {
  (larger, smaller) = if a.compare(b) >= 0 { (a, b) } else { (b, a) }
  length = difference(larger, smaller)
  expect compare_sums(larger, Radius.zero(), smaller, Radius.from_float(length)) >= 0
  if length < F64.max_value() {
    next = Radius.from_float(length.nextafter(F64.infinity()))
    expect compare_sums(larger, Radius.zero(), smaller, next) < 0
  }
}

test "a difference rounds down to the very next float" (a: Size, b: Size, denominator: Size) {
  radius = Radius.from_square(a, denominator + 1)
  expect_rounded_down(radius, Radius.from_square(b))
  expect_rounded_down(radius, Radius.from_square(a + 1, denominator + 1))
}

test "a difference of any two floats rounds down to the very next float" (x: F64, y: F64) {
  if x.is_finite() and y.is_finite() {
    expect_rounded_down(Radius.from_float(x.abs()), Radius.from_float(y.abs()))
  }
}

test "a difference rounds down on each side of a power of two, even at the floats' extremes" {
  // The radii are in thirds, so no float holds either, and they differ by 2^55 + offset.
  (power, start) = (each(-1140, -1127, -1100, -1077, -55, 900), each(1, 1 << 40, 1 << 61))
  for offset in -20..=20 {
    ends = [start + 3 * ((1 << 55) + offset), start].map(thirds => {
      root_of(Integer.from_int(thirds).pow(2), Integer.from_int(9)).times_power_of_two(power)
    })

    expect_rounded_down(ends[0], ends[1])
  }
}

test "sums of multiples of one root compare as the multiples do" {
  (top, bottom) = each((1, 1), (2, 1), (3, 7))
  for i in 0..5.pow(4) {
    multiples = [i % 5, i / 5 % 5, i / 25 % 5, i / 125]
    radii = multiples.map(n => Radius.from_square(n * n * top * (n + 1), bottom * (n + 1)))
    expect compare_sums(radii[0], radii[1], radii[2], radii[3])
      == (multiples[0] + multiples[1] - multiples[2] - multiples[3]).sign()
  }
}

test "sums that no float tells apart are still in order" {
  // The outer two roots fall short of the inner two by about 1e-27.
  roots = [0, 1, 2, 3].map(n => Radius.from_square(10.pow(18) + n))
  expect compare_sums(roots[0], roots[3], roots[1], roots[2]) == -1
  expect compare_sums(roots[2], roots[1], roots[3], roots[0]) == 1

  (least, most) = (Radius.from_float(5e-324), Radius.from_float(F64.max_value()))
  expect compare_sums(most, least, most, Radius.zero()) == 1
}
