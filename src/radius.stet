// An exact radius. A circle through integer points seldom has a rational radius, but its square is
// always a fraction, so that is what's kept.

part difference

import big { Integer }
import ./fraction { Fraction }

// A float is a whole number of up to `float_digits` binary digits, times a power of two that's at
// least 2^least_exponent.
const float_digits = 53
const least_exponent = -1074

// The fraction isn't reduced, since that costs far more than making or comparing it.
pub type Radius { numerator: Integer, denominator: Integer }
  claim @numerator.value() >= 0 and @denominator.value() > 0

// A radius can't be negative, infinite or NaN.
pub data InvalidRadius {}

pub InvalidRadius is Shown {
  fn text(self) -> Text { "a radius must be a finite number that isn't negative" }
}

Radius is Equal {
  fn equals(self, other: Self) -> Bool {
    claim result == @ties_with(other)

    @compare(other) == 0
  }
}

pub Radius is Shown {
  // A large float's own text ends in zeros, and as an Int it may be below the radius.
  fn text(self) -> Text {
    length = @to_float()
    if length.to_int() is some(whole) and F64(whole) == length { "{whole}" } else { "{length}" }
  }
}

pub fn Radius.zero() -> Radius { root_of(Integer.from_int(0), Integer.from_int(1)) }

pub fn Radius.from_int(length: Int) -> Radius fails InvalidRadius {
  claim fails == (length < 0)
  claim if succeeds {
    result.squared().ties_with(Fraction { top: length * length, bottom: 1 })
  }

  if length < 0 { fail InvalidRadius {} }
  root_of(Integer.from_i128(i128(length) * length), Integer.from_int(1))
}

// Takes the float's exact value.
pub fn Radius.from_float(length: F64) -> Radius fails InvalidRadius {
  if not length.is_finite() or length < 0.0 { fail InvalidRadius {} }
  exactly(length)
}

// The radius whose square is numerator / denominator, so `from_square(1, 2)` is half the diagonal
// of a unit square.
pub fn Radius.from_square(numerator: Int, denominator: Int = 1) -> Radius fails InvalidRadius {
  claim fails == (numerator < 0 or denominator <= 0)
  claim if succeeds {
    result.squared().ties_with(Fraction { top: numerator, bottom: denominator })
  }

  if numerator < 0 or denominator <= 0 { fail InvalidRadius {} }
  root_of(Integer.from_int(numerator), Integer.from_int(denominator))
}

// The square root of numerator / denominator.
pub fn root_of(take numerator: Integer, take denominator: Integer) -> Radius {
  proved require numerator.value() >= 0, denominator.value() > 0
  claim result.squared().top == numerator.value() and result.squared().bottom == denominator.value()

  Radius { numerator, denominator }
}

// Returns -1, 0 or 1, as this radius is less than, equal to or greater than the other.
pub fn Radius.compare(self, other: Radius) -> Int {
  claim (result <= 0) == @is_at_most(other)
  claim (result >= 0) == other.is_at_most(self)

  @numerator.mul(other.denominator).compare(other.numerator.mul(@denominator))
}

// The radius squared, as a numerator and a denominator in lowest terms.
pub fn Radius.square(self) -> (Integer, Integer) {
  common = @numerator.magnitude.gcd(@denominator.magnitude).to_integer()
  (divided(@numerator, common), divided(@denominator, common))
}

// The least float that isn't below the radius. It's rounded up so that an edge is still there when
// its radius has been printed and typed back in.
pub fn Radius.to_float(self) -> F64 {
  scale = @scale()

  // Rounding keeps order, and the root of a float's rounded square is that float. So this is one of
  // the two floats that the radius lies between.
  length = @near(scale).ldexp(scale)
  if exactly(length).compare(self) < 0 { length.nextafter(F64.infinity()) } else { length }
}

// Returns -1, 0 or 1, as a + b is less than, equal to or greater than c + d. This is exact.
pub fn compare_sums(a: Radius, b: Radius, c: Radius, d: Radius) -> Int {
  // Over one denominator, the sums are √p + √q and √r + √s.
  (left, right) = (a.denominator.mul(b.denominator), c.denominator.mul(d.denominator))
  (p, q) = (a.numerator.mul(b.denominator).mul(right), b.numerator.mul(a.denominator).mul(right))
  (r, s) = (c.numerator.mul(d.denominator).mul(left), d.numerator.mul(c.denominator).mul(left))

  // Their squares differ by whole + √x - √y.
  (whole, x, y) = (p.add(q).sub(r).sub(s), p.mul(q).mul_int(4), r.mul(s).mul_int(4))
  if whole.negative { -compare_roots(whole.neg(), y, x) } else { compare_roots(whole, x, y) }
}

// Compares whole + √x with √y, where nothing is negative. Their squares differ by 2 whole √x - gap.
fn compare_roots(whole: Integer, x: Integer, y: Integer) -> Int {
  square = whole.mul(whole)
  gap = y.sub(x).sub(square)
  if gap.negative { 1 } else { square.mul(x).mul_int(4).compare(gap.mul(gap)) }
}

// A square may be beyond a float's range. Dividing the radius by 2^scale brings it near 1.
type Scale = Int where -(1 << 53) <= it <= 1 << 53

fn Radius.scale(self) -> Scale {
  (@numerator.magnitude.bit_length() - @denominator.magnitude.bit_length()) / 2
}

// About the radius / 2^scale.
fn Radius.near(self, scale: Scale) -> F64 { scaled_down(@numerator, @denominator, scale).sqrt() }

// The nearest float to top / bottom / 4^scale.
fn scaled_down(top: Integer, bottom: Integer, scale: Scale) -> F64 {
  shift = Shift(-scale)
  top.shl(shift.top).divide_to_float(bottom.shl(shift.bottom))
    else panic("a square that's scaled to near 1 fits in a float")
}

// A float's leading 1 isn't stored, and is only missing if its exponent's bits are all zero.
fn exactly(length: F64) -> Radius {
  if length == 0.0 { return Radius.zero() }
  exponent = Int((length.bits() >> (float_digits - 1)) & 0x7ff)
  stored = Int(length.bits() % (1 << (float_digits - 1)))
  digits = if exponent == 0 { stored } else { stored + (1 << (float_digits - 1)) }
  whole = root_of(Integer.from_i128(i128(digits) * digits), Integer.from_int(1))
  whole.times_power_of_two(least_exponent + max(exponent - 1, 0))
}

fn Radius.times_power_of_two(self, exponent: Int) -> Radius {
  require -(1 << 54) <= exponent <= 1 << 54

  shift = Shift(exponent)
  root_of(@numerator.shl(shift.top), @denominator.shl(shift.bottom))
}

// How far to shift a fraction's top and its bottom, to multiply its root by 2^exponent. Both only
// move left, so no digit is lost.
type Shift { top: Size, bottom: Size }

fn Shift.new(exponent: Int) -> Shift {
  require -(1 << 54) <= exponent <= 1 << 54

  Shift { top: max(2 * exponent, 0), bottom: max(-2 * exponent, 0) }
}

fn divided(number: Integer, factor: Integer) -> Integer {
  division = number.div_rem_floor(factor) else panic("a denominator's factor isn't zero")
  division.quotient
}

pub spec fn Radius.squared(self) -> Fraction {
  Fraction { top: @numerator.value(), bottom: @denominator.value() }
}

pub spec fn Radius.is_at_most(self, other: Radius) -> Bool {
  @squared().is_at_most(other.squared())
}

pub spec fn Radius.ties_with(self, other: Radius) -> Bool { @squared().ties_with(other.squared()) }

// A sort's claims only cover a comparison that returns, and a product could be too long to store.
pub proof fn short_radii_compare(a: Radius, b: Radius) {
  require a.squared().is_short(), b.squared().is_short()
  claim a.compare(b) returns _

  has_few_limbs(a.numerator)
  has_few_limbs(a.denominator)
  has_few_limbs(b.numerator)
  has_few_limbs(b.denominator)
}

proof fn has_few_limbs(number: Integer) {
  require 0 <= number.value() < 1 << 448
  claim number.magnitude.limbs.size <= 8

  big.bit_size_at_most(number.value(), 448)
  prove number.magnitude.bit_length() <= 448
}
