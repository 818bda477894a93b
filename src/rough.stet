// Rough products and quotients of large numbers, for sorting fractions quickly. These are floats in
// all but name. They're made of integers so that their error can be proved.

import big { Integer }
import ./fraction { Fraction }

type Digits = Int where 1 << 59 <= it < 1 << 60
type Exponent = Int where 1 <= it <= 1000

// A positive number, rounded down to its first 60 binary digits. The exponent is how many it has.
pub type Rough { digits: Digits, pub readonly exponent: Exponent }

pub fn Rough.of(number: Int) -> Rough {
  proved require number > 0
  claim result.is_near(number, 1) and result.exponent <= 63

  exponent = u64(number).bit_width()
  Rough { digits: (number << (63 - exponent)) >> 3, exponent }
}

pub fn Rough.of_big(number: Integer) -> Rough {
  proved require 0 < number.value() < 1 << 131
  claim result.is_near(number.value(), 1) and result.exponent <= 131

  if number.to_int() is some(small) { return Rough.of(small) }
  exponent = number.magnitude.bit_length()
  digits = number.shr(exponent - 60)
  proof {
    power_is_shift(exponent)
    power_is_shift(exponent - 1)
    power_is_shift(131)
    big.bit_size_at_most(number.value(), 131)
    prove 64 <= exponent
    power_is_shift(exponent - 60)
    shift_of_sum(exponent - 60, 60)
    shift_of_sum(exponent - 60, 59)
    prove 1 << 59 <= digits.value() < 1 << 60
  }

  Rough { digits: digits.to_int() else never, exponent }
}

pub fn Rough.times(self, other: Rough) -> Rough {
  proved require @exponent + other.exponent <= 1000
  claim result.exponent <= @exponent + other.exponent
  claim result.is_product(self, other)

  (product, exponent) = (i128(@digits) * other.digits, @exponent + other.exponent)

  // The product may have one digit too many. A branch on that would often be mispredicted.
  digits = Int(product >> 59)
  carry = digits >> 60
  Rough { digits: digits >> carry, exponent: exponent - 1 + carry }
}

// A rough quotient, packed as a float is: its exponent plus `bias`, and then the 48 binary digits
// after its first. So keys sort as their quotients do, and neighboring ones differ by 1.
pub type Key = Int where 0 <= it < 1 << 62

const bias = 300
const unit = 1 << 48

pub fn Rough.over(self, divisor: Rough) -> Key {
  proved require divisor.exponent <= bias
  claim is_quotient(result, self, divisor)

  digits = Int((i128(@digits) << 49) / divisor.digits)
  exponent = @exponent - divisor.exponent + bias
  proof {
    prove unit <= digits < 4 * unit
    shift_of_sum(exponent, divisor.exponent)
    shift_of_sum(@exponent, bias)
    shift_of_sum(exponent, 1)
    mul_monotonic(digits * divisor.digits, @digits * (1 << 49), 1 << (@exponent + bias))
    mul_monotonic(@digits * (1 << 49) + 1, (digits + 1) * divisor.digits, 1 << (@exponent + bias))
    prove is_scaled_quotient(digits, 1 << exponent, self, divisor)
    prove is_scaled_quotient(digits / 2, 1 << (exponent + 1), self, divisor) by {
      cases digits % 2 == 0
    }
  }

  if digits < 2 * unit { exponent * unit + digits - unit } else { exponent * unit + digits / 2 }
}

// Keys that are no further apart than this may be in the wrong order, or differ for a tie.
// `distant_keys_are_in_order` proves that no others do.
pub const doubtful_gap = 3

// The rest is only for claims.

// Whether rounding has taken at most `slack` from the last digit of a number.
pub spec fn Rough.is_near(self, number: Int, slack: Int) -> Bool {
  @digits * (1 << @exponent) <= number * (1 << 60) <= (@digits + slack) * (1 << @exponent)
}

pub spec fn Rough.is_product(self, a: Rough, b: Rough) -> Bool {
  @exponent == a.exponent + b.exponent and @digits == a.digits * b.digits / (1 << 60)
    or @exponent == a.exponent + b.exponent - 1 and @digits == a.digits * b.digits / (1 << 59)
}

spec fn digits_of(key: Key) -> Int { unit + key % unit }
spec fn scale_of(key: Key) -> Int { 1 << (key / unit) }

pub spec fn is_quotient(key: Key, a: Rough, b: Rough) -> Bool {
  is_scaled_quotient(digits_of(key), scale_of(key), a, b)
}

spec fn is_scaled_quotient(digits: Int, scale: Int, a: Rough, b: Rough) -> Bool {
  digits * scale * (b.digits * (1 << b.exponent))
    <= a.digits * (1 << a.exponent) * (1 << (bias + 49))
    < (digits + 1) * scale * (b.digits * (1 << b.exponent))
}

// Whether a fraction is at most one below a key, and less than two above it, in the key's last
// digit.
pub spec fn is_key_of(key: Key, exact: Fraction) -> Bool {
  (digits_of(key) - 1) * scale_of(key) * exact.bottom
    <= exact.top * (1 << (bias + 49))
    < (digits_of(key) + 2) * scale_of(key) * exact.bottom
}

proof fn power_is_shift(exponent: Int) {
  require exponent >= 0
  claim big.power(2, exponent) == 1 << exponent
}

pub proof fn product_is_near(product: Rough, a: Rough, x: Int, slack: Int, b: Rough, y: Int) {
  require 0 <= slack <= 1000, product.is_product(a, b), a.is_near(x, slack), b.is_near(y, 1)
  claim product.is_near(x * y, 2 * slack + 4)

  shift_of_sum(a.exponent, b.exponent)
  shift_of_sum(a.exponent + b.exponent - 1, 1)
  (p, q) = (1 << a.exponent, 1 << b.exponent)
  product_grows(a.digits * p, b.digits * q, x * (1 << 60), y * (1 << 60))
  product_grows(x * (1 << 60), y * (1 << 60), (a.digits + slack) * p, (b.digits + 1) * q)
  mul_monotonic(
    (a.digits + slack) * (b.digits + 1),
    a.digits * b.digits + (slack + 1) * (1 << 60),
    p * q,
  )
}

pub proof fn quotient_is_near(key: Key, a: Rough, b: Rough, exact: Fraction) {
  require is_quotient(key, a, b), a.is_near(exact.top, 16), b.is_near(exact.bottom, 16)
  claim is_key_of(key, exact)

  (digits, scale) = (digits_of(key), scale_of(key))
  (top, bottom) = (a.digits * (1 << a.exponent), b.digits * (1 << b.exponent))
  mul_monotonic(1 << 59, a.digits, 1 << a.exponent)
  mul_monotonic(exact.bottom * (1 << 115), bottom * ((1 << 55) + 1), (digits - 1) * scale)
  mul_monotonic(bottom, exact.bottom * (1 << 60), (digits + 2) * scale)
  mul_monotonic(digits, 2 * unit, scale * bottom)
}

pub proof fn distant_keys_are_in_order(low: Key, lesser: Fraction, high: Key, greater: Fraction) {
  require is_key_of(low, lesser), is_key_of(high, greater), high - low > doubtful_gap
  claim lesser.is_below(greater)

  (above, below) = ((digits_of(low) + 2) * scale_of(low), (digits_of(high) - 1) * scale_of(high))
  steps = high / unit - low / unit
  shift_of_sum(low / unit, steps)
  prove digits_of(low) + 2 <= (digits_of(high) - 1) * (1 << steps)

  mul_monotonic(above, below, lesser.bottom * greater.bottom)
  mul_monotonic(below * greater.bottom, greater.top * (1 << (bias + 49)), lesser.bottom)
}
