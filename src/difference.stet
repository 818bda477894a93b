// Subtracts one radius from another. Floats give a guess, and whole numbers then correct it.

part of radius

// A guess is off by far less than 1%, so this much of it is below the exact answer.
const safe_share = 0.99

// The unit is chosen from that low guess, so the answer may have one digit too many.
const max_units = 1 << (float_digits + 1)

// The exponent of the answer's last binary digit.
type Unit = Int where least_exponent <= it <= 1 << 54

// One radius minus another, rounded toward zero to the very next float.
pub fn difference(a: Radius, b: Radius) -> F64 {
  squares = Squares(a, b)
  sign = squares.first.compare(squares.second)
  if sign == 0 { return 0.0 }

  guess = guess_difference(a, b, squares, scale: if sign < 0 { b.scale() } else { a.scale() })
  unit = guess.unit()
  units = squares.difference_in(unit).whole_part(guess.in_units(unit))
  F64(sign * within_a_float(units)).ldexp(unit)
}

// Two radii's squares, over one denominator.
type Squares { first: Integer, second: Integer, bottom: Integer }

fn Squares.new(a: Radius, b: Radius) -> Squares {
  Squares {
    first: a.numerator.mul(b.denominator),
    second: b.numerator.mul(a.denominator),
    bottom: a.denominator.mul(b.denominator),
  }
}

// About how far apart two radii are. It's `near` times 2^scale, which may be too small for a float.
type Guess { near: F64, scale: Scale }

// Subtracting close floats leaves mostly their rounding. So this is (a² - b²) / (a + b), where the
// subtraction is exact. The scale is the larger radius's.
fn guess_difference(a: Radius, b: Radius, squares: Squares, scale: Scale) -> Guess {
  gap = scaled_down(squares.first.sub(squares.second), squares.bottom, scale)
  Guess { near: gap.abs() / (a.near(scale) + b.near(scale)), scale }
}

// The answer is a whole number of 2^unit, even if the guess has just passed a power of two.
fn Guess.unit(self) -> Unit {
  (_, exponent) = (safe_share * @near).frexp()
  max(exponent + @scale - float_digits, least_exponent)
}

fn Guess.in_units(self, unit: Unit) -> Size {
  @near.ldexp(@scale - unit).to_int_clamped(0, max_units)
}

// Exactly how far apart two radii are. Its square is (sum - √four_products) / bottom, since
// (√p - √q)² = p + q - √(4pq).
type Difference { sum: Integer, four_products: Integer, bottom: Integer }

// As a multiple of 2^unit.
fn Squares.difference_in(self, unit: Unit) -> Difference {
  shift = Shift(-unit)
  Difference {
    sum: @first.add(@second).shl(shift.top),
    // Each factor is shifted, and two more places multiply by 4.
    four_products: @first.mul(@second).shl(2 * shift.top + 2),
    bottom: @bottom.shl(shift.bottom),
  }
}

// The guess only decides how many steps this takes.
fn Difference.whole_part(self, guess: Size) -> Size {
  var whole = guess
  if @is_at_least(whole) {
    while whole < max_units and @is_at_least(whole + 1) { whole += 1 }
  } else {
    while whole > 0 {
      whole -= 1
      if @is_at_least(whole) { break }
    }
  }

  whole
}

fn Difference.is_at_least(self, length: Size) -> Bool {
  rest = @sum.sub(@bottom.mul(Integer.from_i128(i128(length) * length)))
  not rest.negative and rest.mul(rest).compare(@four_products) >= 0
}

// Clears the last digit if a float has no room for it, since converting could round it up.
fn within_a_float(units: Size) -> Size {
  if units < 1 << float_digits { units } else { units - units % 2 }
}
