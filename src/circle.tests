import /tests/clouds { Layout, at, cloud }

expect Circle.across(at(0, 0), at(1, 1)).radius() == Radius.from_square(1, 2)
expect Circle.through(at(5, 0), at(-3, 4), at(0, -5)).radius() == Radius.from_int(5)

test "a key is within one of the exact square's" (layout: Layout, seed: Int) {
  [a, b, c] = cloud(layout, 3, seed) else panic("three points were asked for")
  if big_cross_at(a, b, c).is_zero() { return }
  for circle in [Circle.across(a, b), Circle.through(a, b, c)] {
    (numerator, denominator) = circle.radius().square()
    nearest = numerator.divide_to_float(denominator) else panic("it fits in a float")

    // A float has four more digits than a key, and its exponent has a bias of 1023 and not 301.
    expected = Int(nearest.bits() >> 4) - ((1023 - 301) << 48)
    expect (circle.key() - expected).abs() <= 1
  }
}
