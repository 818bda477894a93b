// These are on both sides of the switch to big integers, and at the end of Int's range.
const sizes = [2, 1 << 29, (1 << 29) + 1, 1 << 30, 1 << 40, Int.max_value()]

fn at(x: Int, y: Int) -> Point { Point { x, y } }

test "one unit off a long line is a turn" {
  n = each(sizes)
  expect turns_left(at(-n, -n), at(n, n), at(0, 1))
  expect not turns_left(at(-n, -n), at(n, n), at(0, 0))
  expect not turns_left(at(-n, -n), at(n, n), at(1, 0))
}

test "a right angle isn't obtuse" {
  n = each(sizes)
  expect not is_obtuse(at(0, n), at(-n, 0), at(n, 0))
  expect is_obtuse(at(0, n - 1), at(-n, 0), at(n, 0))
}

test "a point on a circle isn't in it" {
  n = each(sizes)
  (a, b, c) = (at(-n, n), at(-n, -n), at(n, -n))
  expect not is_in_circle(at(n, n), a, b, c)
  expect not is_in_circle(a, a, b, c)
  expect is_in_circle(at(n, n - 1), a, b, c)
}

test "an area that ends in a half is exact, wherever it lies" {
  x = each(0, -3, 1 << 40, Int.min_value(), Int.max_value() - 5)
  y = each(0, Int.min_value(), Int.max_value() - 5)
  ring = [at(x, y), at(x + 2, y + 5), at(x + 5, y)]
  expect encloses_at_least(ring, 12) and not encloses_at_least(ring, 13)
}

test "a long, thin ring encloses just its area" {
  n = each(sizes)
  ring = [at(-n, -n), at(0, 1), at(n, n)]
  expect encloses_at_least(ring, n) and not encloses_at_least(ring.reversed(), 0)
  if n < Int.max_value() { expect not encloses_at_least(ring, n + 1) }
}

test "an area that's too large for an i128 doesn't wrap around" {
  (low, high) = each((-(1 << 62), 1 << 62), (Int.min_value(), Int.max_value()))
  ring = [at(low, low), at(low, high), at(high, high), at(high, low)]
  expect encloses_at_least(ring, Int.max_value()) and not encloses_at_least(ring.reversed(), 0)
}
