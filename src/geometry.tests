// These are on both sides of the switch to big integers, and at the end of Int's range.
const sizes = [2, 1 << 29, (1 << 29) + 1, 1 << 30, 1 << 40, Int.max_value()]

fn at(x: Int, y: Int) -> Point { Point { x, y } }

test "one unit off a long line is a turn" {
  n = each(sizes)
  expect turns_left(at(-n, -n), at(n, n), at(0, 1))
  expect not turns_left(at(-n, -n), at(n, n), at(0, 0))
  expect not turns_left(at(-n, -n), at(n, n), at(1, 0))
}

test "a right angle isn't obtuse" {
  n = each(sizes)
  expect not is_obtuse(at(0, n), at(-n, 0), at(n, 0))
  expect is_obtuse(at(0, n - 1), at(-n, 0), at(n, 0))
}

test "a point on a circle isn't in it" {
  n = each(sizes)
  (a, b, c) = (at(-n, n), at(-n, -n), at(n, -n))
  expect not is_in_circle(at(n, n), a, b, c)
  expect not is_in_circle(a, a, b, c)
  expect is_in_circle(at(n, n - 1), a, b, c)
}
