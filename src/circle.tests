import /tests/clouds { Layout, at, cloud }

fn ranks(circles: [Circle]) -> List<Size> {
  ranked = rank_by_radius(circles.size, index => circles[index])
  expect ranked.map(entry => entry.rank).is_sorted()
  ranked.sorted_by(entry => entry.index).map(entry => entry.rank)
}

expect Circle.across(at(0, 0), at(1, 1)).radius() == Radius.from_square(1, 2)
expect Circle.through(at(5, 0), at(-3, 4), at(0, -5)).radius() == Radius.from_int(5)
expect ranks([]) == []

test "equal circles share a rank, however they're given" {
  expect ranks([
    :through(at(5, 0), at(-3, 4), at(0, -5)),
    :across(at(0, 0), at(11, 0)),
    :across(at(1, 1), at(7, 9)),
    :across(at(0, 0), at(9, 0)),
  ]) == [2, 3, 2, 1]
}

test "equal circles tie when their keys differ" {
  var differing = 0
  for n in [1_000_000, 100_000_000].flat_map(from => List.filled_by(50, i => from + i)) {
    triangle = Circle.through(at(5 * n, 0), at(-3 * n, 4 * n), at(0, -5 * n))
    edge = Circle.across(at(0, 0), at(10 * n, 0))
    expect ranks([triangle, edge]) == [1, 1]
    differing += Int(triangle.key() != edge.key())
  }

  expect differing > 0
}

test "unequal circles don't tie when their keys do" {
  larger = Circle.across(at(0, 0), at(1 << 60, 1))
  smaller = Circle.across(at(0, 0), at(1 << 60, 0))
  expect larger.key() == smaller.key()
  expect ranks([larger, smaller, larger]) == [2, 1, 2]
}

test "a key is within one of the exact square's" (layout: Layout, seed: Int) {
  [a, b, c] = cloud(layout, 3, seed) else panic("three points were asked for")
  if big_cross_at(a, b, c).is_zero() { return }
  for circle in [Circle.across(a, b), Circle.through(a, b, c)] {
    (numerator, denominator) = circle.radius().square()
    nearest = numerator.divide_to_float(denominator) else panic("it fits in a float")

    // A float has four more digits than a key, and its exponent has a bias of 1023 and not 301.
    expected = Int(nearest.bits() >> 4) - ((1023 - 301) << 48)
    expect (circle.key() - expected).abs() <= 1
  }
}
