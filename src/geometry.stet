// Points, and the questions about them that all the rest depends on. The answers are exact for any
// coordinates: nearby points use machine integers, and distant ones use wider or big integers.

import big { Integer }

// Points are ordered by x, and then by y. "Left" and "counterclockwise" take y to point up.
pub data Point { x: Int, y: Int }

Point is Ordered

pub Point is Shown {
  fn text(self) -> Text { "({@x}, {@y})" }
}

// Whether the path from a through b to c turns left. A straight path doesn't.
pub fn turns_left(a: Point, b: Point, c: Point) -> Bool {
  claim result == (cross_at(a, b, c) > 0)

  if Short.between(a, b) is some(u) and Short.between(a, c) is some(v) { return u.cross(v) > 0 }
  big_cross_at(a, b, c).sign() > 0
}

// Whether the angle at a corner is over 90 degrees. That puts the corner strictly inside the circle
// whose diameter runs from a to b.
pub fn is_obtuse(corner: Point, a: Point, b: Point) -> Bool {
  claim result == (dot_at(corner, a, b) < 0)

  if Short.between(corner, a) is some(u) and Short.between(corner, b) is some(v) {
    return u.dot(v) < 0
  }

  big_dot_at(corner, a, b).sign() < 0
}

// Whether p is strictly inside the circle through a, b and c, which run counterclockwise.
pub fn is_in_circle(p: Point, a: Point, b: Point, c: Point) -> Bool {
  claim result == (circle_determinant(p, a, b, c) > 0)

  if Short.between(p, a) is some(u)
      and Short.between(p, b) is some(v)
      and Short.between(p, c) is some(w) {
    return i128(u.dot(u)) * v.cross(w) + i128(v.dot(v)) * w.cross(u) + i128(w.dot(w)) * u.cross(v)
      > 0
  }

  big_circle_determinant(p, a, b, c).sign() > 0
}

const base: i128 = 1 << 64

// Whether a closed walk that runs clockwise encloses at least this area.
pub fn encloses_at_least(ring: [Point], area: Int) -> Bool {
  claim result == (shoelace_sum(ring, ring.size) >= 2 * area)

  // Each edge's term fits in an i128, but their sum may not, so it's kept as high * base + low.
  // Big integers would allocate for each edge.
  var high = i128(0), low = -2 * i128(area)
  for at, from in ring {
    invariant high * base + low == shoelace_sum(ring, at) - 2 * area
    invariant -at * base <= high <= at * base and -(at + 1) * base <= low <= (at + 1) * base

    to = ring[if at + 1 < ring.size { at + 1 } else { 0 }]
    term = i128(to.x) * from.y - i128(from.x) * to.y
    high += term / base
    low += term % base
  }

  high + low.floor_div(base) >= 0
}

// With this range, a sum of two products fits in an Int, and the circle's determinant in an i128.
type ShortOffset = Int where -(1 << 30) <= it <= 1 << 30

// The vector between two nearby points.
pub type Short { x: ShortOffset, y: ShortOffset }

pub inline fn Short.between(from: Point, to: Point) -> Short? {
  Short { x: try ShortOffset.of(i128(to.x) - from.x), y: try ShortOffset.of(i128(to.y) - from.y) }
}

pub fn Short.dot(self, other: Short) -> Int { @x * other.x + @y * other.y }
pub fn Short.cross(self, other: Short) -> Int { @x * other.y - @y * other.x }

pub fn big_dot_at(origin: Point, a: Point, b: Point) -> Integer {
  claim result.value() == dot_at(origin, a, b)

  if Short.between(origin, a) is some(u) and Short.between(origin, b) is some(v) {
    return Integer.from_int(u.dot(v))
  }

  big_offset(origin.x, a.x)
    .mul(big_offset(origin.x, b.x))
    .add(big_offset(origin.y, a.y).mul(big_offset(origin.y, b.y)))
}

pub fn big_cross_at(origin: Point, a: Point, b: Point) -> Integer {
  claim result.value() == cross_at(origin, a, b)

  if Short.between(origin, a) is some(u) and Short.between(origin, b) is some(v) {
    return Integer.from_int(u.cross(v))
  }

  big_offset(origin.x, a.x)
    .mul(big_offset(origin.y, b.y))
    .sub(big_offset(origin.y, a.y).mul(big_offset(origin.x, b.x)))
}

fn big_circle_determinant(p: Point, a: Point, b: Point, c: Point) -> Integer {
  claim result.value() == circle_determinant(p, a, b, c)

  big_dot_at(p, a, a)
    .mul(big_cross_at(p, b, c))
    .add(big_dot_at(p, b, b).mul(big_cross_at(p, c, a)))
    .add(big_dot_at(p, c, c).mul(big_cross_at(p, a, b)))
}

fn big_offset(from: Int, to: Int) -> Integer { Integer.from_i128(i128(to) - from) }

// The textbook formulas, in the exact arithmetic of claims.

pub spec fn dot_at(origin: Point, a: Point, b: Point) -> Int {
  (a.x - origin.x) * (b.x - origin.x) + (a.y - origin.y) * (b.y - origin.y)
}

pub spec fn cross_at(origin: Point, a: Point, b: Point) -> Int {
  (a.x - origin.x) * (b.y - origin.y) - (a.y - origin.y) * (b.x - origin.x)
}

spec fn circle_determinant(p: Point, a: Point, b: Point, c: Point) -> Int {
  dot_at(p, a, a) * cross_at(p, b, c)
    + dot_at(p, b, b) * cross_at(p, c, a)
    + dot_at(p, c, c) * cross_at(p, a, b)
}

// The shoelace formula, over a ring's first `count` edges. Over them all, it's twice the area that
// a clockwise ring encloses.
pub spec fn shoelace_sum(ring: [Point], count: Int) -> Int {
  require 0 <= count <= ring.size

  if count == 0 { return 0 }
  (from, to) = (ring[count - 1], ring[count % ring.size])
  shoelace_sum(ring, count - 1) + to.x * from.y - from.x * to.y
}
