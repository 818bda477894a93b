// The circles that give edges and triangles their radii, and how to put many of them in order.

import big { Integer }
import ./fraction { Fraction }
import ./geometry { Point, Short, big_cross_at, big_dot_at, cross_at, dot_at }
import ./radius { Radius, root_of }
import ./rough { Key, Rough, doubtful_gap, is_key_of, product_is_near, quotient_is_near }

// A circle across a diameter, or through three points that aren't on a line.
pub type Circle = across(Point, Point) | through(Point, Point, Point)

pub spec fn Circle.is_proper(self) -> Bool {
  match self {
    :across(a, b) => a != b
    :through(a, b, c) => cross_at(a, b, c) != 0
  }
}

// The radius squared, by the textbook formulas.
pub spec fn Circle.squared(self) -> Fraction {
  match self {
    :across(a, b) => Fraction { top: dot_at(a, b, b), bottom: 4 }
    :through(a, b, c) => Fraction {
      top: dot_at(a, b, b) * dot_at(b, c, c) * dot_at(c, a, a),
      bottom: max(4 * cross_at(a, b, c) * cross_at(a, b, c), 1),
    }
  }
}

pub fn Circle.radius(self) -> Radius {
  match self {
    :across(a, b) => root_of(big_dot_at(a, b, b), Integer.from_int(4))
    :through(a, b, c) => {
      // A circumradius is the product of the sides, over four times the area.
      sides = big_dot_at(a, b, b).mul(big_dot_at(b, c, c)).mul(big_dot_at(c, a, a))
      four_areas = big_cross_at(a, b, c).mul_int(2)
      root_of(sides, four_areas.mul(four_areas))
    }
  }
}

// Circles of the least radius have rank 1, those of the next have rank 2, and so on.
pub data Ranked { index: Size, rank: Size }

// Ranks `count` circles exactly, and returns them from the smallest up. Rough keys do most of the
// sorting, and only the runs that they leave in doubt are sorted again with big integers.
pub fn rank_by_radius(count: Size, circle_at: fn(Size) -> Circle) -> List<Ranked> {
  var estimates = List.filled_by(count, index => Estimate { index, key: circle_at(index).key() })
  estimates.sort_by_int(estimate => estimate.key)

  var ranked = List<Ranked>(), rank = 0, start = 0
  for end in 1..=count {
    if end < count and estimates[end].key - estimates[end - 1].key <= doubtful_gap { continue }
    run = estimates[start..end]
    start = end
    if run is [only] {
      rank += 1
      ranked.push(Ranked { index: only.index, rank })
      continue
    }

    var measured =
      run.map(each => Measured { index: each.index, radius: circle_at(each.index).radius() })
    measured.sort_with((a, b) => a.radius.compare(b.radius) < 0)
    for at, next in measured {
      if at == 0 or next.radius != measured[at - 1].radius { rank += 1 }
      ranked.push(Ranked { index: next.index, rank })
    }
  }

  ranked
}

type Measured { index: Size, radius: Radius }

type Estimate { index: Size, key: Key }

// The radius squared, roughly. Every subtraction is exact, so even a sliver loses no digits.
fn Circle.key(self) -> Key {
  proved require @is_proper()
  claim is_key_of(result, @squared())

  match self {
    :across(a, b) => {
      (top, bottom) = (rough_squared_distance(a, b), Rough.of(4))
      key = top.over(bottom)
      proof quotient_is_near(key, top, bottom, @squared())
      key
    }
    :through(a, b, c) => {
      (ab, bc, ca) =
        (rough_squared_distance(a, b), rough_squared_distance(b, c), rough_squared_distance(c, a))
      four_areas = rough_four_areas(a, b, c)
      (top, bottom) = (ab.times(bc).times(ca), four_areas.times(four_areas))
      key = top.over(bottom)
      proof {
        (x, y, z) = (dot_at(a, b, b), dot_at(b, c, c), dot_at(c, a, a))
        area = 2 * max(cross_at(a, b, c), -cross_at(a, b, c))
        product_is_near(ab.times(bc), ab, x, 1, bc, y)
        product_is_near(top, ab.times(bc), x * y, 6, ca, z)
        product_is_near(bottom, four_areas, area, 1, four_areas, area)
        prove @squared().bottom == area * area
        quotient_is_near(key, top, bottom, @squared())
      }

      key
    }
  }
}

fn rough_squared_distance(a: Point, b: Point) -> Rough {
  proved require a != b
  claim result.is_near(dot_at(a, b, b), 1) and result.exponent <= 131

  if Short.between(a, b) is some(u) { return Rough.of(u.dot(u)) }
  Rough.of_big(big_dot_at(a, b, b))
}

fn rough_four_areas(a: Point, b: Point, c: Point) -> Rough {
  proved require cross_at(a, b, c) > 0 or cross_at(a, b, c) < 0
  claim result.is_near(2 * max(cross_at(a, b, c), -cross_at(a, b, c)), 1) and result.exponent <= 131

  if Short.between(a, b) is some(u) and Short.between(a, c) is some(v) {
    return Rough.of(2 * u.cross(v).abs())
  }

  Rough.of_big(big_cross_at(a, b, c).abs().mul_int(2))
}
