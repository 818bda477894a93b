// The circles that give edges and triangles their radii.

import big { Integer }
import ./fraction { Fraction }
import ./geometry { Point, Short, big_cross_at, big_dot_at, cross_at, dot_at }
import ./radius { Radius, root_of }
import ./rough { Key, Rough, is_key_of, product_is_near, quotient_is_near }

// A circle across a diameter, or through three points that aren't on a line.
pub type Circle = across(Point, Point) | through(Point, Point, Point)

pub fn Circle.radius(self) -> Radius {
  proved require @is_proper()
  claim result.squared() == @squared()

  match self {
    :across(a, b) => root_of(big_dot_at(a, b, b), Integer.from_int(4))
    :through(a, b, c) => {
      // A circumradius is the product of the sides, over four times the area.
      sides = big_dot_at(a, b, b).mul(big_dot_at(b, c, c)).mul(big_dot_at(c, a, a))
      four_areas = big_cross_at(a, b, c).mul_int(2)
      proof has_a_radius(self)
      prove sides.value() == @squared().top > 0
      root_of(sides, four_areas.mul(four_areas))
    }
  }
}

// The radius squared, roughly. Every subtraction is exact, so even a sliver loses no digits.
pub fn Circle.key(self) -> Key {
  proved require @is_proper()
  claim is_key_of(result, @squared())

  match self {
    :across(a, b) => {
      (top, bottom) = (rough_squared_distance(a, b), Rough.of(4))
      key = top.over(bottom)
      proof quotient_is_near(key, top, bottom, @squared())
      key
    }
    :through(a, b, c) => {
      (ab, bc, ca) =
        (rough_squared_distance(a, b), rough_squared_distance(b, c), rough_squared_distance(c, a))
      four_areas = rough_four_areas(a, b, c)
      (top, bottom) = (ab.times(bc).times(ca), four_areas.times(four_areas))
      key = top.over(bottom)
      proof {
        (x, y, z) = (dot_at(a, b, b), dot_at(b, c, c), dot_at(c, a, a))
        area = 2 * max(cross_at(a, b, c), -cross_at(a, b, c))
        product_is_near(ab.times(bc), ab, x, 1, bc, y)
        product_is_near(top, ab.times(bc), x * y, 6, ca, z)
        product_is_near(bottom, four_areas, area, 1, four_areas, area)
        quotient_is_near(key, top, bottom, @squared())
      }

      key
    }
  }
}

fn rough_squared_distance(a: Point, b: Point) -> Rough {
  proved require a != b
  claim result.is_near(dot_at(a, b, b), 1) and result.exponent <= 131

  proof distance_is_in_range(a, b)
  if Short.between(a, b) is some(u) { return Rough.of(u.dot(u)) }
  Rough.of_big(big_dot_at(a, b, b))
}

fn rough_four_areas(a: Point, b: Point, c: Point) -> Rough {
  proved require cross_at(a, b, c) > 0 or cross_at(a, b, c) < 0
  claim result.is_near(2 * max(cross_at(a, b, c), -cross_at(a, b, c)), 1) and result.exponent <= 131

  if Short.between(a, b) is some(u) and Short.between(a, c) is some(v) {
    return Rough.of(2 * u.cross(v).abs())
  }

  Rough.of_big(big_cross_at(a, b, c).abs().mul_int(2))
}

// The rest is only for claims.

pub spec fn Circle.is_proper(self) -> Bool {
  match self {
    :across(a, b) => a != b
    :through(a, b, c) => cross_at(a, b, c) != 0
  }
}

// The radius squared, by the textbook formulas.
pub spec fn Circle.squared(self) -> Fraction {
  match self {
    :across(a, b) => Fraction { top: dot_at(a, b, b), bottom: 4 }
    :through(a, b, c) => Fraction {
      top: dot_at(a, b, b) * dot_at(b, c, c) * dot_at(c, a, a),
      bottom: max(4 * cross_at(a, b, c) * cross_at(a, b, c), 1),
    }
  }
}

// The radius isn't zero, and its square's digits are few enough to compare.
pub proof fn has_a_radius(circle: Circle) {
  require circle.is_proper()
  claim Fraction.zero().is_below(circle.squared()) and circle.squared().top > 0
  claim circle.squared().is_short()

  if circle is :across(a, b) { distance_is_in_range(a, b) }

  // Each factor is positive and has at most 130 binary digits.
  if circle is :through(a, b, c) {
    distance_is_in_range(a, b)
    distance_is_in_range(b, c)
    distance_is_in_range(c, a)
    area_is_in_range(a, b, c)
    product_is_in_range(dot_at(a, b, b), dot_at(b, c, c), dot_at(c, a, a))
    area = max(cross_at(a, b, c), -cross_at(a, b, c))
    product_is_in_range(area, area, 4)
    prove circle.squared().bottom == area * area * 4
  }
}

proof fn distance_is_in_range(a: Point, b: Point) {
  claim 0 <= dot_at(a, b, b) <= 1 << 130 and (a == b or dot_at(a, b, b) > 0)

  (x, y) = (max(a.x - b.x, b.x - a.x), max(a.y - b.y, b.y - a.y))
  prove dot_at(a, b, b) == x * x + y * y
}

proof fn area_is_in_range(a: Point, b: Point, c: Point) {
  claim -(1 << 130) <= cross_at(a, b, c) <= 1 << 130
  claim if a == b or b == c or c == a { cross_at(a, b, c) == 0 }
}

proof fn product_is_in_range(x: Int, y: Int, z: Int) {
  require 0 < x <= 1 << 130, 0 < y <= 1 << 130, 0 < z <= 1 << 130
  claim 0 < x * y * z <= 1 << 390
}
