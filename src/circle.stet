// The circles that give edges and triangles their radii, and how to put many of them in order.

import big { Integer }
import ./geometry { Point, Short, big_cross_at, big_dot_at }
import ./radius { Radius, root_of }

// A circle across a diameter, or through three points that aren't on a line.
pub type Circle = across(Point, Point) | through(Point, Point, Point)

pub fn Circle.radius(self) -> Radius {
  match self {
    :across(a, b) => root_of(big_dot_at(a, b, b), Integer.from_int(4))
    :through(a, b, c) => {
      // A circumradius is the product of the sides, over four times the area.
      sides = big_dot_at(a, b, b).mul(big_dot_at(b, c, c)).mul(big_dot_at(c, a, a))
      four_areas = big_cross_at(a, b, c).mul_int(2)
      root_of(sides, four_areas.mul(four_areas))
    }
  }
}

// Circles of the least radius have rank 1, those of the next have rank 2, and so on.
pub data Ranked { index: Size, rank: Size }

// A rough square has at most nine roundings in it, so it's within nine floats of the true one. Two
// that are further apart than this, which leaves room to spare, are surely in the right order.
const doubtful_gap = 64

// Ranks `count` circles exactly, and returns them from the smallest up. Floats do most of the
// sorting, and only the runs that they leave in doubt are sorted again with big integers.
pub fn rank_by_radius(count: Size, circle_at: fn(Size) -> Circle) -> List<Ranked> {
  var estimates = List.filled_by(count, index => Estimate.of(index, circle_at(index)))
  estimates.sort_by_int(estimate => estimate.bits)

  var ranked = List<Ranked>(), rank = 0, start = 0
  for end in 1..=count {
    if end < count and estimates[end].bits - estimates[end - 1].bits <= doubtful_gap { continue }
    run = estimates[start..end]
    start = end
    if run is [only] {
      rank += 1
      ranked.push(Ranked { index: only.index, rank })
      continue
    }

    var measured =
      run.map(each => Measured { index: each.index, radius: circle_at(each.index).radius() })
    measured.sort_with((a, b) => a.radius.compare(b.radius) < 0)
    for at, next in measured {
      if at == 0 or next.radius != measured[at - 1].radius { rank += 1 }
      ranked.push(Ranked { index: next.index, rank })
    }
  }

  ranked
}

type Measured { index: Size, radius: Radius }

// The bits of positive floats sort as the floats do, and neighboring floats differ by 1.
type Estimate { index: Size, bits: Int }

fn Estimate.of(index: Size, circle: Circle) -> Estimate {
  Estimate { index, bits: Int(circle.rough_square().bits()) }
}

// The radius squared. Every subtraction is done in integers, so even a sliver loses no digits.
fn Circle.rough_square(self) -> F64 {
  match self {
    :across(a, b) => rough_squared_distance(a, b) / 4.0
    :through(a, b, c) => {
      sides =
        rough_squared_distance(a, b) * rough_squared_distance(b, c) * rough_squared_distance(c, a)
      four_areas = 2.0 * rough_cross_at(a, b, c)
      sides / (four_areas * four_areas)
    }
  }
}

fn rough_squared_distance(a: Point, b: Point) -> F64 {
  if Short.between(a, b) is some(u) { return F64(u.dot(u)) }
  rounded(big_dot_at(a, b, b))
}

fn rough_cross_at(a: Point, b: Point, c: Point) -> F64 {
  if Short.between(a, b) is some(u) and Short.between(a, c) is some(v) { return F64(u.cross(v)) }
  rounded(big_cross_at(a, b, c))
}

fn rounded(product: Integer) -> F64 {
  product.to_float() else panic("a dot or cross product has at most 129 bits")
}
