// A slow model of growing disks, which shares no code with the package and makes no triangulation.

import alphashapes { Point, Radius }
import big { Integer }

// The denominator is positive. The model gives each radius as its square.
pub type Fraction { top: Integer, bottom: Integer }

Fraction is Equal {
  fn equals(self, other: Self) -> Bool { not @is_below(other) and not other.is_below(self) }
}

pub fn Fraction.is_below(self, other: Fraction) -> Bool {
  @top.mul(other.bottom).compare(other.top.mul(@bottom)) < 0
}

pub fn squared(radius: Radius) -> Fraction {
  (top, bottom) = radius.square()
  Fraction { top, bottom }
}

const zero = Fraction { top: Integer.from_int(0), bottom: Integer.from_int(1) }

// The places that are equally near a and b, and no nearer to any other point, are a stretch of the
// line that bisects them. A place on it is given as how far it is to the left of ab, in halves of
// ab's length. A missing end is endless.
pub data Border { low: Fraction?, high: Fraction? }

pub fn border(points: [Point], a: Point, b: Point) -> Border? {
  var found = Border { low: none, high: none }
  for point in points {
    place = place_as_near(a, b, point) else {
      if dot(point, a, b).negative { return none }
      continue
    }

    if cross(a, b, point).negative {
      if not (found.low is some(low) and place.is_below(low)) { found.low = place }
    } else if not (found.high is some(high) and high.is_below(place)) {
      found.high = place
    }
  }

  if found.low is some(low) and found.high is some(high) and high.is_below(low) { return none }
  found
}

pub fn Border.is_one_place(self) -> Bool { @low is not none and @low == @high }

// When the disks of a and b first meet on their border.
pub fn edge_filled(points: [Point], a: Point, b: Point) -> Fraction? {
  shared = try border(points, a, b)
  if shared.low is some(low) and zero.is_below(low) { return reach(a, b, low) }
  if shared.high is some(high) and high.is_below(zero) { return reach(a, b, high) }
  reach(a, b, zero)
}

// When three counterclockwise points' disks meet where their borders do.
pub fn triangle_filled(points: [Point], a: Point, b: Point, c: Point) -> Fraction? {
  place = try place_as_near(a, b, c)
  shared = try border(points, a, b)
  if cross(a, b, c).negative or shared.high != place { none } else { reach(a, b, place) }
}

// The place on the bisector of a and b that's just as near to c.
fn place_as_near(a: Point, b: Point, c: Point) -> Fraction? {
  side = cross(a, b, c)
  if side.is_zero() { return none }
  Fraction { top: dot(c, a, b).mul_int(side.sign()), bottom: side.abs() }
}

// The squared distance from a to a place on the bisector, by Pythagoras.
fn reach(a: Point, b: Point, place: Fraction) -> Fraction {
  Fraction {
    top: dot(a, b, b).mul(place.top.pow(2).add(place.bottom.pow(2))),
    bottom: place.bottom.pow(2).mul_int(4),
  }
}

fn minus(a: Int, b: Int) -> Integer { Integer.from_int(a).sub_int(b) }

fn dot(from: Point, a: Point, b: Point) -> Integer {
  minus(a.x, from.x).mul(minus(b.x, from.x)).add(minus(a.y, from.y).mul(minus(b.y, from.y)))
}

fn cross(from: Point, a: Point, b: Point) -> Integer {
  minus(a.x, from.x).mul(minus(b.y, from.y)).sub(minus(a.y, from.y).mul(minus(b.x, from.x)))
}
