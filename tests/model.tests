// A slow model of growing disks, which shares no code with the package and makes no triangulation.

import alphashapes { Point, Radius }
import big { Integer }

// The denominator is positive. The model gives each radius as its square.
pub type Fraction { top: Integer, bottom: Integer }

Fraction is Equal {
  fn equals(self, other: Self) -> Bool { not @is_below(other) and not other.is_below(self) }
}

pub fn Fraction.is_below(self, other: Fraction) -> Bool {
  @top.mul(other.bottom).compare(other.top.mul(@bottom)) < 0
}

pub fn squared(radius: Radius) -> Fraction {
  (top, bottom) = radius.square()
  Fraction { top, bottom }
}

// The square root times 2^bits, rounded down.
pub fn Fraction.scaled_root(self, bits: Size) -> Integer {
  scaled = @top.shl(2 * bits).div_rem_floor(@bottom) else panic("the denominator is positive")
  scaled.quotient.magnitude.sqrt().to_integer()
}

// Compares two lengths, each from a start to an end, by writing out their roots. Those that agree
// to 2,000 binary places are taken as equal.
pub fn compare_lengths(one: (Radius, Radius), other: (Radius, Radius)) -> Int {
  gap = scaled_length(one).sub(scaled_length(other))
  if gap.abs().compare(Integer.from_int(2)) <= 0 { 0 } else { gap.sign() }
}

fn scaled_length(ends: (Radius, Radius)) -> Integer {
  squared(ends.1).scaled_root(2000).sub(squared(ends.0).scaled_root(2000))
}

const zero = Fraction { top: Integer.from_int(0), bottom: Integer.from_int(1) }

// The places that are equally near a and b, and no nearer to any other point, are a stretch of the
// line that bisects them. A place on it is given as how far it is to the left of ab, in halves of
// ab's length. A missing end is endless.
pub data Border { low: Fraction?, high: Fraction? }

pub fn border(points: [Point], a: Point, b: Point) -> Border? {
  var found = Border { low: none, high: none }
  for point in points {
    place = place_as_near(a, b, point) else {
      if dot(point, a, b).negative { return none }
      continue
    }

    if cross(a, b, point).negative {
      if not (found.low is some(low) and place.is_below(low)) { found.low = place }
    } else if not (found.high is some(high) and high.is_below(place)) {
      found.high = place
    }
  }

  if found.low is some(low) and found.high is some(high) and high.is_below(low) { return none }
  found
}

pub fn Border.is_one_place(self) -> Bool { @low is not none and @low == @high }

// When the disks of a and b first meet on their border.
pub fn edge_filled(points: [Point], a: Point, b: Point) -> Fraction? {
  shared = try border(points, a, b)
  if shared.low is some(low) and zero.is_below(low) { return reach(a, b, low) }
  if shared.high is some(high) and high.is_below(zero) { return reach(a, b, high) }
  reach(a, b, zero)
}

// When three counterclockwise points' disks meet where their borders do.
pub fn triangle_filled(points: [Point], a: Point, b: Point, c: Point) -> Fraction? {
  place = try place_as_near(a, b, c)
  shared = try border(points, a, b)
  if cross(a, b, c).negative or shared.high != place { none } else { reach(a, b, place) }
}

// The points that a chain of touching disks leads to from a start, in order. `is_touching` is given
// the squared radius at which two disks first touch.
pub fn island_of(points: [Point], start: Point, is_touching: fn(Fraction) -> Bool) -> List<Point> {
  var found: List<Point> = [start], visited = 0
  while visited < found.size {
    for point in points {
      if not found.has(point) and is_touching(reach(found[visited], point, zero)) {
        found.push(point)
      }
    }

    visited += 1
  }

  found.sorted()
}

// Twice the area that a ring encloses, which is negative if it runs clockwise.
pub fn doubled_area(ring: [Point]) -> Integer {
  var total = Integer.from_int(0)
  for i in 2..ring.size { total = total.add(cross(ring[0], ring[i - 1], ring[i])) }
  total
}

// Whether a ring winds around the mean of some points. That mustn't be on the ring.
pub fn surrounds(ring: [Point], around: [Point]) -> Bool {
  var turns = 0
  for i, from in ring {
    to = ring[(i + 1) % ring.size]
    (starts_below, ends_below) = (is_below_mean(from, around), is_below_mean(to, around))
    if starts_below == ends_below { continue }
    var side = Integer.from_int(0)
    for point in around { side = side.add(cross(from, to, point)) }
    if side.negative == ends_below { turns += side.sign() }
  }

  turns != 0
}

fn is_below_mean(point: Point, others: [Point]) -> Bool {
  others.sum(other => i128(other.y) - point.y) > 0
}

// The islands and holes of whole disks, found from which pairs and triples of them overlap (the
// Čech complex), by the textbook reduction of its boundary matrix.
pub data Barcode { joins: List<Fraction>, holes: List<(Fraction, Fraction)> }

// Two or three disks, whose boundary has a bit for each of their points or pairs.
type Overlap { from: Fraction, boundary: Int }

// The points have to be distinct, and few enough for their pairs to fit in an Int.
pub fn barcode(points: [Point]) -> Barcode {
  require points.size <= 11

  var pairs = List<Overlap>(), triples = List<Overlap>()
  for j in 0..points.size {
    for i in 0..j {
      pairs.push(Overlap { from: reach(points[i], points[j], zero), boundary: bits([i, j]) })
    }
  }

  pairs.sort_with((a, b) => a.from.is_below(b.from))
  for k in 0..points.size {
    for j in 0..k {
      for i in 0..j {
        boundary = bits([position(pairs, i, j), position(pairs, i, k), position(pairs, j, k)])
        triples.push(Overlap { from: all_overlap(points[i], points[j], points[k]), boundary })
      }
    }
  }

  triples.sort_with((a, b) => a.from.is_below(b.from))
  holes = deaths(triples).map(((pair, death)) => (pairs[pair].from, death))
  Barcode {
    joins: deaths(pairs).map(((_, death)) => death),
    holes: holes.filter(((birth, death)) => birth != death),
  }
}

// Each point or pair whose feature an overlap ends, and when.
fn deaths(overlaps: [Overlap]) -> List<(Int, Fraction)> {
  var reduced = Map<Int, Int>(), found = List<(Int, Fraction)>()
  for overlap in overlaps {
    var column = overlap.boundary
    while reduced.get(highest_bit(column)) is some(earlier) { column ^= earlier }
    if column != 0 {
      reduced[highest_bit(column)] = column
      found.push((highest_bit(column), overlap.from))
    }
  }

  found
}

fn position(pairs: [Overlap], i: Int, j: Int) -> Int {
  pairs.find_where(pair => pair.boundary == bits([i, j])) else panic("every pair is listed")
}

fn bits(positions: [Int]) -> Int { positions.sum(at => 1 << at) }
fn highest_bit(column: Int) -> Int { u64(column).bit_width() - 1 }

// Three disks first overlap at the radius of the smallest circle around their points.
fn all_overlap(a: Point, b: Point, c: Point) -> Fraction {
  for (p, q, corner) in [(a, b, c), (b, c, a), (c, a, b)] {
    if dot(corner, p, q).negative { return reach(p, q, zero) }
  }

  reach(a, b, place_as_near(a, b, c) else panic("points on a line have a straight angle"))
}

// The place on the bisector of a and b that's just as near to c.
fn place_as_near(a: Point, b: Point, c: Point) -> Fraction? {
  side = cross(a, b, c)
  if side.is_zero() { return none }
  Fraction { top: dot(c, a, b).mul_int(side.sign()), bottom: side.abs() }
}

// The squared distance from a to a place on the bisector, by Pythagoras.
fn reach(a: Point, b: Point, place: Fraction) -> Fraction {
  Fraction {
    top: dot(a, b, b).mul(place.top.pow(2).add(place.bottom.pow(2))),
    bottom: place.bottom.pow(2).mul_int(4),
  }
}

fn minus(a: Int, b: Int) -> Integer { Integer.from_int(a).sub_int(b) }

fn dot(from: Point, a: Point, b: Point) -> Integer {
  minus(a.x, from.x).mul(minus(b.x, from.x)).add(minus(a.y, from.y).mul(minus(b.y, from.y)))
}

fn cross(from: Point, a: Point, b: Point) -> Integer {
  minus(a.x, from.x).mul(minus(b.y, from.y)).sub(minus(a.y, from.y).mul(minus(b.x, from.x)))
}
