// Point sets for the tests to share.

import alphashapes { AlphaShapes, Point, Radius }
import random

pub type Layout = crowded | scattered | wide | magnified | nudged | extreme | line | rings

// A seeded set of up to `size` points, with repeats and in no order.
pub fn cloud(layout: Layout, size: Size, seed: Int) -> List<Point> {
  var rng = random.new(seed), points = List<Point>()
  (run, rise) = (rng.below(4), rng.below(7) - 3)
  for _ in 0..size {
    (column, row) = (rng.below(7) - 3, rng.below(7) - 3)
    points.push(match layout {
      // Many of these share a line or a circle, and many radii tie.
      :crowded => at(column, row)
      :scattered => at(rng.below(1000), rng.below(1000))
      // Some of these are near enough for machine integers, and some aren't.
      :wide => at(rng.below(1 << 32), rng.below(1 << 32))
      // Radii tie, but their rough keys may not.
      :magnified => at(column * 123_456_789, row * 123_456_789)
      // Radii differ, but their rough keys may not.
      :nudged => at(column * (1 << 60) + rng.below(2), row * (1 << 60) + rng.below(2))
      :extreme => at(extremes[column + 3], extremes[row + 3])
      :line => at((column * 7 + row) * run, (column * 7 + row) * rise)
      :rings => two_rings[rng.below(two_rings.size)]
    })
  }

  points
}

pub fn at(x: Int, y: Int) -> Point { Point { x, y } }

pub fn points_at(pairs: [(Int, Int)]) -> List<Point> { pairs.map(((x, y)) => at(x, y)) }

// Every point whose coordinates are both from low to high.
pub fn grid(low: Int, high: Int) -> List<Point> {
  side = high - low + 1
  List.filled_by(side * side, i => at(low + i / side, low + i % side))
}

// The points that are `step` apart around the square from (low, low) to (high, high).
pub fn frame(low: Int, high: Int, step: Int) -> List<Point> {
  grid(0, (high - low) / step)
    .map(point => at(low + point.x * step, low + point.y * step))
    .filter(point => min(point.x, point.y) == low or max(point.x, point.y) == high)
}

// Frames inside frames, with a few gaps in them, and clumps of points anywhere among them.
pub fn atolls(seed: Int) -> List<Point> {
  var rng = random.new(seed), points = List<Point>()
  for reach in [6, 18, 30] {
    if rng.below(4) > 0 {
      points.extend(frame(-reach, reach, 6).filter(_ => rng.below(60) > 0))
    }
  }

  for _ in 0..rng.below(4) {
    reach = rng.choice([1, 12, 36]) else never
    (x, y) = (rng.below(2 * reach) - reach, rng.below(2 * reach) - reach)
    points.extend(grid(0, rng.below(4)).map(point => at(x + point.x, y + point.y)))
  }

  points
}

pub fn on_a_line(xs: [Int]) -> List<Point> { xs.map(x => at(x, 0)) }

// Each radius at which the shape changes, the float just below each, and one beyond them all.
pub fn telling_radii(shapes: AlphaShapes) -> List<Radius> {
  radii = shapes.radii()
  radii
    + radii.map(radius => Radius.from_float(radius.to_float().nextafter(0.0)))
    + [Radius.from_float(F64.max_value())]
}

const extremes = [
  Int.min_value(),
  Int.min_value() + 1,
  -1,
  0,
  1,
  Int.max_value() - 1,
  Int.max_value(),
]

const two_rings: List<Point> = grid(-18, 18).filter(p => p.x * p.x + p.y * p.y is 25 | 325)
