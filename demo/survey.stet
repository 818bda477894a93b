// Made-up observations: nests on an atoll and two islets, and a few false sightings.

import alphashapes { Point }
import random

pub const width = 400
pub const height = 300

pub fn sightings() -> List<Point> { nests() + false_sightings() }

// The first is in the lagoon, and the rest are at sea.
pub fn false_sightings() -> List<Point> {
  [(128, 146), (8, 20), (14, 28), (12, 288), (215, 8), (232, 292), (394, 140), (396, 6)].map(
    ((x, y)) => Point { x, y }
  )
}

fn nests() -> List<Point> {
  var rng = random.new(7)
  List.filled_by(1600, _ => Point { x: rng.below(width), y: rng.below(height) }).filter(is_on_land)
}

fn is_on_land(point: Point) -> Bool {
  60 <= distance(point, 125, 150) <= 105
    or distance(point, 325, 225) <= 50
    or distance(point, 330, 65) <= 35
}

fn distance(point: Point, x: Int, y: Int) -> Int {
  ((point.x - x).pow(2) + (point.y - y).pow(2)).isqrt()
}
