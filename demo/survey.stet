// Made-up observations: nests on an atoll and two islets.

import alphashapes { Point }
import random

pub const width = 400
pub const height = 300

pub fn nests() -> List<Point> {
  var rng = random.new(7)
  List.filled_by(1600, _ => Point { x: rng.below(width), y: rng.below(height) }).filter(is_on_land)
}

fn is_on_land(point: Point) -> Bool {
  60 <= distance(point, 125, 150) <= 105
    or distance(point, 325, 225) <= 50
    or distance(point, 330, 65) <= 35
}

fn distance(point: Point, x: Int, y: Int) -> Int {
  ((point.x - x).pow(2) + (point.y - y).pow(2)).isqrt()
}
