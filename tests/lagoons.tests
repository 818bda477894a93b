// Two small surveys with known holes, which are judged both by their lives and by their areas.

import alphashapes { AlphaShapes, CleanedShape, Point, Radius, RealHole, RealIsland }
import ./answers { birth_and_death, hole_entries }
import ./clouds { at }

// The corners of a 6 × 8 rectangle, and a point far from them. `pierced` and `filled` are its
// cleaned shapes at `radius`, with the hole and without it, if the far point is noise.
pub data Rectangle {
  points: List<Point>,
  radius: Radius,
  pierced: CleanedShape,
  filled: CleanedShape,
}

// Its hole has a life of 1 and an area of 48.
pub fn six_by_eight() -> Rectangle {
  (a, b, c, d, far) = (at(0, 0), at(6, 0), at(6, 8), at(0, 8), at(26, 0))
  points = [a, b, c, d, far]
  lifetime = hole_entries(AlphaShapes(points))[0]
  expect birth_and_death(lifetime) == (Radius.from_int(4), Radius.from_int(5))

  filled = RealIsland { points: [a, d, b, c], outline: [a, b, c, d], holes: [] }
  pierced = RealIsland { ..filled, holes: [RealHole { ring: [a, d, c, b], lifetime }] }
  Rectangle {
    points,
    radius: Radius.from_float(4.5),
    pierced: CleanedShape { islands: [pierced], noise: [far] },
    filled: CleanedShape { islands: [filled], noise: [far] },
  }
}

// A lagoon that opens at radius 4, and at 5 has split into two rooms with these rings.
pub const two_rooms: List<Point> = small_room + large_room[2..] + [at(0, 0), at(18, 0)]
pub const small_room: List<Point> = [at(0, 8), at(6, 10), at(6, 0)]

pub const large_room: List<Point> = [
  at(6, 0),
  at(6, 10),
  at(10, 12),
  at(14, 12),
  at(18, 8),
  at(12, 0),
]
