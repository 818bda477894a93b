// Which part of a split hole keeps its birth.

import alphashapes { AlphaShapes, Cleaner, Point, Radius, Ring }
import ./clouds { at, points_at }

// The ring, birth and death of each real hole at radius 5, with least size 4.
fn real_holes(points: [Point], least_life: F64) -> List<(Ring, Radius, Radius?)> {
  shapes = AlphaShapes(points)
  Cleaner(shapes, 4, Radius.from_float(least_life))
    .shape_at(Radius.from_int(5)).islands
    .flat_map(island => island.holes)
    .map(hole => (hole.ring, hole.lifetime.birth, hole.lifetime.death))
}

test "of halves that close together, the left keeps the birth, whatever lies far off" {
  lagoon = points_at([(0, 0), (8, -1), (16, 0), (0, 8), (8, 9), (16, 8)])
  points = lagoon + each(List(), [at(-100, 0)], [at(100, 0)])
  (birth, death) = (Radius.from_square(65, 4), Radius.from_square(9425, 256))
  expect real_holes(points, 2.0) == [(points_at([(0, 0), (0, 8), (8, 9), (8, -1)]), birth, death)]

  on_the_right = AlphaShapes(points).lifetimes().filter(life => {
    life.feature is :hole(hole) and hole.closed_by.all(corner => 8 <= corner.x <= 16)
  })

  expect on_the_right.map(life => life.birth) == [Radius.from_int(5)]
}

test "of halves that start at one point, the one with the lesser next point keeps it" {
  lagoon = points_at([(0, 0), (-1, 8), (0, 16), (8, 0), (9, 8), (8, 16)])
  expect real_holes(lagoon, 2.0).map(hole => hole.0)
    == [points_at([(-1, 8), (0, 16), (8, 16), (9, 8)])]
}

test "a half that lasts longer keeps it, though its ring comes second" {
  lagoon = points_at([(0, 0), (8, -1), (17, 0), (0, 8), (8, 9), (17, 8)])
  right = points_at([(8, -1), (8, 9), (17, 8), (17, 0)])
  expect real_holes(lagoon, 1.5) == [(right, Radius.from_square(41, 2), Radius.from_square(41))]
}
