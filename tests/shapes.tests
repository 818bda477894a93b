// Outlines, holes and stray points.

import alphashapes { AlphaShapes, Cleaner, Island, Point, Radius, Ring }
import ./answers { holes_of }
import ./clouds { Layout, at, cloud, grid, points_at }
import ./model { squared }

expect AlphaShapes([]).shape_at(Radius.from_int(1)).islands == []

test "a square is strays, then a frame, then solid" {
  (a, b, c, d) = (at(0, 0), at(2, 0), at(2, 2), at(0, 2))
  shapes = AlphaShapes([a, b, c, d])
  bare = shapes.shape_at(Radius.from_float(0.99))
  expect bare.strays() == [a, d, b, c] and bare.outlines() == [] and bare.holes() == []
  expect shapes.shape_at(Radius.from_int(1)).islands
    == [Island { points: [a, d, b, c], outline: [a, b, c, d], holes: [[a, d, c, b]] }]
  expect shapes.shape_at(Radius.from_square(2)).islands
    == [Island { points: [a, d, b, c], outline: [a, b, c, d], holes: [] }]
}

test "an outline goes out and back along bare edges" {
  (a, b, c, far) = (at(0, 0), at(0, 2), at(0, 4), at(9, 9))
  shape = AlphaShapes([a, b, c, far]).shape_at(Radius.from_int(1))
  expect shape.outlines() == [[a, b, c, b]] and shape.strays() == [far] and shape.holes() == []
}

test "an outline can pass its least point twice" {
  (tip, upper, lower) = (at(0, 0), at(3, 4), at(3, -4))
  shape = AlphaShapes([tip, upper, lower]).shape_at(Radius.from_int(3))
  expect steps(shape.outlines()) == steps([[tip, lower, tip, upper]]) and shape.holes() == []
}

test "an outline that passes its least point twice has one start, whatever lies far off" {
  points = points_at([(0, 1), (2, 0), (2, 3)]) + each(List(), [at(-100, 0)], [at(100, 0)])
  (shapes, radius) = (AlphaShapes(points), Radius.from_square(2))
  outline = points_at([(0, 1), (2, 0), (0, 1), (2, 3)])
  expect shapes.shape_at(radius).outlines() == [outline]
  expect Cleaner(shapes, 2).shape_at(radius).islands.map(island => island.outline) == [outline]
}

test "a hole that passes its least point twice has one start, whatever lies far off" {
  shore = points_at([(0, 0), (3, 9), (12, 13), (21, 9), (24, 0), (21, -9), (12, -13), (3, -9)])
  shapes = AlphaShapes(shore + [at(9, 0)] + each(List(), [at(-100, 0)], [at(100, 0)]))
  (ring, five) = (shore + [at(0, 0), at(9, 0)], Radius.from_int(5))
  expect shapes.shape_at(five).holes() == [ring]
  expect Cleaner(shapes, 2).shape_at(five).islands[0].holes.map(hole => hole.ring) == [ring]
}

test "an island in a hole is an island of its own" {
  frame = grid(-5, 5).filter(point => max(point.x.abs(), point.y.abs()) == 5)
  shape = AlphaShapes(frame + grid(0, 1) + [at(-2, -2)]).shape_at(Radius.from_int(1))
  expect shape.islands.map(island => (island.points.size, island.holes.size))
    == [(40, 1), (1, 0), (4, 0)]
}

test "an island's holes are in order of their least points" {
  net = AlphaShapes(grid(0, 5)).shape_at(Radius.from_float(0.5))
  expect net.holes().map(hole => hole[0]) == grid(0, 4)
}

test "holes that share their least point are in order of their next" {
  (tip, middle, upper, lower) = (at(0, 0), at(10, 0), at(5, 9), at(5, -9))
  expect AlphaShapes([tip, middle, upper, lower]).shape_at(Radius.from_float(5.2)).holes()
    == [[tip, upper, middle], [tip, middle, lower]]
}

test "the islands are those of the disks, and as many as counted" (layout: Layout, seed: Int) {
  shapes = AlphaShapes(cloud(layout, seed.floor_mod(10), seed))
  for radius in shapes.radii() {
    (shape, now) = (shapes.shape_at(radius), squared(radius))
    expect shape.islands.size == shapes.counts_at(radius).islands
    expect shape.islands.flat_map(island => island.points).sorted() == shapes.points()
    for island in shape.islands {
      expect island.points
        == model.island_of(shapes.points(), island.outline[0], touch => not now.is_below(touch))
    }
  }
}

test "the rings bound exactly what's filled in" (layout: Layout, seed: Int) {
  shapes = AlphaShapes(cloud(layout, seed.floor_mod(20), seed))
  for radius in shapes.radii() {
    shape = shapes.shape_at(radius)
    expect shape.holes().size == shapes.counts_at(radius).holes
    expect shape.islands.map(island => island.points[0]).is_sorted()
    for island in shape.islands {
      expect island.outline[0] == island.points[0] and island.holes.is_sorted()
      expect model.doubled_area(island.outline).sign() >= 0
      for hole in island.holes {
        expect model.doubled_area(hole).sign() < 0
        expect hole.min() == hole[0] and island.points.has(hole[0])
      }
    }

    // On the right of each edge, in each direction, is either a triangle or open space.
    edges = shapes.edges_at(radius).map(edge => copy edge.ends[..])
    clockwise = shapes.triangles_at(radius).map(triangle => triangle.corners.reversed())
    expect steps(shape.outlines() + shape.holes() + clockwise) == steps(edges)
  }
}

test "no other start makes a ring come earlier, plain or cleaned" (layout: Layout, seed: Int) {
  shapes = AlphaShapes(cloud(layout, seed.floor_mod(30), seed))
  cleaner = Cleaner(shapes, 1)
  for radius in shapes.radii() {
    (plain, cleaned) = (shapes.shape_at(radius), cleaner.shape_at(radius))
    real = cleaned.islands.map(island => island.outline) + holes_of(cleaned).map(hole => hole.ring)
    for ring in plain.outlines() + plain.holes() + real {
      for start in 1..ring.size { expect ring < ring[start..] + ring[..start] }
    }
  }
}

test "an island has the rings that it would have if nothing else were surveyed" (
  layout: Layout,
  seed: Int,
) {
  shapes = AlphaShapes(cloud(layout, seed.floor_mod(30), seed))
  for radius in shapes.radii() {
    for island in shapes.shape_at(radius).islands {
      expect AlphaShapes(island.points).shape_at(radius).islands == [island]
    }
  }
}

// Each point of some rings with the one after it, in order.
fn steps(rings: [Ring]) -> List<(Point, Point)> {
  rings
    .flat_map(ring => List.filled_by(ring.size, i => (ring[i], ring[(i + 1) % ring.size])))
    .sorted()
}
