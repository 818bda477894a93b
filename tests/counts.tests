// Counting islands and holes, and picking a radius by its islands.

import alphashapes { AlphaShapes, Counts, Radius, RadiusRange }
import ./clouds { Layout, at, cloud, grid, telling_radii }
import ./model { squared }

test "a grid is points, then a net, then a solid square" {
  shapes = AlphaShapes(grid(1, 3))
  expect shapes.radii().map(radius => shapes.counts_at(radius)) == [
    Counts { vertices: 9, edges: 0, triangles: 0, islands: 9, holes: 0 },
    Counts { vertices: 9, edges: 12, triangles: 0, islands: 1, holes: 4 },
    Counts { vertices: 9, edges: 16, triangles: 8, islands: 1, holes: 0 },
  ]
}

test "there are as many islands and holes as the disks have" (layout: Layout, seed: Int) {
  shapes = AlphaShapes(cloud(layout, seed.floor_mod(12), seed))
  barcode = model.barcode(shapes.points())
  for radius in telling_radii(shapes) {
    (counts, now) = (shapes.counts_at(radius), squared(radius))
    expect counts.islands == counts.vertices - barcode.joins.count(join => not now.is_below(join))
    expect counts.holes
      == barcode.holes.count(((birth, death)) => not now.is_below(birth) and now.is_below(death))
    expect counts.islands - counts.holes == counts.vertices - counts.edges + counts.triangles
  }
}

test "each number of islands has its range of radii" {
  shapes = AlphaShapes([at(0, 0), at(2, 0), at(12, 0)])
  (one, five) = (Radius.from_int(1), Radius.from_int(5))
  expect shapes.radii_for_exactly(3) == RadiusRange { from: Radius.zero(), until: one }
  expect shapes.radii_for_exactly(2) == RadiusRange { from: one, until: five }
  expect shapes.radii_for_exactly(1) == RadiusRange { from: five, until: none }
  expect shapes.radii_for_exactly(each(Int.min_value(), -1, 0, 4, Int.max_value())) is none
  expect shapes.radius_for_at_most(Int.max_value()) == Radius.zero()
  expect shapes.radius_for_at_most(Int.min_value()) is none
}

test "a tie skips some numbers of islands" {
  (square, skipped) = (AlphaShapes(grid(0, 1)), each(2, 3))
  expect square.radii_for_exactly(skipped) is none
  expect square.radius_for_at_most(skipped) == Radius.from_float(0.5)
}

test "picking a radius agrees with trying them all" (layout: Layout, seed: Int) {
  shapes = AlphaShapes(cloud(layout, seed.floor_mod(12), seed))
  tried = shapes.radii().map(radius => (radius, shapes.counts_at(radius).islands))
  for wanted in -1..=12 {
    at_most = tried.first_where(((_, islands)) => islands <= wanted).map(found => found.0)
    until = tried.first_where(((_, islands)) => islands < wanted).map(found => found.0)
    exact = tried.first_where(((_, islands)) => islands == wanted).map(found => found.0)
    expect shapes.radius_for_at_most(wanted) == at_most
    expect shapes.radii_for_exactly(wanted) == exact.map(from => RadiusRange { from, until })
  }
}
