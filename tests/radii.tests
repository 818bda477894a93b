// The radius that each edge and triangle is given.

import alphashapes { AlphaShapes, Edge, Radius, Triangle }
import ./clouds { Layout, at, cloud, grid, telling_radii }
import ./model { squared }

test "an acute triangle fills in after its sides" {
  shapes = AlphaShapes([at(6, 0), at(3, 4), at(0, 0)])
  expect shapes.edges().map(edge => edge.radius.to_float()) == [2.5, 2.5, 3.0]
  expect shapes.triangles()
    == [Triangle { corners: [at(0, 0), at(6, 0), at(3, 4)], radius: Radius.from_float(3.125) }]
}

test "the long side of an obtuse triangle waits for the triangle" {
  shapes = AlphaShapes([at(0, 0), at(8, 0), at(4, 2)])
  expect shapes.edges()[2] == Edge { ends: [at(0, 0), at(8, 0)], radius: Radius.from_int(5) }
  expect shapes.triangles()[0].radius == Radius.from_int(5)
}

test "a grid changes at just two radii" {
  expect AlphaShapes(grid(1, 9)).radii()
    == [Radius.zero(), Radius.from_float(0.5), Radius.from_square(1, 2)]
}

test "no points, or copies of one, have no edges" {
  copies = each(0..4)
  shapes = AlphaShapes(List.filled(copies, at(2, 7)))
  expect shapes.points().size == min(copies, 1)
  expect shapes.edges() == [] and shapes.triangles() == [] and shapes.radii() == [Radius.zero()]
}

test "the farthest two points have an exact radius, which is reached from its float" {
  (least, most) = (Int.min_value(), Int.max_value())
  shapes = AlphaShapes([at(least, least), at(most, most)])
  radius = shapes.edges()[0].radius
  expect "{radius.square()}" == "(340282366920938463426481119284349108225, 2)"
  expect "{radius}" == "13043817825332783000"
  expect shapes.counts_at(Radius.from_int(most)).islands == 2
  expect shapes.counts_at(Radius.from_float(radius.to_float())).islands == 1
}

test "each radius is where the disks first meet" (layout: Layout, seed: Int) {
  points = cloud(layout, seed.floor_mod(20), seed)
  shapes = AlphaShapes(points)
  for edge in shapes.edges() {
    [a, b] = edge.ends
    expect a < b and model.edge_filled(points, a, b) == squared(edge.radius)
  }

  for triangle in shapes.triangles() {
    [a, b, c] = triangle.corners
    expect a < b and a < c and model.triangle_filled(points, a, b, c) == squared(triangle.radius)
  }
}

test "two points with a border between them have one edge" (layout: Layout, seed: Int) {
  shapes = AlphaShapes(cloud(layout, seed.floor_mod(14), seed))
  (points, edges) = (shapes.points(), shapes.edges())
  for index, b in points {
    for a in points[..index] {
      if model.border(points, a, b) is some(border) and not border.is_one_place() {
        expect edges.count(edge => edge.ends == [a, b]) == 1
      }
    }
  }
}

test "the radii strictly increase, so a tie is never split" (layout: Layout, seed: Int) {
  radii = AlphaShapes(cloud(layout, seed.floor_mod(40), seed)).radii().map(squared)
  for i in 1..radii.size { expect radii[i - 1].is_below(radii[i]) }
}

test "everything that ties appears at that very radius" {
  shapes = AlphaShapes(grid(1, 3))
  expect shapes.edges_at(Radius.from_float(0.5.nextafter(0.0))) == []
  expect shapes.edges_at(Radius.from_float(0.5)).size == 12
  expect shapes.triangles_at(Radius.from_square((1 << 61) - 1, 1 << 62)) == []
  expect shapes.triangles_at(Radius.from_square(1, 2)).size == 8
}

test "a radius has just the edges and triangles that it has reached" (layout: Layout, seed: Int) {
  shapes = AlphaShapes(cloud(layout, seed.floor_mod(10), seed))
  (edges, triangles) = (shapes.edges(), shapes.triangles())
  for radius in telling_radii(shapes) {
    expect shapes.edges_at(radius) == edges.filter(edge => edge.radius.compare(radius) <= 0)
    expect shapes.triangles_at(radius) == triangles.filter(each => each.radius.compare(radius) <= 0)
  }
}

test "a printed radius is reached, however it's typed back in" (layout: Layout, seed: Int) {
  for radius in AlphaShapes(cloud(layout, seed.floor_mod(10), seed)).radii() {
    printed = "{radius}"
    length = printed.to_float() else panic("a radius prints as a number")
    expect Radius.from_float(length).compare(radius) >= 0
    if printed.to_int() is some(whole) { expect Radius.from_int(whole).compare(radius) >= 0 }
  }
}
