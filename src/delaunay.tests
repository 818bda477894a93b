import /tests/clouds { Layout, at, cloud, grid }

test "a grid has a diagonal in each square" {
  expect triangulate(grid(1, 5)).edge_count() == 2 * 5 * 4 + 4 * 4
}

test "points on a line make a path" {
  size = each(0..9)
  expect triangulate(List.filled_by(size, i => at(i, -2 * i))).edge_count() == max(size - 1, 0)
}

test "every face is the outside, or a triangle with an empty circle" (layout: Layout, seed: Int) {
  var points = cloud(layout, 1 + seed.floor_mod(30), seed).sorted()
  points.dedup()
  built = triangulate(points)

  var hull_size = 0
  for half in 0..2 * built.edge_count() {
    (a, b, c) = (built.start(half), built.end(half), built.end(built.next(half)))
    if points.any(point => turns_left(a, b, point)) {
      expect turns_left(a, b, c) and built.next(built.next(built.next(half))) == half
      expect not points.any(point => is_in_circle(point, a, b, c))
    } else {
      hull_size += 1
    }
  }

  expect built.edge_count() == 3 * points.size - 3 - hull_size
}

test "the longest seam is within its limit" {
  rails = List.filled_by(600, i => at(1000 * (i / 300), i % 300))
  expect triangulate(rails).edge_count() == 2 * 600 - 3
  expect_delaunay(rails)
}

test "the longest search for a tangent is within its limit" {
  expect_delaunay(List.filled_by(300, i => at(1 + i * i, -i)).flat_map(p => [p, at(-p.x, p.y)]))
}

test "thousands of points have a Delaunay triangulation" {
  expect_delaunay(cloud(each(Layout.scattered, :wide, :nudged), 2000, 1))
}

// This takes linear time. If no triangle's circle holds the far corner of a neighbor, and the
// outside is one convex face, then every circle is empty.
fn expect_delaunay(given: [Point]) {
  var points = given.sorted()
  points.dedup()
  built = triangulate(points)

  var hull_size = 0
  for half in 0..2 * built.edge_count() {
    ([a, b, c], [_, _, far]) = (built.corners(half), built.corners(twin(half)))
    if turns_left(a, b, c) {
      expect built.next(built.sides(half)[2]) == half
      expect not (turns_left(b, a, far) and is_in_circle(far, a, b, c))
    } else {
      hull_size += 1
    }
  }

  expect built.edge_count() == 3 * points.size - 3 - hull_size
}
