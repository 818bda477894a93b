import /tests/clouds { Layout, at, cloud, grid }

test "a grid has a diagonal in each square" {
  expect triangulate(grid(1, 5)).edge_count() == 2 * 5 * 4 + 4 * 4
}

test "points on a line make a path" {
  size = each(0..9)
  expect triangulate(List.filled_by(size, i => at(i, -2 * i))).edge_count() == max(size - 1, 0)
}

test "every face is the outside, or a triangle with an empty circle" (layout: Layout, seed: Int) {
  var points = cloud(layout, 1 + seed.floor_mod(30), seed).sorted()
  points.dedup()
  built = triangulate(points)

  var hull_size = 0
  for half in 0..2 * built.edge_count() {
    (a, b, c) = (built.start(half), built.end(half), built.end(built.next(half)))
    if points.any(point => turns_left(a, b, point)) {
      expect turns_left(a, b, c) and built.next(built.next(built.next(half))) == half
      expect not points.any(point => is_in_circle(point, a, b, c))
    } else {
      hull_size += 1
    }
  }

  expect built.edge_count() == 3 * points.size - 3 - hull_size
}
