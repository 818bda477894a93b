// Changes to the input that shouldn't change the answers, on sets too large for the model.

import alphashapes { AlphaShapes, Counts, Radius }
import random
import ./clouds { Layout, at, cloud }

test "shuffling and repeating the points changes nothing" (layout: Layout, seed: Int) {
  points = cloud(layout, seed.floor_mod(60), seed)
  var rng = random.new(seed), shuffled = points + points.first_items(5)
  rng.shuffle(edit shuffled)

  (one, other) = (AlphaShapes(points), AlphaShapes(shuffled))
  expect one.edges() == other.edges() and one.triangles() == other.triangles()
  expect one.lifetimes() == other.lifetimes()
  radius = rng.choice(one.radii()) else panic("zero is always listed")
  expect one.shape_at(radius) == other.shape_at(radius)
}

// Points on one circle may then be triangulated another way.
test "mirroring or turning the points changes no count" {
  points = cloud(each(Layout.all), 300, each(0..3))
  expected = history(AlphaShapes(points))
  expect history(AlphaShapes(points.map(point => at(point.y, point.x)))) == expected
  expect history(AlphaShapes(points.map(point => at(point.y, -1 - point.x)))) == expected
}

// The ties are the same, but their rough keys are rounded, and may need big integers.
test "magnifying the points changes no count" {
  (points, scale) =
    (cloud(each(Layout.crowded, :rings), 60, 1), each(3_000_017, 7.pow(12), 3.pow(36)))
  magnified = points.map(point => at(point.x * scale + 5, point.y * scale - 9))
  expect history(AlphaShapes(magnified)).map(step => step.1)
    == history(AlphaShapes(points)).map(step => step.1)
}

fn history(shapes: AlphaShapes) -> List<(Radius, Counts)> {
  shapes.radii().map(radius => (radius, shapes.counts_at(radius)))
}
