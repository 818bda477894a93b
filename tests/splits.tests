// Which part of a split hole keeps its birth.

import alphashapes { AlphaShapes, Cleaner, Point, Radius, Ring }
import random
import ./answers { birth_and_death, edge_and_triangle, hole_entries, holes_of, ring_around }
import ./clouds { Layout, at, cloud, grid, points_at }

// The ring, birth and death of each real hole at radius 5, with least size 4.
fn real_holes(points: [Point], least_life: F64) -> List<(Ring, Radius, Radius?)> {
  shapes = AlphaShapes(points)
  cleaned = Cleaner(shapes, 4, Radius.from_float(least_life)).shape_at(Radius.from_int(5))
  holes_of(cleaned).map(hole => (hole.ring, hole.lifetime.birth, hole.lifetime.death))
}

test "of halves that close together, the left keeps the birth, whatever lies far off" {
  lagoon = points_at([(0, 0), (8, -1), (16, 0), (0, 8), (8, 9), (16, 8)])
  points = lagoon + each(List(), [at(-100, 0)], [at(100, 0)])
  (birth, death) = (Radius.from_square(65, 4), Radius.from_square(9425, 256))
  expect real_holes(points, 2.0) == [(points_at([(0, 0), (0, 8), (8, 9), (8, -1)]), birth, death)]

  on_the_right = hole_entries(AlphaShapes(points)).filter(life => {
    edge_and_triangle(life).closed_by.all(corner => 8 <= corner.x <= 16)
  })

  expect on_the_right.map(life => life.birth) == [Radius.from_int(5)]
}

test "of halves that start at one point, the one with the lesser next point keeps the birth" {
  lagoon = points_at([(0, 0), (-1, 8), (0, 16), (8, 0), (9, 8), (8, 16)])
  expect real_holes(lagoon, 2.0).map(hole => hole.0)
    == [points_at([(-1, 8), (0, 16), (8, 16), (9, 8)])]
}

test "a half that lasts longer keeps the birth, though its ring comes second" {
  lagoon = points_at([(0, 0), (8, -1), (17, 0), (0, 8), (8, 9), (17, 8)])
  right = points_at([(8, -1), (8, 9), (17, 8), (17, 0)])
  expect real_holes(lagoon, 1.5) == [(right, Radius.from_square(41, 2), Radius.from_square(41))]
}

// The lower half has an inner edge from (0, 0) to (6, -12), which would come before either ring.
test "an edge that only arrives as its half closes doesn't decide which keeps the birth" {
  upper = points_at([(0, 0), (6, 12), (14, 8), (14, 0)])
  shapes = AlphaShapes(upper + points_at([(14, -8), (6, -12), (3, -11)]))
  holes = Cleaner(shapes, 1).shape_at(Radius.from_int(7)).islands[0].holes
  expect holes[0].ring == upper
  expect holes.map(hole => hole.lifetime.birth) == [Radius.from_square(45), Radius.from_int(7)]
}

// A hole's entry, with the ring that it has just before it closes.
type Entry { birth: Radius, death: Radius, triangle: [Point; 3], last_ring: Ring }

// In order of their last rings.
fn entries(shapes: AlphaShapes) -> List<Entry> {
  var found = List<Entry>()
  radii = shapes.radii()
  for life in hole_entries(shapes) {
    hole = edge_and_triangle(life)
    (birth, death) = birth_and_death(life)
    before = radii.last_where(radius => radius.compare(death) < 0) else panic("zero is listed")
    last_ring = ring_around(shapes.shape_at(before).holes(), hole.closed_by)
      else panic("a hole is open until it closes")
    found.push(Entry { birth, death, triangle: hole.closed_by, last_ring })
  }

  found.sorted_by(entry => entry.last_ring)
}

// A grid with many gaps, whose holes often close together. A slant gives them other shapes.
fn gridded_survey(seed: Int) -> List<Point> {
  var rng = random.new(seed)
  (gaps, slant) = (2 + rng.below(5), rng.below(3))
  grid(0, 6)
    .filter(_ => rng.below(8) >= gaps)
    .map(point => at(2 * point.x + slant * point.y, 2 * point.y))
}

test "an open hole is the part of it that closes last, and then the first by its ring" (
  layout: Layout,
  seed: Int,
) {
  expect_rightful_births(AlphaShapes(cloud(layout, seed.floor_mod(30), seed)))
}

test "in gridded surveys, the rightful part of a split hole keeps the birth" (seed: Int) {
  expect_rightful_births(AlphaShapes(gridded_survey(seed)))
}

// Both halves start at (0, 0), and each has many triangles, whose inner edges are on neither ring.
test "on two equal circles, the rightful half of a split hole keeps the birth" (seed: Int) {
  var rng = random.new(seed)
  rim = grid(1, 15).filter(point => (point.x - 7).pow(2) + (point.y - 4).pow(2) == 65)
  shore = (rim + rim.map(point => at(point.x, -point.y))).filter(_ => rng.below(2) == 0)
  expect_rightful_births(AlphaShapes(shore + [at(0, 0), at(14, 0)]))
}

fn expect_rightful_births(shapes: AlphaShapes) {
  (all, cleaner) = (entries(shapes), Cleaner(shapes, 1))
  for radius in shapes.radii() {
    holes = holes_of(cleaner.shape_at(radius))
    rings = holes.map(hole => hole.ring)
    var parts = Map<Ring, List<Entry>>()
    for entry in all.filter(entry => radius.compare(entry.death) < 0) {
      if ring_around(rings, entry.triangle) is some(ring) {
        parts.get_or_insert(ring, []).push(entry)
      } else {
        expect radius.compare(entry.birth) < 0
      }
    }

    for hole in holes {
      inside = parts[hole.ring]
      heir = inside.first_where(one => inside.all(other => other.death.compare(one.death) <= 0))
        else never
      expect inside.filter(part => part.birth.compare(radius) <= 0) == [heir]
      expect hole.lifetime.birth == heir.birth and hole.lifetime.death == heir.death
      expect edge_and_triangle(hole.lifetime).closed_by == heir.triangle
    }
  }
}

test "a point that joins nothing until a hole has closed doesn't change its life" (seed: Int) {
  var rng = random.new(seed)
  points = gridded_survey(seed)
  before = entries(AlphaShapes(points))
  for reach in [20, 20, 1000, 1000] {
    stray = at(rng.below(2 * reach) - reach + 6, rng.below(2 * reach) - reach + 6)
    gap = points.map(point => (point.x - stray.x).pow(2) + (point.y - stray.y).pow(2)).min() else 0
    joins = Radius.from_square(gap, 4)
    expect closed_before(joins, entries(AlphaShapes(points + [stray])))
      == closed_before(joins, before)
  }
}

fn closed_before(radius: Radius, all: [Entry]) -> List<(Ring, Radius, Radius)> {
  all
    .filter(entry => entry.death.compare(radius) < 0)
    .map(entry => (entry.last_ring, entry.birth, entry.death))
}
