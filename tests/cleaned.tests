// The cleaned shape: its real islands, their real holes, and the noise.

import alphashapes {
  AlphaShapes, CleanedShape, Cleaner, Lifetime, Point, Radius, RealHole, RealIsland, Ring, Shape,
}
import big { Integer }
import random
import ./answers {
  birth_and_death, edge_and_triangle, hole_entries, holes_of, is_alive, ring_around,
}
import ./clouds { Layout, at, atolls, cloud, frame, grid, on_a_line }
import ./lagoons { large_room, six_by_eight, small_room, two_rooms }
import ./model

test "with no points, the cleaned shape is empty" {
  shapes = AlphaShapes([])
  expect Cleaner(shapes, 2).shape_at(Radius.from_int(each(0, 9)))
    == CleanedShape { islands: [], noise: [] }
}

test "the points of small islands are noise" {
  shapes = AlphaShapes(on_a_line([0, 2, 10, 12, 30, 36]))
  cleaned = Cleaner(shapes, 2).shape_at(Radius.from_int(2))
  expect cleaned.islands.map(island => island.points) == [on_a_line([0, 2]), on_a_line([10, 12])]
  expect cleaned.noise == [at(30, 0), at(36, 0)]
}

test "the noise is in order, even where its islands interleave" {
  shapes = AlphaShapes([at(0, 0), at(2, 0), at(1, 9)])
  expect Cleaner(shapes, 3).shape_at(Radius.from_int(1)).noise == [at(0, 0), at(1, 9), at(2, 0)]
}

test "each square of a grid has its own lifetime" {
  shapes = AlphaShapes(grid(0, 3))
  holes = Cleaner(shapes, 1).shape_at(Radius.from_float(0.5)).islands[0].holes
  expect holes.size == 9
  for hole in holes {
    expect edge_and_triangle(hole.lifetime).closed_by.all(corner => hole.ring.has(corner))
  }
}

test "a hole is real if it lasts exactly the least life, and not if it falls short by a hair" {
  rectangle = six_by_eight()
  (shapes, radius) = (AlphaShapes(rectangle.points), rectangle.radius)
  expect Cleaner(shapes, 4, Radius.from_int(1)).shape_at(radius) == rectangle.pierced
  expect Cleaner(shapes, 4, Radius.from_square(10.pow(18) + 1, 10.pow(18))).shape_at(radius)
    == rectangle.filled
  expect Cleaner(shapes, 5, Radius.zero()).shape_at(radius)
    == CleanedShape { islands: [], noise: rectangle.points.sorted() }
}

test "when a hole splits, each part is judged by its own life" {
  (shapes, five) = (AlphaShapes(two_rooms), Radius.from_int(5))
  all = holes_of(Cleaner(shapes, 1, Radius.zero()).shape_at(five))
  expect all.map(hole => hole.ring) == shapes.shape_at(five).holes()
  expect all.map(hole => (hole.ring, hole.lifetime.birth))
    == [(small_room, five), (large_room, Radius.from_int(4))]
  expect all[1].lifetime.death == Radius.from_square(37 * 37, 6 * 6)
  expect Cleaner(shapes, 1, Radius.from_int(1)).shape_at(five).islands[0].holes == [all[1]]
}

test "noise in a hole shortens its life, and so can get it dropped" {
  (five, ten) = (Radius.from_int(5), Radius.from_int(10))
  clear = AlphaShapes(frame(0, 30, 10))
  [lasting] = Cleaner(clear, 2, ten).shape_at(five).islands[0].holes else panic("it stays")
  expect lasting.lifetime.birth == five and lasting.lifetime.death == Radius.from_square(250)

  noisy = AlphaShapes(frame(0, 30, 10) + [at(15, 15)])
  expect Cleaner(noisy, 2, ten).shape_at(five).islands[0].holes == []
  [brief] = Cleaner(noisy, 2).shape_at(five).islands[0].holes else panic("it stays")
  expect brief.lifetime.birth == five and brief.lifetime.death == Radius.from_square(625, 8)
}

// The numbers of points and holes of each real island, and the noise, where no hole lasts.
fn with_brief_holes(points: [Point], least_size: Int) -> (List<(Int, Int)>, List<Point>) {
  shapes = AlphaShapes(points)
  cleaned = Cleaner(shapes, least_size, Radius.from_int(100)).shape_at(Radius.from_int(5))
  (cleaned.islands.map(island => (island.points.size, island.holes.size)), cleaned.noise)
}

test "a brief hole is real if a real island lies in it" {
  inner = [at(14, 15), at(16, 15)]
  expect with_brief_holes(frame(0, 30, 10) + inner, 2) == ([(12, 1), (2, 0)], [])
  expect with_brief_holes(frame(0, 30, 10) + inner, 3) == ([(12, 0)], inner)
}

test "a brief hole is real if a stray in it is a real island" {
  expect with_brief_holes(frame(0, 30, 10) + [at(15, 15)], 1) == ([(12, 1), (1, 0)], [])
}

test "a brief hole is real if a real island lies within a ring of noise in it" {
  points = frame(0, 30, 10) + frame(-20, 50, 10) + grid(14, 17)
  expect with_brief_holes(points, 13) == ([(28, 1), (16, 0)], frame(0, 30, 10))
  expect with_brief_holes(points, 17) == ([(28, 0)], (frame(0, 30, 10) + grid(14, 17)).sorted())
}

test "a real island keeps just the hole that it lies in" {
  rooms = frame(0, 30, 10) + frame(0, 30, 10).map(point => at(point.x + 30, point.y))
  shapes = AlphaShapes(rooms + [at(44, 15), at(46, 15), at(15, 15)])
  cleaned = Cleaner(shapes, 2, Radius.from_int(100)).shape_at(Radius.from_int(5))
  expect cleaned.islands[0].holes.map(hole => hole.ring[0]) == [at(30, 0)]
}

test "a cleaned shape is the plain one, less what isn't real" (layout: Layout, seed: Int) {
  expect_as_modeled(AlphaShapes(cloud(layout, seed.floor_mod(25), seed)), seed)
}

test "among atolls, a cleaned shape is the plain one, less what isn't real" (seed: Int) {
  expect_as_modeled(AlphaShapes(atolls(seed)), seed)
}

fn expect_as_modeled(shapes: AlphaShapes, seed: Int) {
  var rng = random.new(seed)
  (holes, radii) = (hole_entries(shapes), shapes.radii())
  for _ in 0..8 {
    // Holes are commonest just as one is born, and a size is most telling when an island has it.
    radius = rng.choice(radii + holes.map(hole => hole.birth)) else never
    plain = shapes.shape_at(radius)
    least_size = (rng.choice(plain.islands)?.points.size else 1) + rng.below(2)
    alive = holes.filter(life => is_alive(life, radius))

    // The least life is zero, beyond every hole's, or within a rounding of one hole's.
    lengths = alive.map(life => life.length())
    least_life = Radius.from_float(rng.choice(lengths.first_items(3) + [0.0, 1e300]) else never)

    // The least area is zero, the largest that one hole meets, one more, or the largest of all.
    area = rng.choice(plain.holes().filter_map(ring => doubled_area(ring).shr(1).to_int())) else 0
    for least_area in [0, area, area.checked_add(1) else area, Int.max_value()] {
      cleaner = Cleaner(shapes, least_size, least_life, least_area)
      cleaned = cleaner.shape_at(radius)
      expect cleaned == modeled(plain, alive, least_size, least_life, least_area)
      expect cleaned.islands.size == cleaner.island_count_at(radius)
      expect (cleaned.islands.flat_map(island => island.points) + cleaned.noise).sorted()
        == shapes.points()
    }
  }
}

fn doubled_area(hole: Ring) -> Integer { model.doubled_area(hole).abs() }

// The rules, word for word. It finds what's inside a ring from the coordinates alone.
fn modeled(
  plain: Shape,
  open_holes: [Lifetime],
  least_size: Int,
  least_life: Radius,
  least_area: Int,
) -> CleanedShape {
  real = plain.islands.filter(island => island.points.size >= least_size)
  small = plain.islands.filter(island => island.points.size < least_size)
  var entries = Map<Ring, Lifetime>(), islands = List<RealIsland>()
  for life in open_holes {
    // A hole's entry is the one whose triangle it's the innermost ring around.
    hole = edge_and_triangle(life)
    ring =
      ring_around(plain.holes(), hole.closed_by) else panic("an unfilled triangle is in a hole")
    expect not entries.has(ring)
    entries[ring] = life
  }

  for island in real {
    var holes = List<RealHole>()
    for ring in island.holes {
      lifetime = entries[ring]
      lasts = model.compare_lengths(birth_and_death(lifetime), (Radius.zero(), least_life)) >= 0
      is_large = doubled_area(ring).compare(Integer.from_int(least_area).mul_int(2)) >= 0
      if (lasts and is_large)
          or real.any(other => other != island and model.surrounds(ring, other.points[..1])) {
        holes.push(RealHole { ring, lifetime })
      }
    }

    islands.push(RealIsland { points: island.points, outline: island.outline, holes })
  }

  CleanedShape { islands, noise: small.flat_map(island => island.points).sorted() }
}
