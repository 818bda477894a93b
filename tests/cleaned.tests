// The cleaned shape: its real islands, their real holes, and the noise.

import alphashapes {
  AlphaShapes, CleanedShape, Cleaner, Lifetime, Radius, RealHole, RealIsland, Ring, Shape,
}
import random
import ./clouds { Layout, at, atolls, cloud, grid, on_a_line }
import ./model

test "with no points, the cleaned shape is empty" {
  shapes = AlphaShapes([])
  expect Cleaner(shapes, 2).shape_at(Radius.from_int(each(0, 9)))
    == CleanedShape { islands: [], noise: [] }
}

test "the points of small islands are noise" {
  shapes = AlphaShapes(on_a_line([0, 2, 10, 12, 30, 36]))
  cleaned = Cleaner(shapes, 2).shape_at(Radius.from_int(2))
  expect cleaned.islands.map(island => island.points) == [on_a_line([0, 2]), on_a_line([10, 12])]
  expect cleaned.noise == [at(30, 0), at(36, 0)]
}

test "the noise is in order, even where its islands interleave" {
  shapes = AlphaShapes([at(0, 0), at(2, 0), at(1, 9)])
  expect Cleaner(shapes, 3).shape_at(Radius.from_int(1)).noise == [at(0, 0), at(1, 9), at(2, 0)]
}

test "each square of a grid has its own lifetime" {
  shapes = AlphaShapes(grid(0, 3))
  holes = Cleaner(shapes, 1).shape_at(Radius.from_float(0.5)).islands[0].holes
  expect holes.size == 9
  for hole in holes {
    expect hole.lifetime.feature is :hole(found)
      and found.closed_by.all(corner => hole.ring.has(corner))
  }
}

test "a cleaned shape is the plain one, less what isn't real" (layout: Layout, seed: Int) {
  expect_as_modeled(AlphaShapes(cloud(layout, seed.floor_mod(25), seed)), seed)
}

test "so it is where islands lie inside each other" (seed: Int) {
  expect_as_modeled(AlphaShapes(atolls(seed)), seed)
}

fn expect_as_modeled(shapes: AlphaShapes, seed: Int) {
  var rng = random.new(seed)
  (lifetimes, radii) = (shapes.lifetimes(), shapes.radii())
  for _ in 0..8 {
    // Holes are commonest just as one is born, and a size is most telling when an island has it.
    radius = rng.choice(radii + lifetimes.filter_map(hole_birth)) else never
    plain = shapes.shape_at(radius)
    least_size = (rng.choice(plain.islands)?.points.size else 1) + rng.below(2)
    cleaner = Cleaner(shapes, least_size)
    cleaned = cleaner.shape_at(radius)
    expect cleaned == modeled(plain, lifetimes.filter(life => is_alive(life, radius)), least_size)
    expect cleaned.islands.size == cleaner.island_count_at(radius)
    expect (cleaned.islands.flat_map(island => island.points) + cleaned.noise).sorted()
      == shapes.points()
  }
}

fn hole_birth(life: Lifetime) -> Radius? {
  if life.feature is :hole(_) { life.birth } else { none }
}

fn is_alive(life: Lifetime, radius: Radius) -> Bool {
  life.birth.compare(radius) <= 0 and not (life.death is some(death) and death.compare(radius) <= 0)
}

// The rules, word for word. It finds what's inside a ring from the coordinates alone.
fn modeled(plain: Shape, alive: [Lifetime], least_size: Int) -> CleanedShape {
  real = plain.islands.filter(island => island.points.size >= least_size)
  small = plain.islands.filter(island => island.points.size < least_size)
  var entries = Map<Ring, Lifetime>(), islands = List<RealIsland>()
  for life in alive {
    // A hole's entry is the one whose triangle it's the innermost ring around.
    :hole(hole) = life.feature else continue
    around = plain.holes().filter(ring => model.surrounds(ring, hole.closed_by))
    ring = around.max_by(each => each[0]) else panic("an unfilled triangle is in a hole")
    expect not entries.has(ring)
    entries[ring] = life
  }

  for island in real {
    holes = island.holes.map(ring => RealHole { ring, lifetime: entries[ring] })
    islands.push(RealIsland { points: island.points, outline: island.outline, holes })
  }

  CleanedShape { islands, noise: small.flat_map(island => island.points).sorted() }
}
