// The list of births and deaths.

import alphashapes {
  AlphaShapes, Cleaner, Counts, HoleFeature, IslandFeature, Lifetime, Point, Radius, Triangle,
}
import big { Integer }
import graph
import ./answers { birth_and_death, edge_and_triangle, hole_entries, holes_of, is_alive }
import ./clouds { Layout, at, cloud, grid, on_a_line }
import ./model { Fraction, squared }

fn island(name: Point, size: Int, joins: Point?, death: Radius?) -> Lifetime {
  Lifetime { feature: :island(IslandFeature { name, size, joins }), birth: Radius.zero(), death }
}

expect AlphaShapes([]).lifetimes() == []

test "an acute triangle has three islands, and then a brief hole" {
  (a, b, c) = (at(0, 0), at(6, 0), at(3, 4))
  expect AlphaShapes([a, b, c]).lifetimes() == [
    island(a, 3, none, none),
    island(b, 1, a, Radius.from_float(2.5)),
    island(c, 1, a, Radius.from_float(2.5)),
    Lifetime {
      feature: :hole(HoleFeature { opened_by: [a, b], closed_by: [a, b, c] }),
      birth: Radius.from_int(3),
      death: Radius.from_float(3.125),
    },
  ]
}

test "a length is death minus birth, and the last island's is infinite" {
  expect AlphaShapes([at(0, 0), at(6, 0), at(3, 4)]).lifetimes().map(life => life.length())
    == [F64.infinity(), 2.5, 2.5, 0.125]
}

test "an island that's made by hand with a later birth has its length rounded toward zero" {
  made = island(at(0, 0), 1, none, Radius.from_square(3))
  expect made.length() == 1.7320508075688774
  expect Lifetime { ..made, birth: Radius.from_int(1) }.length() == 0.7320508075688772
  expect Lifetime { ..made, birth: Radius.from_int(5), death: Radius.from_int(3) }.length() == -2.0
}

// A triangle that's barely acute has a hole from m to m + 1 / (2m + 2).
test "a brief hole at a large radius comes after an island that lasts longer" {
  m = 10.pow(18)
  lifetimes = AlphaShapes([at(-m, 0), at(m, 0), at(0, m + 1), at(0, m + 101)]).lifetimes()
  expect lifetimes[3].death == Radius.from_int(50)
  expect lifetimes[4].feature is :hole(_) and 4.999e-19 < lifetimes[4].length() < 5.001e-19
}

test "a hole that's listed has a length" {
  lifetimes = AlphaShapes([at(0, 0), at(20_000, 1), at(-1, 20_001)]).lifetimes()
  expect lifetimes[3].feature is :hole(_) and lifetimes[3].length() > 0.0
}

fn rectangle(width: Int, height: Int) -> AlphaShapes {
  AlphaShapes([at(0, 0), at(width, 0), at(width, height), at(0, height)])
}

// Whether a hole is on the map at its birth, with its own length as the least life.
fn meets_its_length(hole: Lifetime, shapes: AlphaShapes) -> Bool {
  cleaner = Cleaner(shapes, 1, Radius.from_float(hole.length()))
  holes_of(cleaner.shape_at(hole.birth)).any(real => real.lifetime == hole)
}

test "a rectangle's hole meets a least life that's copied from its length" {
  sides = each([(1 << 62, 1 << 62)] + grid(1, 20).map(point => (point.x, point.y)))
  shapes = rectangle(sides.0, sides.1)
  [hole] = hole_entries(shapes) else panic("there's one hole")
  expect meets_its_length(hole, shapes)
}

test "a hole's length is rounded down, unless it's exact" {
  expect 0.0 < 0.20710678118654754 - hole_entries(rectangle(1, 1))[0].length() < 1e-15
  expect hole_entries(rectangle(6, 8))[0].length() == 1.0
}

test "a right or obtuse triangle never has a hole" {
  expect hole_entries(AlphaShapes([at(0, 0), at(6, 0), at(3, each(1..=3))])) == []
}

test "a stray point joins a larger island, and not the other way around" {
  stray = at(-10, 0)
  expect AlphaShapes(grid(0, 1) + [stray]).lifetimes()[..2]
    == [island(at(0, 0), 5, none, none), island(stray, 1, at(0, 0), Radius.from_int(5))]
}

test "islands that meet at one radius all join the largest, even with no edge to it" {
  (largest, four) = (at(18, 0), Radius.from_int(4))
  lifetimes = AlphaShapes(on_a_line([0, 2, 10, 18, 20, 22])).lifetimes()
  expect lifetimes[0] == island(largest, 6, none, none)
  expect lifetimes.count(life => life.death == four) == 2
  expect lifetimes.has(island(at(0, 0), 2, largest, four))
  expect lifetimes.has(island(at(10, 0), 1, largest, four))
}

test "when a hole splits, the part that lasts longer keeps its birth" {
  large_room = [at(0, 3), at(-3, 7), at(-8, 7), at(-12, 4), at(-15, 0)]
  small_room = [at(4, 4), at(7, 0)]
  walls = (large_room[..] + small_room).flat_map(point => [point, at(point.x, -point.y)])
  found = hole_entries(AlphaShapes(walls)).map(birth_and_death)
  expect found[0].0 == Radius.from_float(2.5) and found[0].1.to_float() > 6.0
  expect found[1].0 == Radius.from_int(3) and found[1].1.to_float() < 5.0
}

test "twelve points on a circle have one hole, which all their triangles close together" {
  shapes = AlphaShapes(grid(-5, 5).filter(point => point.x * point.x + point.y * point.y == 25))
  (birth, five) = (Radius.from_square(5, 2), Radius.from_int(5))
  expect shapes.radii() == [Radius.zero(), Radius.from_square(1, 2), birth, five]
  expect shapes.counts_at(Radius.from_float(4.9))
    == Counts { vertices: 12, edges: 12, triangles: 0, islands: 1, holes: 1 }
  expect shapes.counts_at(five)
    == Counts { vertices: 12, edges: 21, triangles: 10, islands: 1, holes: 0 }
  expect hole_entries(shapes).map(birth_and_death) == [(birth, five)]
}

test "each square of a grid is opened by one of its own sides" {
  for life in hole_entries(AlphaShapes(grid(0, 3).filter(point => point.x < 3))) {
    hole = edge_and_triangle(life)
    (x, y) = (hole.closed_by[0].x, hole.closed_by.map(corner => corner.y).min() else never)
    square = [at(x, y), at(x + 1, y), at(x, y + 1), at(x + 1, y + 1)]
    expect square.has(hole.opened_by[0]) and square.has(hole.opened_by[1])
  }
}

test "births and deaths are those of the disks" (layout: Layout, seed: Int) {
  shapes = AlphaShapes(cloud(layout, seed.floor_mod(12), seed))
  (lifetimes, expected) = (shapes.lifetimes(), model.barcode(shapes.points()))
  expect lifetimes.map(life => -life.length()).is_sorted()

  islands = lifetimes.filter(life => life.feature is :island(_))
  expect islands.size == shapes.points().size
  expect islands.filter_map(life => life.death.map(squared)) == expected.joins.reversed()

  found = hole_entries(shapes)
    .map(birth_and_death)
    .map(((birth, death)) => (squared(birth), squared(death)))
  for hole in found + expected.holes {
    expect found.count(each => each == hole) == expected.holes.count(each => each == hole)
  }
}

test "each length is the exact death minus birth, to 15 digits" (layout: Layout, seed: Int) {
  for life in AlphaShapes(cloud(layout, seed.floor_mod(20), seed)).lifetimes() {
    death = life.death else continue
    exact = squared(death).scaled_root(700).sub(squared(life.birth).scaled_root(700))
    given = Integer.from_float(life.length().ldexp(700)) else panic("it's finite")
    expect given.sub(exact).abs().mul_int(10.pow(15)).compare(exact) < 0
  }
}

test "no hole's length is above its exact life, and each hole meets its own" (
  layout: Layout,
  seed: Int,
) {
  shapes = AlphaShapes(cloud(layout, seed.floor_mod(20), seed))
  for hole in hole_entries(shapes) {
    life = birth_and_death(hole)
    expect model.compare_lengths((Radius.zero(), Radius.from_float(hole.length())), life) <= 0
    expect meets_its_length(hole, shapes)
  }
}

test "an island's length is its death, rounded up as any radius is" (layout: Layout, seed: Int) {
  for life in AlphaShapes(cloud(layout, seed.floor_mod(20), seed)).lifetimes() {
    if life.feature is :island(_) and life.death is some(death) {
      expect life.length() == death.to_float()
    }
  }
}

test "a hole is born with its edge, and dies with its triangle" (layout: Layout, seed: Int) {
  shapes = AlphaShapes(cloud(layout, seed.floor_mod(20), seed))
  (edges, triangles) = (shapes.edges(), shapes.triangles())
  for life in hole_entries(shapes) {
    hole = edge_and_triangle(life)
    expect edges.any(edge => edge.ends == hole.opened_by and edge.radius == life.birth)
    expect triangles.any(each => each.corners == hole.closed_by and each.radius == life.death)
  }
}

test "a hole has an edge of its own on its rim, and its triangle fills last" (
  layout: Layout,
  seed: Int,
) {
  shapes = AlphaShapes(cloud(layout, seed.floor_mod(40), seed))
  var beside = Map<[Point; 2], List<Triangle>>(), openings = Set<[Point; 2]>()
  for triangle in shapes.triangles() {
    for side in sides(triangle.corners) { beside.get_or_insert(side, []).push(triangle) }
  }

  for life in hole_entries(shapes) {
    hole = edge_and_triangle(life)
    expect not openings.has(hole.opened_by)
    openings.add(hole.opened_by)

    // At its birth, the hole is all that can be reached from its triangle without crossing an edge.
    walls = Set.of(shapes.edges_at(life.birth).map(edge => edge.ends))
    inside = graph.reachable([hole.closed_by], corners => {
      sides(corners)
        .filter(side => not walls.has(side))
        .flat_map(side => beside[side].map(triangle => triangle.corners))
    })

    expect inside.any(corners => sides(corners).has(hole.opened_by))
    expect shapes.triangles().last_where(each => inside.has(each.corners))?.radius == life.death
  }
}

// Each has its lesser end first, as an edge does.
fn sides(corners: [Point; 3]) -> List<[Point; 2]> {
  [a, b, c] = corners
  [(a, b), (b, c), (c, a)].map(((p, q)) => if p < q { [p, q] } else { [q, p] })
}

test "an island joins the largest that it meets, which outlives it" (layout: Layout, seed: Int) {
  shapes = AlphaShapes(cloud(layout, seed.floor_mod(10), seed))
  (points, lifetimes) = (shapes.points(), shapes.lifetimes())
  for life in lifetimes {
    :island(dying) = life.feature else continue
    expect (dying.joins is none) == (life.death is none)
    death = life.death.map(squared) else continue
    survivor = dying.joins else continue

    before = model.island_of(points, dying.name, touch => touch.is_below(death))
    other = model.island_of(points, survivor, touch => touch.is_below(death))
    after = model.island_of(points, dying.name, touch => not death.is_below(touch))
    expect dying.size == before.size and not before.has(survivor) and after.has(survivor)
    expect other.size > before.size or (other.size == before.size and survivor < dying.name)
    expect lifetimes.count(each => is_island_after(each, survivor, death)) == 1
  }
}

fn is_island_after(life: Lifetime, name: Point, now: Fraction) -> Bool {
  life.feature is :island(found)
    and found.name == name
    and (life.death.map(death => now.is_below(squared(death))) else true)
}

test "the living features are those of the shape and the counts, at every radius" {
  shapes = AlphaShapes(cloud(each(Layout.all), 60, each(0..2)))
  lifetimes = shapes.lifetimes()
  for radius in shapes.radii() {
    (shape, counts) = (shapes.shape_at(radius), shapes.counts_at(radius))
    var islands = List<Point>(), openings = List<[Point; 2]>()
    for life in lifetimes {
      if not is_alive(life, radius) { continue }
      match life.feature {
        :island(found) => islands.push(found.name)
        :hole(found) => openings.push(found.opened_by)
      }
    }

    expect islands.size == counts.islands and openings.size == counts.holes
    expect shape.holes().size == counts.holes
    for each in shape.islands { expect islands.count(name => each.points.has(name)) == 1 }
  }
}
