// Leaving out the holes that are below a least area.

import alphashapes {
  AlphaShapes, CleanedShape, Cleaner, InvalidLeastArea, InvalidLeastSize, Point, Radius, RealIsland,
}
import random
import ./answers { hole_entries, holes_of }
import ./clouds { Layout, at, atolls, cloud, frame, grid }
import ./lagoons { six_by_eight, small_room, two_rooms }
import ./model

fn cleaned_at(
  points: [Point],
  radius: Radius,
  least_size: Int = 1,
  least_life: Int = 0,
  least_area: Int = 0,
) -> CleanedShape {
  shapes = AlphaShapes(points)
  Cleaner(shapes, least_size, Radius.from_int(least_life), least_area).shape_at(radius)
}

test "a negative least area is refused, but a bad least size is reported first" {
  shapes = AlphaShapes(each(List(), grid(0, 1)))
  least_area = each(-1, Int.min_value())
  expect Cleaner(shapes, 1, least_area: least_area) fails InvalidLeastArea {}
  expect Cleaner(shapes, 0, least_area: least_area) fails InvalidLeastSize {}
}

test "a hole of just the least area stays, and a smaller one leaves its island as it was" {
  rectangle = six_by_eight()
  (points, radius) = (rectangle.points, rectangle.radius)
  expect cleaned_at(points, radius, least_size: 4, least_life: 1, least_area: 48)
    == rectangle.pierced
  expect cleaned_at(points, radius, least_size: 4, least_life: 1, least_area: 49)
    == rectangle.filled
}

// At radius `radius`, the only hole stays with a least area of `area`, and is gone with one more.
fn expect_area(points: [Point], radius: Int, area: Int, least_size: Int = 1) {
  all = holes_of(cleaned_at(points, Radius.from_int(radius), least_size))
  expect all.size == 1
  expect holes_of(cleaned_at(points, Radius.from_int(radius), least_size, least_area: area)) == all
  expect holes_of(cleaned_at(points, Radius.from_int(radius), least_size, least_area: area + 1))
    == []
}

test "an area of 12.5 meets 12, and not 13" {
  expect_area([at(0, 0), at(5, 0), at(2, 5)], radius: 3, area: 12)
}

test "a hole has to meet both the least area and the least life" {
  five = Radius.from_int(5)
  [small, large] = holes_of(cleaned_at(two_rooms, five)) else panic("there are two holes")
  expect small.ring == small_room
  expect holes_of(cleaned_at(two_rooms, five, least_area: 30)) == [small, large]
  expect holes_of(cleaned_at(two_rooms, five, least_area: each(31, 108))) == [large]
  expect holes_of(cleaned_at(two_rooms, five, least_area: 109)) == []
  expect holes_of(cleaned_at(two_rooms, five, least_life: 1, least_area: 30)) == [large]
}

test "a hole is measured at the radius that's asked for" {
  shapes = AlphaShapes(two_rooms)
  cleaner = Cleaner(shapes, 1, least_area: 150)
  expect holes_of(cleaner.shape_at(Radius.from_int(4)))
      .map(hole => (hole.lifetime.birth, hole.lifetime.death))
    == [(Radius.from_int(4), Radius.from_square(37 * 37, 6 * 6))]
  expect holes_of(cleaner.shape_at(Radius.from_int(5))) == []
  expect_area(two_rooms, radius: 4, area: 186)
}

test "noise in a hole takes nothing off its area, and nor does an edge that sticks into it" {
  noise = [at(19, 18), at(19, 19), at(20, 18)]
  points = frame(0, 30, 10) + [at(10, 7)] + noise
  cleaned = cleaned_at(points, Radius.from_int(5), least_size: 4, least_area: 900)
  expect cleaned.islands.map(island => island.points.size) == [13] and cleaned.noise == noise
  expect holes_of(cleaned)[0].ring.last_items(3) == [at(10, 0), at(10, 7), at(10, 0)]
  expect_area(points, radius: 5, area: 900, least_size: 4)
}

test "land that hangs into a hole by an edge isn't part of its area" {
  points = frame(0, 30, 10) + [at(10, 9), at(12, 12), at(14, 10)]
  expect_area(points, radius: 5, area: 900 - 5)
}

test "land that hangs into a hole by just a point isn't part of its area" {
  points = frame(0, 40, 10) + [at(18, 7), at(22, 7)]
  expect holes_of(cleaned_at(points, Radius.from_int(5)))[0].ring.last_items(6)
    == [at(30, 0), at(20, 0), at(22, 7), at(18, 7), at(20, 0), at(10, 0)]
  expect_area(points, radius: 5, area: 1586)
}

test "noise isn't part of a hole's area once one more sighting ties it to the shore" {
  points = frame(0, 30, 10) + [at(13, 13), at(19, 13), at(16, 18)]
  expect_area(points, radius: 5, area: 900, least_size: 4)
  expect_area(points + [at(10, 7)], radius: 5, area: 885, least_size: 4)
}

test "an area near the largest Int is exact" {
  expect_area(frame(0, 3_000_000_000, 3_000_000_000), radius: 1_500_000_000, area: 9 * 10.pow(18))
}

test "an area far beyond the largest Int meets any least area" {
  n = 1 << 62
  corners = [at(-n, -n), at(-n, n), at(n, n), at(n, -n)]
  cleaned = cleaned_at(corners, Radius.from_int(n), least_area: Int.max_value())
  expect holes_of(cleaned).map(hole => hole.ring) == [corners]
}

test "a small hole stays if a real island lies in it" {
  (points, five) = (frame(0, 30, 10) + [at(14, 15), at(16, 15)], Radius.from_int(5))
  kept = cleaned_at(points, five, least_size: 2, least_area: each(901, Int.max_value()))
  expect kept == cleaned_at(points, five, least_size: 2) and holes_of(kept).size == 1
  expect_area(points, radius: 5, area: 900, least_size: 3)
}

test "a small hole stays if a stray in it is a real island" {
  (points, five) = (frame(0, 30, 10) + [at(15, 15)], Radius.from_int(5))
  expect holes_of(cleaned_at(points, five, least_size: 1, least_area: 901)).size == 1
  expect holes_of(cleaned_at(points, five, least_size: 2, least_area: 901)) == []
}

test "a small hole stays if a real island lies within a ring of noise in it" {
  points = frame(0, 30, 10) + frame(-20, 50, 10) + grid(14, 17)
  cleaned = cleaned_at(points, Radius.from_int(5), least_size: 13, least_area: 4901)
  expect cleaned.islands.map(island => island.holes.size) == [1, 0]
  expect_area(points, radius: 5, area: 4900, least_size: 17)
}

test "raising the least area only takes holes away" (layout: Layout, seed: Int) {
  expect_only_fewer_holes(AlphaShapes(cloud(layout, seed.floor_mod(40), seed)), seed)
}

test "among atolls, a larger least area only takes holes away, and hides no island" (seed: Int) {
  expect_only_fewer_holes(AlphaShapes(atolls(seed)), seed)
}

fn expect_only_fewer_holes(shapes: AlphaShapes, seed: Int) {
  var rng = random.new(seed)
  radius = rng.choice(hole_entries(shapes))?.birth else Radius.zero()
  (least_size, least_life) = (1 + rng.below(4), Radius.from_int(rng.below(2)))
  unlimited = Cleaner(shapes, least_size, least_life)
  var before = unlimited.shape_at(radius)
  for bits in 0..=63 by 3 {
    cleaner = Cleaner(shapes, least_size, least_life, Int.max_value() >> (63 - bits))
    after = cleaner.shape_at(radius)
    count = before.islands.size
    expect after.noise == before.noise and after.islands.size == count
    expect cleaner.island_count_at(radius) == count
    expect cleaner.ranges_for(count) == unlimited.ranges_for(count)
    for k, island in before.islands {
      kept = after.islands[k].holes
      expect after.islands[k]
        == RealIsland { ..island, holes: island.holes.filter(hole => kept.has(hole)) }
      for hole in island.holes.filter(hole => not kept.has(hole)) {
        expect not before.islands.any(
          other => other != island and model.surrounds(hole.ring, other.points[..1])
        )
      }
    }

    before = after
  }
}
