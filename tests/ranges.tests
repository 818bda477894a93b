// Counting the real islands, and picking radii by their number.

import alphashapes { AlphaShapes, CleanedShape, Cleaner, InvalidLeastSize, Radius, RadiusRange }
import random
import ./answers { holds }
import ./clouds { Layout, at, cloud, grid, on_a_line, telling_radii }
import ./model { squared }

test "a least size below 1 is refused, with or without points" {
  shapes = AlphaShapes(each(List(), grid(0, 1)))
  expect Cleaner(shapes, each(0, -1, Int.min_value())) fails InvalidLeastSize {}
}

test "the count rises as islands grow, and falls as they join" {
  shapes = AlphaShapes(on_a_line([0, 2, 10, 12, 30, 36]))
  cleaner = Cleaner(shapes, 2)
  expect List.filled_by(11, length => cleaner.island_count_at(Radius.from_int(length)))
    == [0, 2, 2, 3, 2, 2, 2, 2, 2, 1, 1]
}

test "a repeated point counts once toward the least size" {
  shapes = AlphaShapes([at(0, 0), at(0, 0), at(2, 0)])
  expect Cleaner(shapes, 2).island_count_at(Radius.zero()) == 0
  expect Cleaner(shapes, 2).island_count_at(Radius.from_int(1)) == 1
  expect Cleaner(shapes, each(3, Int.max_value())).island_count_at(Radius.from_int(1)) == 0
}

test "the count is of the disks' islands that are large enough" (layout: Layout, seed: Int) {
  shapes = AlphaShapes(cloud(layout, seed.floor_mod(10), seed))
  for radius in telling_radii(shapes) {
    now = squared(radius)
    islands = shapes.points()
      .map(point => model.island_of(shapes.points(), point, touch => not now.is_below(touch)))
    for least_size in 1..=4 {
      expect Cleaner(shapes, least_size).island_count_at(radius)
        == Set.of(islands.filter(island => island.size >= least_size)).size
    }
  }
}

fn range(from: Int, until: Int?) -> RadiusRange {
  RadiusRange { from: Radius.from_int(from), until: until.map(end => Radius.from_int(end)) }
}

test "a number of real islands can have several ranges" {
  shapes = AlphaShapes(on_a_line([0, 2, 10, 12, 30, 36]))
  cleaner = Cleaner(shapes, 2)
  expect cleaner.ranges_for(0) == [range(0, 1)]
  expect cleaner.ranges_for(1) == [range(9, none)]
  expect cleaner.ranges_for(2) == [range(1, 3), range(4, 9)]
  expect cleaner.ranges_for(3) == [range(3, 4)]
  expect cleaner.ranges_for(each(4, -1, Int.min_value(), Int.max_value())) == []
  expect cleaner.steadiest_range_for(2) == range(4, 9)
  expect cleaner.steadiest_range_for(4) is none and cleaner.steadiest_range_for(-1) is none
}

test "a range goes on when one island forms just as two others join" {
  shapes = AlphaShapes(on_a_line([0, 2, 10, 12, 30, 38]))
  expect Cleaner(shapes, 2).ranges_for(2) == [range(1, 9)]
  expect Cleaner(shapes, 2).ranges_for(3) == []
}

test "with no points, there are no real islands at any radius" {
  shapes = AlphaShapes([])
  expect Cleaner(shapes, 2).ranges_for(0) == [range(0, none)]
  expect Cleaner(shapes, 2).ranges_for(1) == []
}

test "with too few points for a real island, all are noise at any radius" {
  shapes = AlphaShapes(on_a_line([0, 2, 10]))
  cleaner = Cleaner(shapes, 4)
  expect cleaner.ranges_for(0) == [range(0, none)] and cleaner.ranges_for(1) == []
  expect cleaner.steadiest_range_for(0) == range(0, none)
  expect cleaner.shape_at(Radius.from_int(1000))
    == CleanedShape { islands: [], noise: on_a_line([0, 2, 10]) }
}

test "a number's ranges hold just the radii with that count, and are apart" (
  layout: Layout,
  seed: Int,
) {
  shapes = AlphaShapes(cloud(layout, seed.floor_mod(30), seed))
  cleaner = Cleaner(shapes, 1 + seed.floor_div(30).floor_mod(4))
  counts = telling_radii(shapes).map(radius => (radius, cleaner.island_count_at(radius)))
  for wanted in -1..=30 {
    ranges = cleaner.ranges_for(wanted)
    for (radius, count) in counts {
      expect ranges.count(each => holds(each, radius)) == Int(count == wanted)
    }

    ends = ranges.flat_map(each => [each.from, each.until else Radius.from_float(1e300)])
    for i in 1..ends.size { expect ends[i - 1].compare(ends[i]) < 0 }
  }
}

test "with a least size of 1, a number has the range of the plain shapes" {
  shapes = AlphaShapes(cloud(each(Layout.all), 20, 1))
  for wanted in -1..=21 {
    ranges = Cleaner(shapes, 1).ranges_for(wanted)
    expect ranges.size <= 1 and ranges.first() == shapes.radii_for_exactly(wanted)
  }
}

test "of equally long ranges, the earliest is the steadiest" {
  shapes = AlphaShapes([0, 2, 8, 10, 18, 22].map(n => at(n, n)))
  first = RadiusRange { from: Radius.from_square(2), until: Radius.from_square(8) }
  second = RadiusRange { from: Radius.from_square(18), until: Radius.from_square(32) }
  expect Cleaner(shapes, 2).ranges_for(2) == [first, second]
  expect Cleaner(shapes, 2).steadiest_range_for(2) == first
}

test "a range that's longer by less than a float can show is the steadiest" {
  (m, nudge) = (1 << 58, each(-1, 0, 1))
  shapes = AlphaShapes([0, 2 * m, 8 * m, 10 * m, 18 * m + nudge, 22 * m + nudge].map(n => at(n, n)))
  ranges = Cleaner(shapes, 2).ranges_for(2)
  expect ranges.size == 2 and Cleaner(shapes, 2).steadiest_range_for(2) == ranges[Int(nudge > 0)]
}

test "a range that holds no float still holds its own start" {
  shapes = AlphaShapes([at(0, 0), at(1_000_000_000, 1), at(2_000_000_000, 3)])
  narrow = shapes.radii_for_exactly(2) else panic("the two edges differ in length")
  expect Cleaner(shapes, 1).ranges_for(2) == [narrow]
  expect "{narrow.from}" == "500000000.00000006"
  expect narrow.until?.to_float() == narrow.from.to_float()
  expect shapes.counts_at(Radius.from_float(narrow.from.to_float())).islands == 1
  expect shapes.counts_at(narrow.from).islands == 2
}

test "an endless range is the steadiest" {
  shapes = AlphaShapes(on_a_line([0, 2, 1000, 1900, 2802]))
  expect Cleaner(shapes, 2).ranges_for(1) == [range(1, 450), range(499, none)]
  expect Cleaner(shapes, 2).steadiest_range_for(1) == range(499, none)
}

test "the steadiest range is the first of the longest" (layout: Layout, seed: Int) {
  expect_steadiest(AlphaShapes(cloud(layout, seed.floor_mod(60), seed)))
}

// Along a slanted line, many ranges are equally long, though their ends are irrational.
test "the steadiest range is the first of the longest, among ties" (seed: Int) {
  var rng = random.new(seed), along = 0
  expect_steadiest(AlphaShapes(List.filled_by(30, _ => {
    along += 1 + rng.below(20)
    at(along, 2 * along)
  })))
}

fn expect_steadiest(shapes: AlphaShapes) {
  for least_size in 2..=3 {
    cleaner = Cleaner(shapes, least_size)
    for wanted in -1..=30 {
      ranges = cleaner.ranges_for(wanted)
      spans = ranges.map(each => (each.from, each.until else Radius.from_float(1e300)))
      longest = spans.find_where(one => spans.all(other => model.compare_lengths(one, other) >= 0))
      expect cleaner.steadiest_range_for(wanted) == longest.map(index => ranges[index])
    }
  }
}
