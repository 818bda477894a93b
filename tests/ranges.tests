// Counting the real islands, and picking radii by their number.

import alphashapes { AlphaShapes, Cleaner, InvalidLeastSize, Radius, RadiusRange }
import ./clouds { Layout, at, cloud, grid, on_a_line, telling_radii }
import ./model { squared }

test "a least size below 1 is refused, with or without points" {
  shapes = AlphaShapes(each(List(), grid(0, 1)))
  expect Cleaner(shapes, each(0, -1, Int.min_value())) fails InvalidLeastSize {}
}

test "the count rises as islands grow, and falls as they join" {
  shapes = AlphaShapes(on_a_line([0, 2, 10, 12, 30, 36]))
  cleaner = Cleaner(shapes, 2)
  expect List.filled_by(11, length => cleaner.island_count_at(Radius.from_int(length)))
    == [0, 2, 2, 3, 2, 2, 2, 2, 2, 1, 1]
}

test "a repeated point counts once toward the least size" {
  shapes = AlphaShapes([at(0, 0), at(0, 0), at(2, 0)])
  expect Cleaner(shapes, 2).island_count_at(Radius.zero()) == 0
  expect Cleaner(shapes, 2).island_count_at(Radius.from_int(1)) == 1
  expect Cleaner(shapes, each(3, Int.max_value())).island_count_at(Radius.from_int(1)) == 0
}

test "the count is of the disks' islands that are large enough" (layout: Layout, seed: Int) {
  shapes = AlphaShapes(cloud(layout, seed.floor_mod(10), seed))
  for radius in telling_radii(shapes) {
    now = squared(radius)
    islands = shapes.points()
      .map(point => model.island_of(shapes.points(), point, touch => not now.is_below(touch)))
    for least_size in 1..=4 {
      expect Cleaner(shapes, least_size).island_count_at(radius)
        == Set.of(islands.filter(island => island.size >= least_size)).size
    }
  }
}

fn range(from: Int, until: Int?) -> RadiusRange {
  RadiusRange { from: Radius.from_int(from), until: until.map(end => Radius.from_int(end)) }
}

test "a number of real islands can have several ranges" {
  shapes = AlphaShapes(on_a_line([0, 2, 10, 12, 30, 36]))
  cleaner = Cleaner(shapes, 2)
  expect cleaner.ranges_for(0) == [range(0, 1)]
  expect cleaner.ranges_for(1) == [range(9, none)]
  expect cleaner.ranges_for(2) == [range(1, 3), range(4, 9)]
  expect cleaner.ranges_for(3) == [range(3, 4)]
  expect cleaner.ranges_for(each(4, -1, Int.min_value(), Int.max_value())) == []
}

test "a range goes on when one island forms just as two others join" {
  shapes = AlphaShapes(on_a_line([0, 2, 10, 12, 30, 38]))
  expect Cleaner(shapes, 2).ranges_for(2) == [range(1, 9)]
  expect Cleaner(shapes, 2).ranges_for(3) == []
}

test "with no points, there are no real islands at any radius" {
  shapes = AlphaShapes([])
  expect Cleaner(shapes, 2).ranges_for(0) == [range(0, none)]
  expect Cleaner(shapes, 2).ranges_for(1) == []
}

test "a number's ranges hold just the radii with that count, and are apart" (
  layout: Layout,
  seed: Int,
) {
  shapes = AlphaShapes(cloud(layout, seed.floor_mod(30), seed))
  cleaner = Cleaner(shapes, 1 + seed.floor_div(30).floor_mod(4))
  counts = telling_radii(shapes).map(radius => (radius, cleaner.island_count_at(radius)))
  for wanted in -1..=30 {
    ranges = cleaner.ranges_for(wanted)
    for (radius, count) in counts {
      expect ranges.count(each => holds(each, radius)) == Int(count == wanted)
    }

    ends = ranges.flat_map(each => [each.from, each.until else Radius.from_float(1e300)])
    for i in 1..ends.size { expect ends[i - 1].compare(ends[i]) < 0 }
  }
}

test "with a least size of 1, a number has the range of the plain shapes" {
  shapes = AlphaShapes(cloud(each(Layout.all), 20, 1))
  for wanted in -1..=21 {
    ranges = Cleaner(shapes, 1).ranges_for(wanted)
    expect ranges.size <= 1 and ranges.first() == shapes.radii_for_exactly(wanted)
  }
}

fn holds(radii: RadiusRange, radius: Radius) -> Bool {
  radii.from.compare(radius) <= 0
    and not (radii.until is some(until) and until.compare(radius) <= 0)
}
