// Counting the real islands, and picking radii by their number.

import alphashapes { AlphaShapes, Cleaner, InvalidLeastSize, Radius }
import ./clouds { Layout, at, cloud, grid, on_a_line, telling_radii }
import ./model { squared }

test "a least size below 1 is refused, with or without points" {
  shapes = AlphaShapes(each(List(), grid(0, 1)))
  expect Cleaner(shapes, each(0, -1, Int.min_value())) fails InvalidLeastSize {}
}

test "the count rises as islands grow, and falls as they join" {
  shapes = AlphaShapes(on_a_line([0, 2, 10, 12, 30, 36]))
  cleaner = Cleaner(shapes, 2)
  expect List.filled_by(11, length => cleaner.island_count_at(Radius.from_int(length)))
    == [0, 2, 2, 3, 2, 2, 2, 2, 2, 1, 1]
}

test "a repeated point counts once toward the least size" {
  shapes = AlphaShapes([at(0, 0), at(0, 0), at(2, 0)])
  expect Cleaner(shapes, 2).island_count_at(Radius.zero()) == 0
  expect Cleaner(shapes, 2).island_count_at(Radius.from_int(1)) == 1
  expect Cleaner(shapes, each(3, Int.max_value())).island_count_at(Radius.from_int(1)) == 0
}

test "the count is of the disks' islands that are large enough" (layout: Layout, seed: Int) {
  shapes = AlphaShapes(cloud(layout, seed.floor_mod(10), seed))
  for radius in telling_radii(shapes) {
    now = squared(radius)
    islands = shapes.points()
      .map(point => model.island_of(shapes.points(), point, touch => not now.is_below(touch)))
    for least_size in 1..=4 {
      expect Cleaner(shapes, least_size).island_count_at(radius)
        == Set.of(islands.filter(island => island.size >= least_size)).size
    }
  }
}
