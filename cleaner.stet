// Tells the real islands and holes from the noise.

part of alphashapes

// A least size has to be 1 or more.
pub data InvalidLeastSize {}

pub InvalidLeastSize is Shown {
  fn text(self) -> Text { "a least size must be at least 1" }
}

// A least area has to be 0 or more.
pub data InvalidLeastArea {}

pub InvalidLeastArea is Shown {
  fn text(self) -> Text { "a least area can't be negative" }
}

// Some alpha shapes, seen through three thresholds. It borrows them, so several can share one set.
// But on a million points, each takes about as long to make as the shapes did.
pub type Cleaner {
  shapes: read AlphaShapes,
  least_size: LeastSize,
  least_area: LeastArea,
  islands_by_stage: List<Size>,
  holes: Holes,
}
  claim @islands_by_stage.size == @shapes.filtration.last_stage() + 1
  claim are_counted(@islands_by_stage, @shapes.filtration, @least_size)
  claim @holes.are_of(@shapes.filtration)

// An island is real if it has at least `least_size` distinct points. A hole of a real island is
// real if its death minus its birth is at least `least_life`, and its ring encloses at least
// `least_area`. However brief or small, it's also real if another real island lies inside its ring.
pub fn Cleaner.new(
  shapes: AlphaShapes,
  least_size: Int,
  least_life: Radius = Radius.zero(),
  least_area: Int = 0,
) -> Cleaner fails InvalidLeastSize | InvalidLeastArea {
  claim (fails InvalidLeastSize) == (least_size < 1)
  claim (fails InvalidLeastArea) == (least_size >= 1 and least_area < 0)
  claim fails == (least_size < 1 or least_area < 0)
  claim if succeeds {
    identical(result.shapes, shapes)
      and result.least_size == least_size
      and result.least_area == least_area
  }

  size = LeastSize.of(least_size) else fail InvalidLeastSize {}
  area = LeastArea.of(least_area) else fail InvalidLeastArea {}
  Cleaner {
    shapes,
    least_size: size,
    least_area: area,
    islands_by_stage: real_islands_by_stage(shapes.filtration, size),
    holes: Holes(shapes.filtration, shapes.roles, least_life),
  }
}

// The real islands at a radius, with their real holes, and the noise.
pub fn Cleaner.shape_at(self, radius: Radius) -> CleanedShape {
  // laws.stet says which points each island has, and which are noise.
  claim if @island_count_at(radius) returns count { result.islands.size == count }

  stage = @shapes.filtration.stage_at(radius)
  cleaned.at_stage(@shapes.filtration, @shapes.roles, @holes, @least_size, @least_area, stage)
}

// The number of real islands. This takes O(log n) time, so it suits a sweep over many radii.
pub fn Cleaner.island_count_at(self, radius: Radius) -> Int {
  @islands_by_stage[@shapes.filtration.stage_at(radius)]
}

// All the radii that give exactly this many real islands, in increasing order. No range is empty,
// and no two touch.
pub fn Cleaner.ranges_for(self, islands: Int) -> List<RadiusRange> {
  claim every radius: Radius {
    if @island_count_at(radius) returns count {
      (count == islands) == any range in result { range.has(radius) }
    }
  }

  claim every range in result { range.has(range.from) }
  claim every j in 0..result.size {
    every i in 0..j {
      result[i].until is some(until) and not result[j].from.is_at_most(until)
    }
  }

  filtration = @shapes.filtration
  var ranges = List<RadiusRange>()
  runs = runs_of(@islands_by_stage, islands)
  proof stages_rise(filtration)
  for at, run in runs {
    invariant ranges.size == at
    invariant every i, range in ranges { range.spans(runs[i], filtration) }

    ranges.push(RadiusRange {
      from: filtration.radius(run.from),
      until: if run.until > filtration.last_stage() { none } else { filtration.radius(run.until) },
    })
  }

  ranges
}

// The longest of those ranges, or none if there are none. An endless range is the longest, and of
// equal ones the earliest wins.
pub fn Cleaner.steadiest_range_for(self, islands: Int) -> RadiusRange? {
  claim if @ranges_for(islands) returns all {
    if result is some(chosen) {
      any range in all { identical(range, chosen) }
    } else {
      all.is_empty()
    }
  }

  ranges = @ranges_for(islands)
  var steadiest = try ranges.first()
  for range in ranges[1..] {
    if range.is_longer_than(steadiest) { steadiest = range }
  }

  steadiest
}

fn RadiusRange.is_longer_than(self, other: RadiusRange) -> Bool {
  other_end = other.until else return false
  end = @until else return true
  radii.compare_sums(end, other.from, other_end, @from) > 0
}

spec fn RadiusRange.spans(self, run: Run, filtration: Filtration) -> Bool {
  run.from <= filtration.last_stage()
    and @from.squared() == filtration.squared_at(run.from)
    and if run.until > filtration.last_stage() {
      @until is none
    } else {
      @until is some(until) and until.squared() == filtration.squared_at(run.until)
    }
}
