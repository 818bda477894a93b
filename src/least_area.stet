// What the least area can change in a cleaned shape. This file is only here for its proofs.

part of cleaned

// It has gained no hole, and only lacks some that are below the area. All else is the same.
pub spec fn CleanedShape.is_thinned_from(self, before: CleanedShape, area: Int) -> Bool {
  @noise == before.noise
    and @islands.size == before.islands.size
    and every k, island in @islands { island.is_thinned_from(before.islands[k], area) }
}

spec fn RealIsland.is_thinned_from(self, before: RealIsland, area: Int) -> Bool {
  @points == before.points
    and @outline == before.outline
    and (every hole in @holes { before.has_hole(hole.ring) })
    and every hole in before.holes {
      @has_hole(hole.ring) or shoelace_sum(hole.ring, hole.ring.size) < 2 * area
    }
}

pub proof fn only_small_holes_go(
  filtration: Filtration,
  roles: EdgeRoles,
  holes: Holes,
  least_size: LeastSize,
  smaller: LeastArea,
  larger: LeastArea,
  stage: Stage,
) {
  require holes.are_of(filtration), roles.come_from(filtration.edges), smaller <= larger
  claim if at_stage(filtration, roles, holes, least_size, smaller, stage) returns before
      and at_stage(filtration, roles, holes, least_size, larger, stage) returns after {
    after.is_thinned_from(before, larger)
  }

  if at_stage(filtration, roles, holes, least_size, smaller, stage) returns before
      and at_stage(filtration, roles, holes, least_size, larger, stage) returns after
      and Sketch.new(filtration, roles, holes, least_size, stage) returns sketch {
    prove every k, island in after.islands {
      island.is_thinned_from(before.islands[k], larger)
    } by {
      an_island_is_thinned(sketch, k, before.islands[k], island, smaller, larger)
    }
  }
}

proof fn an_island_is_thinned(
  sketch: Sketch,
  k: Int,
  before: RealIsland,
  after: RealIsland,
  smaller: Int,
  larger: Int,
) {
  require 0 <= k < sketch.ringless.shape.islands.size, 0 <= smaller <= larger
  require sketch.gives(before, k, smaller, sketch.shores.size)
  require sketch.gives(after, k, larger, sketch.shores.size)
  claim after.is_thinned_from(before, larger)
}

spec fn RealIsland.has_hole(self, ring: Ring) -> Bool {
  any hole in @holes { hole.ring == ring }
}

// It has the sketch's noise and islands, each with the rings that all the shores give it.
spec fn Sketch.is_drawn_as(self, cleaned: CleanedShape, least_area: Int) -> Bool {
  cleaned.noise == @ringless.shape.noise
    and cleaned.islands.size == @ringless.shape.islands.size
    and every k, island in cleaned.islands { @gives(island, k, least_area, @shores.size) }
}

// Island k has the outline and the real holes that are among the first `count` shores.
spec fn Sketch.gives(self, island: RealIsland, k: Int, least_area: Int, count: Int) -> Bool {
  require 0 <= k < @ringless.shape.islands.size, 0 <= count <= @shores.size

  island.points == @ringless.shape.islands[k].points
    and island.outline == @outline(k, count)
    and (every hole in island.holes {
      any at in 0..count { @real_hole(k, at, least_area) == hole.ring }
    })
    and every at in 0..count {
      if @real_hole(k, at, least_area) is some(ring) { island.has_hole(ring) }
    }
}

spec fn Sketch.outline(self, k: Int, count: Int) -> Ring {
  require 0 <= k < @ringless.shape.islands.size, 0 <= count <= @shores.size

  if count == 0 { return @ringless.shape.islands[k].outline }
  if @ring(k, count - 1) is some(ring) and not is_hole(ring) {
    ring
  } else {
    @outline(k, count - 1)
  }
}

spec fn Sketch.real_hole(self, k: Int, at: Int, least_area: Int) -> Ring? {
  require 0 <= at < @shores.size

  ring = try @ring(k, at)
  if is_hole(ring) and @holes.is_real(@shores[at].first, ring, k, least_area) { ring } else { none }
}

// The ring of a shore, if it's one of island k's.
spec fn Sketch.ring(self, k: Int, at: Int) -> Ring? {
  require 0 <= at < @shores.size

  shore = @shores[at]
  owner = try @ringless.island_of.get(try shore.vertices.first())
  if owner == k and @mesh.has_vertices(shore.vertices) { shore.ring(@mesh) } else { none }
}
