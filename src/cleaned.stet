// The shape of one radius, with its noise set apart.

import ./census { LeastSize, real_count, real_islands_are_counted }
import ./filtration { Filtration }
import ./geometry { Point, shoelace_sum }
import ./holes { Holes, LeastArea, Spaces }
import ./islands { EdgeRoles }
import ./joins { are_edges_of }
import ./lifetimes { Lifetime }
import ./mesh { Mesh }
import ./shape { Island, Ring, Shore, are_joined_by, bare_islands, is_hole, shores }
import ./timeline { Arrival, Stage }

// The islands are in order of their least points. The noise is all the other points, in order.
pub data CleanedShape { islands: List<RealIsland>, noise: List<Point> }

// This is as an Island is, but only has its real holes.
pub data RealIsland { points: List<Point>, outline: Ring, holes: List<RealHole> }

// The lifetime is the hole's own entry in the list of births and deaths.
pub data RealHole { ring: Ring, lifetime: Lifetime }

pub fn at_stage(
  filtration: Filtration,
  roles: EdgeRoles,
  holes: Holes,
  least_size: LeastSize,
  least_area: LeastArea,
  stage: Stage,
) -> CleanedShape {
  proved require holes.are_of(filtration), roles.come_from(filtration.edges)
  claim if bare_islands(filtration.mesh, filtration.edges.arrived_by(stage)) returns bare {
    result.sorts_out(bare.0, filtration.mesh.points, least_size)
  }

  claim result.shares_out(filtration.mesh.points)
  claim result.islands.size
    == real_count(filtration.mesh, filtration.edges.arrived_by(stage), least_size)

  // Only the choice of holes depends on the least area.
  spec arrived = filtration.edges.arrived_by(stage)
  spec filled = filtration.triangles.arrived_by(stage)
  claim without_rings(filtration.mesh, arrived, least_size) returns _
  claim shores(filtration.mesh, arrived, filled) returns _
  claim if without_rings(filtration.mesh, arrived, least_size) returns bare {
    holes.spaces_at(filtration, roles, stage, bare.1) returns _
  }

  claim if without_rings(filtration.mesh, arrived, least_size) returns bare
      and holes.spaces_at(filtration, roles, stage, bare.1) returns open
      and shores(filtration.mesh, arrived, filled) returns all {
    spec drawn = Sketch {
      mesh: filtration.mesh,
      bare: bare.0.islands,
      island_of: bare.1,
      shores: all,
      holes,
      spaces: open,
    }

    result.noise == bare.0.noise
      and result.islands.size == bare.0.islands.size
      and every k, island in result.islands { drawn.gives(island, k, least_area, all.size) }
  }

  mesh = filtration.mesh
  edges = filtration.edges.arrived_by(stage)
  var (cleaned, island_of) = without_rings(mesh, edges, least_size)
  spaces = holes.spaces_at(filtration, roles, stage, island_of)
  found = shores(mesh, edges, filtration.triangles.arrived_by(stage))
  spec sketch = Sketch { mesh, bare: cleaned.islands, island_of, shores: found, holes, spaces }
  for at, shore in found {
    invariant every k, each in cleaned.islands { sketch.gives(each, k, least_area, at) }

    owner = island_of[shore.vertices[0]] else continue
    ring = shore.ring(mesh)
    edit island = cleaned.islands[owner]
    if not is_hole(ring) {
      island.outline = ring
    } else if holes.real_beside(shore.first, ring, owner, least_area, spaces, filtration)
        is some(lifetime) {
      island.holes.push(RealHole { ring, lifetime })
    }
  }

  for edit island in cleaned.islands {
    invariant every k, each in cleaned.islands { sketch.gives(each, k, least_area, found.size) }

    island.holes.sort_with((a, b) => a.ring < b.ring)
  }

  cleaned
}

// The real islands, each outlined as if it were a stray, and the real island of each vertex.
fn without_rings(
  mesh: Mesh,
  edges: [Arrival],
  least_size: LeastSize,
) -> (CleanedShape, List<Size?>) {
  proved require are_edges_of(edges, mesh), mesh.points.size <= 1 << 32
  proved require mesh.points.strictly_sorted((a, b) => a < b)
  claim if bare_islands(mesh, edges) returns bare {
    result.0.sorts_out(bare.0, mesh.points, least_size)
  }

  claim result.0.shares_out(mesh.points)
  claim result.0.islands.size == real_count(mesh, edges, least_size)
  claim every island in result.0.islands { island.holes.is_empty() }
  claim result.1.size == mesh.points.size
  claim every place in result.1 {
    if place is some(k) { k < result.0.islands.size }
  }

  (bare, bare_of) = bare_islands(mesh, edges)
  var islands = List<RealIsland>(), places = List<Size?>()
  spec all = bare
  proof real_islands_are_counted(bare, mesh, edges, least_size)
  for at, island in take bare {
    invariant places.size == at and are_the_large_ones(islands, all[..at], least_size)
    invariant islands.size == all[..at].count(each => each.points.size >= least_size)
    invariant every k, place in places {
      (place is none) == (all[k].points.size < least_size) and (place else -1) < islands.size
    }

    if island.points.size >= least_size {
      places.push(islands.size)
      islands.push(RealIsland { points: island.points, outline: island.outline, holes: [] })
    } else {
      places.push(none)
    }
  }

  island_of = bare_of.map(index => places[index])
  var noise = List<Point>()
  for vertex, point in mesh.points {
    invariant noise.strictly_sorted((a, b) => a < b)
    invariant every each in noise { mesh.points[..vertex].has(each) }
    invariant every earlier in 0..vertex {
      noise.has(mesh.points[earlier]) == (island_of[earlier] is none)
    }

    if island_of[vertex] is none { noise.push(point) }
  }

  cleaned = CleanedShape { islands, noise }
  proof no_point_is_lost_or_shared(cleaned, all, mesh, edges, least_size)
  (cleaned, island_of)
}

// The rest is only for claims.

// It has gained no hole, and only lacks some that are below the area. All else is the same.
pub spec fn CleanedShape.is_thinned_from(self, before: CleanedShape, area: Int) -> Bool {
  @noise == before.noise
    and @islands.size == before.islands.size
    and every k, island in @islands { island.is_thinned_from(before.islands[k], area) }
}

spec fn RealIsland.is_thinned_from(self, before: RealIsland, area: Int) -> Bool {
  @points == before.points
    and @outline == before.outline
    and (every hole in @holes { before.has_hole(hole.ring) })
    and every hole in before.holes {
      @has_hole(hole.ring) or shoelace_sum(hole.ring, hole.ring.size) < 2 * area
    }
}

pub proof fn only_small_holes_go(
  filtration: Filtration,
  roles: EdgeRoles,
  holes: Holes,
  least_size: LeastSize,
  smaller: LeastArea,
  larger: LeastArea,
  stage: Stage,
) {
  require holes.are_of(filtration), roles.come_from(filtration.edges), smaller <= larger
  claim if at_stage(filtration, roles, holes, least_size, smaller, stage) returns before
      and at_stage(filtration, roles, holes, least_size, larger, stage) returns after {
    after.is_thinned_from(before, larger)
  }

  (mesh, edges) = (filtration.mesh, filtration.edges.arrived_by(stage))
  if at_stage(filtration, roles, holes, least_size, smaller, stage) returns before
      and at_stage(filtration, roles, holes, least_size, larger, stage) returns after
      and without_rings(mesh, edges, least_size) returns bare
      and holes.spaces_at(filtration, roles, stage, bare.1) returns spaces
      and shores(mesh, edges, filtration.triangles.arrived_by(stage)) returns all {
    sketch = Sketch { mesh, bare: bare.0.islands, island_of: bare.1, shores: all, holes, spaces }
    prove every k, island in after.islands {
      island.is_thinned_from(before.islands[k], larger)
    } by {
      an_island_is_thinned(sketch, k, before.islands[k], island, smaller, larger)
    }
  }
}

proof fn an_island_is_thinned(
  sketch: Sketch,
  k: Int,
  before: RealIsland,
  after: RealIsland,
  smaller: Int,
  larger: Int,
) {
  require 0 <= k < sketch.bare.size, 0 <= smaller <= larger
  require sketch.gives(before, k, smaller, sketch.shores.size)
  require sketch.gives(after, k, larger, sketch.shores.size)
  claim after.is_thinned_from(before, larger)
}

spec fn RealIsland.has_hole(self, ring: Ring) -> Bool {
  any hole in @holes { hole.ring == ring }
}

// What a cleaned shape is drawn from. None of it depends on the least area.
spec data Sketch {
  mesh: Mesh,
  bare: List<RealIsland>,
  island_of: List<Size?>,
  shores: List<Shore>,
  holes: Holes,
  spaces: Spaces,
}

// Island k has the outline and the real holes that are among the first `count` shores.
spec fn Sketch.gives(self, island: RealIsland, k: Int, least_area: Int, count: Int) -> Bool {
  require 0 <= k < @bare.size, 0 <= count <= @shores.size

  island.points == @bare[k].points
    and island.outline == @outline(k, count)
    and (every hole in island.holes {
      any at in 0..count { @real_hole(k, at, least_area) == hole.ring }
    })
    and every at in 0..count {
      if @real_hole(k, at, least_area) is some(ring) { island.has_hole(ring) }
    }
}

spec fn Sketch.outline(self, k: Int, count: Int) -> Ring {
  require 0 <= k < @bare.size, 0 <= count <= @shores.size

  if count == 0 { return @bare[k].outline }
  if @ring(k, count - 1) is some(ring) and not is_hole(ring) {
    ring
  } else {
    @outline(k, count - 1)
  }
}

spec fn Sketch.real_hole(self, k: Int, at: Int, least_area: Int) -> Ring? {
  require 0 <= at < @shores.size

  ring = try @ring(k, at)
  if is_hole(ring) and @holes.is_real(@shores[at].first, ring, k, least_area, @spaces) {
    ring
  } else {
    none
  }
}

// The ring of a shore, if it's one of island k's.
spec fn Sketch.ring(self, k: Int, at: Int) -> Ring? {
  require 0 <= at < @shores.size

  shore = @shores[at]
  owner = try @island_of.get(try shore.vertices.first())
  if owner == k and @mesh.has_vertices(shore.vertices) { shore.ring(@mesh) } else { none }
}

// Each point is on exactly one island or is noise, and never both.
pub spec fn CleanedShape.shares_out(self, points: [Point]) -> Bool {
  (every point in points {
    @noise.has(point) != any island in @islands { island.points.has(point) }
  })
    and every j in 0..@islands.size {
      every i in 0..j {
        every point in @islands[i].points { not @islands[j].points.has(point) }
      }
    }
}

// Its islands have the points of the large ones, and its noise those of the small ones.
pub spec fn CleanedShape.sorts_out(
  self,
  plain: [Island],
  points: [Point],
  least_size: Int,
) -> Bool {
  are_the_large_ones(@islands, plain, least_size)
    and @noise.strictly_sorted((a, b) => a < b)
    and (every point in @noise { points.has(point) })
    and every island in plain {
      every point in island.points { @noise.has(point) == (island.points.size < least_size) }
    }
}

spec fn are_the_large_ones(real: [RealIsland], plain: [Island], least_size: Int) -> Bool {
  (every island in real {
    island.points.size >= least_size and any each in plain { each.points == island.points }
  })
    and (every each in plain {
      each.points.size < least_size or any island in real { island.points == each.points }
    })
    and every j in 0..real.size {
      every i in 0..j {
        (real[i].points.first() is some(a) and real[j].points.first() is some(b) and a < b)
      }
    }
}

pub proof fn only_points_matter(
  cleaned: CleanedShape,
  these: [Island],
  those: [Island],
  points: [Point],
  least_size: Int,
) {
  require these.size == those.size, every k, island in those { island.points == these[k].points }
  require cleaned.sorts_out(these, points, least_size)
  claim cleaned.sorts_out(those, points, least_size)
}

proof fn no_point_is_lost_or_shared(
  cleaned: CleanedShape,
  plain: [Island],
  mesh: Mesh,
  edges: [Arrival],
  least_size: Int,
) {
  require are_joined_by(plain, mesh, edges), cleaned.sorts_out(plain, mesh.points, least_size)
  claim cleaned.shares_out(mesh.points)
}
