// Which holes of the real islands are real, and their entries in the list of births and deaths.

import graph { UnionFind }
import ./filtration { Filtration }
import ./geometry { Point, encloses_at_least, shoelace_sum }
import ./islands { EdgeRoles }
import ./lifetimes { Lifetime }
import ./mesh { HalfEdge, half_of, twin }
import ./openings { Opening, openings }
import ./radius { Radius, compare_sums }
import ./regions { Region, Regions }
import ./timeline { Arrival, Stage }

pub type LeastArea = Int where it >= 0

// A hole is listed under the region that closes it.
pub type Holes { regions: Regions, by_region: List<Hole?> }

type Hole { opening: Opening, lasts: Bool }

pub fn Holes.new(filtration: Filtration, roles: EdgeRoles, least_life: Radius) -> Holes {
  proved require roles.come_from(filtration.edges)
  claim result.are_of(filtration)

  regions = Regions(filtration)
  var by_region = List<Hole?>.filled(regions.count(), none)
  for opening in openings(filtration, roles.loops, regions) {
    by_region[opening.closer] = Hole {
      opening,
      lasts: lasts(opening.lifetime(filtration, regions), least_life),
    }
  }

  Holes { regions, by_region }
}

fn lasts(life: Lifetime, least_life: Radius) -> Bool {
  death = life.death else return true
  compare_sums(death, Radius.zero(), life.birth, least_life) >= 0
}

// Every hole has an area of zero or more, so that takes no measuring.
fn is_large(ring: [Point], least_area: LeastArea) -> Bool {
  least_area == 0 or encloses_at_least(ring, least_area)
}

// The open spaces of one stage. For each region, `closers` has the one that closes its hole.
// A face is what a space becomes if the noise is taken out of it, so it takes in the noise's own
// holes. Faces are named by their least regions, and each has the last real island that it borders.
pub type Spaces { closers: List<Region>, faces: List<Region>, last_islands: List<Size> }

// `island_of` has each vertex's real island, and those are numbered in order of their least points.
pub fn Holes.spaces_at(
  self,
  filtration: Filtration,
  roles: EdgeRoles,
  stage: Stage,
  island_of: [Size?],
) -> Spaces {
  proved require @are_of(filtration), roles.come_from(filtration.edges)
  proved require island_of.size == filtration.mesh.points.size
  claim result.are_of(filtration)

  (mesh, loops, bridges) = (filtration.mesh, roles.loops, roles.bridges)
  var merged = UnionFind.new()
  for edge in loops.arrivals[loops.count_by(stage)..] { @merge_sides(edit merged, edge) }
  closers = merged.labels(@by_region.size)

  for edge in loops.arrived_by(stage) {
    if island_of[mesh.origin(half_of(edge.id))] is none { @merge_sides(edit merged, edge) }
  }

  // The bridges that are still to come join up all the islands. So if a face has a real island in
  // it, one of them leads from that island into the face.
  faces = merged.labels(@by_region.size)
  var last_islands = List.filled(faces.size, Size(0))
  for bridge in bridges.arrivals[bridges.count_by(stage)..] {
    (a, b) = mesh.vertices(bridge.id)
    edit last = last_islands[faces[@regions.left_of(half_of(bridge.id))]]
    for end in [a, b] {
      if island_of[end] is some(island) { last = max(last, island) }
    }
  }

  Spaces { closers, faces, last_islands }
}

fn Holes.merge_sides(self, edit merged: UnionFind, edge: Arrival) {
  (near, far) = @regions.beside(edge)
  _ = merged.union(near, far)
}

// The lifetime of the hole on the right of a real island's half-edge, if that hole is real.
pub fn Holes.real_beside(
  self,
  half: HalfEdge,
  ring: [Point],
  island: Size,
  least_area: LeastArea,
  spaces: Spaces,
  filtration: Filtration,
) -> Lifetime? {
  proved require @are_of(filtration), spaces.are_of(filtration), filtration.mesh.has(half)
  claim (result is not none) == @is_real(half, ring, island, least_area, spaces)

  region = @regions.left_of(twin(half))
  hole = @by_region[spaces.closers[region]] else panic("each open hole is listed")

  // An island comes before all those that lie inside it.
  surrounds_another = spaces.last_islands[spaces.faces[region]] > island
  is_real = surrounds_another or (hole.lasts and is_large(ring, least_area))
  if is_real { hole.opening.lifetime(filtration, @regions) } else { none }
}

// The rest is only for claims.

pub spec fn Holes.is_real(
  self,
  half: HalfEdge,
  ring: [Point],
  island: Int,
  least_area: Int,
  spaces: Spaces,
) -> Bool {
  if not @regions.has(twin(half)) { return false }
  region = @regions.left_of(twin(half))
  closer = spaces.closers.get(region) else return false
  face = spaces.faces.get(region) else return false
  (spaces.last_islands.get(face) else 0) > island
    or (@by_region.get(closer) is some(some(hole))
      and hole.lasts
      and (least_area == 0 or shoelace_sum(ring, ring.size) >= 2 * least_area))
}

pub spec fn Holes.are_of(self, filtration: Filtration) -> Bool {
  @regions.are_of(filtration) and are_listed(@by_region, filtration)
}

spec fn are_listed(by_region: [Hole?], filtration: Filtration) -> Bool {
  by_region.size == filtration.triangles.arrivals.size + 1 and every listed in by_region {
    if listed is some(hole) { hole.opening.is_in(filtration) }
  }
}

pub spec fn Spaces.are_of(self, filtration: Filtration) -> Bool {
  @closers.size == @faces.size == @last_islands.size == filtration.triangles.arrivals.size + 1
    and (every closer in @closers { closer < @closers.size })
    and every face in @faces { face < @faces.size }
}
