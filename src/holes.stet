// Matches each hole of a shape with its entry in the list of births and deaths.

import graph { UnionFind }
import ./filtration { Filtration }
import ./islands { EdgeRoles }
import ./lifetimes { Lifetime, Opening, openings, regions_by_half }
import ./mesh { HalfEdge, half_of, twin }
import ./timeline { Arrival, Stage }

// Regions are numbered as in lifetimes.stet. A hole is listed under the region that closes it.
pub type Holes { region_of: List<Size>, by_region: List<Opening?> }

pub fn Holes.new(filtration: Filtration, roles: EdgeRoles) -> Holes {
  region_of = regions_by_half(filtration)
  var by_region = List<Opening?>.filled(filtration.triangles.arrivals.size + 1, none)
  for opening in openings(filtration, roles.loops, region_of) {
    by_region[opening.region] = opening
  }

  Holes { region_of, by_region }
}

// For each region, the one that closes the hole that it's part of at a stage.
pub fn Holes.closers_at(self, roles: EdgeRoles, stage: Stage) -> List<Size> {
  var regions = UnionFind.new()
  for edge in roles.loops.arrivals[roles.loops.count_by(stage)..] {
    @merge_sides(edit regions, edge)
  }

  regions.labels(@by_region.size)
}

fn Holes.merge_sides(self, edit regions: UnionFind, edge: Arrival) {
  _ = regions.union(@region_of[half_of(edge.id)], @region_of[twin(half_of(edge.id))])
}

// The lifetime of the hole on a half-edge's right.
pub fn Holes.beside(self, half: HalfEdge, closers: [Size], filtration: Filtration) -> Lifetime {
  opening = @by_region[closers[@region_of[twin(half)]]] else panic("each open hole is listed")
  opening.lifetime(filtration)
}
