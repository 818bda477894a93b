// Which holes of the real islands are real, and their entries in the list of births and deaths.

import ./filtration { Filtration }
import ./geometry { Point, encloses_at_least, shoelace_sum }
import ./islands { EdgeRoles }
import ./lifetimes { Lifetime }
import ./mesh { HalfEdge, Mesh, twin }
import ./nesting { Nesting }
import ./openings { Opening, openings }
import ./radius { Radius, compare_sums }
import ./regions { Regions }
import ./spaces { Spaces }
import ./timeline { Stage }

pub type LeastArea = Int where it >= 0

// Every hole that ever opens, listed under the region that closes it.
pub type Holes { regions: Regions, by_region: List<Hole?> }

type Hole { opening: Opening, lasts: Bool }

pub fn Holes.new(filtration: Filtration, roles: EdgeRoles, least_life: Radius) -> Holes {
  proved require roles.come_from(filtration.edges)
  claim result.are_of(filtration)

  regions = Regions(filtration)
  var by_region = List<Hole?>.filled(regions.count(), none)
  for opening in openings(filtration, roles.loops, regions) {
    by_region[opening.closer] = Hole {
      opening,
      lasts: lasts(opening.lifetime(filtration, regions), least_life),
    }
  }

  Holes { regions, by_region }
}

fn lasts(life: Lifetime, least_life: Radius) -> Bool {
  death = life.death else return true
  compare_sums(death, Radius.zero(), life.birth, least_life) >= 0
}

// The holes that are open at one stage.
pub type OpenHoles {
  filtration: read Filtration,
  all: read Holes,
  spaces: Spaces,
  nesting: Nesting,
}
  claim @all.are_of(@filtration) and @spaces.regions.are_of(@filtration)
  claim @nesting.basin_by_space.size == @spaces.regions.count()

// `island_of` has the number of each vertex's real island, or none if it's noise.
pub fn Holes.open_at(
  self,
  filtration: Filtration,
  roles: EdgeRoles,
  stage: Stage,
  island_of: [Size?],
) -> OpenHoles {
  proved require @are_of(filtration), roles.come_from(filtration.edges)
  proved require island_of.size == filtration.mesh.points.size
  claim result.are_of(filtration.mesh)

  spaces = Spaces(@regions, roles.loops, stage)
  nesting = Nesting(filtration.mesh, roles, stage, spaces, island_of)
  OpenHoles { filtration, all: self, spaces, nesting }
}

// The lifetime of the hole on the right of a half-edge of the real island `owner`, if that hole is
// real. It is if another real island lies inside it, or else if it's both lasting and large.
pub fn OpenHoles.real_beside(
  self,
  half: HalfEdge,
  ring: [Point],
  owner: Size,
  least_area: LeastArea,
) -> Lifetime? {
  proved require @has(half)
  claim (result is not none) == @is_real(half, ring, owner, least_area)

  space = @spaces.left_of(twin(half))
  hole = @all.by_region[space] else panic("each open hole is listed")
  is_real = @nesting.has_island_inside(space, owner) or (hole.lasts and is_large(ring, least_area))
  if is_real { hole.opening.lifetime(@filtration, @all.regions) } else { none }
}

// Every hole has an area of zero or more, so that takes no measuring.
fn is_large(ring: [Point], least_area: LeastArea) -> Bool {
  least_area == 0 or encloses_at_least(ring, least_area)
}

// The rest is only for claims.

pub spec fn OpenHoles.is_real(
  self,
  half: HalfEdge,
  ring: [Point],
  owner: Int,
  least_area: Int,
) -> Bool {
  region = @spaces.regions.by_half.get(twin(half)) else return false
  space = @spaces.by_region.get(region) else return false
  basin = @nesting.basin_by_space.get(space) else return false
  (@nesting.last_island_by_basin.get(basin) else 0) > owner
    or (@all.by_region.get(space) is some(some(hole))
      and hole.lasts
      and (least_area == 0 or shoelace_sum(ring, ring.size) >= 2 * least_area))
}

pub spec fn OpenHoles.has(self, half: HalfEdge) -> Bool { @filtration.mesh.has(half) }

pub spec fn OpenHoles.are_of(self, mesh: Mesh) -> Bool {
  @filtration.mesh.edge_count() == mesh.edge_count()
}

pub spec fn Holes.are_of(self, filtration: Filtration) -> Bool {
  @regions.are_of(filtration) and are_listed(@by_region, filtration)
}

spec fn are_listed(by_region: [Hole?], filtration: Filtration) -> Bool {
  by_region.size == filtration.triangles.arrivals.size + 1 and every listed in by_region {
    if listed is some(hole) { hole.opening.is_in(filtration) }
  }
}
