// The pieces that one stage's edges cut the plane into. Each is the outside, a filled triangle, or
// a hole less any islands that lie in it.

import graph { UnionFind }
import ./mesh { HalfEdge, Mesh }
import ./regions { Region, Regions }
import ./timeline { Stage, Timeline }

// A space is named by its least region. For a hole, that's the one that closes it.
pub type Space = Region

pub type Spaces { pub readonly regions: read Regions, pub readonly by_region: List<Space> }
  claim @by_region.size == @regions.count()
    and every space in @by_region { space < @regions.count() }

// Two regions are in one space if just loops that are still to come lie between them.
pub fn Spaces.new(regions: Regions, loops: Timeline, stage: Stage) -> Spaces {
  proved require every edge in loops.arrivals { regions.has_edge(edge) }

  var merged = UnionFind.new()
  for edge in loops.still_to_come(stage) {
    (near, far) = regions.beside(edge)
    _ = merged.union(near, far)
  }

  Spaces { regions, by_region: merged.labels(regions.count()) }
}

pub fn Spaces.left_of(self, half: HalfEdge) -> Space {
  proved require @regions.has(half)

  @by_region[@regions.left_of(half)]
}

pub spec fn Spaces.are_of(self, mesh: Mesh) -> Bool {
  @regions.by_half.size == 2 * mesh.edge_count()
}
