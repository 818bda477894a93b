// Pairs the edge that opens each hole with the triangle that closes it.

import graph { UnionFind }
import ./filtration { Filtration }
import ./lifetimes { HoleFeature, Lifetime }
import ./regions { Region, Regions, outside }
import ./timeline { Arrival, Timeline }

// A hole, as the edge that opens it and the region whose triangle closes it.
pub data Opening { edge: Arrival, closer: Region }

pub fn Opening.lifetime(self, filtration: Filtration, regions: Regions) -> Lifetime {
  proved require regions.are_of(filtration), @is_in(filtration)

  (mesh, triangle) = (filtration.mesh, regions.triangle(@closer))
  hole = HoleFeature { opened_by: mesh.ends(@edge.id), closed_by: mesh.corners(triangle.id) }
  Lifetime {
    feature: :hole(hole),
    birth: filtration.radius(@edge.stage),
    death: filtration.radius(triangle.stage),
  }
}

pub fn add_hole_lifetimes(edit lifetimes: List<Lifetime>, filtration: Filtration, loops: Timeline) {
  proved require every edge in loops.arrivals { filtration.edges.arrivals.has(edge) }

  regions = Regions(filtration)
  for opening in openings(filtration, loops, regions) {
    lifetimes.push(opening.lifetime(filtration, regions))
  }
}

// This runs time backward. Each triangle is then a new hole, and taking away a loop edge merges the
// regions on its two sides. Of those that merge at one radius, all but the least are the holes that
// opened then.
pub fn openings(filtration: Filtration, loops: Timeline, regions: Regions) -> List<Opening> {
  proved require every edge in loops.arrivals { filtration.edges.arrivals.has(edge) }
  proved require regions.are_of(filtration)
  claim every opening in result { opening.is_in(filtration) }

  var merged = UnionFind.new(), found = List<Opening>()
  for tied in reverse loops.arrivals.chunks_by(edge => edge.stage) {
    // Tied edges open their holes together, so all their sides are found before any is taken away.
    var walls = List<Wall>()
    for edge in tied {
      invariant every wall in walls {
        filtration.edges.arrivals.has(wall.edge) and max(wall.near, wall.far) < regions.count()
      }

      (near, far) = regions.beside(edge)
      walls.push(Wall { edge, near: merged.find(near), far: merged.find(far) })
    }

    for wall in take_away(edit merged, walls) {
      // A hole that closes at the radius where it opens is in no shape.
      if regions.triangle(wall.far).stage == wall.edge.stage { continue }
      found.push(Opening { edge: wall.edge, closer: wall.far })
    }
  }

  found
}

// A loop edge, and the regions on its two sides.
type Wall { edge: Arrival, near: Region, far: Region }

fn Wall.turned(self) -> Wall { Wall { edge: @edge, near: @far, far: @near } }

// Merges the regions that some walls part, and returns the walls, each turned so that its far side
// is the hole that it opened. The regions that merge into one form a tree, whose root is the
// least. Each of the others gets its wall that leads toward that root.
fn take_away(edit merged: UnionFind, walls: [Wall]) -> List<Wall> {
  proved require every wall in walls { max(wall.near, wall.far) < 1 << 32 }
  claim every wall in result { wall.is_among(walls) and wall.far != outside }

  for wall in walls {
    if not merged.union(wall.near, wall.far) { panic("a loop in the plane has two sides") }
  }

  // Most radii have no tie, and skip the cost of the search.
  if walls is [only] {
    return [if only.near < only.far { only } else { only.turned() }]
  }

  var of_roots = List<Wall>(), unreached = Map<Region, List<Wall>>()
  for wall in walls {
    invariant are_among(of_roots, walls)
      and every region, rim in unreached { region != outside and are_among(rim, walls) }

    for side in [wall, wall.turned()] {
      if merged.find(side.near) == side.near {
        of_roots.push(side)
      } else {
        unreached.get_or_insert(side.near, []).push(side)
      }
    }
  }

  var pending: List<List<Wall>> = [of_roots], outward = List<Wall>()
  while pending.pop() is some(rim) {
    decreases pending.size + unreached.size
    invariant every each in pending { are_among(each, walls) }
    invariant every region, each in unreached { region != outside and are_among(each, walls) }

    for wall in rim {
      further = unreached.swap_remove(wall.far) else continue
      outward.push(wall)
      pending.push(further)
    }
  }

  outward
}

// The rest is only for claims.

pub spec fn Opening.is_in(self, filtration: Filtration) -> Bool {
  filtration.edges.arrivals.has(@edge) and outside < @closer <= filtration.triangles.arrivals.size
}

spec fn Wall.is_among(self, walls: [Wall]) -> Bool { walls.has(self) or walls.has(@turned()) }

spec fn are_among(rim: [Wall], walls: [Wall]) -> Bool {
  every wall in rim { wall.is_among(walls) }
}
