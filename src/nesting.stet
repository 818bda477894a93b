// Which holes have a real island inside them. Those holes are always real, since a map that filled
// one in would paint over that island.
//
// The island may lie within a ring of noise, so first rub out the noise. The spaces then run
// together into basins. The basin of a real island's hole has that island on its outer shore, and
// its other shores are those of real islands inside the hole.
//
// Real islands are numbered in order of their least points, so an island comes before all those
// that lie inside it. A hole therefore has a real island inside it just when the last real island
// on its basin's shores isn't the hole's own.

import graph { UnionFind }
import ./islands { EdgeRoles }
import ./joins { are_edges_of }
import ./mesh { Mesh, half_of, twin }
import ./spaces { Space, Spaces }
import ./timeline { Arrival, Stage }

// A basin is named by its least space.
pub type Basin = Space

pub type Nesting {
  pub readonly basin_by_space: List<Basin>,
  pub readonly last_island_by_basin: List<Size>,
}
  claim every basin in @basin_by_space { basin < @last_island_by_basin.size }

// `island_of` has the number of each vertex's real island, or none if it's noise.
pub fn Nesting.new(
  mesh: Mesh,
  roles: EdgeRoles,
  stage: Stage,
  spaces: Spaces,
  island_of: [Size?],
) -> Nesting {
  proved require are_edges_of(roles.loops.arrivals, mesh),
    are_edges_of(roles.bridges.arrivals, mesh)
  proved require spaces.are_of(mesh), island_of.size == mesh.points.size
  claim result.basin_by_space.size == spaces.regions.count()

  basins = without_noise(spaces, roles.loops.arrived_by(stage), mesh, island_of)
  lasts = last_islands(basins, spaces, roles.bridges.still_to_come(stage), mesh, island_of)
  Nesting { basin_by_space: basins, last_island_by_basin: lasts }
}

// Whether another real island lies anywhere inside a hole of the real island `owner`.
pub fn Nesting.has_island_inside(self, hole: Space, owner: Size) -> Bool {
  proved require hole < @basin_by_space.size

  @last_island_by_basin[@basin_by_space[hole]] > owner
}

// Each space's basin. Only a loop has different spaces on its two sides.
fn without_noise(spaces: Spaces, loops: [Arrival], mesh: Mesh, island_of: [Size?]) -> List<Basin> {
  proved require are_edges_of(loops, mesh), spaces.are_of(mesh), island_of.size == mesh.points.size

  var merged = UnionFind.new()
  for edge in loops {
    half = half_of(edge.id)
    if island_of[mesh.origin(half)] is none {
      _ = merged.union(spaces.left_of(half), spaces.left_of(twin(half)))
    }
  }

  merged.labels(spaces.regions.count())
}

// The last real island on each basin's shores. The bridges that are still to come join up all the
// islands, so each island in a basin has one that leads into it, and only their ends need a look.
// A basin that no bridge crosses has no island in it, and its zero is beyond no owner.
fn last_islands(
  basins: [Basin],
  spaces: Spaces,
  bridges: [Arrival],
  mesh: Mesh,
  island_of: [Size?],
) -> List<Size> {
  proved require are_edges_of(bridges, mesh),
    spaces.are_of(mesh),
    island_of.size == mesh.points.size
  proved require basins.size == spaces.regions.count(),
    every basin in basins { basin < basins.size }

  var by_basin = List.filled(basins.size, Size(0))
  for bridge in bridges {
    (a, b) = mesh.vertices(bridge.id)
    edit last = by_basin[basins[spaces.left_of(half_of(bridge.id))]]
    for end in [a, b] {
      if island_of[end] is some(island) { last = max(last, island) }
    }
  }

  by_basin
}
