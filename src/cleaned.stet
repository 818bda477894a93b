// The shape of one radius, with its noise set apart.

part noise, least_area

import ./census { LeastSize, real_count, real_islands_are_counted }
import ./filtration { Filtration }
import ./geometry { Point, shoelace_sum }
import ./holes { Holes, LeastArea, Spaces }
import ./islands { EdgeRoles }
import ./joins { are_edges_of }
import ./lifetimes { Lifetime }
import ./mesh { Mesh }
import ./shape { Island, Ring, Shore, are_joined_by, bare_islands, is_hole, shores }
import ./timeline { Arrival, Stage }

// The islands are in order of their least points. The noise is all the other points, in order.
pub data CleanedShape { islands: List<RealIsland>, noise: List<Point> }

// This is as an Island is, but only has its real holes.
pub data RealIsland { points: List<Point>, outline: Ring, holes: List<RealHole> }

// The lifetime is the hole's own entry in the list of births and deaths.
pub data RealHole { ring: Ring, lifetime: Lifetime }

pub fn at_stage(
  filtration: Filtration,
  roles: EdgeRoles,
  holes: Holes,
  least_size: LeastSize,
  least_area: LeastArea,
  stage: Stage,
) -> CleanedShape {
  proved require holes.are_of(filtration), roles.come_from(filtration.edges)
  claim if bare_islands(filtration.mesh, filtration.edges.arrived_by(stage)) returns bare {
    result.sorts_out(bare.0, filtration.mesh.points, least_size)
  }

  claim result.shares_out(filtration.mesh.points)
  claim result.islands.size
    == real_count(filtration.mesh, filtration.edges.arrived_by(stage), least_size)

  // Only the choice of holes depends on the least area.
  spec arrived = filtration.edges.arrived_by(stage)
  spec filled = filtration.triangles.arrived_by(stage)
  claim without_rings(filtration.mesh, arrived, least_size) returns _
  claim shores(filtration.mesh, arrived, filled) returns _
  claim if without_rings(filtration.mesh, arrived, least_size) returns bare {
    holes.spaces_at(filtration, roles, stage, bare.1) returns _
  }

  claim if without_rings(filtration.mesh, arrived, least_size) returns bare
      and holes.spaces_at(filtration, roles, stage, bare.1) returns open
      and shores(filtration.mesh, arrived, filled) returns all {
    spec drawn = Sketch {
      mesh: filtration.mesh,
      bare: bare.0.islands,
      island_of: bare.1,
      shores: all,
      holes,
      spaces: open,
    }

    result.noise == bare.0.noise
      and result.islands.size == bare.0.islands.size
      and every k, island in result.islands { drawn.gives(island, k, least_area, all.size) }
  }

  mesh = filtration.mesh
  edges = filtration.edges.arrived_by(stage)
  var (cleaned, island_of) = without_rings(mesh, edges, least_size)
  spaces = holes.spaces_at(filtration, roles, stage, island_of)
  found = shores(mesh, edges, filtration.triangles.arrived_by(stage))
  spec sketch = Sketch { mesh, bare: cleaned.islands, island_of, shores: found, holes, spaces }
  for at, shore in found {
    invariant every k, each in cleaned.islands { sketch.gives(each, k, least_area, at) }

    owner = island_of[shore.vertices[0]] else continue
    ring = shore.ring(mesh)
    edit island = cleaned.islands[owner]
    if not is_hole(ring) {
      island.outline = ring
    } else if holes.real_beside(shore.first, ring, owner, least_area, spaces, filtration)
        is some(lifetime) {
      island.holes.push(RealHole { ring, lifetime })
    }
  }

  for edit island in cleaned.islands {
    invariant every k, each in cleaned.islands { sketch.gives(each, k, least_area, found.size) }

    island.holes.sort_with((a, b) => a.ring < b.ring)
  }

  cleaned
}
