// The shape of one radius, with its noise set apart.

import ./census { LeastSize }
import ./filtration { Filtration }
import ./geometry { Point }
import ./holes { Holes }
import ./islands { EdgeRoles }
import ./joins { are_edges_of }
import ./lifetimes { Lifetime }
import ./mesh { Mesh }
import ./shape { Ring, bare_islands, is_hole, shores }
import ./timeline { Arrival, Stage }

// The islands are in order of their least points. The noise is all the other points, in order.
pub data CleanedShape { islands: List<RealIsland>, noise: List<Point> }

// This is as an Island is, but only has its real holes.
pub data RealIsland { points: List<Point>, outline: Ring, holes: List<RealHole> }

// The lifetime is the hole's own entry in the list of births and deaths.
pub data RealHole { ring: Ring, lifetime: Lifetime }

pub fn at_stage(
  filtration: Filtration,
  roles: EdgeRoles,
  holes: Holes,
  least_size: LeastSize,
  stage: Stage,
) -> CleanedShape {
  proved require holes.are_of(filtration), roles.come_from(filtration.edges)

  mesh = filtration.mesh
  edges = filtration.edges.arrived_by(stage)
  var (cleaned, island_of) = without_rings(mesh, edges, least_size)
  spaces = holes.spaces_at(filtration, roles, stage, island_of)
  for shore in shores(mesh, edges, filtration.triangles.arrived_by(stage)) {
    owner = island_of[shore.vertices[0]] else continue
    ring = shore.ring(mesh)
    edit island = cleaned.islands[owner]
    if not is_hole(ring) {
      island.outline = ring
    } else if holes.real_beside(shore.first, owner, spaces, filtration) is some(lifetime) {
      island.holes.push(RealHole { ring, lifetime })
    }
  }

  for edit island in cleaned.islands { island.holes.sort_with((a, b) => a.ring < b.ring) }
  cleaned
}

// The real islands, each outlined as if it were a stray, and the real island of each vertex.
fn without_rings(
  mesh: Mesh,
  edges: [Arrival],
  least_size: LeastSize,
) -> (CleanedShape, List<Size?>) {
  proved require are_edges_of(edges, mesh), mesh.points.size <= 1 << 32
  proved require mesh.points.strictly_sorted((a, b) => a < b)
  claim result.1.size == mesh.points.size
  claim every place in result.1 {
    if place is some(k) { k < result.0.islands.size }
  }

  (bare, bare_of) = bare_islands(mesh, edges)
  var islands = List<RealIsland>(), places = List<Size?>()
  for island in take bare {
    if island.points.size >= least_size {
      places.push(islands.size)
      islands.push(RealIsland { points: island.points, outline: island.outline, holes: [] })
    } else {
      places.push(none)
    }
  }

  island_of = bare_of.map(index => places[index])
  var noise = List<Point>()
  for vertex, point in mesh.points {
    if island_of[vertex] is none { noise.push(point) }
  }

  (CleanedShape { islands, noise }, island_of)
}
