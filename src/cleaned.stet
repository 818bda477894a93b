// The shape of one radius, with its noise set apart.

part noise, least_area

import ./census { LeastSize, real_count, real_islands_are_counted }
import ./filtration { Filtration }
import ./geometry { Point, shoelace_sum }
import ./holes { Holes, LeastArea, OpenHoles }
import ./islands { EdgeRoles }
import ./joins { are_edges_of }
import ./lifetimes { Lifetime }
import ./mesh { Mesh }
import ./shape { Island, Ring, Shore, are_joined_by, bare_islands, is_hole, shores }
import ./timeline { Arrival, Stage }

// The islands are in order of their least points. The noise is all the other points, in order.
pub data CleanedShape { islands: List<RealIsland>, noise: List<Point> }

// This is as an Island is, but only has its real holes.
pub data RealIsland { points: List<Point>, outline: Ring, holes: List<RealHole> }

// The lifetime is the hole's own entry in the list of births and deaths.
pub data RealHole { ring: Ring, lifetime: Lifetime }

pub fn at_stage(
  filtration: Filtration,
  roles: EdgeRoles,
  holes: Holes,
  least_size: LeastSize,
  least_area: LeastArea,
  stage: Stage,
) -> CleanedShape {
  proved require holes.are_of(filtration), roles.come_from(filtration.edges)

  spec mesh = filtration.mesh
  spec edges = filtration.edges.arrived_by(stage)
  claim if bare_islands(mesh, edges) returns bare {
    result.sorts_out(bare.islands, mesh.points, least_size)
  }

  claim result.shares_out(mesh.points)
  claim result.islands.size == real_count(mesh, edges, least_size)
  claim Sketch.new(filtration, roles, holes, least_size, stage) returns _
  claim if Sketch.new(filtration, roles, holes, least_size, stage) returns sketch {
    sketch.is_drawn_as(result, least_area)
  }

  Sketch(filtration, roles, holes, least_size, stage).draw(least_area)
}

// All that a cleaned shape is drawn from, except the least area. So that can only affect which
// holes are drawn, as least_area.stet proves.
type Sketch { mesh: read Mesh, ringless: Ringless, shores: List<Shore>, holes: OpenHoles }

fn Sketch.new(
  filtration: Filtration,
  roles: EdgeRoles,
  holes: Holes,
  least_size: LeastSize,
  stage: Stage,
) -> Sketch {
  proved require holes.are_of(filtration), roles.come_from(filtration.edges)
  claim result.is_ready()

  (mesh, edges) = (filtration.mesh, filtration.edges.arrived_by(stage))
  ringless = without_rings(mesh, edges, least_size)
  open = holes.open_at(filtration, roles, stage, ringless.island_of)
  found = shores(mesh, edges, filtration.triangles.arrived_by(stage))
  Sketch { mesh, ringless, shores: found, holes: open }
}

// Gives each real island its outline and its real holes.
fn Sketch.draw(take self, least_area: LeastArea) -> CleanedShape {
  proved require @is_ready()

  spec sketch = old self
  claim sketch.is_drawn_as(result, least_area)

  var cleaned = take @ringless.shape
  for at, shore in @shores {
    invariant every k, each in cleaned.islands { sketch.gives(each, k, least_area, at) }

    owner = @ringless.island_of[shore.vertices[0]] else continue
    ring = shore.ring(@mesh)
    edit island = cleaned.islands[owner]
    if not is_hole(ring) {
      island.outline = ring
    } else if @holes.real_beside(shore.first, ring, owner, least_area) is some(lifetime) {
      island.holes.push(RealHole { ring, lifetime })
    }
  }

  for edit island in cleaned.islands {
    invariant every k, each in cleaned.islands {
      sketch.gives(each, k, least_area, sketch.shores.size)
    }

    island.holes.sort_with((a, b) => a.ring < b.ring)
  }

  cleaned
}

// Each vertex, half-edge and island that it names exists, and no hole has been drawn.
spec fn Sketch.is_ready(self) -> Bool {
  @holes.are_of(@mesh)
    and @ringless.island_of.size == @mesh.points.size
    and (every place in @ringless.island_of { (place else -1) < @ringless.shape.islands.size })
    and (every island in @ringless.shape.islands { island.holes.is_empty() })
    and every shore in @shores {
      @mesh.has(shore.first) and shore.vertices.size > 0 and @mesh.has_vertices(shore.vertices)
    }
}
