// How the edges, as they arrive, join the points into islands.

import graph { UnionFind }
import ./mesh { Mesh }
import ./timeline { Stage, Timeline }

// Every edge does one of two things. A bridge joins two islands. A loop has both ends on one
// island, and so opens a hole, which lasts until a triangle closes it.
pub data EdgeRoles { bridges: Timeline, loops: Timeline }

pub fn EdgeRoles.new(mesh: Mesh, edges: Timeline) -> EdgeRoles {
  claim result.account_for(edges) and result.come_from(edges)

  var islands = UnionFind.new(), bridges = Timeline.new(), loops = Timeline.new()
  for edge in edges.arrivals {
    (a, b) = mesh.vertices(edge.id)
    if islands.union(a, b) { bridges.push(edge) } else { loops.push(edge) }
  }

  EdgeRoles { bridges, loops }
}

// Euler's formula follows from this: at every stage, each edge has been counted in just one role.
pub spec fn EdgeRoles.account_for(self, edges: Timeline) -> Bool {
  every stage: Stage {
    @bridges.total_by(stage) + @loops.total_by(stage) == edges.total_by(stage)
  }
}

pub spec fn EdgeRoles.come_from(self, edges: Timeline) -> Bool {
  (every bridge in @bridges.arrivals { edges.arrivals.has(bridge) })
    and every edge in @loops.arrivals { edges.arrivals.has(edge) }
}
