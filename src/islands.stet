// How the edges, as they arrive, join the points into islands.

import graph { UnionFind }
import ./joins { are_edges_of, island_count, least_joined, only_a_bridge_removes_an_island }
import ./mesh { Mesh }
import ./timeline { Stage, Timeline }

// Every edge does one of two things. A bridge joins two islands. A loop has both ends on one
// island, and so opens a hole, which lasts until a triangle closes it.
pub data EdgeRoles { bridges: Timeline, loops: Timeline }

pub fn EdgeRoles.new(mesh: Mesh, edges: Timeline) -> EdgeRoles {
  proved require are_edges_of(edges.arrivals, mesh), mesh.points.size <= 1 << 32
  claim result.account_for(edges) and result.come_from(edges)
  claim result.agree_with_island_counts(mesh, edges)

  var islands = UnionFind.new(), bridges = Timeline.new(), loops = Timeline.new()
  for at, edge in edges.arrivals {
    spec done = edges.arrivals[..at]

    invariant every vertex in 0..mesh.points.size {
      islands.smallest_in_set(vertex) == least_joined(mesh, done, vertex)
    }

    invariant every stage: Stage {
      mesh.points.size - bridges.total_by(stage)
        == island_count(mesh, edges.arrivals[..min(at, edges.count_by(stage))])
    }

    proof only_a_bridge_removes_an_island(mesh, edges.arrivals, at)
    (a, b) = mesh.vertices(edge.id)
    if islands.union(a, b) { bridges.push(edge) } else { loops.push(edge) }
  }

  EdgeRoles { bridges, loops }
}

// Each bridge leaves one island fewer.
pub spec fn EdgeRoles.agree_with_island_counts(self, mesh: Mesh, edges: Timeline) -> Bool {
  are_edges_of(edges.arrivals, mesh) and every stage: Stage {
    mesh.points.size - @bridges.total_by(stage) == island_count(mesh, edges.arrived_by(stage))
  }
}

// Euler's formula follows from this: at every stage, each edge has been counted in just one role.
pub spec fn EdgeRoles.account_for(self, edges: Timeline) -> Bool {
  every stage: Stage {
    @bridges.total_by(stage) + @loops.total_by(stage) == edges.total_by(stage)
  }
}

pub spec fn EdgeRoles.come_from(self, edges: Timeline) -> Bool {
  (every bridge in @bridges.arrivals { edges.arrivals.has(bridge) })
    and every edge in @loops.arrivals { edges.arrivals.has(edge) }
}
