// Which vertices some edges join. This is what claims mean by an island, and no code uses it.

import ./geometry { Point }
import ./mesh { Mesh }
import ./timeline { Arrival }

pub spec fn are_edges_of(edges: [Arrival], mesh: Mesh) -> Bool {
  every edge in edges { edge.id < mesh.edge_count() }
}

// The least vertex that a chain of the edges leads to from a vertex.
pub spec fn least_joined(mesh: Mesh, edges: [Arrival], vertex: Int) -> Int {
  require are_edges_of(edges, mesh), vertex >= 0
  decreases edges.size
  claim 0 <= result <= vertex

  last = edges.last() else return vertex
  (rest, ends) = (edges[..edges.size - 1], mesh.vertices(last.id))
  (a, b) = (least_joined(mesh, rest, ends.0), least_joined(mesh, rest, ends.1))
  own = least_joined(mesh, rest, vertex)
  if own == a or own == b { min(a, b) } else { own }
}

// Each island has one least vertex.
pub spec fn island_count(mesh: Mesh, edges: [Arrival]) -> Int {
  require are_edges_of(edges, mesh)

  range_list(0, mesh.points.size).count(vertex => least_joined(mesh, edges, vertex) == vertex)
}

pub proof fn the_least_is_its_own(mesh: Mesh, edges: [Arrival], vertex: Int) {
  require are_edges_of(edges, mesh), vertex >= 0
  decreases edges.size
  claim least_joined(mesh, edges, least_joined(mesh, edges, vertex))
    == least_joined(mesh, edges, vertex)

  if edges.last() is some(last) {
    (rest, ends) = (edges[..edges.size - 1], mesh.vertices(last.id))
    the_least_is_its_own(mesh, rest, vertex)
    the_least_is_its_own(mesh, rest, ends.0)
    the_least_is_its_own(mesh, rest, ends.1)
  }
}

// An edge leaves one island fewer if its ends weren't joined, and otherwise changes nothing.
pub proof fn only_a_bridge_removes_an_island(mesh: Mesh, edges: [Arrival], at: Int) {
  require are_edges_of(edges, mesh), 0 <= at < edges.size

  spec (before, after, ends) = (edges[..at], edges[..at + 1], mesh.vertices(edges[at].id))
  spec (a, b) = (least_joined(mesh, before, ends.0), least_joined(mesh, before, ends.1))
  claim island_count(mesh, after) == island_count(mesh, before) - Int(a != b)

  the_least_is_its_own(mesh, before, ends.0)
  vertices = range_list(0, mesh.points.size)
  if a == b {
    count_same(
      vertices,
      v => least_joined(mesh, before, v) == v,
      v => least_joined(mesh, after, v) == v,
    )
  } else {
    count_differs_at(
      vertices,
      max(a, b),
      v => least_joined(mesh, before, v) == v,
      v => least_joined(mesh, after, v) == v,
    )
  }
}

// These two say what `least_joined` means, without its steps. It never parts an edge's ends.
pub proof fn an_edge_joins_its_ends(mesh: Mesh, edges: [Arrival], at: Int) {
  require are_edges_of(edges, mesh), 0 <= at < edges.size
  decreases edges.size

  spec ends = mesh.vertices(edges[at].id)
  claim least_joined(mesh, edges, ends.0) == least_joined(mesh, edges, ends.1)

  if at < edges.size - 1 { an_edge_joins_its_ends(mesh, edges[..edges.size - 1], at) }
}

// And if no edge leads out of some points, it doesn't either.
pub proof fn only_edges_join(mesh: Mesh, edges: [Arrival], side: [Point], vertex: Int) {
  require are_edges_of(edges, mesh), 0 <= vertex < mesh.points.size
  require every edge in edges {
    side.has(mesh.ends(edge.id)[0]) == side.has(mesh.ends(edge.id)[1])
  }

  decreases edges.size
  claim side.has(mesh.points[least_joined(mesh, edges, vertex)]) == side.has(mesh.points[vertex])

  if edges.last() is some(last) {
    (rest, ends) = (edges[..edges.size - 1], mesh.vertices(last.id))
    only_edges_join(mesh, rest, side, vertex)
    only_edges_join(mesh, rest, side, ends.0)
    only_edges_join(mesh, rest, side, ends.1)
  }
}
