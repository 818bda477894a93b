// The shape of one radius, as outlines, holes and stray points.

import graph { UnionFind }
import ./filtration { Filtration }
import ./geometry { Point, turns_left }
import ./joins {
  an_edge_joins_its_ends, are_edges_of, island_count, least_joined, the_least_is_its_own,
}
import ./mesh { HalfEdge, Mesh, Vertex, edge_of, twin }
import ./timeline { Arrival, Stage }

// The islands are in order of their least points. They include the stray points, and any island
// that lies in another's hole.
pub data Shape { islands: List<Island> }

// The points are in order. The outline runs counterclockwise, and each hole runs clockwise. The
// holes are in order of their first points, and then of the points that follow.
pub data Island { points: List<Point>, outline: Ring, holes: List<Ring> }

// A closed walk along edges. It starts at its least point, which isn't repeated at the end. It goes
// out and back along an edge that has the same open space on both sides, so it can pass a point
// more than once, and may enclose no area. If that's its least point, it starts at the pass that
// makes the list come first in order.
pub type Ring = List<Point>

// A stray point is an island with no edge. Its outline is just that point.
pub fn Island.is_stray(self) -> Bool { @points.size == 1 }

pub fn Shape.strays(self) -> List<Point> {
  @islands.filter_map(island => if island.is_stray() { island.points[0] } else { none })
}

// The outlines of the islands that aren't strays.
pub fn Shape.outlines(self) -> List<Ring> {
  @islands.filter_map(island => if island.is_stray() { none } else { island.outline })
}

pub fn Shape.holes(self) -> List<Ring> { @islands.flat_map(island => island.holes) }

pub fn at_stage(filtration: Filtration, stage: Stage) -> Shape {
  claim are_joined_by(result.islands, filtration.mesh, filtration.edges.arrived_by(stage))
  claim every island in result.islands { island.keeps_to_its_points() and island.holes.is_sorted() }
  claim bare_islands(filtration.mesh, filtration.edges.arrived_by(stage)) returns _
  claim if bare_islands(filtration.mesh, filtration.edges.arrived_by(stage)) returns bare {
    every k, island in result.islands { island.points == bare.islands[k].points }
  }

  mesh = filtration.mesh
  edges = filtration.edges.arrived_by(stage)
  bare = bare_islands(mesh, edges)
  spec start = bare.islands
  var islands = take bare.islands
  for shore in shores(mesh, edges, filtration.triangles.arrived_by(stage)) {
    invariant islands.size == start.size
    invariant every k, each in islands {
      each.points == start[k].points and each.keeps_to_its_points()
    }

    (ring, owner) = (shore.ring(mesh), bare.island_of[shore.vertices[0]])
    prove every vertex in shore.vertices { start[owner].points.has(mesh.points[vertex]) }
    prove every point in ring { start[owner].points.has(point) }
    edit island = islands[owner]
    if is_hole(ring) { island.holes.push(ring) } else { island.outline = ring }
  }

  for at in 0..islands.size {
    invariant islands.size == start.size
    invariant every k, each in islands {
      each.points == start[k].points and each.keeps_to_its_points()
    }

    invariant every k in 0..at { islands[k].holes.is_sorted() }

    islands[at].holes.sort()
  }

  Shape { islands }
}

// The islands, each outlined as if it were a stray at its least point, and each vertex's island.
pub data BareIslands { islands: List<Island>, island_of: List<Size> }

pub fn bare_islands(mesh: Mesh, edges: [Arrival]) -> BareIslands {
  proved require are_edges_of(edges, mesh), mesh.points.size <= 1 << 32
  proved require mesh.points.strictly_sorted((a, b) => a < b)
  claim are_joined_by(result.islands, mesh, edges) and result.island_of.size == mesh.points.size
  claim every island in result.islands { island.keeps_to_its_points() }
  claim every vertex, k in result.island_of {
    k < result.islands.size
      and result.islands[k].points[0] == mesh.points[least_joined(mesh, edges, vertex)]
  }

  var islands = List<Island>(), island_of = List<Size>()
  for vertex, least in least_vertices(mesh, edges) {
    invariant island_of.size == vertex and islands.size <= vertex
    invariant islands.size
      == range_list(0, vertex).count(each => least_joined(mesh, edges, each) == each)
    invariant are_gathered(islands, mesh, edges, vertex)
    invariant every island in islands {
      island.holes.is_empty() and island.outline == [island.points[0]]
    }

    invariant every earlier, k in island_of {
      k < islands.size and islands[k].points[0] == mesh.points[least_joined(mesh, edges, earlier)]
    }

    proof the_least_is_its_own(mesh, edges, vertex)
    point = mesh.points[vertex]
    prove every island in islands {
      every earlier in island.points { earlier < point }
    }

    if vertex == least {
      island_of.push(islands.size)
      islands.push(Island { points: [point], outline: [point], holes: [] })
    } else {
      island_of.push(island_of[least])
      islands[island_of[least]].points.push(point)
    }

    prove islands[island_of[vertex]].points.has(point)
  }

  BareIslands { islands, island_of }
}

// The least vertex of each vertex's island.
fn least_vertices(mesh: Mesh, edges: [Arrival]) -> List<Size> {
  proved require are_edges_of(edges, mesh), mesh.points.size <= 1 << 32
  claim result.size == mesh.points.size
  claim every vertex, least in result { least == least_joined(mesh, edges, vertex) }

  var sets = UnionFind.new()
  for at, edge in edges {
    invariant every vertex in 0..mesh.points.size {
      sets.smallest_in_set(vertex) == least_joined(mesh, edges[..at], vertex)
    }

    (a, b) = mesh.vertices(edge.id)
    _ = sets.union(a, b)
  }

  sets.labels(mesh.points.size)
}

// A closed walk that has open space on its right, and the half-edge that it sets out along.
pub data Shore { vertices: List<Vertex>, first: HalfEdge }

pub fn Shore.ring(self, mesh: Mesh) -> Ring {
  proved require @vertices.size > 0, mesh.has_vertices(@vertices)

  from_least(@vertices).map(vertex => mesh.points[vertex])
}

// Each island with an edge has one shore around it, and one in each of its holes.
pub fn shores(mesh: Mesh, edges: [Arrival], triangles: [Arrival]) -> List<Shore> {
  proved require are_edges_of(edges, mesh)
  proved require every triangle in triangles { triangle.id < 2 * mesh.edge_count() }
  claim every shore in result {
    mesh.has(shore.first)
      and shore.vertices.size > 0
      and is_on_one_island(shore.vertices, mesh, edges)
  }

  var has_edge = List.filled(mesh.edge_count(), false)
  for at, edge in edges {
    proof an_edge_joins_its_ends(mesh, edges, at)
    has_edge[edge.id] = true
  }

  var is_unwalked = List.filled_by(2 * has_edge.size, half => has_edge[edge_of(half)])
  for triangle in triangles {
    invariant only_marks_halves(is_unwalked, has_edge)

    for side in mesh.sides(triangle.id) { is_unwalked[twin(side)] = false }
  }

  var found = List<Shore>()
  for first in 0..is_unwalked.size {
    if is_unwalked[first] {
      vertices = walk(mesh, has_edge, edit is_unwalked, first, proof_only(edges))
      found.push(Shore { vertices, first })
    }
  }

  found
}

// Follows a shore until it comes to a half-edge that's been walked.
fn walk(
  mesh: Mesh,
  has_edge: [Bool],
  edit is_unwalked: [Bool],
  first: HalfEdge,
  edges: ProofOnly<List<Arrival>>,
) -> List<Vertex> {
  proved require are_edges_of(edges, mesh), has_edge.size == mesh.edge_count()
  proved require marks_joined_ends(has_edge, mesh, edges), only_marks_halves(is_unwalked, has_edge)
  proved require mesh.has(first), is_unwalked[first]
  claim result.size > 0 and is_on_one_island(result, mesh, edges)
  claim only_marks_halves(is_unwalked, has_edge)

  var shore = List<Vertex>(), half = first
  spec least = least_joined(mesh, edges, mesh.origin(first))
  for step in 0..is_unwalked.size + 1 {
    invariant is_unwalked.count(is_left => is_left) + step <= is_unwalked.size
    invariant least_joined(mesh, edges, mesh.origin(half)) == least
    invariant every vertex in shore {
      vertex < mesh.points.size and least_joined(mesh, edges, vertex) == least
    }

    if not is_unwalked[half] { return shore }
    is_unwalked[half] = false
    shore.push(mesh.origin(half))
    half = sharpest_right(mesh, has_edge, half)
  }

  never
}

// At a dead end, this is the way back.
fn sharpest_right(mesh: Mesh, has_edge: [Bool], arriving: HalfEdge) -> HalfEdge {
  proved require has_edge.size == mesh.edge_count(), mesh.has(arriving), has_edge[edge_of(arriving)]
  claim mesh.has(result) and mesh.origin(result) == mesh.origin(twin(arriving))

  back = twin(arriving)
  var leaving = mesh.counterclockwise(back)
  spec var passed = List.filled(2 * mesh.edge_count(), false).with_item_at(back, true)
  for step in 0..2 * mesh.edge_count() {
    // A ring can only come back to where it began, and the way back has an edge.
    invariant passed.size == 2 * mesh.edge_count() and mesh.has(leaving)
    invariant passed[mesh.clockwise(leaving)] and (leaving == back or not passed[leaving])
    invariant every other in 0..passed.size {
      if passed[other] and other != back { passed[mesh.clockwise(other)] }
    }

    invariant passed.count(is_passed => is_passed) == step + 1

    if has_edge[edge_of(leaving)] { return leaving }
    spec passed = passed.with_item_at(leaving, true)
    leaving = mesh.counterclockwise(leaving)
  }

  never
}

// Vertices are numbered in the order of their points. A shore never takes the same step twice, so
// the next vertex decides among the passes of the least.
fn from_least(shore: [Vertex]) -> List<Vertex> {
  proved require shore.size > 0
  claim result.size == shore.size and every vertex in result { shore.has(vertex) }

  var start = 0
  for at, vertex in shore {
    if vertex > shore[start] { continue }
    if vertex < shore[start] or shore[(at + 1) % shore.size] < shore[(start + 1) % shore.size] {
      start = at
    }
  }

  shore[start..] + shore[..start]
}

// A hole has a right turn whenever it passes its least point. An outline has to go around that
// point at least once, by turning left or doubling back.
pub fn is_hole(ring: [Point]) -> Bool {
  for at, point in ring {
    if point != ring[0] { continue }
    (before, after) = (ring[(at - 1).floor_mod(ring.size)], ring[(at + 1) % ring.size])
    if not turns_left(after, point, before) { return false }
  }

  true
}

// The rest is only for claims.

// Its outline and holes only pass through its own points.
pub spec fn Island.keeps_to_its_points(self) -> Bool {
  (every point in @outline { @points.has(point) }) and every hole in @holes {
    every point in hole { @points.has(point) }
  }
}

// Each island has, in order, just the points that the edges join to its first, and none is missing.
pub spec fn are_joined_by(islands: [Island], mesh: Mesh, edges: [Arrival]) -> Bool {
  are_edges_of(edges, mesh)
    and islands.size == island_count(mesh, edges)
    and are_gathered(islands, mesh, edges, mesh.points.size)
}

// The same, for the first `count` vertices.
spec fn are_gathered(islands: [Island], mesh: Mesh, edges: [Arrival], count: Int) -> Bool {
  require are_edges_of(edges, mesh), 0 <= count <= mesh.points.size

  (every island in islands {
    island.points.size > 0
      and island.points.strictly_sorted((a, b) => a < b)
      and (every point in island.points { mesh.points[..count].has(point) })
      and every vertex in 0..count {
        island.points.has(mesh.points[vertex])
          == (island.points[0] == mesh.points[least_joined(mesh, edges, vertex)])
      }
  })
    and (every j in 0..islands.size {
      every i in 0..j { islands[i].points[0] < islands[j].points[0] }
    })
    and every vertex in 0..count {
      any island in islands { island.points.has(mesh.points[vertex]) }
    }
}

spec fn is_on_one_island(shore: [Vertex], mesh: Mesh, edges: [Arrival]) -> Bool {
  require are_edges_of(edges, mesh)

  every vertex in shore {
    vertex < mesh.points.size
      and least_joined(mesh, edges, vertex) == least_joined(mesh, edges, shore[0])
  }
}

spec fn marks_joined_ends(has_edge: [Bool], mesh: Mesh, edges: [Arrival]) -> Bool {
  require are_edges_of(edges, mesh), has_edge.size == mesh.edge_count()

  every id, is_marked in has_edge {
    spec ends = mesh.vertices(id)
    if is_marked {
      least_joined(mesh, edges, ends.0) == least_joined(mesh, edges, ends.1)
    }
  }
}

spec fn only_marks_halves(halves: [Bool], has_edge: [Bool]) -> Bool {
  halves.size == 2 * has_edge.size and every half, is_marked in halves {
    if is_marked { has_edge[half / 2] }
  }
}
