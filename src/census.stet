// How many real islands there are at each stage. An island is real if it has enough points.

import graph { UnionFind }
import ./filtration { Filtration }
import ./geometry { Point }
import ./joins { are_edges_of, least_joined, the_least_is_its_own }
import ./mesh { Mesh }
import ./shape { Island, are_joined_by }
import ./timeline { Arrival, Stage }

pub type LeastSize = Int where it >= 1

// The result has a count for each stage.
pub fn real_islands_by_stage(filtration: Filtration, least_size: LeastSize) -> List<Size> {
  claim result.size == filtration.last_stage() + 1 and are_counted(result, filtration, least_size)

  (mesh, edges) = (filtration.mesh, filtration.edges.arrivals)

  // An island's size is kept at its least vertex, and its other vertices have zero.
  var islands = UnionFind.new(), sizes = List.filled(mesh.points.size, Size(1))
  var real = sizes.count(size => size >= least_size), counts = List<Size>()
  proof no_edges(mesh, edges[..0], least_size)
  for at, edge in edges {
    spec done = edges[..at]

    invariant sizes.size == mesh.points.size and real == real_count(mesh, done, least_size)
    invariant every vertex in 0..mesh.points.size {
      islands.smallest_in_set(vertex) == least_joined(mesh, done, vertex)
    }

    invariant every vertex, size in sizes { size == island_size(mesh, done, vertex) }
    invariant counts.size == if at == 0 { 0 } else { edges[at - 1].stage }
    invariant are_counted(counts, filtration, least_size)

    proof sizes_add_up(mesh, edges, at)
    proof an_edge_updates_the_real_count(mesh, edges, at, least_size)

    // A stage is only counted once all of its edges are in.
    counts.grow_to(edge.stage, real)
    ends = mesh.vertices(edge.id)
    (a, b) = (islands.find(ends.0), islands.find(ends.1))
    if not islands.union(a, b) { continue }

    size = sizes[a] + sizes[b]
    real += Int(size >= least_size) - Int(sizes[a] >= least_size) - Int(sizes[b] >= least_size)
    sizes[max(a, b)] = 0
    sizes[min(a, b)] = size
  }

  counts.grow_to(filtration.last_stage() + 1, real)
  counts
}

// The stages from `from` up to but not including `until`.
pub data Run { from: Stage, until: Stage }

// Each longest run of stages that have the wanted count, in order.
pub fn runs_of(counts: [Size], wanted: Int) -> List<Run> {
  claim every run in result { run.from < run.until <= counts.size }
  claim every j in 0..result.size {
    every i in 0..j { result[i].until < result[j].from }
  }

  claim every stage, count in counts {
    (count == wanted) == any run in result { run.from <= stage < run.until }
  }

  var runs = List<Run>()
  for stage, count in counts {
    if count != wanted { continue }
    if edit runs.last() is some(last) and last.until == stage {
      last.until += 1
    } else {
      runs.push(Run { from: stage, until: stage + 1 })
    }
  }

  runs
}

// The rest is only for claims.

pub spec fn are_counted(counts: [Size], filtration: Filtration, least_size: Int) -> Bool {
  every stage, count in counts {
    count == real_count(filtration.mesh, filtration.edges.arrived_by(stage), least_size)
  }
}

// How many vertices have this one as the least of their island.
pub spec fn island_size(mesh: Mesh, edges: [Arrival], least: Int) -> Int {
  require are_edges_of(edges, mesh)

  range_list(0, mesh.points.size).count(vertex => least_joined(mesh, edges, vertex) == least)
}

pub spec fn real_count(mesh: Mesh, edges: [Arrival], least_size: Int) -> Int {
  require are_edges_of(edges, mesh)

  range_list(0, mesh.points.size).count(vertex => island_size(mesh, edges, vertex) >= least_size)
}

proof fn no_edges(mesh: Mesh, edges: [Arrival], least_size: Int) {
  require edges.is_empty()
  claim every vertex in 0..mesh.points.size { island_size(mesh, edges, vertex) == 1 }
  claim real_count(mesh, edges, least_size) == if least_size <= 1 { mesh.points.size } else { 0 }
}

// An edge between two islands puts all their points under the lesser of their least vertices.
proof fn sizes_add_up(mesh: Mesh, edges: [Arrival], at: Int) {
  require are_edges_of(edges, mesh), 0 <= at < edges.size

  spec (before, after, ends) = (edges[..at], edges[..at + 1], mesh.vertices(edges[at].id))
  spec (a, b) = (least_joined(mesh, before, ends.0), least_joined(mesh, before, ends.1))
  spec (x, y) = (island_size(mesh, before, a), island_size(mesh, before, b))
  claim every vertex in 0..mesh.points.size {
    island_size(mesh, after, vertex)
      == if a == b or (vertex != a and vertex != b) {
        island_size(mesh, before, vertex)
      } else if vertex == min(a, b) {
        x + y
      } else {
        0
      }
  }
}

proof fn an_edge_updates_the_real_count(mesh: Mesh, edges: [Arrival], at: Int, least_size: Int) {
  require are_edges_of(edges, mesh), 0 <= at < edges.size, least_size >= 1

  spec (before, after, ends) = (edges[..at], edges[..at + 1], mesh.vertices(edges[at].id))
  spec (a, b) = (least_joined(mesh, before, ends.0), least_joined(mesh, before, ends.1))
  spec (x, y) = (island_size(mesh, before, a), island_size(mesh, before, b))
  spec gain = Int(x + y >= least_size) - Int(x >= least_size) - Int(y >= least_size)
  claim real_count(mesh, after, least_size)
    == real_count(mesh, before, least_size) + if a == b { 0 } else { gain }

  sizes_add_up(mesh, edges, at)
  vertices = range_list(0, mesh.points.size)
  if a != b {
    count_differs_at(
      vertices,
      max(a, b),
      v => island_size(mesh, before, v) >= least_size,
      v => v != max(a, b) and island_size(mesh, before, v) >= least_size,
    )
    count_differs_at(
      vertices,
      min(a, b),
      v => v != max(a, b) and island_size(mesh, before, v) >= least_size,
      v => island_size(mesh, after, v) >= least_size,
    )
  }
}

// Counting the large islands of a shape gives the same number as counting their least vertices.
pub proof fn real_islands_are_counted(
  islands: [Island],
  mesh: Mesh,
  edges: [Arrival],
  least_size: Int,
) {
  require are_joined_by(islands, mesh, edges), least_size >= 1
  require mesh.points.strictly_sorted((a, b) => a < b)
  claim islands.count(island => island.points.size >= least_size)
    == real_count(mesh, edges, least_size)

  prove every vertex, point in mesh.points {
    (least_joined(mesh, edges, vertex) == vertex)
      == any island in islands { island.points[0] == point }
  } by {
    the_least_is_its_own(mesh, edges, vertex)
  }

  prove every island in islands {
    every vertex, point in mesh.points {
      if island.points[0] == point { island.points.size == island_size(mesh, edges, vertex) }
    }
  } by {
    size_is_counted(island.points, mesh, edges, vertex, mesh.points.size)
  }

  large_ones_are_counted(islands, mesh, edges, least_size, mesh.points.size)
}

// Some points are as many as their vertices, which are among the first `count`.
proof fn size_is_counted(points: [Point], mesh: Mesh, edges: [Arrival], least: Int, count: Int) {
  require are_edges_of(edges, mesh), 0 <= count <= mesh.points.size
  require mesh.points.strictly_sorted((a, b) => a < b), points.strictly_sorted((a, b) => a < b)
  require every point in points { mesh.points[..count].has(point) }
  require every vertex in 0..count {
    points.has(mesh.points[vertex]) == (least_joined(mesh, edges, vertex) == least)
  }

  decreases count
  claim points.size
    == range_list(0, count).count(vertex => least_joined(mesh, edges, vertex) == least)

  if count > 0 {
    rest = if points.has(mesh.points[count - 1]) { points[..points.size - 1] } else { points }
    size_is_counted(rest, mesh, edges, least, count - 1)
  }
}

// The same goes for the large islands, and their least vertices.
proof fn large_ones_are_counted(
  islands: [Island],
  mesh: Mesh,
  edges: [Arrival],
  least_size: Int,
  count: Int,
) {
  require are_edges_of(edges, mesh), 0 <= count <= mesh.points.size, least_size >= 1
  require mesh.points.strictly_sorted((a, b) => a < b)
  require every island in islands {
    island.points.size > 0 and mesh.points[..count].has(island.points[0])
  }

  require every j in 0..islands.size {
    every i in 0..j { islands[i].points[0] < islands[j].points[0] }
  }

  require every vertex in 0..count {
    (island_size(mesh, edges, vertex) == 0
        or any island in islands { island.points[0] == mesh.points[vertex] })
      and every island in islands {
        if island.points[0] == mesh.points[vertex] {
          island.points.size == island_size(mesh, edges, vertex)
        }
      }
  }

  decreases count
  claim islands.count(island => island.points.size >= least_size)
    == range_list(0, count).count(vertex => island_size(mesh, edges, vertex) >= least_size)

  if count > 0 {
    is_last = islands.last() is some(last) and last.points[0] == mesh.points[count - 1]
    rest = if is_last { islands[..islands.size - 1] } else { islands }
    large_ones_are_counted(rest, mesh, edges, least_size, count - 1)
  }
}
