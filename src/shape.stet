// The shape of one radius, as outlines, holes and stray points.

import graph { UnionFind }
import ./filtration { Filtration }
import ./geometry { Point, turns_left }
import ./mesh { HalfEdge, Mesh, Vertex, edge_of, twin }
import ./timeline { Arrival, Stage }

// The islands are in order of their least points. They include the stray points, and any island
// that lies in another's hole.
pub data Shape { islands: List<Island> }

// The points are in order. The outline runs counterclockwise, and each hole runs clockwise. The
// holes are in order of their first points, and then of the points that follow.
pub data Island { points: List<Point>, outline: Ring, holes: List<Ring> }

// A closed walk along edges. It starts at its least point, which isn't repeated at the end. It goes
// out and back along an edge that has the same open space on both sides, so it can pass a point
// more than once, and may enclose no area.
pub type Ring = List<Point>

// A stray point is an island with no edge. Its outline is just that point.
pub fn Island.is_stray(self) -> Bool { @points.size == 1 }

pub fn Shape.strays(self) -> List<Point> {
  @islands.filter_map(island => if island.is_stray() { island.points[0] } else { none })
}

// The outlines of the islands that aren't strays.
pub fn Shape.outlines(self) -> List<Ring> {
  @islands.filter_map(island => if island.is_stray() { none } else { island.outline })
}

pub fn Shape.holes(self) -> List<Ring> { @islands.flat_map(island => island.holes) }

pub fn at_stage(filtration: Filtration, stage: Stage) -> Shape {
  mesh = filtration.mesh
  edges = filtration.edges.arrived_by(stage)
  island_of = island_numbers(mesh, edges)

  var islands = List<Island>()
  for vertex, point in mesh.points {
    if island_of[vertex] == islands.size {
      islands.push(Island { points: [point], outline: [point], holes: [] })
    } else {
      islands[island_of[vertex]].points.push(point)
    }
  }

  for shore in shores(mesh, edges, filtration.triangles.arrived_by(stage)) {
    edit island = islands[island_of[shore[0]]]
    ring = from_least(shore).map(vertex => mesh.points[vertex])
    if is_hole(ring) { island.holes.push(ring) } else { island.outline = ring }
  }

  for edit island in islands { island.holes.sort() }
  Shape { islands }
}

// The island of each vertex, numbered in order of their least vertices.
fn island_numbers(mesh: Mesh, edges: [Arrival]) -> List<Size> {
  var sets = UnionFind.new(), numbers = List<Size>(), count = 0
  for edge in edges {
    (a, b) = mesh.vertices(edge.id)
    _ = sets.union(a, b)
  }

  for vertex, least in sets.labels(mesh.points.size) {
    if vertex == least {
      numbers.push(count)
      count += 1
    } else {
      numbers.push(numbers[least])
    }
  }

  numbers
}

// Every closed walk that has open space on its right. Each island with an edge has one around it,
// and one in each of its holes.
fn shores(mesh: Mesh, edges: [Arrival], triangles: [Arrival]) -> List<List<Vertex>> {
  var has_edge = List.filled(mesh.edge_count(), false)
  for edge in edges { has_edge[edge.id] = true }

  var is_unwalked = List.filled_by(2 * has_edge.size, half => has_edge[edge_of(half)])
  for triangle in triangles {
    for side in mesh.sides(triangle.id) { is_unwalked[twin(side)] = false }
  }

  var found = List<List<Vertex>>()
  for first in 0..is_unwalked.size {
    var shore = List<Vertex>(), half: HalfEdge = first
    while is_unwalked[half] {
      is_unwalked[half] = false
      shore.push(mesh.origin(half))
      half = sharpest_right(mesh, has_edge, half)
    }

    if not shore.is_empty() { found.push(shore) }
  }

  found
}

// At a dead end, this is the way back.
fn sharpest_right(mesh: Mesh, has_edge: [Bool], arriving: HalfEdge) -> HalfEdge {
  var leaving = mesh.counterclockwise(twin(arriving))
  while not has_edge[edge_of(leaving)] { leaving = mesh.counterclockwise(leaving) }
  leaving
}

// Vertices are numbered in the order of their points.
fn from_least(shore: [Vertex]) -> List<Vertex> {
  start = shore.find_min_by(vertex => vertex) else panic("a shore has an edge")
  shore[start..] + shore[..start]
}

// A hole has a right turn whenever it passes its least point. An outline has to go around that
// point at least once, by turning left or doubling back.
fn is_hole(ring: [Point]) -> Bool {
  for at, point in ring {
    if point != ring[0] { continue }
    (before, after) = (ring[(at - 1).floor_mod(ring.size)], ring[(at + 1) % ring.size])
    if not turns_left(after, point, before) { return false }
  }

  true
}
