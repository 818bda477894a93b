// Points joined by straight edges, which know their order around each point.
//
// Edge e has a half-edge for each direction, numbered 2e and 2e + 1. The face of a half-edge is the
// one on its left.

import ./geometry { Point }

pub type Vertex = Size
pub type HalfEdge = Size

// The half-edges that leave one vertex form a doubly linked ring.
type Link { origin: Vertex, counterclockwise: HalfEdge, clockwise: HalfEdge }

pub type Mesh {
  pub readonly points: List<Point>,
  links: List<Link> = [],
  // A half of each edge that was removed, and whose number hasn't been reused yet.
  vacant: List<HalfEdge> = [],
}

pub fn twin(half: HalfEdge) -> HalfEdge { half ^ 1 }
pub fn edge_of(half: HalfEdge) -> Size { half / 2 }
pub fn half_of(edge: Size) -> HalfEdge { 2 * edge }

pub fn Mesh.new(take points: List<Point>) -> Mesh { Mesh { points } }

// Callers loop over the edges by number, so the numbers mustn't have gaps.
pub fn Mesh.edge_count(self) -> Size {
  if not @vacant.is_empty() { panic("an edge was removed and not replaced") }
  @links.size / 2
}

pub fn Mesh.origin(self, half: HalfEdge) -> Vertex { @links[half].origin }
pub fn Mesh.start(self, half: HalfEdge) -> Point { @points[@origin(half)] }
pub fn Mesh.end(self, half: HalfEdge) -> Point { @start(twin(half)) }

// The neighboring half-edges that leave the same vertex.
pub fn Mesh.counterclockwise(self, half: HalfEdge) -> HalfEdge { @links[half].counterclockwise }
pub fn Mesh.clockwise(self, half: HalfEdge) -> HalfEdge { @links[half].clockwise }

// The half-edge that follows this one around its face.
pub fn Mesh.next(self, half: HalfEdge) -> HalfEdge { @clockwise(twin(half)) }

// A half-edge and the two that follow it, which are all of its face if that's a triangle.
pub fn Mesh.sides(self, half: HalfEdge) -> [HalfEdge; 3] { [half, @next(half), @next(@next(half))] }

// Where those three start.
pub fn Mesh.corners(self, half: HalfEdge) -> [Point; 3] {
  [@start(half), @end(half), @end(@next(half))]
}

pub fn Mesh.vertices(self, edge: Size) -> (Vertex, Vertex) {
  (@origin(half_of(edge)), @origin(twin(half_of(edge))))
}

// An edge's two points, with the lesser first.
pub fn Mesh.ends(self, edge: Size) -> [Point; 2] {
  (a, b) = (@start(half_of(edge)), @end(half_of(edge)))
  if a < b { [a, b] } else { [b, a] }
}

// Adds an edge between two vertices that have none yet.
pub fn Mesh.add_edge(edit self, from: Vertex, to: Vertex) -> HalfEdge {
  if @vacant.pop() is some(reused) {
    @links[reused] = alone(reused, from)
    @links[twin(reused)] = alone(twin(reused), to)
    return reused
  }

  half = @links.size
  @links.push(alone(half, from))
  @links.push(alone(twin(half), to))
  half
}

// Adds an edge from the end of a half-edge to a vertex that has no edges yet.
pub fn Mesh.extend(edit self, before: HalfEdge, to: Vertex) -> HalfEdge {
  half = @add_edge(@origin(twin(before)), to)
  @attach(half, @next(before))
  half
}

// Adds an edge from the end of one half-edge to the start of another, so that the three follow each
// other around a face.
pub fn Mesh.connect(edit self, before: HalfEdge, after: HalfEdge) -> HalfEdge {
  half = @extend(before, @origin(after))
  @attach(twin(half), after)
  half
}

pub fn Mesh.remove(edit self, half: HalfEdge) {
  @detach(half)
  @detach(twin(half))
  @vacant.push(half)
}

fn alone(half: HalfEdge, origin: Vertex) -> Link {
  Link { origin, counterclockwise: half, clockwise: half }
}

// Puts a half-edge in its neighbor's ring, just counterclockwise of it.
fn Mesh.attach(edit self, half: HalfEdge, neighbor: HalfEdge) {
  @link(half, @counterclockwise(neighbor))
  @link(neighbor, half)
}

fn Mesh.detach(edit self, half: HalfEdge) { @link(@clockwise(half), @counterclockwise(half)) }

fn Mesh.link(edit self, first: HalfEdge, second: HalfEdge) {
  @links[first].counterclockwise = second
  @links[second].clockwise = first
}
