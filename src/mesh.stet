// Points joined by straight edges, which know their order around each point.
//
// Edge e has a half-edge for each direction, numbered 2e and 2e + 1. The face of a half-edge is the
// one on its left.

import ./geometry { Point }

pub type Vertex = Size
pub type HalfEdge = Int where 0 <= it < 1 << 56

// The half-edges that leave one vertex form a doubly linked ring.
type Link { origin: Vertex, counterclockwise: HalfEdge, clockwise: HalfEdge }

pub type Mesh {
  pub readonly points: List<Point>,
  links: List<Link> = [],
  // A half of each edge that was removed, and whose number hasn't been reused yet.
  vacant: List<HalfEdge> = [],
}
  claim @links.size % 2 == 0
  claim every half in @vacant { half < @links.size }
  claim every link in @links {
    link.origin < @points.size
      and link.counterclockwise < @links.size
      and link.clockwise < @links.size
  }
  // No edit breaks a ring, or lets it stray to another vertex.
  claim every half, link in @links {
    @links[link.counterclockwise].clockwise == half
      and @links[link.clockwise].counterclockwise == half
      and @links[link.counterclockwise].origin == link.origin
  }
  claim every method { @grew_from(old self) }

pub fn twin(half: HalfEdge) -> HalfEdge {
  claim result == if half % 2 == 0 { half + 1 } else { half - 1 }

  half ^ 1
}

pub fn edge_of(half: HalfEdge) -> Size { half / 2 }

pub fn half_of(edge: Size) -> HalfEdge {
  require edge < 1 << 55

  2 * edge
}

pub fn Mesh.new(take points: List<Point>) -> Mesh { Mesh { points } }

pub fn Mesh.edge_count(self) -> Size { @links.size / 2 }
pub fn Mesh.has(self, half: HalfEdge) -> Bool { half < @links.size }

// Whether the edges' numbers have no gaps, and each edge has two different ends.
pub fn Mesh.is_finished(self) -> Bool {
  @vacant.is_empty() and every half, link in @links { link.origin != @links[twin(half)].origin }
}

pub fn Mesh.origin(self, half: HalfEdge) -> Vertex {
  require @has(half)

  @links[half].origin
}

pub fn Mesh.start(self, half: HalfEdge) -> Point {
  require @has(half)

  @points[@origin(half)]
}

pub fn Mesh.end(self, half: HalfEdge) -> Point {
  require @has(half)

  @start(twin(half))
}

// The neighboring half-edges that leave the same vertex.
pub fn Mesh.counterclockwise(self, half: HalfEdge) -> HalfEdge {
  require @has(half)

  @links[half].counterclockwise
}

pub fn Mesh.clockwise(self, half: HalfEdge) -> HalfEdge {
  require @has(half)

  @links[half].clockwise
}

// The half-edge that follows this one around its face.
pub fn Mesh.next(self, half: HalfEdge) -> HalfEdge {
  require @has(half)

  @clockwise(twin(half))
}

// A half-edge and the two that follow it, which are all of its face if that's a triangle.
pub fn Mesh.sides(self, half: HalfEdge) -> [HalfEdge; 3] {
  require @has(half)

  [half, @next(half), @next(@next(half))]
}

// Where those three start.
pub fn Mesh.corners(self, half: HalfEdge) -> [Point; 3] {
  require @has(half)

  [@start(half), @end(half), @end(@next(half))]
}

pub fn Mesh.vertices(self, edge: Size) -> (Vertex, Vertex) {
  require edge < @edge_count()

  (@origin(half_of(edge)), @origin(twin(half_of(edge))))
}

// An edge's two points, with the lesser first.
pub fn Mesh.ends(self, edge: Size) -> [Point; 2] {
  require edge < @edge_count()

  (a, b) = (@start(half_of(edge)), @end(half_of(edge)))
  if a < b { [a, b] } else { [b, a] }
}

// Adds an edge between two vertices that have none yet.
pub fn Mesh.add_edge(edit self, from: Vertex, to: Vertex) -> HalfEdge {
  proved require from < @points.size, to < @points.size
  claim @has(result)

  if @vacant.pop() is some(reused) {
    @isolate(reused, from)
    @isolate(twin(reused), to)
    return reused
  }

  half = @links.size
  @links.push(alone(half, from))
  @links.push(alone(twin(half), to))
  half
}

// Adds an edge from the end of a half-edge to a vertex that has no edges yet.
pub fn Mesh.extend(edit self, before: HalfEdge, to: Vertex) -> HalfEdge {
  proved require @has(before), to < @points.size
  claim @has(result)

  half = @add_edge(@origin(twin(before)), to)
  @attach(half, @next(before))
  half
}

// Adds an edge from the end of one half-edge to the start of another, so that the three follow each
// other around a face.
pub fn Mesh.connect(edit self, before: HalfEdge, after: HalfEdge) -> HalfEdge {
  proved require @has(before), @has(after)
  claim @has(result)

  half = @extend(before, @origin(after))
  @attach(twin(half), after)
  half
}

pub fn Mesh.remove(edit self, half: HalfEdge) {
  proved require @has(half)
  claim if (old self).clockwise(half) != half { @attached_count() < (old self).attached_count() }

  @isolate(half, @origin(half))
  @isolate(twin(half), @origin(twin(half)))
  @vacant.push(half)
}

fn alone(half: HalfEdge, origin: Vertex) -> Link {
  Link { origin, counterclockwise: half, clockwise: half }
}

// Moves a half-edge to its neighbor's ring, just counterclockwise of it.
fn Mesh.attach(edit self, half: HalfEdge, neighbor: HalfEdge) {
  proved require @has(half), @has(neighbor)

  @isolate(half, @origin(neighbor))
  following = @counterclockwise(neighbor)
  link(edit @links, half, following)
  link(edit @links, neighbor, half)
}

// Takes a half-edge out of its ring, and leaves it in a ring of its own at a vertex.
fn Mesh.isolate(edit self, half: HalfEdge, origin: Vertex) {
  proved require @has(half), origin < @points.size
  claim @links[half] == alone(half, origin)
  claim @attached_count() <= (old self).attached_count() - Int((old self).clockwise(half) != half)

  (before, after) = (@clockwise(half), @counterclockwise(half))
  link(edit @links, before, after)
  @links[half] = alone(half, origin)
  proof fewer_are_attached(old @links, @links, half, @links.size)
}

fn link(edit links: [Link], first: HalfEdge, second: HalfEdge) {
  require first < links.size, second < links.size

  links[first].counterclockwise = second
  links[second].clockwise = first
}

// Whatever numbered a vertex or a half-edge of the earlier mesh still does.
pub spec fn Mesh.grew_from(self, earlier: Mesh) -> Bool {
  @points == earlier.points and @links.size >= earlier.links.size
}

pub spec fn Mesh.has_vertices(self, vertices: [Vertex]) -> Bool {
  every vertex in vertices { vertex < @points.size }
}

// The half-edge whose next one is this.
pub spec fn Mesh.previous(self, half: HalfEdge) -> HalfEdge {
  require @has(half)

  twin(@counterclockwise(half))
}

// How many half-edges share their ring with another.
pub spec fn Mesh.attached_count(self) -> Int { attached_below(@links, @links.size) }

spec fn attached_below(links: [Link], end: Int) -> Int {
  require 0 <= end <= links.size
  claim 0 <= result <= end

  if end == 0 {
    0
  } else {
    attached_below(links, end - 1) + Int(links[end - 1].clockwise != end - 1)
  }
}

proof fn fewer_are_attached(before: [Link], after: [Link], half: Int, end: Int) {
  require 0 <= end <= before.size == after.size,
    0 <= half < after.size,
    after[half].clockwise == half
  require every other, link in before {
    if link.clockwise == other { after[other].clockwise == other }
  }

  decreases end
  claim attached_below(after, end)
    <= attached_below(before, end) - Int(half < end and before[half].clockwise != half)

  if end > 0 { fewer_are_attached(before, after, half, end - 1) }
}
