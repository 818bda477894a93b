// The Delaunay triangulation, by Guibas and Stolfi's divide and conquer, which takes O(n log n)
// time on any input. The cuts alternate between x and y, as in Dwyer's version, since square pieces
// make far fewer doomed edges than thin strips do.

import ./geometry { Point, is_in_circle, turns_left }
import ./mesh { HalfEdge, Mesh, Vertex, twin }

// The points have to be sorted, with no repeats. If they're all on one line, the result is a path.
pub fn triangulate(take points: List<Point>) -> Mesh {
  proved require points.strictly_sorted((a, b) => a < b)
  claim result.points == points and result.is_finished()

  var by_x = List.filled_by(points.size, vertex => Vertex(vertex))
  var by_y = by_x.reversed()
  by_y.sort_by_int(vertex => points[vertex].y)

  var built = Mesh.new(points)
  if by_x.size >= 2 { _ = add_piece(edit built, edit by_x, edit by_y, :x) }

  if not built.is_finished() { panic("a triangulation replaces each edge that it removes") }
  built
}

type Axis = x | y

// The order along y is the order along x after a quarter turn, so one merge serves both.
fn Axis.precedes(self, a: Point, b: Point) -> Bool {
  match self {
    :x => a < b
    :y => (a.y, b.x) < (b.y, a.x)
  }
}

// Triangulates two or more vertices, which are given in order along the axis and again in order
// along the other one. Returns a half-edge of their hull, with the outside on its left.
fn add_piece(edit mesh: Mesh, edit along: [Vertex], edit across: [Vertex], axis: Axis) -> HalfEdge {
  require 2 <= along.size == across.size
  proved require mesh.has_vertices(along), mesh.has_vertices(across)
  decreases along.size
  claim mesh.grew_from(old mesh) and mesh.has(result)
  claim mesh.has_vertices(along) and mesh.has_vertices(across)

  if along is [a, b] { return mesh.add_edge(a, b) }
  if along is [a, b, c] { return add_three(edit mesh, a, b, c) }

  middle = along.size / 2
  pivot = mesh.points[along[middle]]
  move_to_front(edit across, vertex => axis.precedes(mesh.points[vertex], pivot))

  other: Axis = if axis is :x { :y } else { :x }

  // allow(deep-input): each call has half of the vertices, so it's at most 56 deep.
  left = add_piece(edit mesh, edit across[..middle], edit along[..middle], other)
  right = add_piece(edit mesh, edit across[middle..], edit along[middle..], other)
  tangent = add_lower_tangent(edit mesh, left, right, axis)
  stitch(edit mesh, tangent)
  tangent
}

// If the three are on a line, b is the middle one.
fn add_three(edit mesh: Mesh, a: Vertex, b: Vertex, c: Vertex) -> HalfEdge {
  proved require mesh.has_vertices([a, b, c])
  claim mesh.grew_from(old mesh) and mesh.has(result)

  first = mesh.add_edge(a, b)
  second = mesh.extend(first, c)
  for side in [first, twin(first)] {
    if is_left_of(mesh, side, mesh.points[c]) {
      _ = mesh.connect(second, first)
      return twin(side)
    }
  }

  first
}

// Keeps the order of the vertices that are moved, and of the rest.
inline fn move_to_front(edit vertices: [Vertex], should_move: fn(Vertex) -> Bool) {
  claim every vertex in vertices { (old vertices).has(vertex) }

  var rest = List<Vertex>(), moved = 0
  for at in 0..vertices.size {
    vertex = vertices[at]
    if should_move(vertex) {
      vertices[moved] = vertex
      moved += 1
    } else {
      rest.push(vertex)
    }
  }

  vertices[moved..].copy_from(rest)
}

// Joins two hulls by the edge that passes below both, and returns it, from right to left.
fn add_lower_tangent(
  edit mesh: Mesh,
  left_hull: HalfEdge,
  right_hull: HalfEdge,
  axis: Axis,
) -> HalfEdge {
  proved require mesh.has(left_hull), mesh.has(right_hull)
  claim mesh.grew_from(old mesh) and mesh.has(result)

  // These start where the hulls face each other, and both point down their hull.
  var left = hull_extreme(mesh, left_hull, (a, b) => axis.precedes(b, a))
  var right = mesh.counterclockwise(hull_extreme(mesh, right_hull, (a, b) => axis.precedes(a, b)))
  for _ in 0..=2 * mesh.edge_count() {
    if is_left_of(mesh, left, mesh.start(right)) {
      left = mesh.next(left)
    } else if is_left_of(mesh, twin(right), mesh.start(left)) {
      right = mesh.counterclockwise(twin(right))
    } else {
      return mesh.connect(twin(right), left)
    }
  }

  panic("the search for a tangent passes no half-edge twice")
}

// The half-edge of a hull whose start is beyond all the others.
fn hull_extreme(mesh: Mesh, hull: HalfEdge, is_beyond: fn(Point, Point) -> Bool) -> HalfEdge {
  proved require mesh.has(hull)
  claim mesh.has(result)

  var best = hull, half = mesh.next(hull)
  spec var passed = List.filled(2 * mesh.edge_count(), false).with_item_at(hull, true)
  for step in 0..2 * mesh.edge_count() {
    // No two half-edges have the same next one, so the walk can only come back to where it began.
    invariant passed.size == 2 * mesh.edge_count() and mesh.has(half) and mesh.has(best)
    invariant passed[mesh.previous(half)] and (half == hull or not passed[half])
    invariant every other in 0..passed.size {
      if passed[other] and other != hull { passed[mesh.previous(other)] }
    }

    invariant passed.count(is_passed => is_passed) == step + 1

    if half == hull { return best }
    if is_beyond(mesh.start(half), mesh.start(best)) { best = half }
    spec passed = passed.with_item_at(half, true)
    half = mesh.next(half)
  }

  never
}

// Fills the gap between two pieces with triangles, working up from their lower tangent.
fn stitch(edit mesh: Mesh, tangent: HalfEdge) {
  proved require mesh.has(tangent)
  claim mesh.grew_from(old mesh)

  var base = tangent
  for _ in 0..3 * mesh.points.size {
    left = candidate(edit mesh, base, :left)
    right = candidate(edit mesh, base, :right)
    if right is some(side) and not spoils(mesh, base, side, left) {
      base = mesh.connect(side, twin(base))
    } else if left is some(side) {
      base = mesh.connect(twin(base), twin(side))
    } else {
      return
    }
  }

  panic("a mesh in the plane has fewer than three edges for each point")
}

type End = left | right

// The edge that rises from one end of the base and could be a side of the next triangle. Edges in
// front of it, which the other piece has spoiled, are removed.
fn candidate(edit mesh: Mesh, base: HalfEdge, end: End) -> HalfEdge? {
  proved require mesh.has(base)
  claim mesh.grew_from(old mesh)
  claim if result is some(found) { mesh.has(found) }

  var side = swing_up(mesh, if end is :left { twin(base) } else { base }, end)
  for removed in 0..2 * mesh.edge_count() + 1 {
    // Each removal leaves fewer half-edges in rings with others.
    invariant mesh.attached_count() + removed <= 2 * (old mesh).edge_count()

    if not is_left_of(mesh, twin(base), mesh.end(side)) { return none }
    following = swing_up(mesh, side, end)
    if not spoils(mesh, base, side, following) { return side }
    mesh.remove(side)
    side = following
  }

  never
}

fn swing_up(mesh: Mesh, half: HalfEdge, end: End) -> HalfEdge {
  proved require mesh.has(half)

  match end {
    :left => mesh.counterclockwise(half)
    :right => mesh.clockwise(half)
  }
}

// Whether a rival ends inside the circle of the triangle that a base and a side would make.
fn spoils(mesh: Mesh, base: HalfEdge, side: HalfEdge, rival: HalfEdge?) -> Bool {
  proved require mesh.has(base), mesh.has(side), if rival is some(half) { mesh.has(half) }
  claim if result { rival != side }

  rival is some(half)
    and is_in_circle(mesh.end(half), mesh.end(base), mesh.start(base), mesh.end(side))
}

fn is_left_of(mesh: Mesh, half: HalfEdge, point: Point) -> Bool {
  proved require mesh.has(half)

  turns_left(mesh.start(half), mesh.end(half), point)
}
