// The triangulation, with the stage at which each of its edges and triangles is filled in.

import ./circle { Circle, rank_by_radius }
import ./delaunay
import ./geometry { Point, is_obtuse, turns_left }
import ./mesh { HalfEdge, Mesh, edge_of, half_of, twin }
import ./radius { Radius, order_is_transitive }
import ./timeline { Arrival, Stage, Timeline }

// A triangle's id is the half-edge that leaves its least corner and has it on the left.
pub type Filtration {
  pub readonly mesh: Mesh,
  pub readonly edges: Timeline,
  pub readonly triangles: Timeline,
  // For each stage after the first, a cell whose circle has its radius. Radii take too much memory
  // to keep, so they're worked out when they're asked for.
  witnesses: List<Cell>,
}

type Cell = edge(HalfEdge) | triangle(HalfEdge)

// The points have to be sorted, with no repeats.
pub fn Filtration.new(take points: List<Point>) -> Filtration {
  proved require points.strictly_sorted((a, b) => a < b)

  mesh = delaunay.triangulate(points)
  cells = cells_with_empty_circles(mesh)
  var edges = Timeline.new(), triangles = Timeline.new(), witnesses = List<Cell>()
  var has_arrived = List.filled(mesh.edge_count(), false)
  for ranked in rank_by_radius(cells.size, index => cells[index].circle(mesh)) {
    (cell, stage) = (cells[ranked.index], ranked.rank)
    if stage > witnesses.size { witnesses.push(cell) }
    if cell is :triangle(id) { triangles.push(Arrival { stage, id }) }

    // An edge with a point in its own circle arrives with the first of its triangles.
    cell.each_edge(mesh, id => {
      if not has_arrived[id] { edges.push(Arrival { stage, id }) }
      has_arrived[id] = true
    })
  }

  Filtration { mesh, edges, triangles, witnesses }
}

pub fn Filtration.last_stage(self) -> Stage { @witnesses.size }

// The radius at which a stage starts.
pub fn Filtration.radius(self, stage: Stage) -> Radius {
  if stage == 0 { Radius.zero() } else { @witnesses[stage - 1].circle(@mesh).radius() }
}

// The stage that a radius falls in, by binary search.
pub fn Filtration.stage_at(self, radius: Radius) -> Stage {
  claim result == @searched(radius, 0, @witnesses.size)

  var low: Stage = 0, high: Stage = @witnesses.size
  while low < high {
    invariant @searched(radius, low, high) == @searched(radius, 0, @witnesses.size)

    middle = high - (high - low) / 2
    if @radius(middle).compare(radius) <= 0 { low = middle } else { high = middle - 1 }
  }

  low
}

// These are the cells that are filled in at the radius of their own circle, when the disks of their
// corners meet at its center. Every Delaunay triangle is one.
fn cells_with_empty_circles(mesh: Mesh) -> List<Cell> {
  var cells = List<Cell>()
  for edge in 0..mesh.edge_count() {
    var is_empty = true
    for half in [half_of(edge), twin(half_of(edge))] {
      [a, b, c] = mesh.corners(half)

      // The walk around the outside runs clockwise, so it never turns left.
      if not turns_left(a, b, c) { continue }
      if a < b and a < c { cells.push(:triangle(half)) }
      if is_obtuse(c, a, b) { is_empty = false }
    }

    if is_empty { cells.push(:edge(half_of(edge))) }
  }

  cells
}

fn Cell.circle(self, mesh: Mesh) -> Circle {
  match self {
    :edge(half) => :across(mesh.start(half), mesh.end(half))
    :triangle(half) => {
      [a, b, c] = mesh.corners(half)
      :through(a, b, c)
    }
  }
}

fn Cell.each_edge(self, mesh: Mesh, visit: fn(Size)) {
  match self {
    :edge(half) => visit(edge_of(half))
    :triangle(half) => for side in mesh.sides(half) { visit(edge_of(side)) }
  }
}

// What follows proves that a larger radius never finds an earlier stage. It goes by the steps of
// the search, so it doesn't depend on the keys that put the stages in order.

pub spec fn Filtration.searched(self, radius: Radius, low: Stage, high: Stage) -> Stage {
  decreases high - low
  claim low <= result <= max(low, high)

  if low >= high { return low }
  middle = high - (high - low) / 2
  if @is_reached(middle, radius) {
    @searched(radius, middle, high)
  } else {
    @searched(radius, low, middle - 1)
  }
}

spec fn Filtration.is_reached(self, stage: Stage, radius: Radius) -> Bool {
  if @radius(stage) returns start { start.is_at_most(radius) }
}

proof fn search_follows_radius(
  filtration: Filtration,
  smaller: Radius,
  larger: Radius,
  low: Stage,
  high: Stage,
) {
  require smaller.is_at_most(larger)
  decreases high - low
  claim filtration.searched(smaller, low, high) <= filtration.searched(larger, low, high)

  if low >= high { return }
  middle = high - (high - low) / 2
  if filtration.radius(middle) returns start { order_is_transitive(start, smaller, larger) }
  search_follows_radius(filtration, smaller, larger, middle, high)
  search_follows_radius(filtration, smaller, larger, low, middle - 1)
}

pub proof fn stages_follow_radii(filtration: Filtration, smaller: Radius, larger: Radius) {
  require smaller.is_at_most(larger)

  claim if filtration.stage_at(smaller) returns before {
    if filtration.stage_at(larger) returns after { before <= after }
  }

  search_follows_radius(filtration, smaller, larger, 0, filtration.witnesses.size)
}
