// The triangulation, with the stage at which each of its edges and triangles is filled in.

import ./circle { Circle, rank_by_radius }
import ./delaunay
import ./geometry { Point, is_obtuse, turns_left }
import ./mesh { HalfEdge, Mesh, edge_of, half_of, twin }
import ./radius { Radius }
import ./timeline { Arrival, Stage, Timeline }

// A triangle's id is the half-edge that leaves its least corner and has it on the left.
pub type Filtration {
  pub readonly mesh: Mesh,
  pub readonly edges: Timeline,
  pub readonly triangles: Timeline,
  // For each stage after the first, a cell whose circle has its radius. Radii take too much memory
  // to keep, so they're worked out when they're asked for.
  witnesses: List<Cell>,
}

type Cell = edge(HalfEdge) | triangle(HalfEdge)

// The points have to be sorted, with no repeats.
pub fn Filtration.new(take points: List<Point>) -> Filtration {
  mesh = delaunay.triangulate(points)
  cells = cells_with_empty_circles(mesh)
  var edges = Timeline.new(), triangles = Timeline.new(), witnesses = List<Cell>()
  var has_arrived = List.filled(mesh.edge_count(), false)
  for ranked in rank_by_radius(cells.size, index => cells[index].circle(mesh)) {
    (cell, stage) = (cells[ranked.index], ranked.rank)
    if stage > witnesses.size { witnesses.push(cell) }
    if cell is :triangle(id) { triangles.push(Arrival { stage, id }) }

    // An edge with a point in its own circle arrives with the first of its triangles.
    cell.each_edge(mesh, id => {
      if not has_arrived[id] { edges.push(Arrival { stage, id }) }
      has_arrived[id] = true
    })
  }

  Filtration { mesh, edges, triangles, witnesses }
}

pub fn Filtration.last_stage(self) -> Stage { @witnesses.size }

// The radius at which a stage starts.
pub fn Filtration.radius(self, stage: Stage) -> Radius {
  if stage == 0 { Radius.zero() } else { @witnesses[stage - 1].circle(@mesh).radius() }
}

// The stage that a radius falls in.
pub fn Filtration.stage_at(self, radius: Radius) -> Stage {
  @witnesses.partition_point(cell => cell.circle(@mesh).radius().compare(radius) <= 0)
}

// These are the cells that are filled in at the radius of their own circle, when the disks of their
// corners meet at its center. Every Delaunay triangle is one.
fn cells_with_empty_circles(mesh: Mesh) -> List<Cell> {
  var cells = List<Cell>()
  for edge in 0..mesh.edge_count() {
    var is_empty = true
    for half in [half_of(edge), twin(half_of(edge))] {
      [a, b, c] = mesh.corners(half)

      // The walk around the outside runs clockwise, so it never turns left.
      if not turns_left(a, b, c) { continue }
      if a < b and a < c { cells.push(:triangle(half)) }
      if is_obtuse(c, a, b) { is_empty = false }
    }

    if is_empty { cells.push(:edge(half_of(edge))) }
  }

  cells
}

fn Cell.circle(self, mesh: Mesh) -> Circle {
  match self {
    :edge(half) => :across(mesh.start(half), mesh.end(half))
    :triangle(half) => {
      [a, b, c] = mesh.corners(half)
      :through(a, b, c)
    }
  }
}

fn Cell.each_edge(self, mesh: Mesh, visit: fn(Size)) {
  match self {
    :edge(half) => visit(edge_of(half))
    :triangle(half) => for side in mesh.sides(half) { visit(edge_of(side)) }
  }
}
