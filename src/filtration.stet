// The triangulation, with the stage at which each of its edges and triangles is filled in.

import ./cell { Cell }
import ./circle { Circle }
import ./delaunay
import ./fraction { Fraction, order_is_transitive }
import ./geometry { Point, is_obtuse, turns_left }
import ./mesh { Mesh, edge_of, half_of, twin }
import ./radius { Radius }
import ./ranking { rank_by_radius }
import ./timeline { Arrival, Stage, Timeline }

// The sets that track islands and holes number their members in 32 bits.
const max_count = (1 << 32) - 1

// A triangle's id is the half-edge that leaves its least corner and has it on the left.
pub type Filtration {
  pub readonly mesh: Mesh,
  pub readonly edges: Timeline,
  pub readonly triangles: Timeline,
  // For each stage after the first, a cell whose circle has its radius. Radii take too much memory
  // to keep, so they're worked out when they're asked for.
  witnesses: List<Cell>,
}
  claim @mesh.points.strictly_sorted((a, b) => a < b)
  claim @mesh.points.size <= max_count and @triangles.arrivals.size <= max_count
  // Each stage has a larger radius than those before it, so no tie is split.
  claim are_rising(@mesh, @witnesses)
  // A triangle arrives at exactly its circumradius.
  claim triangles_are_on_time(@triangles, @mesh, @witnesses)
  // An edge arrives at exactly half its length, or else with a triangle that it's a side of.
  claim edges_are_on_time(@edges, @triangles, @mesh, @witnesses)

// The points have to be sorted, with no repeats.
pub fn Filtration.new(take points: List<Point>) -> Filtration {
  proved require points.strictly_sorted((a, b) => a < b)
  claim result.mesh.points == points

  mesh = delaunay.triangulate(points)
  cells = cells_with_empty_circles(mesh)
  ranking = rank_by_radius(mesh, cells)
  var edges = Timeline.new(), triangles = Timeline.new(), witnesses = List<Cell>()
  var has_arrived = List.filled(mesh.edge_count(), false)
  for at, ranked in ranking {
    invariant if at == 0 {
      witnesses.is_empty()
    } else {
      witnesses.size == ranking[at - 1].rank
        and starts(cells[ranking[at - 1].index], witnesses.size, mesh, witnesses)
    }

    // What has arrived so far keeps the claims of a Filtration.
    invariant are_rising(mesh, witnesses)
    invariant triangles_are_on_time(triangles, mesh, witnesses)
    invariant edges_are_on_time(edges, triangles, mesh, witnesses)

    (cell, stage) = (cells[ranked.index], ranked.rank)
    if stage > witnesses.size { witnesses.push(cell) }
    match cell {
      :edge(half) => add_if_new(edit edges, edit has_arrived, Arrival { stage, id: edge_of(half) })
      :triangle(id) => {
        triangles.push(Arrival { stage, id })

        // An edge with a point in its own circle arrives with the first of its triangles.
        for side in mesh.sides(id) {
          add_if_new(edit edges, edit has_arrived, Arrival { stage, id: edge_of(side) })
        }
      }
    }
  }

  if max(mesh.points.size, triangles.arrivals.size) > max_count { panic("too many points") }
  Filtration { mesh, edges, triangles, witnesses }
}

fn add_if_new(edit edges: Timeline, edit has_arrived: [Bool], edge: Arrival) {
  proved require edge.id < has_arrived.size
  proved require every earlier in edges.arrivals { earlier.stage <= edge.stage }

  if not has_arrived[edge.id] { edges.push(edge) }
  has_arrived[edge.id] = true
}

pub fn Filtration.last_stage(self) -> Stage { @witnesses.size }

// The radius at which a stage starts.
pub fn Filtration.radius(self, stage: Stage) -> Radius {
  require stage <= @last_stage()
  claim result.squared() == @squared_at(stage)

  if stage == 0 { Radius.zero() } else { @witnesses[stage - 1].circle(@mesh).radius() }
}

// The stage that a radius falls in, by binary search.
pub fn Filtration.stage_at(self, radius: Radius) -> Stage {
  claim result <= @last_stage()
  claim every stage in 0..=@last_stage() {
    (stage <= result) == @squared_at(stage).is_at_most(radius.squared())
  }

  var low: Stage = 0, high: Stage = @witnesses.size
  while low < high {
    invariant low <= high <= @last_stage() and @squared_at(low).is_at_most(radius.squared())
    invariant high == @last_stage() or radius.squared().is_below(@squared_at(high + 1))

    middle = high - (high - low) / 2
    if @radius(middle).compare(radius) <= 0 { low = middle } else { high = middle - 1 }
  }

  low
}

// These are the cells that are filled in at the radius of their own circle, when the disks of their
// corners meet at its center. Every Delaunay triangle is one.
fn cells_with_empty_circles(mesh: Mesh) -> List<Cell> {
  proved require mesh.is_finished(), mesh.points.strictly_sorted((a, b) => a < b)
  claim every cell in result {
    cell.is_in(mesh) and if cell is :edge(half) { half % 2 == 0 }
  }

  var cells = List<Cell>()
  for edge in 0..mesh.edge_count() {
    var is_empty = true
    for half in [half_of(edge), twin(half_of(edge))] {
      [a, b, c] = mesh.corners(half)

      // The walk around the outside runs clockwise, so it never turns left.
      if not turns_left(a, b, c) { continue }
      if a < b and a < c { cells.push(:triangle(half)) }
      if is_obtuse(c, a, b) { is_empty = false }
    }

    if is_empty { cells.push(:edge(half_of(edge))) }
  }

  cells
}

// The rest is only for claims.

// The square of the radius at which a stage starts.
pub spec fn Filtration.squared_at(self, stage: Stage) -> Fraction {
  require stage <= @last_stage()

  start_of(stage, @mesh, @witnesses)
}

spec fn start_of(stage: Stage, mesh: Mesh, witnesses: [Cell]) -> Fraction {
  require stage <= witnesses.size

  if stage == 0 { Fraction.zero() } else { witnesses[stage - 1].squared(mesh) }
}

spec fn are_rising(mesh: Mesh, witnesses: [Cell]) -> Bool {
  (every cell in witnesses { cell.is_in(mesh) }) and every j in 0..witnesses.size {
    every i in 0..j {
      witnesses[i].squared(mesh).is_below(witnesses[j].squared(mesh))
    }
  }
}

// Whether a cell's circle has the very radius at which a stage starts.
spec fn starts(cell: Cell, stage: Stage, mesh: Mesh, witnesses: [Cell]) -> Bool {
  cell.is_in(mesh)
    and 1 <= stage <= witnesses.size
    and cell.squared(mesh).ties_with(witnesses[stage - 1].squared(mesh))
}

spec fn triangles_are_on_time(triangles: Timeline, mesh: Mesh, witnesses: [Cell]) -> Bool {
  every triangle in triangles.arrivals {
    triangle.id < 2 * mesh.edge_count()
      and starts(:triangle(triangle.id), triangle.stage, mesh, witnesses)
  }
}

spec fn edges_are_on_time(
  edges: Timeline,
  triangles: Timeline,
  mesh: Mesh,
  witnesses: [Cell],
) -> Bool {
  every edge in edges.arrivals {
    edge.id < mesh.edge_count()
      and 1 <= edge.stage <= witnesses.size
      and (starts(:edge(half_of(edge.id)), edge.stage, mesh, witnesses)
        or any triangle in triangles.arrivals { arrives_with(edge, triangle, mesh) })
  }
}

spec fn arrives_with(edge: Arrival, triangle: Arrival, mesh: Mesh) -> Bool {
  edge.stage == triangle.stage
    and triangle.id < 2 * mesh.edge_count()
    and any side in mesh.sides(triangle.id) { edge_of(side) == edge.id }
}

pub proof fn stages_follow_radii(filtration: Filtration, smaller: Radius, larger: Radius) {
  require smaller.is_at_most(larger)

  claim if filtration.stage_at(smaller) returns before {
    if filtration.stage_at(larger) returns after { before <= after }
  }
}

pub proof fn edge_has_its_radius(filtration: Filtration, edge: Arrival) {
  require filtration.edges.arrivals.has(edge)

  spec ends = filtration.mesh.ends(edge.id)
  claim filtration.squared_at(edge.stage).ties_with(Circle.across(ends[0], ends[1]).squared())
    or any triangle in filtration.triangles.arrivals { triangle.stage == edge.stage }

  own = Cell.edge(half_of(edge.id))
  prove if own.is_in(filtration.mesh) {
    own.squared(filtration.mesh) == own.circle(filtration.mesh).squared()
  }
}

pub proof fn triangle_has_its_radius(filtration: Filtration, triangle: Arrival) {
  require filtration.triangles.arrivals.has(triangle)

  spec corners = filtration.mesh.corners(triangle.id)
  spec circle = Circle.through(corners[0], corners[1], corners[2])
  claim filtration.squared_at(triangle.stage).ties_with(circle.squared())

  own = Cell.triangle(triangle.id)
  prove own.circle(filtration.mesh) == circle
  prove own.squared(filtration.mesh) == own.circle(filtration.mesh).squared()
}

pub proof fn stages_rise(filtration: Filtration) {
  claim every later in 0..=filtration.last_stage() {
    every earlier in 0..later {
      filtration.squared_at(earlier).is_below(filtration.squared_at(later))
    }
  }
}
