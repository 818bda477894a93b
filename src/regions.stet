// Numbers the outside and the triangles, so that a hole is closed by the least region in it.

import ./filtration { Filtration }
import ./mesh { HalfEdge, Mesh, edge_of, half_of, twin }
import ./timeline { Arrival, Stage }

// The outside is 0, and the triangles follow, from the last to be filled to the first.
pub type Region = Size

pub const outside: Region = 0

// `triangles` has the regions from 1 on, and `by_half` has the region on each half-edge's left.
pub type Regions { triangles: List<Arrival>, pub readonly by_half: List<Region> }
  claim @triangles.size < 1 << 32 and every region in @by_half { region <= @triangles.size }

pub fn Regions.new(filtration: Filtration) -> Regions {
  claim result.are_of(filtration)

  mesh = filtration.mesh
  var triangles = filtration.triangles.arrivals.reversed()
  break_ties(edit triangles, filtration)

  var by_half = List.filled(2 * mesh.edge_count(), outside)
  for index, triangle in triangles {
    for side in mesh.sides(triangle.id) { by_half[side] = index + 1 }
  }

  Regions { triangles, by_half }
}

pub fn Regions.count(self) -> Size { @triangles.size + 1 }

pub fn Regions.triangle(self, region: Region) -> Arrival {
  proved require outside < region < @count()

  @triangles[region - 1]
}

pub fn Regions.left_of(self, half: HalfEdge) -> Region {
  proved require @has(half)

  @by_half[half]
}

// The regions on an edge's two sides.
pub fn Regions.beside(self, edge: Arrival) -> (Region, Region) {
  proved require @has_edge(edge)

  (@left_of(half_of(edge.id)), @left_of(twin(half_of(edge.id))))
}

// Sorts each run of triangles that are filled together, so that the holes which they close come in
// order of their last rings.
fn break_ties(edit triangles: [Arrival], filtration: Filtration) {
  proved require every triangle in triangles { filtration.triangles.arrivals.has(triangle) }
  claim every triangle in triangles { filtration.triangles.arrivals.has(triangle) }

  var is_late = List.filled(filtration.mesh.edge_count(), false), start = 0
  for at in 0..triangles.size {
    stage = triangles[at].stage
    if triangles.get(at + 1)?.stage == stage { continue }
    if start < at {
      mark_late_edges(edit is_late, filtration, stage)
      sort_by_ring(edit triangles[start..=at], filtration.mesh, is_late)
    }

    start = at + 1
  }
}

// An edge is late if it only arrives with the tied triangles, and so is on no ring just before they
// do. Marks from later stages can stay, since no triangle arrives before its sides.
fn mark_late_edges(edit is_late: [Bool], filtration: Filtration, stage: Stage) {
  proved require is_late.size == filtration.mesh.edge_count()

  for edge in reverse filtration.edges.arrived_by(stage) {
    if edge.stage < stage { break }
    is_late[edge.id] = true
  }
}

// Just before a hole closes, it's one or more triangles on a circle. Its ring sets out clockwise
// from the least corner of one of them. No other ring takes that step, so it decides their order.
// Each triangle is sorted by its own such step, and a hole's place is that of its first triangle.
fn sort_by_ring(edit tied: [Arrival], mesh: Mesh, is_late: [Bool]) {
  proved require every triangle in tied { triangle.id < 2 * mesh.edge_count() }
  proved require is_late.size == mesh.edge_count(), mesh.points.size < 1 << 32
  claim every triangle in tied { (old tied).has(triangle) }

  var keyed = tied.map(triangle => {
    step = mesh.counterclockwise(triangle.id)

    // A step along a late edge cuts across its hole, and its own key could be less than the ring's.
    // The largest key keeps it from giving the hole too early a place.
    (if is_late[edge_of(step)] { Int.max_value() } else { key_of(step, mesh) }, triangle)
  })

  keyed.sort_by_int(each => each.0)
  for at, each in keyed { tied[at] = each.1 }
}

// A step's start and then its end, packed into an Int, which sorts much faster than a pair.
fn key_of(step: HalfEdge, mesh: Mesh) -> Int {
  proved require mesh.has(step), mesh.points.size < 1 << 32

  (mesh.origin(step) - (1 << 31)) * (1 << 32) + mesh.origin(twin(step))
}

// The rest is only for claims.

pub spec fn Regions.has(self, half: HalfEdge) -> Bool { half < @by_half.size }

pub spec fn Regions.has_edge(self, edge: Arrival) -> Bool { 2 * edge.id + 1 < @by_half.size }

pub spec fn Regions.are_of(self, filtration: Filtration) -> Bool {
  @by_half.size == 2 * filtration.mesh.edge_count()
    and @triangles.size == filtration.triangles.arrivals.size
    and every triangle in @triangles { filtration.triangles.arrivals.has(triangle) }
}
