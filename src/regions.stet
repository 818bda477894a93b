// Numbers the outside and the triangles, so that a hole is closed by the least region in it.

import ./filtration { Filtration }
import ./mesh { HalfEdge, Mesh, edge_of, half_of, twin }
import ./timeline { Arrival }

// The outside is 0, and the triangles follow, from the last to be filled to the first.
pub type Region = Size

pub const outside: Region = 0

// `triangles` has the regions from 1 on, and `by_half` has the region on each half-edge's left.
pub type Regions { triangles: List<Arrival>, by_half: List<Region> }

pub fn Regions.new(filtration: Filtration) -> Regions {
  claim result.are_of(filtration)

  mesh = filtration.mesh
  triangles = last_first(filtration)
  var by_half = List.filled(2 * mesh.edge_count(), outside)
  for index, triangle in triangles {
    for side in mesh.sides(triangle.id) { by_half[side] = index + 1 }
  }

  Regions { triangles, by_half }
}

pub fn Regions.count(self) -> Size { @triangles.size + 1 }

pub fn Regions.triangle(self, region: Region) -> Arrival {
  proved require outside < region < @count()

  @triangles[region - 1]
}

pub fn Regions.left_of(self, half: HalfEdge) -> Region {
  proved require @has(half)

  @by_half[half]
}

// The regions on an edge's two sides.
pub fn Regions.beside(self, edge: Arrival) -> (Region, Region) {
  proved require edge.id < 1 << 55, @has(twin(half_of(edge.id)))

  (@left_of(half_of(edge.id)), @left_of(twin(half_of(edge.id))))
}

// The triangles, from the last to be filled to the first. Holes that close together come in order
// of their last rings.
fn last_first(filtration: Filtration) -> List<Arrival> {
  claim result.size == filtration.triangles.arrivals.size
  claim every triangle in result { filtration.triangles.arrivals.has(triangle) }

  var ordered = filtration.triangles.arrivals.reversed(), start = 0
  var is_late = List.filled(filtration.mesh.edge_count(), false)
  for at in 0..ordered.size {
    stage = ordered[at].stage
    if ordered.get(at + 1)?.stage == stage { continue }
    if start < at {
      // An edge that arrives with its triangle is on no ring just before then.
      for edge in reverse filtration.edges.arrived_by(stage) {
        if edge.stage < stage { break }
        is_late[edge.id] = true
      }

      sort_by_ring(edit ordered[start..=at], filtration.mesh, is_late)
    }

    start = at + 1
  }

  ordered
}

// Just before a hole closes, it's one or more triangles on a circle. Its ring sets out clockwise
// from the least corner of one of them. No other ring takes that step, so it decides their order.
fn sort_by_ring(edit tied: [Arrival], mesh: Mesh, is_late: [Bool]) {
  proved require every triangle in tied { triangle.id < 2 * mesh.edge_count() }
  proved require is_late.size == mesh.edge_count(), mesh.points.size < 1 << 32
  claim every triangle in tied { (old tied).has(triangle) }

  var keyed = tied.map(triangle => {
    step = mesh.counterclockwise(triangle.id)
    (if is_late[edge_of(step)] { Int.max_value() } else { key_of(step, mesh) }, triangle)
  })

  keyed.sort_by_int(each => each.0)
  for at, each in keyed { tied[at] = each.1 }
}

// A step's start and then its end, packed into an Int, which sorts much faster than a pair.
fn key_of(step: HalfEdge, mesh: Mesh) -> Int {
  proved require mesh.has(step), mesh.points.size < 1 << 32

  (mesh.origin(step) - (1 << 31)) * (1 << 32) + mesh.origin(twin(step))
}

// The rest is only for claims.

pub spec fn Regions.has(self, half: HalfEdge) -> Bool { half < @by_half.size }

pub spec fn Regions.are_of(self, filtration: Filtration) -> Bool {
  @by_half.size == 2 * filtration.mesh.edge_count()
    and (every region in @by_half { region <= @triangles.size })
    and @triangles.size == filtration.triangles.arrivals.size
    and every triangle in @triangles { filtration.triangles.arrivals.has(triangle) }
}
