// The birth and death of each island and hole, which topologists call a persistence diagram.

import graph { UnionFind }
import ./filtration { Filtration }
import ./geometry { Point }
import ./islands { EdgeRoles }
import ./mesh { Vertex, half_of, twin }
import ./radius { Radius, difference }
import ./regions { Regions, outside }
import ./timeline { Arrival, Timeline }

// A feature is there from its birth up to but not including its death. Islands are born at radius
// zero, and only the last one has no death.
pub data Lifetime { feature: Feature, birth: Radius, death: Radius? }

pub type Feature = island(IslandFeature) | hole(HoleFeature)

// An island is named after the point that it grew from. When islands meet, the one with the most
// points lives on, or the least name of those, and the others join it. The size is how many points
// this one had at the end.
pub data IslandFeature { name: Point, size: Int, joins: Point? }

// When an edge splits a hole, the part that lasts longer is the old hole, and the other is new. If
// they close together, it's the one with the ring that comes first just before then. The edge
// borders the hole at its birth, and opens no other.
pub data HoleFeature { opened_by: [Point; 2], closed_by: [Point; 3] }

// Death minus birth, right to 15 digits. A hole's is rounded down, so that it meets a least life
// that's copied from it. An island's is rounded up, as its death is, and the last one's is
// infinite.
pub fn Lifetime.length(self) -> F64 {
  death = @death else return F64.infinity()
  if @feature is :island(_) and @birth == Radius.zero() { return death.to_float() }
  difference(death, @birth)
}

pub fn longest_first(filtration: Filtration, roles: EdgeRoles) -> List<Lifetime> {
  proved require roles.come_from(filtration.edges)

  var lifetimes = of_islands(filtration, roles.bridges)
  holes = openings(filtration, roles.loops, Regions(filtration))
  for opening in holes { lifetimes.push(opening.lifetime(filtration)) }
  lifetimes.sort_by(lifetime => -lifetime.length())
  lifetimes
}

// From the last to die to the first.
fn of_islands(filtration: Filtration, bridges: Timeline) -> List<Lifetime> {
  proved require every bridge in bridges.arrivals { filtration.edges.arrivals.has(bridge) }

  points = filtration.mesh.points
  if points.is_empty() { return [] }

  var islands = NamedIslands.new(points.size), lifetimes = List<Lifetime>()
  for tied in bridges.arrivals.chunks_by(bridge => bridge.stage) {
    // No island grows until all the tied bridges are in, so their order can't pick the survivor.
    var absorbed = List<Vertex>()
    for bridge in tied {
      invariant islands.count() == points.size and every name in absorbed { name < points.size }

      absorbed.push(islands.join(filtration.mesh.vertices(bridge.id)))
    }

    death = filtration.radius(tied[0].stage)
    for name in absorbed {
      survivor = islands.name_of(name)
      size = islands.hand_over(name, survivor)
      island = IslandFeature { name: points[name], size, joins: points[survivor] }
      lifetimes.push(Lifetime { feature: :island(island), birth: Radius.zero(), death })
    }
  }

  last = IslandFeature { name: points[islands.name_of(0)], size: points.size, joins: none }
  lifetimes.push(Lifetime { feature: :island(last), birth: Radius.zero(), death: none })
  lifetimes.reverse()
  lifetimes
}

type NamedIslands { sets: UnionFind, name_by_root: List<Vertex>, size_by_name: List<Size> }
  claim @name_by_root.size == @size_by_name.size <= 1 << 32
  claim every name in @name_by_root { name < @name_by_root.size }
  // Each point is counted under one name.
  claim @size_by_name.sum() == @size_by_name.size
  claim every method { @name_by_root.size == old @name_by_root.size }

spec fn NamedIslands.count(self) -> Int { @name_by_root.size }

fn NamedIslands.new(count: Size) -> NamedIslands {
  proved require count <= 1 << 32
  claim result.count() == count

  NamedIslands {
    sets: UnionFind.new(),
    name_by_root: List.filled_by(count, vertex => Vertex(vertex)),
    size_by_name: List.filled(count, Size(1)),
  }
}

fn NamedIslands.name_of(edit self, vertex: Vertex) -> Vertex {
  proved require vertex < @count()
  claim result < @count()

  @name_by_root[@sets.find(vertex)]
}

// Returns the name that's lost.
fn NamedIslands.join(edit self, bridge: (Vertex, Vertex)) -> Vertex {
  proved require bridge.0 < @count(), bridge.1 < @count()
  claim result < @count()

  (a, b) = (@name_of(bridge.0), @name_of(bridge.1))
  (kept, lost) = if (-@size_by_name[a], a) < (-@size_by_name[b], b) { (a, b) } else { (b, a) }
  _ = @sets.union(a, b)
  @name_by_root[@sets.find(a)] = kept
  lost
}

// Counts one name's points under another from now on, and returns how many there were.
fn NamedIslands.hand_over(edit self, lost: Vertex, kept: Vertex) -> Size {
  proved require lost < @count(), kept < @count()

  size = replace(edit @size_by_name[lost], 0)
  @size_by_name[kept] += size
  size
}

// A hole, as the edge that opens it and the triangle that closes it.
pub data Opening { edge: Arrival, triangle: Arrival }

pub fn Opening.lifetime(self, filtration: Filtration) -> Lifetime {
  proved require @is_in(filtration)

  mesh = filtration.mesh
  hole = HoleFeature { opened_by: mesh.ends(@edge.id), closed_by: mesh.corners(@triangle.id) }
  Lifetime {
    feature: :hole(hole),
    birth: filtration.radius(@edge.stage),
    death: filtration.radius(@triangle.stage),
  }
}

// This runs time backward. Each triangle is then a new hole, and taking away a loop edge merges the
// regions on its two sides. Of those that merge at one radius, all but the least are the holes that
// opened then.
pub fn openings(filtration: Filtration, loops: Timeline, regions: Regions) -> List<Opening> {
  proved require every edge in loops.arrivals { filtration.edges.arrivals.has(edge) }
  proved require regions.are_of(filtration)
  claim every opening in result { opening.is_in(filtration) }

  (region_of, triangles) = (regions.by_half, regions.triangles)
  var merged = UnionFind.new(), found = List<Opening>()
  for tied in reverse loops.arrivals.chunks_by(edge => edge.stage) {
    // Tied edges open their holes together, so all their sides are found before any is taken away.
    var walls = List<Wall>()
    for edge in tied {
      invariant every wall in walls {
        filtration.edges.arrivals.has(wall.edge) and max(wall.near, wall.far) <= triangles.size
      }

      near = merged.find(region_of[half_of(edge.id)])
      far = merged.find(region_of[twin(half_of(edge.id))])
      walls.push(Wall { edge, near, far })
    }

    for wall in take_away(edit merged, walls) {
      // A hole that closes at the radius where it opens is in no shape.
      triangle = triangles[wall.far - 1]
      if triangle.stage != wall.edge.stage { found.push(Opening { edge: wall.edge, triangle }) }
    }
  }

  found
}

// A loop edge, and the regions on its two sides.
type Wall { edge: Arrival, near: Size, far: Size }

fn Wall.turned(self) -> Wall { Wall { edge: @edge, near: @far, far: @near } }

// Merges the regions that some walls part, and returns the walls, each turned so that its far side
// is the hole that it opened. The regions that merge into one form a tree, whose root is the
// least. Each of the others gets its wall that leads toward that root.
fn take_away(edit regions: UnionFind, walls: [Wall]) -> List<Wall> {
  proved require every wall in walls { max(wall.near, wall.far) < 1 << 32 }
  claim every wall in result { wall.is_among(walls) and wall.far != outside }

  for wall in walls {
    if not regions.union(wall.near, wall.far) { panic("a loop in the plane has two sides") }
  }

  // Most radii have no tie, and skip the cost of the search.
  if walls is [only] {
    return [if only.near < only.far { only } else { only.turned() }]
  }

  var of_roots = List<Wall>(), unreached = Map<Size, List<Wall>>()
  for wall in walls {
    invariant are_among(of_roots, walls)
      and every region, rim in unreached { region != outside and are_among(rim, walls) }

    for side in [wall, wall.turned()] {
      if regions.find(side.near) == side.near {
        of_roots.push(side)
      } else {
        unreached.get_or_insert(side.near, []).push(side)
      }
    }
  }

  var pending: List<List<Wall>> = [of_roots], outward = List<Wall>()
  while pending.pop() is some(rim) {
    decreases pending.size + unreached.size
    invariant every each in pending { are_among(each, walls) }
    invariant every region, each in unreached { region != outside and are_among(each, walls) }

    for wall in rim {
      further = unreached.swap_remove(wall.far) else continue
      outward.push(wall)
      pending.push(further)
    }
  }

  outward
}

pub spec fn Opening.is_in(self, filtration: Filtration) -> Bool {
  filtration.edges.arrivals.has(@edge) and filtration.triangles.arrivals.has(@triangle)
}

spec fn Wall.is_among(self, walls: [Wall]) -> Bool { walls.has(self) or walls.has(@turned()) }

spec fn are_among(rim: [Wall], walls: [Wall]) -> Bool {
  every wall in rim { wall.is_among(walls) }
}
