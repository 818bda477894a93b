// Names the islands, and finds when each one dies and which other it joins.

import graph { UnionFind }
import ./filtration { Filtration }
import ./lifetimes { IslandFeature, Lifetime }
import ./mesh { Vertex }
import ./radius { Radius }
import ./timeline { Timeline }

// From the last to die to the first.
pub fn island_lifetimes(filtration: Filtration, bridges: Timeline) -> List<Lifetime> {
  proved require every bridge in bridges.arrivals { filtration.edges.arrivals.has(bridge) }

  points = filtration.mesh.points
  if points.is_empty() { return [] }

  var islands = NamedIslands.new(points.size), lifetimes = List<Lifetime>()
  for tied in bridges.arrivals.chunks_by(bridge => bridge.stage) {
    // No island grows until all the tied bridges are in, so their order can't pick the survivor.
    var absorbed = List<Vertex>()
    for bridge in tied {
      invariant islands.count() == points.size and every name in absorbed { name < points.size }

      absorbed.push(islands.join(filtration.mesh.vertices(bridge.id)))
    }

    death = filtration.radius(tied[0].stage)
    for name in absorbed {
      survivor = islands.name_of(name)
      size = islands.hand_over(name, survivor)
      island = IslandFeature { name: points[name], size, joins: points[survivor] }
      lifetimes.push(Lifetime { feature: :island(island), birth: Radius.zero(), death })
    }
  }

  last = IslandFeature { name: points[islands.name_of(0)], size: points.size, joins: none }
  lifetimes.push(Lifetime { feature: :island(last), birth: Radius.zero(), death: none })
  lifetimes.reverse()
  lifetimes
}

type NamedIslands { sets: UnionFind, name_by_root: List<Vertex>, size_by_name: List<Size> }
  claim @name_by_root.size == @size_by_name.size <= 1 << 32
  claim every name in @name_by_root { name < @name_by_root.size }
  // Each point is counted under one name.
  claim @size_by_name.sum() == @size_by_name.size
  claim every method { @name_by_root.size == old @name_by_root.size }

spec fn NamedIslands.count(self) -> Int { @name_by_root.size }

fn NamedIslands.new(count: Size) -> NamedIslands {
  proved require count <= 1 << 32
  claim result.count() == count

  NamedIslands {
    sets: UnionFind.new(),
    name_by_root: List.filled_by(count, vertex => Vertex(vertex)),
    size_by_name: List.filled(count, Size(1)),
  }
}

fn NamedIslands.name_of(edit self, vertex: Vertex) -> Vertex {
  proved require vertex < @count()
  claim result < @count()

  @name_by_root[@sets.find(vertex)]
}

// Returns the name that's lost.
fn NamedIslands.join(edit self, bridge: (Vertex, Vertex)) -> Vertex {
  proved require bridge.0 < @count(), bridge.1 < @count()
  claim result < @count()

  (a, b) = (@name_of(bridge.0), @name_of(bridge.1))
  (kept, lost) = if (-@size_by_name[a], a) < (-@size_by_name[b], b) { (a, b) } else { (b, a) }
  _ = @sets.union(a, b)
  @name_by_root[@sets.find(a)] = kept
  lost
}

// Counts one name's points under another from now on, and returns how many there were.
fn NamedIslands.hand_over(edit self, lost: Vertex, kept: Vertex) -> Size {
  proved require lost < @count(), kept < @count()

  size = replace(edit @size_by_name[lost], 0)
  @size_by_name[kept] += size
  size
}
