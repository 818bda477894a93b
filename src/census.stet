// How many real islands there are at each stage. An island is real if it has enough points.

import graph { UnionFind }
import ./filtration { Filtration }
import ./timeline { Stage }

pub type LeastSize = Int where it >= 1

// The result has a count for each stage.
pub fn real_islands_by_stage(filtration: Filtration, least_size: LeastSize) -> List<Size> {
  mesh = filtration.mesh

  // An island's size is kept at its least vertex, and its other vertices have zero.
  var islands = UnionFind.new(), sizes = List.filled(mesh.points.size, Size(1))
  var real = sizes.count(size => size >= least_size), counts = List<Size>()
  for edge in filtration.edges.arrivals {
    // A stage is only counted once all of its edges are in.
    counts.grow_to(edge.stage, real)
    ends = mesh.vertices(edge.id)
    (a, b) = (islands.find(ends.0), islands.find(ends.1))
    if not islands.union(a, b) { continue }

    size = sizes[a] + sizes[b]
    real += Int(size >= least_size) - Int(sizes[a] >= least_size) - Int(sizes[b] >= least_size)
    sizes[max(a, b)] = 0
    sizes[min(a, b)] = size
  }

  counts.grow_to(filtration.last_stage() + 1, real)
  counts
}

// The stages from `from` up to but not including `until`.
pub data Run { from: Stage, until: Stage }

// Each longest run of stages that have the wanted count, in order.
pub fn runs_of(counts: [Size], wanted: Int) -> List<Run> {
  var runs = List<Run>(), from: Stage = 0
  for stage, count in counts {
    if count != wanted {
      from = stage + 1
    } else if stage + 1 == counts.size or counts[stage + 1] != wanted {
      runs.push(Run { from, until: stage + 1 })
    }
  }

  runs
}
