// Shares out the points between the real islands and the noise.

part of cleaned

// A cleaned shape whose islands are each outlined as if they were a stray, and have no holes.
// `island_of` has each vertex's place among those islands, or none if it's noise.
type Ringless { shape: CleanedShape, island_of: List<Size?> }

fn without_rings(mesh: Mesh, edges: [Arrival], least_size: LeastSize) -> Ringless {
  proved require are_edges_of(edges, mesh), mesh.points.size <= 1 << 32
  proved require mesh.points.strictly_sorted((a, b) => a < b)
  claim if bare_islands(mesh, edges) returns bare {
    result.shape.sorts_out(bare.islands, mesh.points, least_size)
  }

  claim result.shape.shares_out(mesh.points)
  claim result.shape.islands.size == real_count(mesh, edges, least_size)
  claim every island in result.shape.islands { island.holes.is_empty() }
  claim result.island_of.size == mesh.points.size
  claim every place in result.island_of {
    if place is some(k) { k < result.shape.islands.size }
  }

  bare = bare_islands(mesh, edges)
  var islands = List<RealIsland>(), places = List<Size?>()
  spec all = bare.islands
  proof real_islands_are_counted(all, mesh, edges, least_size)
  for at, island in take bare.islands {
    invariant places.size == at and are_the_large_ones(islands, all[..at], least_size)
    invariant islands.size == all[..at].count(each => each.points.size >= least_size)
    invariant every k, place in places {
      (place is none) == (all[k].points.size < least_size) and (place else -1) < islands.size
    }

    if island.points.size >= least_size {
      places.push(islands.size)
      islands.push(RealIsland { points: island.points, outline: island.outline, holes: [] })
    } else {
      places.push(none)
    }
  }

  island_of = bare.island_of.map(index => places[index])
  var noise = List<Point>()
  for vertex, point in mesh.points {
    invariant noise.strictly_sorted((a, b) => a < b)
    invariant every each in noise { mesh.points[..vertex].has(each) }
    invariant every earlier in 0..vertex {
      noise.has(mesh.points[earlier]) == (island_of[earlier] is none)
    }

    if island_of[vertex] is none { noise.push(point) }
  }

  cleaned = CleanedShape { islands, noise }
  proof no_point_is_lost_or_shared(cleaned, all, mesh, edges, least_size)
  Ringless { shape: cleaned, island_of }
}

// The rest is only for claims.

// Each point is on exactly one island or is noise, and never both.
pub spec fn CleanedShape.shares_out(self, points: [Point]) -> Bool {
  (every point in points {
    @noise.has(point) != any island in @islands { island.points.has(point) }
  })
    and every j in 0..@islands.size {
      every i in 0..j {
        every point in @islands[i].points { not @islands[j].points.has(point) }
      }
    }
}

// Its islands have the points of the large ones, and its noise those of the small ones.
pub spec fn CleanedShape.sorts_out(
  self,
  plain: [Island],
  points: [Point],
  least_size: Int,
) -> Bool {
  are_the_large_ones(@islands, plain, least_size)
    and @noise.strictly_sorted((a, b) => a < b)
    and (every point in @noise { points.has(point) })
    and every island in plain {
      every point in island.points { @noise.has(point) == (island.points.size < least_size) }
    }
}

spec fn are_the_large_ones(real: [RealIsland], plain: [Island], least_size: Int) -> Bool {
  (every island in real {
    island.points.size >= least_size and any each in plain { each.points == island.points }
  })
    and (every each in plain {
      each.points.size < least_size or any island in real { island.points == each.points }
    })
    and every j in 0..real.size {
      every i in 0..j {
        (real[i].points.first() is some(a) and real[j].points.first() is some(b) and a < b)
      }
    }
}

pub proof fn only_points_matter(
  cleaned: CleanedShape,
  these: [Island],
  those: [Island],
  points: [Point],
  least_size: Int,
) {
  require these.size == those.size, every k, island in those { island.points == these[k].points }
  require cleaned.sorts_out(these, points, least_size)
  claim cleaned.sorts_out(those, points, least_size)
}

proof fn no_point_is_lost_or_shared(
  cleaned: CleanedShape,
  plain: [Island],
  mesh: Mesh,
  edges: [Arrival],
  least_size: Int,
) {
  require are_joined_by(plain, mesh, edges), cleaned.sorts_out(plain, mesh.points, least_size)
  claim cleaned.shares_out(mesh.points)
}
