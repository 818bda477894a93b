// The rules that relate one call to another. This file is only here for its proofs.

part of alphashapes

pub proof fn a_larger_radius_removes_no_edge(shapes: AlphaShapes, smaller: Radius, larger: Radius) {
  require smaller.is_at_most(larger)

  claim if shapes.edges_at(smaller) returns before {
    if shapes.edges_at(larger) returns after {
      before.size <= after.size and every i, edge in before { edge.ends == after[i].ends }
    }
  }

  stages_follow_radii(shapes.filtration, smaller, larger)
}

pub proof fn a_larger_radius_removes_no_triangle(
  shapes: AlphaShapes,
  smaller: Radius,
  larger: Radius,
) {
  require smaller.is_at_most(larger)

  claim if shapes.triangles_at(smaller) returns before {
    if shapes.triangles_at(larger) returns after {
      before.size <= after.size
        and every i, triangle in before { triangle.corners == after[i].corners }
    }
  }

  stages_follow_radii(shapes.filtration, smaller, larger)
}

pub proof fn a_larger_radius_adds_no_island(shapes: AlphaShapes, smaller: Radius, larger: Radius) {
  require smaller.is_at_most(larger)

  claim if shapes.counts_at(smaller) returns before {
    if shapes.counts_at(larger) returns after { after.islands <= before.islands }
  }

  stages_follow_radii(shapes.filtration, smaller, larger)
}

// Two edges, two triangles or one of each that tie are both in a shape, or neither is. Those that
// are in come first in their list.
pub proof fn ties_appear_together(shapes: AlphaShapes, radius: Radius) {
  claim if shapes.edges() returns edges and shapes.triangles() returns triangles {
    if shapes.edges_at(radius) returns drawn and shapes.triangles_at(radius) returns filled {
      (every i, one in edges {
        every j, other in edges {
          if one.radius.ties_with(other.radius) { (i < drawn.size) == (j < drawn.size) }
        }
      })
        and (every i, one in triangles {
          every j, other in triangles {
            if one.radius.ties_with(other.radius) { (i < filled.size) == (j < filled.size) }
          }
        })
        and every i, edge in edges {
          every j, triangle in triangles {
            if edge.radius.ties_with(triangle.radius) { (i < drawn.size) == (j < filled.size) }
          }
        }
    }
  }
}

pub proof fn an_edge_has_half_its_length_or_waits_for_a_triangle(shapes: AlphaShapes, i: Size) {
  claim if shapes.edges() returns edges and shapes.triangles() returns triangles {
    if edges.get(i) is some(edge) {
      edge.radius.squared().ties_with(Circle.across(edge.ends[0], edge.ends[1]).squared())
        or any triangle in triangles { triangle.radius.ties_with(edge.radius) }
    }
  }

  if shapes.filtration.edges.arrivals.get(i) is some(arrival) {
    edge_has_its_radius(shapes.filtration, arrival)
    if shapes.filtration.triangles.arrivals.find_where(each => each.stage == arrival.stage)
        is some(k) {
      prove if shapes.triangles() returns triangles {
        triangles[k].radius.squared() == shapes.filtration.squared_at(arrival.stage)
      }
    }
  }
}

// The next three say that a shape's islands are just the groups of points that its edges connect.
pub proof fn each_point_is_on_one_island(shapes: AlphaShapes, radius: Radius) {
  claim if shapes.shape_at(radius) returns drawn {
    (every point in shapes.points() {
      any island in drawn.islands { island.points.has(point) }
    })
      and every i, island in drawn.islands {
        island.points.size > 0
          and island.points.strictly_sorted((a, b) => a < b)
          and every point in island.points {
            shapes.points().has(point) and every earlier in drawn.islands[..i] {
              not earlier.points.has(point) and earlier.points[0] < island.points[0]
            }
          }
      }
  }
}

pub proof fn no_edge_leaves_an_island(shapes: AlphaShapes, radius: Radius, at: Size) {
  claim if shapes.shape_at(radius) returns drawn and shapes.edges_at(radius) returns edges {
    if edges.get(at) is some(edge) {
      every island in drawn.islands {
        island.points.has(edge.ends[0]) == island.points.has(edge.ends[1])
      }
    }
  }

  if shapes.filtration.stage_at(radius) returns stage {
    arrivals = shapes.filtration.edges.arrived_by(stage)
    if at < arrivals.size { an_edge_joins_its_ends(shapes.filtration.mesh, arrivals, at) }
  }
}

// If no edge leads out of some points, no island is partly among them.
pub proof fn an_island_is_in_one_piece(shapes: AlphaShapes, radius: Radius, side: [Point]) {
  claim if shapes.shape_at(radius) returns drawn and shapes.edges_at(radius) returns edges {
    if every edge in edges { side.has(edge.ends[0]) == side.has(edge.ends[1]) } {
      every island in drawn.islands {
        every point in island.points { side.has(point) == side.has(island.points[0]) }
      }
    }
  }

  if shapes.filtration.stage_at(radius) returns stage and shapes.edges_at(radius) returns edges {
    (mesh, arrivals) = (shapes.filtration.mesh, shapes.filtration.edges.arrived_by(stage))
    if every edge in edges { side.has(edge.ends[0]) == side.has(edge.ends[1]) } {
      prove every i, arrival in arrivals { edges[i].ends == mesh.ends(arrival.id) }
      prove every vertex, point in mesh.points {
        side.has(mesh.points[joins.least_joined(mesh, arrivals, vertex)]) == side.has(point)
      } by {
        only_edges_join(mesh, arrivals, side, vertex)
      }
    }
  }
}

pub proof fn order_and_repeats_change_nothing(these: [Point], those: [Point]) {
  require every point in these { those.has(point) }
  require every point in those { these.has(point) }

  claim if AlphaShapes.new(these) returns one {
    if AlphaShapes.new(those) returns other { identical(one, other) }
  }

  same_members_sorted(in_order(these), in_order(those), (a, b) => a < b)
}

pub proof fn the_large_islands_are_real_and_the_rest_are_noise(
  shapes: AlphaShapes,
  least_size: Int,
  least_life: Radius,
  least_area: Int,
  radius: Radius,
) {
  claim if Cleaner.new(shapes, least_size, least_life, least_area) returns cleaner {
    if cleaner.shape_at(radius) returns drawn and shapes.shape_at(radius) returns plain {
      drawn.sorts_out(plain.islands, shapes.points(), least_size)
    }
  }

  if Cleaner.new(shapes, least_size, least_life, least_area) returns cleaner
      and cleaner.shape_at(radius) returns drawn
      and shapes.shape_at(radius) returns plain
      and shapes.filtration.stage_at(radius) returns stage
      and shape.bare_islands(
        shapes.filtration.mesh,
        shapes.filtration.edges.arrived_by(stage),
      ) returns bare {
    cleaned.only_points_matter(drawn, bare.islands, plain.islands, shapes.points(), least_size)
  }
}

pub proof fn each_point_is_on_one_real_island_or_is_noise(
  shapes: AlphaShapes,
  least_size: Int,
  least_life: Radius,
  least_area: Int,
  radius: Radius,
) {
  claim if Cleaner.new(shapes, least_size, least_life, least_area) returns cleaner {
    if cleaner.shape_at(radius) returns drawn { drawn.shares_out(shapes.points()) }
  }
}

pub proof fn a_range_has_just_the_radii_whose_shapes_have_its_number(
  cleaner: Cleaner,
  islands: Int,
  radius: Radius,
) {
  claim if cleaner.ranges_for(islands) returns ranges and cleaner.shape_at(radius) returns drawn {
    (drawn.islands.size == islands) == any range in ranges { range.has(radius) }
  }
}

pub proof fn the_least_area_changes_no_count_or_range(
  shapes: AlphaShapes,
  least_size: Int,
  least_life: Radius,
  one_area: Int,
  other_area: Int,
  radius: Radius,
  islands: Int,
) {
  claim if Cleaner.new(shapes, least_size, least_life, one_area) returns one
      and Cleaner.new(shapes, least_size, least_life, other_area) returns other {
    one.island_count_at(radius) == other.island_count_at(radius)
      and identical(one.ranges_for(islands), other.ranges_for(islands))
      and identical(one.steadiest_range_for(islands), other.steadiest_range_for(islands))
  }
}

pub proof fn a_larger_least_area_only_takes_small_holes_away(
  shapes: AlphaShapes,
  least_size: Int,
  least_life: Radius,
  smaller: Int,
  larger: Int,
  radius: Radius,
) {
  require smaller <= larger

  claim if Cleaner.new(shapes, least_size, least_life, smaller) returns one
      and Cleaner.new(shapes, least_size, least_life, larger) returns other {
    if one.shape_at(radius) returns before and other.shape_at(radius) returns after {
      after.is_thinned_from(before, larger)
    }
  }

  if Cleaner.new(shapes, least_size, least_life, smaller) returns one
      and Cleaner.new(shapes, least_size, least_life, larger) returns other
      and shapes.filtration.stage_at(radius) returns stage {
    cleaned.only_small_holes_go(
      shapes.filtration, shapes.roles, one.holes, one.least_size, one.least_area, other.least_area,
      stage,
    )
  }
}
