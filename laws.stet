// The rules that compare one call with another. This file is only here for its proofs.

part of alphashapes

pub proof fn a_larger_radius_removes_no_edge(shapes: AlphaShapes, smaller: Radius, larger: Radius) {
  require smaller.is_at_most(larger)

  claim if shapes.edges_at(smaller) returns before {
    if shapes.edges_at(larger) returns after {
      before.size <= after.size and every i, edge in before { edge.ends == after[i].ends }
    }
  }

  stages_follow_radii(shapes.filtration, smaller, larger)
}

pub proof fn a_larger_radius_removes_no_triangle(
  shapes: AlphaShapes,
  smaller: Radius,
  larger: Radius,
) {
  require smaller.is_at_most(larger)

  claim if shapes.triangles_at(smaller) returns before {
    if shapes.triangles_at(larger) returns after {
      before.size <= after.size
        and every i, triangle in before { triangle.corners == after[i].corners }
    }
  }

  stages_follow_radii(shapes.filtration, smaller, larger)
}

pub proof fn a_larger_radius_adds_no_island(shapes: AlphaShapes, smaller: Radius, larger: Radius) {
  require smaller.is_at_most(larger)

  claim if shapes.counts_at(smaller) returns before {
    if shapes.counts_at(larger) returns after { after.islands <= before.islands }
  }

  stages_follow_radii(shapes.filtration, smaller, larger)
}

pub proof fn order_and_repeats_change_nothing(these: [Point], those: [Point]) {
  require every point in these { those.has(point) }
  require every point in those { these.has(point) }

  claim if AlphaShapes.new(these) returns one {
    if AlphaShapes.new(those) returns other { identical(one, other) }
  }

  same_members_sorted(in_order(these), in_order(those), (a, b) => a < b)
}
