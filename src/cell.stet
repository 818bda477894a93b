// An edge or a triangle of a mesh, and the circle that it has to itself.

import ./circle { Circle, has_a_radius }
import ./fraction { Fraction }
import ./mesh { HalfEdge, Mesh }

// A triangle is the one on its half-edge's left.
pub type Cell = edge(HalfEdge) | triangle(HalfEdge)

pub fn Cell.circle(self, mesh: Mesh) -> Circle {
  proved require mesh.has(@half())

  match self {
    :edge(half) => :across(mesh.start(half), mesh.end(half))
    :triangle(half) => {
      [a, b, c] = mesh.corners(half)
      :through(a, b, c)
    }
  }
}

pub spec fn Cell.half(self) -> HalfEdge {
  match self {
    :edge(half) | :triangle(half) => half
  }
}

pub spec fn Cell.is_in(self, mesh: Mesh) -> Bool {
  opaque

  claim if result { mesh.has(@half()) }

  mesh.has(@half()) and @circle(mesh).is_proper()
}

// The square of its circle's radius.
pub spec fn Cell.squared(self, mesh: Mesh) -> Fraction {
  opaque

  claim if @is_in(mesh) { Fraction.zero().is_below(result) and result.is_short() }

  if not @is_in(mesh) { return Fraction.zero() }
  has_a_radius(@circle(mesh))
  @circle(mesh).squared()
}
