// Ways to read the package's answers, for the tests to share.

import alphashapes {
  AlphaShapes, CleanedShape, HoleFeature, Lifetime, Point, Radius, RadiusRange, RealHole, Ring,
}
import ./model

// The holes' entries in `lifetimes()`, in the same order.
pub fn hole_entries(shapes: AlphaShapes) -> List<Lifetime> {
  shapes.lifetimes().filter(life => life.feature is :hole(_))
}

pub fn edge_and_triangle(hole: Lifetime) -> HoleFeature {
  :hole(feature) = hole.feature else panic("it's a hole")
  feature
}

pub fn birth_and_death(hole: Lifetime) -> (Radius, Radius) {
  (hole.birth, hole.death else panic("every hole closes"))
}

// The real holes of all the islands, in order.
pub fn holes_of(cleaned: CleanedShape) -> List<RealHole> {
  cleaned.islands.flat_map(island => island.holes)
}

pub fn holds(range: RadiusRange, radius: Radius) -> Bool {
  range.from.compare(radius) <= 0
    and not (range.until is some(until) and until.compare(radius) <= 0)
}

pub fn is_alive(life: Lifetime, radius: Radius) -> Bool {
  holds(RadiusRange { from: life.birth, until: life.death }, radius)
}

// The innermost of the rings that surround a triangle, by the coordinates alone.
pub fn ring_around(rings: [Ring], triangle: [Point; 3]) -> Ring? {
  rings.filter(ring => model.surrounds(ring, triangle)).max_by(ring => ring[0])
}
