// The birth and death of each island and hole, which topologists call a persistence diagram.

import ./geometry { Point }
import ./radius { Radius, difference }

// A feature is there from its birth up to but not including its death. Islands are born at radius
// zero, and only the last one has no death.
pub data Lifetime { feature: Feature, birth: Radius, death: Radius? }

pub type Feature = island(IslandFeature) | hole(HoleFeature)

// An island is named after the point that it grew from. When islands meet, the one with the most
// points lives on, or the least name of those, and the others join it. The size is how many points
// this one had at the end.
pub data IslandFeature { name: Point, size: Int, joins: Point? }

// When an edge splits a hole, the part that lasts longer is the old hole, and the other is new. If
// they close together, it's the one with the ring that comes first just before then. The edge
// borders the hole at its birth, and opens no other.
pub data HoleFeature { opened_by: [Point; 2], closed_by: [Point; 3] }

// Death minus birth, right to 15 digits. A hole's is rounded down, so that it meets a least life
// that's copied from it. An island's is rounded up, as its death is, and the last one's is
// infinite.
pub fn Lifetime.length(self) -> F64 {
  death = @death else return F64.infinity()

  // Every island in `lifetimes()` is born at zero, but a caller can make one by hand that isn't.
  if @feature is :island(_) and @birth == Radius.zero() { return death.to_float() }
  difference(death, @birth)
}
