// Builds all the alpha shapes of a set of points in the plane, at once.
//
// Grow a disk around each point. As the disks meet, they fill in the edges and triangles of the
// points' Delaunay triangulation, so that islands join, and holes open and close. What's filled in
// at one radius is the alpha shape of that radius.
//
// Radii are exact, for any coordinates. "Counterclockwise" takes y to point up.

pub module

// These cover all of src/ too. Each call of `panic` names something that's assumed and not proved.
// An importer isn't given credit for a `while` that needs claims to end. So such a loop is a `for`
// here, with a `never` after it which proves that it always returns before its limit.
must only panic explicitly
must terminate
must be proved

part cleaner, laws

import ./src/census { LeastSize, Run, are_counted, real_islands_by_stage, runs_of }
import ./src/circle { Circle }
import ./src/cleaned
import ./src/filtration {
  Filtration, edge_has_its_radius, stages_follow_radii, stages_rise, triangle_has_its_radius,
}
import ./src/fraction
import ./src/geometry
import ./src/holes { Holes, LeastArea }
import ./src/islands { EdgeRoles }
import ./src/joins { an_edge_joins_its_ends, only_edges_join }
import ./src/lifetimes
import ./src/names { island_lifetimes }
import ./src/openings { add_hole_lifetimes }
import ./src/radius as radii
import ./src/shape
import ./src/timeline { Arrival, Stage }

pub type Point = geometry.Point
pub type Radius = radii.Radius
pub type InvalidRadius = radii.InvalidRadius

// Claims use this for a radius squared.
pub type Fraction = fraction.Fraction

pub type Shape = shape.Shape
pub type Island = shape.Island
pub type Ring = shape.Ring

pub type CleanedShape = cleaned.CleanedShape
pub type RealIsland = cleaned.RealIsland
pub type RealHole = cleaned.RealHole

pub type Lifetime = lifetimes.Lifetime
pub type Feature = lifetimes.Feature
pub type IslandFeature = lifetimes.IslandFeature
pub type HoleFeature = lifetimes.HoleFeature

// An edge is in the shapes of its own radius and of all larger ones. The lesser end is first.
pub data Edge { ends: [Point; 2], radius: Radius }

// So is a triangle. Its corners run counterclockwise from the least.
pub data Triangle { corners: [Point; 3], radius: Radius }

// How many of each there are at one radius. A stray point counts as an island.
pub data Counts { vertices: Int, edges: Int, triangles: Int, islands: Int, holes: Int }

// The radii from `from` up to but not including `until`. With no `until`, they go on forever.
pub data RadiusRange { from: Radius, until: Radius? }

pub spec fn RadiusRange.has(self, radius: Radius) -> Bool {
  @from.is_at_most(radius) and not (@until is some(until) and until.is_at_most(radius))
}

pub type AlphaShapes { filtration: Filtration, roles: EdgeRoles }
  claim @roles.account_for(@filtration.edges) and @roles.come_from(@filtration.edges)
  claim @roles.agree_with_island_counts(@filtration.mesh, @filtration.edges)
  claim every stage: Stage {
    @roles.loops.count_by(stage) >= @filtration.triangles.count_by(stage)
  }

// Takes any points in any order, and counts a repeated one once. It takes O(n log n) time.
pub fn AlphaShapes.new(points: [Point]) -> AlphaShapes {
  claim every point in points { result.points().has(point) }
  claim every point in result.points() { points.has(point) }

  filtration = Filtration.new(in_order(points))
  roles = EdgeRoles.new(filtration.mesh, filtration.edges)

  // This is true of any mesh that lies flat in the plane, but that isn't proved.
  if not roles.loops.leads(filtration.triangles) { panic("each triangle closes one open hole") }
  AlphaShapes { filtration, roles }
}

// Nothing after this sees the order that the points came in.
fn in_order(points: [Point]) -> List<Point> {
  claim result.strictly_sorted((a, b) => a < b)
  claim every point in points { result.has(point) }
  claim every point in result { points.has(point) }

  var distinct = points.sorted()
  distinct.dedup()
  distinct
}

// The distinct points, in order of x and then y.
pub fn AlphaShapes.points(self) -> [Point] { @filtration.mesh.points }

// Every edge of the triangulation, in order of radius.
pub fn AlphaShapes.edges(self) -> List<Edge> {
  claim every i in 1..result.size { result[i - 1].radius.is_at_most(result[i].radius) }

  proof stages_rise(@filtration)
  @edges_of(@filtration.edges.arrivals)
}

// Every triangle of the triangulation, in order of radius.
pub fn AlphaShapes.triangles(self) -> List<Triangle> {
  claim every i in 1..result.size { result[i - 1].radius.is_at_most(result[i].radius) }

  // A triangle's radius is that of the circle through its corners.
  claim every triangle in result {
    spec (a, b, c) = (triangle.corners[0], triangle.corners[1], triangle.corners[2])
    triangle.radius.squared().ties_with(Circle.through(a, b, c).squared())
  }

  proof stages_rise(@filtration)
  prove every triangle in @filtration.triangles.arrivals {
    spec corners = @filtration.mesh.corners(triangle.id)
    @filtration.squared_at(triangle.stage)
      .ties_with(Circle.through(corners[0], corners[1], corners[2]).squared())
  } by {
    triangle_has_its_radius(@filtration, triangle)
  }

  @triangles_of(@filtration.triangles.arrivals)
}

// Zero, and then each radius at which the shape changes, in increasing order.
pub fn AlphaShapes.radii(self) -> List<Radius> {
  claim result.size > 0 and result[0].squared().top == 0
  claim every i in 1..result.size { result[i - 1].squared().is_below(result[i].squared()) }

  var found = List<Radius>()
  for stage in 0..@filtration.last_stage() + 1 {
    invariant found.size == stage
    invariant every i, radius in found { radius.squared() == @filtration.squared_at(i) }

    found.push(@filtration.radius(stage))
  }

  found
}

// The edges that are filled in at a radius, which are the first of `edges()`.
pub fn AlphaShapes.edges_at(self, radius: Radius) -> List<Edge> {
  // They're just those whose radius has been reached.
  claim if @edges() returns edges {
    result.size <= edges.size
      and (every i, edge in edges { (i < result.size) == edge.radius.is_at_most(radius) })
      and every i, edge in result {
        edge.ends == edges[i].ends and edge.radius.squared() == edges[i].radius.squared()
      }
  }

  @edges_of(@filtration.edges.arrived_by(@filtration.stage_at(radius)))
}

// The triangles that are filled in at a radius, which are the first of `triangles()`.
pub fn AlphaShapes.triangles_at(self, radius: Radius) -> List<Triangle> {
  // They're just those whose radius has been reached.
  claim if @triangles() returns triangles {
    result.size <= triangles.size
      and (every i, each in triangles { (i < result.size) == each.radius.is_at_most(radius) })
      and every i, each in result {
        each.corners == triangles[i].corners
          and each.radius.squared() == triangles[i].radius.squared()
      }
  }

  @triangles_of(@filtration.triangles.arrived_by(@filtration.stage_at(radius)))
}

// The outlines, holes and stray points at a radius.
pub fn AlphaShapes.shape_at(self, radius: Radius) -> Shape {
  // laws.stet says which points each island has.
  claim if @counts_at(radius) returns counts { result.islands.size == counts.islands }
  claim every island in result.islands { island.keeps_to_its_points() and island.holes.is_sorted() }

  shape.at_stage(@filtration, @filtration.stage_at(radius))
}

// This takes O(log n) time, so it suits a sweep over many radii.
pub fn AlphaShapes.counts_at(self, radius: Radius) -> Counts {
  claim result.islands - result.holes == result.vertices - result.edges + result.triangles
  claim result.holes >= 0
  claim result.vertices == @points().size
  claim if @edges_at(radius) returns listed { result.edges == listed.size }
  claim if @triangles_at(radius) returns listed { result.triangles == listed.size }

  stage = @filtration.stage_at(radius)
  vertices = @points().size
  triangles = @filtration.triangles.count_by(stage)
  Counts {
    vertices,
    edges: @filtration.edges.count_by(stage),
    triangles,
    islands: vertices - @roles.bridges.count_by(stage),
    holes: @roles.loops.count_by(stage) - triangles,
  }
}

// The birth and death of every island and hole, with the longest-lived first.
pub fn AlphaShapes.lifetimes(self) -> List<Lifetime> {
  var all = island_lifetimes(@filtration, @roles.bridges)
  add_hole_lifetimes(edit all, @filtration, @roles.loops)
  all.sort_by(lifetime => -lifetime.length())
  all
}

// The least radius that gives at most this many islands, or none if no radius does.
pub fn AlphaShapes.radius_for_at_most(self, islands: Int) -> Radius? {
  claim every radius: Radius {
    if @counts_at(radius) returns counts {
      (counts.islands <= islands) == (result is some(least) and least.is_at_most(radius))
    }
  }

  @filtration.radius(try @first_stage_with_at_most(islands))
}

// The radii that give exactly this many islands, or none if no radius does. Joins that tie happen
// together, so the four corners of a square never make two or three.
pub fn AlphaShapes.radii_for_exactly(self, islands: Int) -> RadiusRange? {
  claim every radius: Radius {
    if @counts_at(radius) returns counts {
      (counts.islands == islands) == (result is some(range) and range.has(radius))
    }
  }

  claim if result is some(range) { range.has(range.from) }

  proof stages_rise(@filtration)
  if islands > @points().size { return none }
  from = try @first_stage_with_at_most(islands)
  until = @first_stage_with_at_most(islands - 1)
  if until == from { return none }
  RadiusRange {
    from: @filtration.radius(from),
    until: until.map(stage => @filtration.radius(stage)),
  }
}

fn AlphaShapes.first_stage_with_at_most(self, islands: Int) -> Stage? {
  claim if result is some(first) { first <= @filtration.last_stage() }
  claim every stage: Stage {
    (@points().size - @roles.bridges.total_by(stage) <= islands)
      == (result is some(first) and first <= stage)
  }

  if islands < 0 { none } else { @roles.bridges.first_stage_with(@points().size - islands) }
}

// These two and `radii` use loops, since the prover can't follow a `map` whose items hold a Radius.
fn AlphaShapes.edges_of(self, arrivals: [Arrival]) -> List<Edge> {
  proved require every arrival in arrivals { @filtration.edges.arrivals.has(arrival) }
  claim result.size == arrivals.size
  claim every i, edge in result { edge.ends == @filtration.mesh.ends(arrivals[i].id) }
  claim every i, edge in result {
    edge.radius.squared() == @filtration.squared_at(arrivals[i].stage)
  }

  var edges = List<Edge>()
  for arrival in arrivals {
    ends = @filtration.mesh.ends(arrival.id)
    edges.push(Edge { ends, radius: @filtration.radius(arrival.stage) })
  }

  edges
}

fn AlphaShapes.triangles_of(self, arrivals: [Arrival]) -> List<Triangle> {
  proved require every arrival in arrivals { @filtration.triangles.arrivals.has(arrival) }
  claim result.size == arrivals.size
  claim every i, triangle in result { triangle.corners == @filtration.mesh.corners(arrivals[i].id) }
  claim every i, triangle in result {
    triangle.radius.squared() == @filtration.squared_at(arrivals[i].stage)
  }

  var triangles = List<Triangle>()
  for arrival in arrivals {
    corners = @filtration.mesh.corners(arrival.id)
    triangles.push(Triangle { corners, radius: @filtration.radius(arrival.stage) })
  }

  triangles
}
