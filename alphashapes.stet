// Builds all the alpha shapes of a set of points in the plane, at once.
//
// Grow a disk around each point. As the disks meet, they fill in the edges and triangles of the
// points' Delaunay triangulation, so that islands join, and holes open and close. What's filled in
// at one radius is the alpha shape of that radius.
//
// Radii are exact, for any coordinates. "Counterclockwise" takes y to point up.

pub module

import ./src/filtration { Filtration }
import ./src/geometry
import ./src/radius as radii
import ./src/timeline { Arrival }

pub type Point = geometry.Point
pub type Radius = radii.Radius
pub type InvalidRadius = radii.InvalidRadius

// An edge is in the shapes of its own radius and of all larger ones. The lesser end is first.
pub data Edge { ends: [Point; 2], radius: Radius }

// So is a triangle. Its corners run counterclockwise from the least.
pub data Triangle { corners: [Point; 3], radius: Radius }

pub type AlphaShapes { filtration: Filtration }

// Takes any points in any order, and counts a repeated one once. It takes O(n log n) time.
pub fn AlphaShapes.new(points: [Point]) -> AlphaShapes {
  AlphaShapes { filtration: Filtration.new(in_order(points)) }
}

// Nothing after this sees the order that the points came in.
fn in_order(points: [Point]) -> List<Point> {
  var distinct = points.sorted()
  distinct.dedup()
  distinct
}

// The distinct points, in order of x and then y.
pub fn AlphaShapes.points(self) -> [Point] { @filtration.mesh.points }

// Every edge of the triangulation, in order of radius.
pub fn AlphaShapes.edges(self) -> List<Edge> { @filtration.edges.arrivals.map(each => @edge(each)) }

// Every triangle of the triangulation, in order of radius.
pub fn AlphaShapes.triangles(self) -> List<Triangle> {
  @filtration.triangles.arrivals.map(each => @triangle(each))
}

// Zero, and then each radius at which the shape changes, in increasing order.
pub fn AlphaShapes.radii(self) -> List<Radius> {
  List.filled_by(@filtration.last_stage() + 1, stage => @filtration.radius(stage))
}

// The edges that are filled in at a radius, which are the first of `edges()`.
pub fn AlphaShapes.edges_at(self, radius: Radius) -> List<Edge> {
  @filtration.edges.arrived_by(@filtration.stage_at(radius)).map(each => @edge(each))
}

// The triangles that are filled in at a radius, which are the first of `triangles()`.
pub fn AlphaShapes.triangles_at(self, radius: Radius) -> List<Triangle> {
  @filtration.triangles.arrived_by(@filtration.stage_at(radius)).map(each => @triangle(each))
}

fn AlphaShapes.edge(self, arrival: Arrival) -> Edge {
  Edge { ends: @filtration.mesh.ends(arrival.id), radius: @filtration.radius(arrival.stage) }
}

fn AlphaShapes.triangle(self, arrival: Arrival) -> Triangle {
  corners = @filtration.mesh.corners(arrival.id)
  Triangle { corners, radius: @filtration.radius(arrival.stage) }
}
