# Shapes at Every Scale

A Stet package that builds all the alpha shapes of a set of integer points at once.

Grow a disk around each point. As the disks meet, they fill in the edges and triangles of the points' Delaunay triangulation, so that islands join, and holes open and close. The package finds the exact radius of each of those events. You can then ask for the shape at any radius, see which features last, or pick a radius by its number of islands.

## Use it

Add it to your project, where DIR is this folder:

    stet add DIR shapes/alphashapes

```stet
import shapes/alphashapes { AlphaShapes, Point, Radius }

fn main() {
  // The corners of a square, and a point far from them.
  points = [(0, 0), (6, 0), (6, 8), (0, 8), (26, 0)].map(((x, y)) => Point { x, y })
  shapes = AlphaShapes(points)

  shape = shapes.shape_at(Radius.from_float(4.5))
  Console.print("{shape.outlines()}")  // [[(0, 0), (6, 0), (6, 8), (0, 8)]]
  Console.print("{shape.holes()}")  // [[(0, 0), (0, 8), (6, 8), (6, 0)]]
  Console.print("{shape.strays()}")  // [(26, 0)]

  for life in shapes.lifetimes() {
    if life.feature is :hole(_) and life.death is some(death) {
      Console.print("a hole from {life.birth} to {death}")  // a hole from 4 to 5
    }
  }

  if shapes.radii_for_exactly(2) is some(range) and range.until is some(until) {
    Console.print("two islands from {range.from} to {until}")  // two islands from 4 to 10
  }
}
```

Coordinates can be any Ints. The points may repeat, or lie on one line or circle, and there may be none.

| Method of `AlphaShapes` | What it returns |
|-|-|
| `shape_at(radius)` | The `islands`, each with its `points`, `outline` and `holes`. A stray point is an island too. |
| `counts_at(radius)` | The numbers of vertices, edges, triangles, islands and holes, in O(log n) time. |
| `lifetimes()` | The birth and death of each island and hole, longest-lived first. An island has its size and the island that it joins. A hole has the edge that opens it and the triangle that closes it. |
| `radii_for_exactly(islands)` | The range of radii that give that many islands, or none if there are none, as when a tie skips that number. |
| `radius_for_at_most(islands)` | The least radius that gives that many islands or fewer. |
| `edges()`, `triangles()` | The triangulation, each part with its radius, in order of radius. |
| `edges_at(radius)`, `triangles_at(radius)` | Those that are filled in at a radius, including any with that very radius. |
| `points()`, `radii()` | The distinct points, and zero followed by each radius at which the shape changes. |

With y pointing up, outlines run counterclockwise and holes run clockwise. Both go out and back along an edge that sticks out, so they aren't always simple polygons. Each starts at its least point, by x and then y. The islands are in order of their least points. An island's holes are in order of their first points, and then of the points that follow.

A `Radius` is the exact square root of a fraction. Make one with `from_int`, `from_float` or `from_square(numerator, denominator)`, which fail with `InvalidRadius` if it's negative or not finite. Compare two with `==` or `compare`. `square()` gives the fraction. `to_float()` and printing round up, so an edge is still there if you type its radius back in.

## Demo

demo/main.stet finds an atoll, its lagoon and two islets in a made-up survey. With `svg`, it draws them at six radii.

    stet build demo/main.stet -o tmp/demo
    tmp/demo
    tmp/demo svg > tmp/survey.svg

## Speed

Building takes O(n log n) time. On one core, a million scattered points took about 3 s to build, 0.5 s for a shape and 5 s for the lifetimes. Neighbors that are over 2^30 apart need big integers, and a million of those took 11 s to build. bench/main.stet measures these, and peaks at 1.2 GB.

## What's proved

These hold for every call that returns. That no call panics or runs forever is only tested.

- A larger radius never removes an edge from `edges_at` or a triangle from `triangles_at`, and never increases the islands in `counts_at` (laws.stet).
- In `counts_at`, islands minus holes equals vertices minus edges plus triangles, and those last three are the sizes of `points`, `edges_at` and `triangles_at`.
- The same points, in any order and with any repeats, build an identical `AlphaShapes` (laws.stet).
- Comparing two radii is exact. So are the tests for a left turn, an obtuse angle and a point in a circle, for all coordinates.

## What's only tested

Most of these are compared with a slow model of the disks that shares no code with the package (tests/model.tests), on sets full of ties, near ties, lines, circles and extreme coordinates.

- The triangulation is Delaunay, and each edge and triangle has the right radius.
- Each appears at just that radius, so those that tie appear together, and those that differ don't.
- The islands and holes that are counted are as many as the disks really have.
- The outlines, holes, strays, births and deaths are right, and agree with the counts.
- The radii that are picked give the wanted number of islands.
- Radii convert to and from floats as described.
