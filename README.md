# Shapes at Every Scale

This Stet package turns scattered sightings, such as nests on a map, into islands with outlines and holes. It also tells the real islands and holes from those that only come from false sightings or small gaps.

Imagine a disk growing around each point. As the disks meet, they fill in the edges and triangles of the points' Delaunay triangulation, so that islands join, and holes open and close. What's filled in at one radius is called an alpha shape. The package finds the exact radius of each of those events, once. You can then pick a radius by its number of islands, ask for the shape at any radius, or see which features last.

## Find the real islands and holes

Add the package to your project, where DIR is this folder:

    stet add DIR shapes/alphashapes

That takes a minute or two, and so does your first `stet prove`, since both prove the package's guards.

This program has a survey of an atoll and an islet, with two false sightings. It builds the shapes, says what counts as real, and asks for the radii that most steadily give two real islands.

```stet
import shapes/alphashapes { AlphaShapes, Cleaner, Point, Radius }

fn main() {
  survey = [
    // The atoll is a square around a lagoon.
    (0, 0), (10, 0), (20, 0), (30, 0), (30, 10), (30, 20),
    (30, 30), (20, 30), (10, 30), (0, 30), (0, 20), (0, 10),
    // The islet lies to its east.
    (60, 0), (68, 0), (68, 8), (60, 8),
    // One false sighting is in the lagoon, and the other is at sea.
    (15, 15), (100, 70),
  ]

  shapes = AlphaShapes(survey.map(((x, y)) => Point { x, y }))
  cleaner = Cleaner(shapes, least_size: 4, least_life: Radius.from_int(2), least_area: 50)
  if cleaner.steadiest_range_for(2) is some(range) {
    cleaned = cleaner.shape_at(range.from)
    Console.print("At radius {range.from}:")
    for island in cleaned.islands {
      Console.print("an island of {island.points.size} points, starting at {island.outline[0]}")
      for hole in island.holes {
        Console.print("  with a hole that lasts {hole.lifetime.length().to_fixed(2)}")
      }
    }

    Console.print("noise: {cleaned.noise}")
  }
}
```

Save it as src/main.stet, and `stet run src/main.stet` prints:

```text
At radius 5:
an island of 12 points, starting at (0, 0)
  with a hole that lasts 3.84
an island of 4 points, starting at (60, 0)
noise: [(15, 15), (100, 70)]
```

The false sightings are set apart as noise, and the atoll keeps its lagoon. The gap in the middle of the islet is left out, because it closes too soon after it opens.

### What counts as real

A `Cleaner` has three thresholds. The least size is a number of distinct points, the least life is a `Radius`, and the least area is in whole square units.

- An island is real if it has at least the least size. The points of all other islands are noise.
- A hole of a real island is real if its life is at least the least life, and its area is at least the least area. Its life is its death minus its birth, which are the radii at which it closes and opens in `lifetimes()`. Both tests are exact.
- A hole is also real, however brief or small, if another real island lies anywhere inside its ring, even within a ring of noise. That way, a map never paints one island over another.

A hole's area is all that its ring encloses at the radius that you ask for, so it shrinks as the radius grows. Noise still takes part in the births and deaths, so noise inside the ring can shorten the hole's life. It takes nothing off the area, and nor does an edge that sticks into the hole. But a part of the hole's own island that its ring goes around isn't counted in its area, even if it only hangs by an edge. So one more sighting that ties some noise to the shore can take that noise's area off the hole's.

The least life and the least area are zero if you leave them out. `Cleaner(…)` fails with `InvalidLeastSize` if the size is below 1, or else with `InvalidLeastArea` if the area is negative. A cleaner borrows its shapes, so it can't outlive them.

| Method of `Cleaner` | What it returns |
|-|-|
| `shape_at(radius)` | The real `islands`, each with its `points`, `outline` and real `holes`, in the form and order of a plain shape, and the `noise`, in order. Each hole has its `ring`, and its `lifetime` from `lifetimes()`. |
| `island_count_at(radius)` | The number of real islands, in O(log n) time. It rises as islands grow, and falls as they join. |
| `ranges_for(islands)` | All the ranges of radii that give exactly that many real islands, in increasing order. Each includes its `from` and not its `until`, and may have no `until`. None is empty, and no two touch. |
| `steadiest_range_for(islands)` | The longest of those, compared exactly, or none if there are none. An endless range is the longest, and of equal ones the earliest wins. |

### A larger demo

demo/main.stet finds three colonies and a lagoon in a made-up survey that has some false sightings. With `svg`, it draws the plain shapes of five radii, and then the cleaned one.

    stet build demo/main.stet -o tmp/demo
    tmp/demo
    tmp/demo svg > tmp/survey.svg

## Look at the plain shapes

Without a cleaner, you get the plain shapes, in which every island and hole counts.

```stet
import shapes/alphashapes { AlphaShapes, Point, Radius }

fn main() {
  // The corners of a rectangle, and a point far from them.
  points = [(0, 0), (6, 0), (6, 8), (0, 8), (26, 0)].map(((x, y)) => Point { x, y })
  shapes = AlphaShapes(points)

  shape = shapes.shape_at(Radius.from_float(4.5))
  Console.print("{shape.outlines()}")  // [[(0, 0), (6, 0), (6, 8), (0, 8)]]
  Console.print("{shape.holes()}")  // [[(0, 0), (0, 8), (6, 8), (6, 0)]]
  Console.print("{shape.strays()}")  // [(26, 0)]

  for life in shapes.lifetimes() {
    if life.feature is :hole(_) and life.death is some(death) {
      Console.print("a hole from {life.birth} to {death}")  // a hole from 4 to 5
    }
  }

  if shapes.radii_for_exactly(2) is some(range) and range.until is some(until) {
    Console.print("two islands from {range.from} to {until}")  // two islands from 4 to 10
  }
}
```

| Method of `AlphaShapes` | What it returns |
|-|-|
| `shape_at(radius)` | The `islands`, each with its `points`, `outline` and `holes`. A stray point is an island too. |
| `counts_at(radius)` | The numbers of vertices, edges, triangles, islands and holes, in O(log n) time. |
| `lifetimes()` | The birth and death of each island and hole, longest-lived first. An island has its size and the island that it joins. A hole has the edge that opens it and the triangle that closes it. |
| `radii_for_exactly(islands)` | The range of radii that give that many islands, or none if there are none, as when a tie skips that number. |
| `radius_for_at_most(islands)` | The least radius that gives that many islands or fewer. |
| `edges()`, `triangles()` | The triangulation, each part with its radius, in order of radius. |
| `edges_at(radius)`, `triangles_at(radius)` | Those that are filled in at a radius, including any with that very radius. |
| `points()`, `radii()` | The distinct points, and zero followed by each radius at which the shape changes. |

## Limits and speed

Coordinates can be any Ints. The points may repeat, or lie on one line or circle, and there may be none. There have to be fewer than 2^32 of them, and of their triangles.

Building takes O(n log n) time. On one core, a million scattered points took about 3 s to build, 0.5 s for a shape and 5 s for the lifetimes. Each cleaner and its ranges took about 3 s, and each cleaned shape after that 0.8 s, with or without a least area. Neighbors that are over 2^30 apart need big integers, and a million of those took 11 s to build. bench/main.stet measures these, and peaks at 2.5 GB.

## Order, ties and rounding

### Rings

With y pointing up, outlines run counterclockwise and holes run clockwise. Both go out and back along an edge that sticks out, so they aren't always simple polygons. Each starts at its least point, by x and then y. One that passes that point more than once starts at the pass that makes its list of points come first in order, so an island's rings don't depend on what else is surveyed. The islands are in order of their least points, and each lists its points in order. An island's holes are in order of their first points, and then of the points that follow.

### Births and deaths

When a hole splits, the part that lasts longest keeps its birth, and the others are born then. If parts close at the same radius, look at their rings just before they close: the part with the ring that comes first, in the order above, keeps the birth. So a point that joins nothing until after a hole has closed never changes that hole's birth or death.

Births and deaths are exact. A lifetime's `length()` is a float that's right to 15 digits, and the list is in order of those, so two that agree that far may come in either order. A hole's length is the greatest float that isn't above its exact life, so the hole always meets a least life of `Radius.from_float(life.length())`. Copy it with `from_float` even if it prints as a whole number, since a float beyond 2^53 doesn't print its last digits. An island's length is its death, rounded up.

### Radii

A `Radius` is the exact square root of a fraction. Make one with `from_int`, `from_float` or `from_square(numerator, denominator)`, which fail with `InvalidRadius` if it's negative or not finite. Compare two with `==` or `compare`. `square()` gives the fraction. `to_float()` and printing round up, so an edge is still there if you type its radius back into `from_float`, or into `from_int` if it's an Int.

Rounding up can also pass the next change, where two radii are so close that no float lies between them. For (0, 0), (1000000000, 1) and (2000000000, 3), the range for two islands prints as from 500000000.00000006 until the same, and typing that back in gives one island. A range's own `from` is exact and always in the range, so it's safe to pass that instead of a printed copy.

## What's proved

These rules hold for all points and radii, in every call that returns. They rest on the claims of Stet's own libraries, a few of which are assumed. Most of the claims are in alphashapes.stet, cleaner.stet and laws.stet.

They don't say that the right edges and triangles are listed, that the rings are traced correctly, or which holes are real. Those are [only tested](#whats-only-tested).

**Radii**
- Each listed triangle's radius is exactly that of the circle through its corners. Each listed edge's is exactly half its length, or else that of a triangle.
- `edges_at` and `triangles_at` hold just the listed parts whose radius has been reached. So those that tie appear together, and those that differ, however slightly, don't.
- A larger radius never removes an edge or a triangle, and never increases the number of islands.
- `edges()` and `triangles()` are in order of radius, and `radii()` starts at zero and strictly increases.
- `from_int`, `from_square` and comparing two radii are exact. So are the tests for a left turn, an obtuse angle and a point in a circle.

**Islands**
- The islands of `shape_at` are just the groups of points that `edges_at` connects. Each point is on one island, no edge leaves an island, and no island is in two pieces.
- An island's outline and holes pass only through its own points.
- The islands are in order of their least points. Each island's points are sorted, and so is its list of holes.
- `counts_at` gives the sizes of `points`, `edges_at` and `triangles_at`, and the number of islands in `shape_at`.
- In `counts_at`, islands minus holes equals vertices minus edges plus triangles.
- `radii_for_exactly` returns just the radii that give that many islands, and `radius_for_at_most` the least that gives at most that many. Each returns none only if no radius does.

**Real islands**
- A cleaner is refused just when its least size is below 1 or its least area is negative. The error is that of the size if that's bad, and otherwise that of the area.
- A cleaned shape's islands are the plain ones that have at least the least size, with the same points and in the same order. The noise is the points of the others, in order. So each point is on exactly one real island or is noise, never both.
- `island_count_at` gives the number of islands in the cleaned shape. A radius is in one of `ranges_for(n)` just when that number is n.
- The ranges are in increasing order, none is empty, and no two touch.
- `steadiest_range_for` returns one of those ranges, or none just when there are none.

**Real holes**
- The least area changes no island's points or outline, and no noise, count or range.
- Raising the least area never brings a hole back, and only takes away holes whose area is below it. A ring's area is compared with it exactly, for any coordinates.

**Input**
- `points()` has just the points that were given. The same points, in any order and with any repeats, build an identical `AlphaShapes`.

**Panics and loops**
- No index, sum or conversion in the package's own code can fail, and each of its loops and recursions ends. Two loops end only because they'd panic at a limit (see the last table below).
- That doesn't cover running out of memory or stack, or a panic inside Stet's libraries. The one unproved guard that `stet add` reports is the stack test in a recursion that halves the points.

## What's only tested

Most of these are compared with a slow model of the disks that shares no code with the package (tests/model.tests), on sets full of ties, near ties, lines, circles and extreme coordinates. Sets of up to a few thousand points, which are too large for the model, are checked for agreement among the answers.

**Edges, triangles and radii**
- The triangulation is Delaunay, and all of it is listed, once. The proved rules are about the parts that `edges()` and `triangles()` list, and would still hold if one were missing.
- An edge waits for a triangle just when the disks do, and otherwise has half its length as its radius.
- `radii()` has just the radii at which the shape changes.
- Radii print, and convert to and from floats, as described, and `square()` is right.

**Outlines and holes**
- The islands and holes are as many as the disks really have, and `shape_at` has as many holes as `counts_at` counts.
- The outlines and holes are traced correctly, in plain and cleaned shapes. They're closed walks that run the right way, start at their least points and bound just what's filled in.
- No other start makes a ring come earlier in order, and an island has the same rings when it's surveyed alone.
- A shape's `strays()`, `outlines()` and `holes()` list those of its islands.

**Births and deaths**
- All of `lifetimes()` is only tested. The births, deaths and lengths are right, in order, and agree with the shapes and the counts. A hole's edge borders it, and its triangle is the last of it to fill.
- A hole's length is rounded down to the very next float, and the hole meets it as a least life.
- A split hole's birth goes to the part that's described above, in `lifetimes()` and in cleaned shapes. A point that joins nothing until after a hole has closed doesn't change its birth or death (tests/splits.tests).

**Real holes and the steadiest range**
- A small or brief hole is left out, one with a real island inside it stays, and so does one that's large enough and lasts long enough.
- A cleaned shape has the plain one's outlines, and just its real holes, in order, each with its own lifetime. That's compared with a model that finds what lies inside each ring from the coordinates (tests/cleaned.tests).
- The holes that a least area leaves keep their order and their lifetimes, and a least area of zero leaves out none.
- A hole's life is compared exactly with the least life, and the steadiest range is the first of the longest. The model writes out the roots to 2,000 binary places.

**Checks that never fire**

The package has nine calls of `panic`. One refuses too many points. The other eight check, as the package runs, something that should always be true. It's only tested that they never fire.

| Call | What it checks |
|-|-|
| `AlphaShapes(points)` | No radius has a negative number of holes, and the last has none. |
| | The search for a tangent between two pieces of the triangulation ends within the number of steps that a flat mesh allows. |
| | So does stitching two pieces together. |
| | The triangulation has replaced each edge that it removed, and has no edge from a point to itself. |
| `lifetimes()` and `Cleaner(…)` | An edge that opens a hole has different regions on its two sides. |
| A cleaner's `shape_at` | Each hole of a real island has an entry in the births and deaths. |
| `to_float()`, printing a radius, `length()` and `lifetimes()` | A fraction that's been scaled to near 1 fits in a float. |
| `square()` | A denominator's factor isn't zero. |
