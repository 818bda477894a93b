# Notes

## Open questions about the spec
None.

## Rules that must always hold
1. A larger radius never removes an edge or a triangle.
2. A larger radius never increases the number of islands.
3. Islands minus holes equals vertices minus edges plus triangles.
4. Features that tie in radius appear together, and those that differ, however slightly, don't.
5. The order of the points never changes an answer.
6. Each edge and triangle appears at exactly the radius where the disks first fill it in.
7. The outlines, the counts and the births and deaths agree at every radius.
8. A radius is in one of a number's ranges just when the cleaned shape there has that many islands, and the count there says the same.
9. Every point is on exactly one real island or is noise, never both.
10. A real island never lies inside a hole that's dropped from another, since a map would paint one over the other.
11. Raising the least area never brings a hole back.
12. The least area changes no island's points or outline, and no noise, count or range.
13. A least area of zero leaves out no hole, and costs no time.
14. A point that joins nothing until after a hole has closed never changes that hole's birth or death.
15. A hole always meets a least life that's copied from its length.
16. An island with the same edges and triangles has the same plain rings, point for point, whatever else is surveyed.

Rules 2 and 3 are about the plain shapes. The number of real islands rises as well as falls.

## Other rules that a user would notice
- The shapes are the standard alpha complex, in which each disk is cut back to the ground that is nearest its own point. So an obtuse triangle waits for its circle, though whole disks cover it sooner: (0, 0), (8, 0), (4, 2) is in at 5, and is covered at 2.5.
- Where four or more points lie on an empty circle, the package picks the diagonals. They arrive with their triangles, so the pick changes no outline or count.
- An island in `lifetimes()` is named after one of its points. When islands meet, the one that had the most points just before that radius lives on, or the least name of those, by x and then y.
- The edge that opens a hole borders it at its birth, even among tied edges, and opens no other hole. It's on the hole's ring, or on the outline of an island in the hole.
- A hole that opens and closes at the same radius isn't listed.
- An island inside a hole is an island of its own, and the hole's ring doesn't go around it.
- An island is real if it has at least the least size, in distinct points. The points of all others are noise. A least size below 1 is an error.
- A hole of a real island is real if its death minus its birth, as `lifetimes()` gives them, is at least the least life, and its area is at least the least area, both exactly. It's also real, however brief or small, if another real island lies anywhere inside its ring, even within a ring of noise.
- A hole's area may end in a half. Other islands inside its ring take nothing off it, real or not. A part of its own island that hangs by just a point is left out of it, as one that hangs by an edge is.
- The least area is a whole number, and zero if it's left out. A negative one is an error of its own. If the least size is bad too, that's the one reported.
- Noise still takes part in the births and deaths. So a false sighting in a lagoon shortens the lagoon's life.
- A number's ranges are in increasing order, include their starts and not their ends, and are never empty or touching. Zero has ranges like any other number, and a negative number has none.
- The steadiest range is the longest, compared exactly. An endless one is the longest, and of equal ones the earliest wins.
