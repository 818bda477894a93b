# Notes

## Open questions about the spec
- **When do the disks "fill in" an edge or a triangle?** The package uses the standard alpha complex, in which each disk is cut back to the ground that is nearest its own point. An edge or a triangle is in once the cut disks of its corners meet. So an obtuse triangle waits for its circumradius, though whole disks cover it sooner: (0, 0), (8, 0), (4, 2) is in at 5, and is covered at 2.5. The islands and holes are as many as those of the whole disks.
- **Is a stray point an island?** Yes, since islands minus holes couldn't otherwise equal vertices minus edges plus triangles. So a wanted number of islands includes the strays.

## Rules that must always hold
1. A larger radius never removes an edge or a triangle.
2. A larger radius never increases the number of islands.
3. Islands minus holes equals vertices minus edges plus triangles.
4. Features that tie in radius appear together, and those that differ, however slightly, don't.
5. The order of the points never changes an answer.
6. Each edge and triangle appears at exactly the radius where the disks first fill it in.
7. The outlines, the counts and the births and deaths agree at every radius.

## Other rules that a user would notice
- Where four or more points lie on an empty circle, the package picks the diagonals. They arrive with their triangles, so the pick changes no outline or count.
- An island in `lifetimes()` is named after one of its points. When islands meet, the one that had the most points just before that radius lives on, or the least name of those, by x and then y.
- When an edge splits a hole, the part that lasts longer keeps the hole's birth, and the other is born then.
- The edge that opens a hole borders it at its birth, even among tied edges, and opens no other hole. It's on the hole's ring, or on the outline of an island in the hole.
- A hole that opens and closes at the same radius isn't listed.
- An island inside a hole is an island of its own, and the hole's ring doesn't go around it.
