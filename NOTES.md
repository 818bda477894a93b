# Notes

## Rules that must always hold
1. A larger radius never removes an edge or a triangle, and never increases the number of plain islands.
2. In a plain shape, islands minus holes equals vertices minus edges plus triangles.
3. Each edge and triangle appears at exactly the radius where the disks first fill it in. So features that tie in radius appear together, and those that differ, however slightly, don't.
4. The order of the points never changes an answer.
5. The answers agree at every radius. The outlines match the counts and the births and deaths. A radius is in one of a number's ranges just when the cleaned shape there has that many islands, and the count there says the same.
6. Every point is on exactly one real island or is noise, never both.
7. A real island never lies inside a hole that's dropped from another, since a map would paint one over the other.
8. The least area only takes holes away, and raising it never brings one back. It changes no island's points or outline, and no noise, count or range. At zero it takes no hole away, and costs no time.
9. A hole always meets a least life that's copied from its length.
10. A feature doesn't depend on points that play no part in it. A point that joins nothing until after a hole has closed never changes that hole's birth or death. An island with the same edges and triangles has the same plain rings, point for point, whatever else is surveyed.

## Other rules that a user would notice
- The shapes are the standard alpha complex, in which each disk is cut back to the ground that is nearest its own point. So an obtuse triangle waits for its circle, though whole disks cover it sooner: (0, 0), (8, 0), (4, 2) is in at 5, and is covered at 2.5.
- Where four or more points lie on an empty circle, the package picks the diagonals. They arrive with their triangles, so the pick changes no outline or count.
- An island in `lifetimes()` is named after one of its points. When islands meet, the one that had the most points just before that radius lives on, or the least name of those, by x and then y.
- The edge that opens a hole borders it at its birth, even among tied edges, and opens no other hole. It's on the hole's ring, or on the outline of an island in the hole.
- A hole that opens and closes at the same radius isn't listed.
- An island inside a hole is an island of its own. The hole's ring doesn't go around it, so even a real one takes nothing off the hole's area.
- A hole's area may end in a half. A part of its own island that hangs into it by just a point is left out of it.
- Zero real islands has ranges like any other number, and a negative number has none.
