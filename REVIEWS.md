# Reviews

## 2027-01-08, at a72dc8d

No bug found.

### What I tried
All of it was from a program that added the package with `stet add`.
- **A separate exact model,** on 5,583 sets and 78,217 choices of radius and thresholds. The sets were crowded grids, scatters, nested rings, lines and circles, some with near ties or extreme coordinates. The triangulation, radii, rings, counts, lifetimes, cleaned shapes and ranges all agreed, also with a least area at or just above a hole's own.
- **16 awkward layouts of up to 400,000 points,** such as fans, spirals, near ties and 110,592 points on one circle. No call panicked or took over 6 s, and the times grew about in step with the sizes.
- **Odd arguments:** the least and largest Ints and floats, -0.0, NaN, and equal radii made in different ways. I also ran the README's two examples and the demo.

### For the owner to decide
1. **A hole below the least area can stay on the map.** Take the 12 points spaced 10 apart around the square from (0, 0) to (30, 30), with (15, 15), at radius 5, least size 1 and least area 901. The hole's area is 900, and it stays, since the lone point inside is a real island. With least size 2 it goes. The ticket on the least area makes no exception, but dropping the hole would paint one real island over another. This is the open question in NOTES.md.
2. **A far-off false sighting can change which of two equal holes stays.** Take (0, 0), (8, -1), (16, 0), (0, 8), (8, 9), (16, 8), at radius 5, with least size 4 and least life 2. The lagoon has just split into mirror halves that close at the same radius. The right half gets the lagoon's birth, so it stays and the left is dropped. Add (-100, 0), which is noise, and the left stays and the right is dropped. NOTES.md gives the birth to the part that lasts longer, and nothing says what happens in a tie. Should the tie have a rule, or should both halves stay?
3. **A hole can fail a least life that's copied from its own `length()`.** The hole of a 1 × 1 square has length 0.20710678118654754, which is a hair above its exact life. With `Radius.from_float` of that as the least life, it's dropped. That happened for 63 of the 210 rectangles with sides up to 20. Both calls do as the README says, but a user may well pick a least life from `lifetimes()`, and a printed radius is safe to type back in. Should `length()` round down?

## 2027-01-08, at 0704d1a

No bug found. The three questions above are still open.

### What I tried
It was from programs that added the package with `stet add`, apart from the demo.
- **Large sets, checked exactly by a separate program:** 106 sets of up to 51,939 points, with 848 choices of radius and thresholds. They were nested rings and squares, patchy lattices, transects, random walks and clusters of very different scales, some pushed against the limits of an Int. The triangulation, printed radii, rings, island names, lifetimes, cleaned shapes and ranges were all right, including 494 holes that stayed only for a real island inside.
- **A least area of zero, against the package before that ticket (7d06b82).** The output was the same on 60 such sets, and a run on 10,000 points took the same number of instructions, to 0.01%.
- **Time.** On 300,000 points, least lives from 5e-324 to the largest float at most doubled a cleaner's time. Five million points took 18 s to build and 31 s for the lifetimes. On 100,000 points, counting at every radius took 2 s, and the steadiest range of every count took 5 s.
- **Other ways to call it:** one cleaner from several threads, a cleaner of a temporary, `==` on radii and lifetimes inside lists, and telling the two errors apart. An importer built for JavaScript and for Wasm gave the native output on 17 sets. The demo reports its three colonies and its lagoon, but I didn't view its picture.

### For the owner to decide
1. **One more false sighting can make noise count against a hole's area.** Take the 12 points spaced 10 apart around the square from (0, 0) to (30, 30), with (13, 13), (19, 13) and (16, 18), at radius 5, least size 4 and least area 900. The three are noise, and the hole stays, with area 900. Add (10, 7), which ties them to the shore by a chain of edges. They're now part of the island, the area is 885, and the hole is dropped. NOTES.md gives this rule, but the ticket and README.md only say that noise and edges that stick in take nothing off. Should a part that hangs by an edge take nothing off too?
2. **The printed start of a range can lie past its end.** For (0, 0), (1000000000, 1) and (2000000000, 3), `radii_for_exactly(2)` prints as from 500000000.00000006 until 500000000.00000006. Typing that back in gives one island, though `range.from` itself gives two. No float lies in that range, so it takes large coordinates and a near tie. Should the README warn of it, where it says that a radius can be typed back in?
3. **Far-off noise can change where a ring starts.** For (0, 1), (2, 0) and (2, 3), at radius √2 and least size 2, the outline is (0, 1), (2, 0), (0, 1), (2, 3). Add (-100, 0), and it's (0, 1), (2, 3), (0, 1), (2, 0). Both are the same walk from its least point, so a map is the same, but `==` says that the island changed. Should a ring that passes its least point twice have a fixed start?
