# Reviews

## 2027-01-08, at a72dc8d

No bug found.

### What I tried
All of it was from a program that added the package with `stet add`.
- **A separate exact model,** on 5,583 sets and 78,217 choices of radius and thresholds. The sets were crowded grids, scatters, nested rings, lines and circles, some with near ties or extreme coordinates. The triangulation, radii, rings, counts, lifetimes, cleaned shapes and ranges all agreed, also with a least area at or just above a hole's own.
- **16 awkward layouts of up to 400,000 points,** such as fans, spirals, near ties and 110,592 points on one circle. No call panicked or took over 6 s, and the times grew about in step with the sizes.
- **Odd arguments:** the least and largest Ints and floats, -0.0, NaN, and equal radii made in different ways. I also ran the README's two examples and the demo.

### For the owner to decide
1. **A hole below the least area can stay on the map.** Take the 12 points spaced 10 apart around the square from (0, 0) to (30, 30), with (15, 15), at radius 5, least size 1 and least area 901. The hole's area is 900, and it stays, since the lone point inside is a real island. With least size 2 it goes. The ticket on the least area makes no exception, but dropping the hole would paint one real island over another. This is the open question in NOTES.md.
2. **A far-off false sighting can change which of two equal holes stays.** Take (0, 0), (8, -1), (16, 0), (0, 8), (8, 9), (16, 8), at radius 5, with least size 4 and least life 2. The lagoon has just split into mirror halves that close at the same radius. The right half gets the lagoon's birth, so it stays and the left is dropped. Add (-100, 0), which is noise, and the left stays and the right is dropped. NOTES.md gives the birth to the part that lasts longer, and nothing says what happens in a tie. Should the tie have a rule, or should both halves stay?
3. **A hole can fail a least life that's copied from its own `length()`.** The hole of a 1 × 1 square has length 0.20710678118654754, which is a hair above its exact life. With `Radius.from_float` of that as the least life, it's dropped. That happened for 63 of the 210 rectangles with sides up to 20. Both calls do as the README says, but a user may well pick a least life from `lifetimes()`, and a printed radius is safe to type back in. Should `length()` round down?
