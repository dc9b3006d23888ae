# Reviews

## 2027-01-09, at ff97bb6
I called the package from a program outside it, and judged its answers by a separate model, with
exact fractions for volumes.
- 31,000 tanks, balls, cones and boxes, which were exact, turned, distant, rounded or in 32-bit
  floats. Each was cut up to four times, often through a vertex or along a face, and given as
  triangles between the cuts. Another 16,000 had faces of up to 1,200 corners, and 3,000 had spirals.
- 180,000 nearly level cuts of tanks that were already triangles.
- Some 3,000 dipsticks with their tables, and 4,000 grids, with ties and fractions down to 5e-324.
- Times for tanks and cones of 20,000 sides, and for tables of fine balls.
- The README's example, in a new project, and the gaps that NOTES.md names.

Nothing panicked or came out open, and no volume, plane, reading or facet was out of tolerance.

### Bugs, worst first
**1. A face gets a triangle whose corners are in one line, though it needn't.**
- Input: `tank = Polyhedron.box(vec3(0.0, 0.0, 0.0), vec3(2.0, 1.0, 1.0)).triangulated()`. Take the
  piece below from `cut(tank, vec3(-0.001, -0.002, 1.0), 0.9998)`, and ask for its triangles.
- Right: its cut face is `[0, 1, 2, 3]`. The corners 0, 3 and 2 are on the line where the plane
  meets the flat lid, so it has to split into `[0, 1, 3]` and `[1, 2, 3]`. TICKET.md, README.md and
  NOTES.md all rule out a triangle in a line, where that can be avoided. The face is convex and has
  four corners, so none of the exceptions in NOTES.md applies.
- Seen: `[0, 1, 2]` and `[0, 2, 3]`. The second is 1.9 long and 2e-14 wide. In an STL file's 32-bit
  floats its area is exactly 0, so it has no normal. At the fraction 0.9993, such a triangle faces
  backward in those floats.
- It takes a nearly level plane that crosses a lid or a floor. I saw it in about 3% of such cuts of
  boxes with slopes under 0.001, in 0.1% with slopes under 0.01, and in none with steeper ones.

**2. A face that crosses itself is accepted, and gets a triangle that faces into the solid.**
- Input: the unit cube from `Polyhedron.box`, with the added vertices 8 = (0.9, 0.6, 1) and
  9 = (0.4, 0.1, 1), and with the faces `[4, 5, 7, 9, 8]` and `[7, 6, 4, 8, 9]` in place of its lid.
  That's a sound lid with two points of its seam swapped. Give it to `Polyhedron.new` with no
  precision, and ask for its triangles.
- Right: `new` refuses it, by rule 6. The edges 4-8 and 9-7 cross, so the lid is folded over itself.
  NOTES.md allows crossed faces only where a cut leaves them.
- Seen: it's accepted, with a volume of 1. The triangle `[9, 4, 8]` has an area of 0.075 and faces
  down, so the lid's triangles add up to 1.15. `new` refuses those same triangles as not convex.

**3. A table for a fine, tilted tank takes minutes.**
- Input: the ball of 119,602 vertices from test/large.stet, with a radius of 5, gauged along
  (0.035, 0.01, 1). The stick runs from (0, 0, -5) to (0, 0, 5), and the step is 0.001.
- Right: a few seconds. README.md uses a ball of this size as an example, and the same 10,001 rows
  take 1.2 s if it's gauged along (0, 0, 1).
- Seen: 75 to 90 s, and 310 s with a step of 0.0001. A ball of 29,802 vertices takes 15 s. The
  dipstick ticket only set a time for 10,000 vertices, and that one is met.

### Known gaps, for the owner to decide
NOTES.md names each of these. I've left out the ones that the owner has settled.
- **After a grazing cut, triangles can lie far outside their face.** Take the solid of the ticket's
  case 5, raise (0, 0, 1) to a height of 1.001, and give a precision of 0.001. Cut it along +z at
  0.9999. Two triangles of the piece below face backward and are 0.05 wide, which is 50 times the
  precision, and `Polyhedron.new` refuses the result. With V-shaped strips in a lid that's rounded to
  three decimals, a quarter of the grazing cuts did that, with widths of up to 0.18. NOTES.md calls
  those "narrow". No other diagonals would have fitted, and nothing warns the caller. Rounded tanks
  with convex faces were fine. Should a cut keep such faces from crossing?
- **A plain cut can force triangles in a line.** Cut the solid of case 5 at the plane with normal
  (1, 1, 0) and height 0.75. The arrowhead's two wings stay one face of the piece above, which then
  gets three triangles with no area. Should a cut make them two faces?
- **A face of over 256 corners can get triangles outside it.** On spirals that were shaken by as much
  as the gap between their turns, I saw backward triangles 37 times as wide as the precision at 643
  corners, and 134 times at 963.
- **A cube with two fins keeps a square face,** so code that writes three corners for each face
  would leave a hole. This is the open question in NOTES.md. Refusing fins would fit with bug 2.
- **A plate that's thinner than its warp can turn inside out as triangles,** and still reports its
  old `volume`. A cut at 0.3 then has no piece below. Its `tolerance()` of about 490 does warn of it.

## 2027-01-09, at c3c8468
This looks where the review above didn't, and the code hasn't changed since. I called the package
from a program outside it.
- 6,000 boxes, tanks, cones and balls, each cut up to 60 times in a row: in layers, in wedges round
  an axis, through vertices and at nearly the same plane. Every volume was within tolerance, and
  `Polyhedron.new` accepted every piece.
- Small pieces of large solids, laid back on the planes that cut them.
- Some 500 grids of flat surfaces with exact fractions, by distance from the walls, and balls in
  cells of unequal sides. From the fourth cell in, every flat surface's direction was exact.
- Level dipsticks with decimal coordinates, and fractions at the very edge of a grid's `noise`.
- Times to check, split and cut meshes of 10,000 vertices that were turned, rounded or in 32-bit
  floats, with their faces shuffled. None took over 0.4 s.

Nothing panicked, and none of these bugs changes a volume.

### Bugs, worst first
**1. A piece that lies on its own cut side loses half of that face, or all of it.**
- Input: `tank = Polyhedron.box(vec3(-10.0, -0.5, -0.5), vec3(10.0, 0.5, 0.5))`, and the normal
  `n = vec3(1.0, 0.05, 0.15)`. Use `cut_at` with n and the height -0.5, and take the piece above. Cut
  that with n and the height 0.5, and take the piece below, which is a slice of volume 1. Then call
  `cut(slice, n, 0.0)`, or `cut_at` with the first plane again.
- Right: the face that the first cut gave, with four corners and an area of 1.0124, and a fraction
  of exactly 0. NOTES.md says that at 0 and 1 the cut face is "the flat side that the plane touches",
  and that a plane that only touches "gives exactly that fraction". The tank's coordinates are exact,
  and the package made that side itself.
- Seen: both calls give three corners and an area of 0.5062, and `cut_at` gives the fraction 5e-16.
  With n = (1, 0, 0.1), `cut` gives no face at all.
- It takes a piece that's much nearer the origin than the solid's far end was. Of 121 normals, `cut`
  got one of the slice's two sides wrong for 63. That was 110 for a tank 100 long, 8 for one 10 long,
  and none for one 6 long. A single cut does it too, for the last 1e-4 in a hopper whose tip is at
  the origin.

**2. A facet lists the same corner twice.**
- Input: a grid of 5 x 5 x 5 unit cells that's filled under the plane x + y + 2z = 10. With
  s = x + y + 2z for cell [x, y, z], its fraction is 1 up to s = 6, then 11/12, 1/2 and 1/12, and 0
  from s = 10.
- Right: the facet of cell [4, 1, 1] is the triangle (4, 2, 2), (5, 1, 2), (5, 2, 1.5). `cut` and
  `cut_at` give those three corners for the same cell. NOTES.md says that a vertex within rounding
  of the plane counts as on it, and unit_cube.tests expects each such vertex once.
- Seen: five corners, which are (4, 2, 2) twice, (5, 1, 2) twice and (5, 2, 1.5). So a viewer gets no
  normal from the first three, and two of the three triangles in a fan have no area. In a grid of
  11 x 11 x 11 under x + y + 2z = 22, 56 of the 181 facets repeat a corner.
- It takes a surface that passes through the grid's own points, as one that's set up by hand may.

**3. A level dipstick is accepted.**
- Input: the box from (0, 0, 0) to (6, 2, 2), gauged along (0.1, 0, 1), with the foot (3.8, 1, 1.4)
  and the top (4.4, 1, 1.34). For both ends, 0.1 x + z is 1.78.
- Right: it's refused as `not_rising`. NOTES.md says that "a level stick is refused however the gauge
  leans". The same stick is refused if it's moved to run from x = 0.8 to 1.4.
- Seen: it's accepted. Every reading between its ends gives the fraction 0.74.
- It takes a stick that's short for its distance from the origin. With the tank moved to x = 100,
  about a fifth of the level sticks that I tried were accepted, at lengths of up to 2.

### Known gaps, for the owner to decide
- **Against a wall, a flat surface's facets can be 45 degrees off, with no flag.** README.md only
  says that it's exact away from the walls. Take a puddle on the floor of a 5 x 1 x 3 grid, with the
  bottom row [0.09, 0.07, 0.05, 0.03, 0.01]. It slopes by 1.15 degrees, but its facets lean by 10,
  12, 17, 27 and 45. With a full row under it, all five are exact. In random grids, the worst error
  was 43 degrees in cells at a wall, 3.2 in the next ones and 0.6 in the third. Shallow water and
  films are in just those cells. Should they be estimated better, or flagged, as rule 5 suggests?
- **An empty tank has no cut face on a tilted floor, if its coordinates were rounded.** Take a round
  tank of 32 sides with its axis along (0, -0.6, 0.8), and cut it along that axis at 0. It gives the
  floor's 32 corners if it's exact, and none if it has three decimals and a precision of 0.001.
  NOTES.md says that touching is judged "to within rounding". Should the `precision` count too?
- **The edge of `noise` differs at 0 and at 1.** With a noise of 0.01, both -0.01 and 0.01 count as
  empty, but 0.99 gets a facet and 1.01 has the whole grid refused. So does 1 + 1e-9 with a noise of
  1e-9. As F64s they're just past the limit, but a caller who clamps to 1 + noise wouldn't expect it.
