# Reviews

## 2027-01-09, at ff97bb6
I called the package from a program outside it, and judged its answers by a separate model, with
exact fractions for volumes.
- 31,000 tanks, balls, cones and boxes, which were exact, turned, distant, rounded or in 32-bit
  floats. Each was cut up to four times, often through a vertex or along a face, and given as
  triangles between the cuts. Another 16,000 had faces of up to 1,200 corners, and 3,000 had spirals.
- 180,000 nearly level cuts of tanks that were already triangles.
- Some 3,000 dipsticks with their tables, and 4,000 grids, with ties and fractions down to 5e-324.
- Times for tanks and cones of 20,000 sides, and for tables of fine balls.
- The README's example, in a new project, and the gaps that NOTES.md names.

Nothing panicked or came out open, and no volume, plane, reading or facet was out of tolerance.

### Bugs, worst first
**1. A face gets a triangle whose corners are in one line, though it needn't.**
- Input: `tank = Polyhedron.box(vec3(0.0, 0.0, 0.0), vec3(2.0, 1.0, 1.0)).triangulated()`. Take the
  piece below from `cut(tank, vec3(-0.001, -0.002, 1.0), 0.9998)`, and ask for its triangles.
- Right: its cut face is `[0, 1, 2, 3]`. The corners 0, 3 and 2 are on the line where the plane
  meets the flat lid, so it has to split into `[0, 1, 3]` and `[1, 2, 3]`. TICKET.md, README.md and
  NOTES.md all rule out a triangle in a line, where that can be avoided. The face is convex and has
  four corners, so none of the exceptions in NOTES.md applies.
- Seen: `[0, 1, 2]` and `[0, 2, 3]`. The second is 1.9 long and 2e-14 wide. In an STL file's 32-bit
  floats its area is exactly 0, so it has no normal. At the fraction 0.9993, such a triangle faces
  backward in those floats.
- It takes a nearly level plane that crosses a lid or a floor. I saw it in about 3% of such cuts of
  boxes with slopes under 0.001, in 0.1% with slopes under 0.01, and in none with steeper ones.

**2. A face that crosses itself is accepted, and gets a triangle that faces into the solid.**
- Input: the unit cube from `Polyhedron.box`, with the added vertices 8 = (0.9, 0.6, 1) and
  9 = (0.4, 0.1, 1), and with the faces `[4, 5, 7, 9, 8]` and `[7, 6, 4, 8, 9]` in place of its lid.
  That's a sound lid with two points of its seam swapped. Give it to `Polyhedron.new` with no
  precision, and ask for its triangles.
- Right: `new` refuses it, by rule 6. The edges 4-8 and 9-7 cross, so the lid is folded over itself.
  NOTES.md allows crossed faces only where a cut leaves them.
- Seen: it's accepted, with a volume of 1. The triangle `[9, 4, 8]` has an area of 0.075 and faces
  down, so the lid's triangles add up to 1.15. `new` refuses those same triangles as not convex.

**3. A table for a fine, tilted tank takes minutes.**
- Input: the ball of 119,602 vertices from test/large.stet, with a radius of 5, gauged along
  (0.035, 0.01, 1). The stick runs from (0, 0, -5) to (0, 0, 5), and the step is 0.001.
- Right: a few seconds. README.md uses a ball of this size as an example, and the same 10,001 rows
  take 1.2 s if it's gauged along (0, 0, 1).
- Seen: 75 to 90 s, and 310 s with a step of 0.0001. A ball of 29,802 vertices takes 15 s. The
  dipstick ticket only set a time for 10,000 vertices, and that one is met.

### Known gaps, for the owner to decide
NOTES.md names each of these. I've left out the ones that the owner has settled.
- **After a grazing cut, triangles can lie far outside their face.** Take the solid of the ticket's
  case 5, raise (0, 0, 1) to a height of 1.001, and give a precision of 0.001. Cut it along +z at
  0.9999. Two triangles of the piece below face backward and are 0.05 wide, which is 50 times the
  precision, and `Polyhedron.new` refuses the result. With V-shaped strips in a lid that's rounded to
  three decimals, a quarter of the grazing cuts did that, with widths of up to 0.18. NOTES.md calls
  those "narrow". No other diagonals would have fitted, and nothing warns the caller. Rounded tanks
  with convex faces were fine. Should a cut keep such faces from crossing?
- **A plain cut can force triangles in a line.** Cut the solid of case 5 at the plane with normal
  (1, 1, 0) and height 0.75. The arrowhead's two wings stay one face of the piece above, which then
  gets three triangles with no area. Should a cut make them two faces?
- **A face of over 256 corners can get triangles outside it.** On spirals that were shaken by as much
  as the gap between their turns, I saw backward triangles 37 times as wide as the precision at 643
  corners, and 134 times at 963.
- **A cube with two fins keeps a square face,** so code that writes three corners for each face
  would leave a hole. This is the open question in NOTES.md. Refusing fins would fit with bug 2.
- **A plate that's thinner than its warp can turn inside out as triangles,** and still reports its
  old `volume`. A cut at 0.3 then has no piece below. Its `tolerance()` of about 490 does warn of it.
