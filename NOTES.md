# Notes

## Open questions about the spec
None.

## Rules that must always hold
1. **Volumes are right, within the solid's tolerance.** The piece below a plane holds the fraction
   that was asked for, and the piece above holds the rest. The fraction for a height or a reading is
   the true one, so it comes back from either. It's exactly 0 at or under the lowest vertex, and
   exactly 1 at or over the highest.
2. **Answers keep their order, to the last digit.** A greater fraction never lowers a solid's plane
   or gives a smaller reading, and never lowers a cell's facet while its estimated direction stays
   the same. A higher level or a greater reading never gives a smaller fraction.
3. **Every solid is closed,** including both pieces of any cut and a solid's triangles. Each edge is
   shared by exactly two faces.
4. **A piece that's laid on its cut side gives that whole side,** at a fraction of 0 or 1 or at the
   plane that made it. A cut at that plane gives exactly 0 or 1.
5. **Every solid can be given as triangles.** Each face then has three corners, no vertex is added,
   lost or moved, and the volume stays within the solid's tolerance.
6. **Each row of a dipstick's table has exactly what its reading gives alone.**
7. **Every mixed cell gets one facet, which cuts off that cell's fraction.** Empty and full cells
   get none.
8. **A cell with no clear direction is flagged,** so that a guess never passes for an estimate. Its
   facet faces +z. Where a surface runs into a wall, an estimate will do.
9. **A gentle, flat surface along a wall is rebuilt exactly,** in every cell and with no flag. It
   has to stay between two opposite walls that are at least two cells apart, and rise by under half
   a cell per cell. Either side may be the filled one.
10. **Input that makes no sense is refused with a reason,** and never gets an answer that looks
    right. That includes a fraction of 1.2, and a solid that's open or dented, or has a fin, a
    tunnel or a face that crosses itself.

The known limits, at the end, give the exceptions.

## Other rules that a user would notice

### Solids
- Faces may all run counterclockwise or all clockwise, but not some of each. They're stored
  counterclockwise, as seen from outside.
- Faces have to share vertices by position, and every vertex has to be in a face. Equal points
  aren't merged.
- A face needn't be convex, so long as it's flat. It may touch itself, or have no area.
- A fin is any part of the surface that shares no edge with the rest. It's refused whatever the
  precision, and so is a tunnel.
- A dent or a warp is let through if moving each vertex by up to the precision could undo it. It's
  refused if a face is sunk more than four times the precision into the solid's convex hull, however
  fine the mesh is. Between those, it may be either.
- A face that crosses itself is let through if moving each vertex by up to twice the precision could
  undo that, which allows a crossing of four times the precision. It's refused if two edges cross by
  seven times the precision, or if a loop is 24 times the precision across. Less than that may be
  either, and so may a spike of no width that crosses at a corner or in very short edges.
- A solid is refused if its volume is lost in rounding, as a plate's is when it's 1e14 times as wide
  as it's thick, and a needle's at 1e7 times as long. So is one that's over about 5e102 across, or
  whose volume is under about 1e-292.
- No solid is refused for a wide tolerance, which is a worst case. It's about 2% for a round tank of
  radius 1 with a precision of 0.001, and 10% for a needle that's 1e6 times as long as it's thick.

### Cuts
- Fractions of 0 and 1 put the plane on the lowest and the highest vertex. The cut face is then the
  flat side that the plane touches, and is empty if it touches only a vertex or an edge.
- A plane that only touches a solid, to within rounding, acts as a fraction of 0 or 1 does, and
  gives exactly that fraction. One that misses does the same, but has no cut face. If it's over
  about 1e308 from the origin, as one with a tiny normal can be, its height comes back infinite.
- A vertex that's within rounding of the plane counts as on it, and belongs to both pieces.
- A piece remembers the sides that cuts made, and so do its own pieces and its triangles. A plane
  touches one to within the rounding of the solid that was cut. A solid that's made anew from a
  piece's vertices and faces remembers none, and so isn't `==` to it.
- If the plane grazes a dent that the precision let through, and so meets the solid in several
  places, the cut face is the convex hull of them all. A piece may then be several pools, which can
  be cut again, though `Polyhedron.new` would refuse it.

### Dipsticks
- A dipstick is refused unless its top is higher than its foot by more than the rounding of its
  length. So is one whose length or whose ends' heights overflow an F64.
- A reading counts as the stick's length if it's within rounding of it, on either side. That's about
  2e-15 times the ends' coordinates along the stick. A reading of 0 is always 0, and one under 0 is
  always refused.
- A fraction that's exactly the foot's or the top's gets a number, and not "dry" or "covered". So a
  stick that's wholly over the solid reads 0 when it's full, and one that's wholly under it reads
  its length when it's empty.

### Triangles
- Triangles come in the order of the faces, and the same solid always gets the same ones.
- A face's triangles cover it once, stay inside it and run counterclockwise, to within the precision
  and rounding. They avoid having their corners in one line.
- Their `volume` is measured again, so it can differ a little if a face is warped.

### Grids
- A grid is refused if it reaches more than 1e14 cells from the origin, or if one side of a cell is
  over about 4e307 times another.
- A direction is unclear if the fraction changes, per cell, by less than 5% of the contrast in the
  3 x 3 x 3 block around the cell. The contrast is the lesser of the block's greatest fraction and
  its greatest empty share. So only about 4% of the cells are flagged in a grid of random fractions.
- Nothing is assumed about what's past a grid's walls, so a droplet against a wall passes for a film
  on it. A grid that's one cell thick is treated as two-dimensional.
- A cell's own fraction can change its direction, and facets that face different ways have no order.
- A facet's corners that are within rounding of each other count as one, unless that would leave
  fewer than three. That's about 3e-14 of a cell, and more far from the origin, or up to 1e-10 along
  an edge that the facet is nearly parallel to.
- Facets come in the order of the fractions. Those of neighboring cells needn't meet.

### Known limits
- A plate or a wedge that's no thicker than four times its precision can have a notch of any depth
  in its rim. Its pieces keep the notch, and the cut face spans it.
- A rounded solid may have no cut face at 0 or 1 on a tilted side that no cut made, since touching
  is judged to within rounding, and not the precision.
- A shallow cut can leave a rounded face that isn't convex crossed, or lying on another. The piece
  is closed and nothing warns of it, but `Polyhedron.new` may refuse it, and its triangles can lie
  far outside their face. With a precision of 0.001, ones that were 0.18 wide have faced backward.
- A face of over 256 corners can also get triangles outside it, if it keeps winding back to within
  the precision of itself. They've been 134 times as wide as the precision.
- A triangle can needlessly have its corners in a line. That happens in about 3% of the cuts that
  cross a lid or a floor of triangles at a slope under 0.001, and in a face of over 64 corners that
  touches itself. A cut also forces such triangles where it leaves two wings of a face as one.
- A plate that's thinner than its warp can turn inside out as triangles. It keeps its old `volume`,
  and a cut at 0.3 may then have no piece below. Its huge tolerance warns of that.
- A level dipstick can be accepted, if it's short for its distance from the origin and rounding puts
  its top higher. Every reading between its ends then gives about the same fraction.
- A dipstick is accepted however far away its foot is, but can miss the tolerance if that's
  thousands of times the solid's size. For a unit cube, whose tolerance is 5e-13, the error is 7e-14
  with a foot that's 1,000 below it, 2e-12 at 10,000 and 8e-11 at a million.
- A facet can drop by a rounding error as its fraction grows, though its normal stays the same. Its
  estimated direction has then changed by too little to show in the normal.
- A grid reports no tolerance. At 1e14 cells from the origin, a facet can be off by a percent or so.
- The edge of `noise` differs at 0 and at 1. With a noise of 0.01, both -0.01 and 0.01 count as
  empty, but 0.99 gets a facet and 1.01 is refused, since as F64s those are just past the limit.
