# Notes

## Open questions about the spec
None.

## Rules that must always hold
1. The piece below the plane holds the fraction that I asked for, within tolerance, and the piece
   above holds the rest.
2. A greater fraction never lowers a solid's plane, not even by a rounding error.
3. Both pieces are closed, whether the cut is at a fraction or at a plane: every edge is shared by
   exactly two faces.
4. Every mixed cell gets one facet, which cuts off that cell's fraction. Empty and full cells get
   none.
5. A cell with no clear direction is flagged, so a guess never passes for an estimate. Where a
   surface runs into a wall, an estimate will do, and README.md says how far off it can be.
6. Input that makes no sense, such as a fraction of 1.2 or a solid that's open or dented, or has a
   fin, a tunnel or a face that crosses itself, is refused with a reason. It never gets an answer
   that looks right, apart from the level dipstick in the known limits.
7. A higher level or a greater reading never gives a smaller fraction, and a greater fraction never
   gives a smaller reading, not even by a rounding error.
8. The fraction for a level is the true one within tolerance, so a fraction that's turned into a
   height or a reading and back returns within tolerance. It's exactly 0 at or under the lowest
   vertex, and exactly 1 at or over the highest. For a reading, the limit is a stick whose foot is a
   few thousand times as far away as the solid is large, since a reading has only 16 digits. For a
   unit cube, whose tolerance is 5e-13, the error is 7e-14 with a foot that's 1,000 below it, 2e-12
   at 10,000 and 8e-11 at a million.
9. Each row of a dipstick's table has exactly what its reading gives alone.
10. Every face of a solid that's given as triangles has three corners, and no vertex is added, lost
    or moved. Every solid that's accepted can be given so, and it's closed like any other solid.
11. A solid that's given as triangles has the solid's volume, within the solid's tolerance.
12. A gentle, flat surface along a wall is rebuilt exactly, in every cell and with no flag. That's
    one that stays between two opposite walls, at least two cells apart, and rises by under half a
    cell per cell. Either side may be the filled one.
13. A piece that's laid on its cut side gives that whole side, at a fraction of 0 or 1 or at the
    plane that made it, and a cut at that plane gives exactly 0 or 1.

## Other rules that a user would notice
- A solid's faces may all run counterclockwise or all clockwise, but not some of each. They're
  stored counterclockwise, as seen from outside.
- Faces have to share vertices by position, and every vertex has to be in a face. Equal points
  aren't merged.
- A surface that goes round its solid more than once is refused, since its volume would count
  double.
- A solid is refused if its volume is lost in rounding, as a plate's is when it's 1e14 times as wide
  as it's thick, and a needle's at 1e7 times as long. So is one that's over about 5e102 across, or
  whose volume is under about 1e-292.
- A face needn't be convex, so long as it's flat and the solid is convex. It may touch itself, or
  have no area.
- A fin is any part of the surface that shares no edge with the rest. It's refused whatever the
  precision, and so is a tunnel.
- A face that crosses itself is let through if moving each vertex by up to twice the `precision`
  could undo that. It's refused if two edges cross by seven times the precision, or if it has a loop
  that's 24 times the precision across. Less than that may be either, and so may a spike of no width
  that crosses at a corner or in very short edges.
- A piece of a cut isn't checked for that. If a rounded face isn't convex, a cut at a shallow angle
  can leave it crossed, and `Polyhedron.new` would then refuse the piece.
- A dent or a warp is let through if moving each vertex by up to the `precision` could undo it. It's
  refused if a face is sunk more than four times the precision into the solid's convex hull, however
  fine the mesh is. Between those, it may be either.
- Fractions of 0 and 1 put the plane on the lowest and the highest vertex. The cut face is then the
  flat side that the plane touches, and is empty if it touches only a vertex or an edge.
- If the plane grazes a dent that the `precision` let through, and so meets the solid in several
  places, the cut face is the convex outline around them all. A piece may then be several pools. It
  can be cut again, but `Polyhedron.new` wouldn't accept it.
- A vertex that's within rounding of the plane counts as on it, and belongs to both pieces.
- A grid is refused if it reaches more than 1e14 cells from the origin, since its cells' sides would
  be lost in rounding, or if one side of a cell is over about 4e307 times another.
- A direction is unclear if the fraction changes, per cell, by less than 5% of the contrast in the
  3 x 3 x 3 block around the cell. The contrast is the lesser of the block's greatest fraction and
  its greatest empty share.
- An unclear cell's facet faces +z.
- Nothing is assumed about what's past a grid's walls, so directions there come from the inside
  alone. A grid that's one cell thick is treated as two-dimensional.
- A facet's corners that are within rounding of each other count as one, unless that would leave
  fewer than three. That's about 3e-14 of a cell, and more far from the origin, or up to 1e-10 along
  an edge that the facet is nearly parallel to. A sliver that's narrower keeps three corners.
- Facets come in the order of the fractions. Those of neighboring cells needn't meet, since each
  holds its own cell's volume.
- A plane that misses a solid leaves all of it on one side, with no cut face. One that only touches
  it, to within rounding, acts as a fraction of 0 or 1 does, and gives exactly that fraction.
- A side that a cut made was rounded at the scale of the solid that was cut, so a plane touches it
  to within that rounding. A piece remembers such sides, and so do its own pieces and its triangles.
  A solid that's made anew from its vertices and faces doesn't, and so isn't `==` to it.
- A plane that's over about 1e308 from the origin, as one with a tiny normal can be, misses like any
  other. Scaled to a unit normal, it comes back with an infinite height.
- A dipstick is refused unless its top is higher than its foot by more than the rounding of its
  length. So is one whose length or whose ends' heights overflow an F64.
- A reading counts as the stick's length if it's within rounding of it, on either side. That's about
  2e-15 times the ends' coordinates along the stick. A reading of 0 is always 0, and one under 0 is
  always refused.
- A fraction that's exactly the foot's or the top's gets a number, and not "dry" or "covered". So a
  stick that's wholly over the solid reads 0 when it's full, and one that's wholly under it reads
  its length when it's empty.
- A table's limit of a million rows counts the rows at 0 and at the length.
- A solid's triangles come in the order of its faces, and a face that's a triangle stays as it is.
  The same solid always gets the same ones, and keeps its precision.
- A face's triangles cover it once, stay inside it and run counterclockwise, to within the precision
  and rounding, and avoid having their corners in one line. The known limits give the exceptions.
- The triangles' `volume` is measured again, so it can differ a little if a face is warped. If the
  solid is so much thinner than its warp that they hold nothing, they keep the solid's own `volume`.

### Known limits
The owner has left these as they are. REVIEWS.md has inputs for all but the first.
- **A facet can drop by a rounding error as its fraction grows, though its normal stays the same.**
  The direction that's estimated has changed then, by too little to show in the normal. In the
  3 x 3 x 3 grid [1, 0, 1, 0, 1, 0.5676714120964235, 1, 1, 0, 0, 0, 1, 1, F, 1, 1, 1, 1, 1, 0, 0, 0,
  1, 1, 0.6850414922703532, 0, 0.38652894068715804], the middle one drops by 1e-16 as F goes from
  0.16666666666666702 to the next number.
- **A level dipstick can be accepted,** if it's short for its distance from the origin and rounding
  puts its top higher. Every reading between its ends then gives about the same fraction.
- **A rounded solid may have no cut face at 0 or 1 on a tilted side of its own,** since touching is
  judged to within rounding, and not the `precision`.
- **The edge of `noise` differs at 0 and at 1.** With a noise of 0.01, both -0.01 and 0.01 count as
  empty, but 0.99 gets a facet and 1.01 is refused, since as F64s those are just past the limit.
- **A triangle can have its corners in a line, though it needn't.** That happens in about 3% of the
  cuts that cross a lid or a floor of triangles at a slope under 0.001, and in a face of over 64
  corners that touches itself.
- **A plain cut can force triangles in a line,** where it leaves two wings of a face that isn't
  convex as one face.
- **After a grazing cut, triangles can lie far outside their face.** The cut can leave a face that
  isn't convex crossed over itself, or lying on another. The piece stays closed, but with a
  precision of 0.001 its triangles have faced backward at widths of up to 0.18. Nothing warns of it,
  though `Polyhedron.new` may refuse the piece.
- **A face of over 256 corners can get triangles outside it,** if it keeps winding back to within
  the precision of itself. They've been 134 times as wide as the precision.
- **A plate that's thinner than its warp can turn inside out as triangles.** It keeps its old
  `volume`, and a cut at 0.3 may then have no piece below. Its huge `tolerance()` warns of that.

### Settled by the owner
- **A flagged cell gets a facet.** It's level, holds the right volume and carries the flag.
- **Each solid reports its own tolerance,** and none is refused for having a wide one. It's a worst
  case, and can be far over the real error: about 2% for a round tank of radius 1 with a precision
  of 0.001, and 10% for an exact needle that's 1e6 times as long as it's thick. A grid reports none,
  and at its limit of 1e14 cells from the origin a facet can be off by a percent or so.
- **A solid that's about as thin as its precision is accepted.** A plate that's no thicker than four
  times its precision can then have a notch of any depth in its rim, and so can the part of a wedge
  that's that thin. The pieces are those of the notched solid, and the cut face spans the notch.
- **A cell is flagged only if its neighbors nearly balance,** and not for being in a rough field. So
  in a grid of random fractions about 4% of the cells are flagged, and a droplet against a wall
  passes for a film on it.
- **The direction points out of the filled part,** as "up" does in a tank.
- **A greater fraction never lowers a facet while its estimated direction stays the same,** to the
  last digit. A cell's own fraction can change that direction, and planes that face different ways
  have no order. In the column [0.3, f, 0.34], the middle facet faces down at z = 1.61 when f is
  0.39, and is flagged and faces up at 1.41 when it's 0.41.
- **A dipstick whose foot is very far from the solid is accepted,** since no real stick is. Rule 8
  gives the limit. The other choices above for dipsticks and planes are accepted too.
