# Notes

## Open questions about the spec
- **Does a flagged cell get a facet?** The spec asks for one facet per mixed cell, and for a flag on
  cells with no clear direction. We do both: such a cell gets a level facet that holds the right
  volume, and the facet carries the flag.
- **How large is the tolerance?** The spec gives no number, and no one number suits every solid,
  since rounding costs more in one that is thin or far from the origin. So each solid reports its
  own. It's a worst case, and can be far over the real error: about 2% for a round tank of radius 1
  with a precision of 0.001, and 10% for an exact needle that's 1e6 times as long as it's thick. A
  grid reports none, and at its limit of 1e14 cells from the origin a facet can be off by a percent
  or so. The alternative is a fixed tolerance, with a refusal of whatever can't meet it.
- **Should a solid that's about as thin as its precision be refused?** We accept it. But a plate
  that's no thicker than four times its precision can then have a notch of any depth in its rim, and
  so can the part of a wedge that's that thin. The pieces are those of the notched solid, and the
  cut face spans the notch. Refusing would also turn away sound plates.
- **Should a rough field be flagged?** We flag a cell only if its neighbors nearly balance. So in a
  grid of random fractions about 4% of the cells are flagged, and a droplet against a wall passes
  for a film on it. The alternative is to flag any cell whose neighbors no plane fits, which would
  also flag sharp corners and thin sheets.
- **Which side is filled?** The direction points out of the filled part, as "up" does in a tank.
  That is the reading under which a greater fraction never lowers the plane.
- **Does "a greater fraction never lowers the plane" cover facets?** A cell's own fraction can
  change the direction that's estimated for it, and planes that face different ways have no order.
  So for a facet we keep the rule while its direction stays the same. In the column [0.3, f, 0.34],
  the middle facet faces down at z = 1.61 when f is 0.39, and is flagged and faces up at 1.41 when
  it's 0.41. Keeping the rule there would take a direction that ignores the cell's own fraction.

## Rules that must always hold
1. The piece below the plane holds the fraction that I asked for, within tolerance, and the piece
   above holds the rest.
2. A greater fraction never lowers the plane, not even by a rounding error.
3. Both pieces are closed: every edge is shared by exactly two faces.
4. Every mixed cell gets one facet, which cuts off that cell's fraction. Empty and full cells get
   none.
5. A cell with no clear direction is flagged, so a guess never passes for an estimate.
6. Input that makes no sense, such as an open or dented solid or a fraction of 1.2, is refused with
   a reason. It never gets an answer that looks right.

## Other rules that a user would notice
- A solid's faces may all run counterclockwise or all clockwise, but not some of each. They're
  stored counterclockwise, as seen from outside.
- Faces have to share vertices by position, and every vertex has to be in a face. Equal points
  aren't merged.
- A surface that goes round its solid more than once is refused, since its volume would count
  double.
- A solid is refused if its volume is lost in rounding, as a plate's is when it's 1e14 times as wide
  as it's thick, and a needle's at 1e7 times as long. So is one that's over about 5e102 across, or
  whose volume is under about 1e-292.
- A face needn't be convex, so long as it's flat and the solid is convex.
- A dent or a warp is let through if moving each vertex by up to the `precision` could undo it. It's
  refused if a face is sunk more than four times the precision into the solid's convex hull, however
  fine the mesh is. Between those, it may be either.
- Fractions of 0 and 1 put the plane on the lowest and the highest vertex. The cut face is then the
  flat side that the plane touches, and is empty if it touches only a vertex or an edge.
- If the plane grazes a dent that the `precision` let through, and so meets the solid in several
  places, the cut face is the convex outline around them all. A piece may then be several pools. It
  can be cut again, but `Polyhedron.new` wouldn't accept it.
- A vertex that's within rounding of the plane counts as on it, and belongs to both pieces.
- A grid is refused if it reaches more than 1e14 cells from the origin, since its cells' sides would
  be lost in rounding, or if one side of a cell is over about 4e307 times another.
- A direction is unclear if the fraction changes, per cell, by less than 5% of the contrast in the
  3 x 3 x 3 block around the cell. The contrast is the lesser of the block's greatest fraction and
  its greatest empty share.
- An unclear cell's facet faces +z.
- Nothing is assumed about what's past a grid's walls, so directions there come from the inside
  alone. A grid that's one cell thick is treated as two-dimensional.
- Facets come in the order of the fractions. Those of neighboring cells needn't meet, since each
  holds its own cell's volume.
