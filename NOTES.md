# Notes

## Open questions about the spec
- **Does a flagged cell get a facet?** The spec asks for one facet per mixed cell, and for a flag on
  cells with no clear direction. We do both: such a cell gets a level facet that holds the right
  volume, and the facet carries the flag.
- **How large is the tolerance?** The spec gives no number, and no one number suits every solid,
  since rounding costs more in one that is thin or far from the origin. So each solid reports its
  own.
- **Which side is filled?** The direction points out of the filled part, as "up" does in a tank.
  That is the reading under which a greater fraction never lowers the plane.

## Rules that must always hold
1. The piece below the plane holds the fraction that I asked for, within tolerance, and the piece
   above holds the rest.
2. A greater fraction never lowers the plane, not even by a rounding error.
3. Both pieces are closed: every edge is shared by exactly two faces.
4. Every mixed cell gets one facet, which cuts off that cell's fraction. Empty and full cells get
   none.
5. A cell with no clear direction is flagged, so a guess never passes for an estimate.
6. Input that makes no sense, such as an open or dented solid or a fraction of 1.2, is refused with
   a reason. It never gets an answer that looks right.
