# waterline

A Stet package for when you know how much is filled, and need to find where the surface lies. It
positions a plane to cut a required fraction from a convex solid, such as a tilted tank, and it
rebuilds a boundary surface from a grid of partly filled cells, as in a fluid simulation. It also
goes the other way, from a height, a plane or a wet mark on a dipstick to how much is filled.

Add it to your project with `stet add PATH/TO/THIS/FOLDER local/waterline`.

```stet
import local/waterline { Dipstick, Gauge, Grid, Polyhedron }
import vectors { vec3 }

fn main() {
  tank = Polyhedron.box(vec3(0.0, 0.0, 0.0), vec3(2.0, 1.0, 1.0))
  up = vec3(0.1, 0.0, 1.0)  // This points from the filled part to the empty part.

  cut = waterline.cut(tank, up, 0.3)
  if cut.below is some(fuel) { Console.print(fuel.volume.to_fixed(3)) }  // 0.600
  Console.print("{cut.face.size} corners")                               // 4 corners

  // If you only need the plane, a gauge skips building the pieces.
  gauge = Gauge.new(tank, up)
  Console.print(gauge.plane_at(0.5).height.to_fixed(3))  // 0.597

  // A reading can mean a range of volumes. Here the tank holds some before the stick gets wet.
  stick = Dipstick.new(gauge, foot: vec3(1.0, 0.5, 0.0), top: vec3(1.0, 0.5, 1.0))
  held = stick.contents_at(0.0)
  Console.print("{held.least_volume} to {held.greatest_volume.to_fixed(3)}")  // 0 to 0.050

  // Here's a column of three cells: full, a quarter full and empty.
  for facet in waterline.reconstruct(Grid.new([1, 1, 3], [1.0, 0.25, 0.0])) {
    if not facet.is_unclear { Console.print("{facet.plane.height}") }  // 1.25
  }
}
```

demo/main.stet is a longer example, with a tank that isn't a box. Run it with
`stet run demo/main.stet`.

| Call | What it does |
|-|-|
| `Polyhedron.new(vertices, faces, precision)` | Makes a solid, or fails with a `BadSolid` that says that it's open, warped, dented or wound twice, or has a fin, a tunnel or a face that crosses itself. A face lists its corners by position in `vertices`. If the coordinates were rounded, give a `precision`, such as 0.001 for three decimals. |
| `Polyhedron.box(a, b)` | Makes a box from two opposite corners. |
| `solid.tolerance()` | Says how far a cut may be from the fraction that you asked for. It's about 5e-13 for a unit cube, and grows if the solid is thin, is far from the origin or has a `precision`. That last part allows for faces as warped as the precision permits, and for the true solid that the rounded coordinates stand for. |
| `solid.triangulated()` | Returns the same solid with each face replaced by its triangles, in order, for a viewer or an STL file. It works on a piece too, and keeps the vertices and the `precision`. It avoids triangles whose corners are in a line, apart from the known limits in NOTES.md. |
| `cut(solid, direction, fraction)` | Returns the `plane`, its `fraction`, the pieces `below` and `above` it, and the corners of the cut `face`. A piece can be cut again. It's none if it's empty, or too thin to tell from empty. |
| `cut_at(solid, plane)` | Returns the same for a `Plane { normal, height }` that you give, such as a facet's. Its normal may have any length, and it comes back scaled to a length of 1. It may miss the solid. |
| `Gauge.new(solid, direction)`, `gauge.plane_at(fraction)` | Finds just the plane: the points p for which `normal.dot(p) == height`. |
| `gauge.fraction_at(height)` | Returns the fraction that's below a height along `gauge.up`. |
| `Dipstick.new(gauge, foot, top)` | Fits a straight stick, which may lean or reach outside the solid. A reading is the wet length from its foot, up to `stick.length`. |
| `stick.contents_at(reading)` | Returns the `least_fraction` and `greatest_fraction` that a reading can mean, and those as `least_volume` and `greatest_volume`. They're equal, except at the stick's ends. |
| `stick.reading_at(fraction)` | Returns `:wet(reading)`, or `:dry` or `:covered` if the level is past an end. |
| `stick.table(step)` | Returns a `Row`, with its `reading` and `contents`, for 0, each multiple of the step and the length. There can be up to a million. |
| `Grid.new(counts, fractions, spacing, origin, noise)` | Makes a grid of box-shaped cells, with x changing fastest in `fractions`. The last three are optional. A fraction within `noise` of 0 or 1 counts as empty or full, so give one if your simulation leaves values such as -1e-17. Leave some room, since as an F64 0.99 is just over 0.01 from 1. |
| `reconstruct(grid)` | Returns a `Facet` for each mixed cell, with its `cell`, `plane` and `corners`. If `is_unclear` is set, the neighbors gave no direction, and the facet is simply level. |

On one core, a ball of 120,000 vertices takes about 0.3 s to check and 25 ms to cut. Checking takes
longer where flat or straight sides are finely meshed, and grows about as the size to the power of
1.5: a tilted box of 80,000 vertices takes 3 or 4 s. A face that winds about adds a few microseconds
for each corner: a lid of two combs or spirals with 50,000 corners takes 0.1 to 0.5 s. A grid takes
about 0.4 µs for each mixed cell. At any tilt, a table of 10,000 rows for that ball takes about 0.2
s. For a round tank of 10,000 vertices, a reading takes about 1 ms, a table of 2,000 rows 12 ms, and
one of a million 0.4 s. Its triangles take about 5 ms. Those of a face that isn't convex, or has
corners that are in a line to within the precision, take a time that grows as the square of its
size: about 0.15 s for 5,000 corners, 3 s for 20,000 and a minute for 100,000.

## What's proved
These hold for the real floating-point code, in every call that doesn't panic. They're about how
faces join, the order of answers and what's refused. **None says that a number is accurate.** That
volumes, heights, lengths, normals and corners are right is only tested.

Solids and cuts:
- **Every solid is closed, and so both pieces of every cut are.** Each face lists three or more of
  the vertices, once each, and each edge is in exactly two faces, which run opposite ways along it.
  That doesn't rule out a piece with a face that crosses itself or points inward.
- **A solid that's given as triangles is closed too, and keeps its vertices, its edges and its
  precision.** One that already has only triangles keeps the very same faces.
- **Each of its faces has three corners.** That's checked on every call, which would panic if a face
  had no diagonal left. It takes a fin or a tunnel to cause that, and that no solid or piece has one
  is only tested. So is whether the triangles cover their face, point outward and have any area.
- **Every solid's `volume` is worked out from its own faces,** unless they're all triangles and
  enclose nothing, or less than nothing. What `triangulated()` returns has its own faces' volume, or
  in that one case the original's. `Polyhedron.new` always gives the faces' own.
- If a cut has no piece on one side, the other piece is the whole solid. That a piece is only
  missing when it's too thin to measure is only tested.

Gauges and dipsticks:
- **A greater fraction never lowers the plane** of a gauge or a cut, for one solid and one
  direction. The plane's normal never has the opposite sign to that direction in x, y or z.
- **A higher level never gives a smaller fraction,** for one gauge, or for cuts of one solid at
  planes that have the same normal. The fraction is always from 0 to 1.
- **A gauge gives exactly 0 at or under the lowest vertex,** and exactly 1 at or over the highest,
  so long as that's higher than the lowest.
- **A greater reading never gives a smaller least or greatest fraction, and a greater fraction never
  gives a smaller reading.** Dry counts as less than any number, and covered as more. A reading
  that's returned is from 0 to the stick's length.
- **Each row of a table has exactly what its reading gives alone.** The first is at 0 and the last
  at the length, and there are at most a million. Which rows lie between is only tested.

Grids:
- **Each mixed cell gets exactly one facet,** which names that cell and has three to six corners.
  Empty and full cells get none.
- **A facet is flagged exactly when the package found no direction for its cell.** It finds none if
  the 3 x 3 x 3 block around the cell is its own mirror image along all three axes, as for an even
  mist, or a droplet or a bubble that's within one cell and away from the grid's walls. Which other
  cells are flagged is only tested.
- **A greater fraction never lowers a cell's facet, so long as the direction that's estimated for it
  stays the same** or stays unclear. That's not quite the normal that you see, which is rounded
  again, so a facet can drop by a rounding error while its normal stays the same. This compares two
  grids that have the same spacing and origin. That the facet's height is finite is only tested.
- A grid only holds fractions from 0 to 1. With no `noise`, they're the ones that it was given. What
  `noise` does to them is only tested.

What's refused:
- An open surface is always refused, and a closed one is never refused as open.
- A gauge or a cut is refused exactly when the direction is zero or isn't finite, or the fraction
  isn't from 0 to 1. A height is refused exactly when it isn't finite, and a plane when its normal
  is zero or any of its numbers isn't finite.
- A dipstick is refused if an end isn't finite or its top isn't higher than its foot, once their
  heights are rounded. So a level one can get through. It accepts every fraction from 0 to 1 and no
  other, and every reading from 0 to its length. How far past the length a reading may be is only
  tested.
- That a sound solid, grid, dipstick or step for a table is accepted is only tested, and so is every
  other refusal.

## What's checked when a solid or a grid is made
These checks run on every call of `Polyhedron.new` or `Grid.new`, and are tested but not proved. A
piece of a cut isn't checked again, though the tests do that.
- **A solid is convex, with flat faces, and its surface goes round it once.** The tests have dents
  just over four times the precision, on coarse and fine meshes, and convex solids whose every
  vertex is off by the whole precision, including ones with faces that aren't convex.
- **It has no fin or tunnel, and no face that crosses itself** by more than the precision explains.
  The tests have edges that cross by seven times the precision, and loops of very short edges.
- **A solid's volume and a cell's sides are finite, and aren't lost in rounding.**

## What's only tested
- **Volumes match the request.** Planes, pieces and facets are measured by a separate model that
  splits tetrahedra. It sets its own limits, from rounding and from how warped the faces really are,
  and they're tighter than `tolerance()`. The inputs include plates, needles, rounded coordinates,
  nearly level faces and fractions next to 0 and 1. Solids with rounded faces that aren't convex,
  and those at the limits of size, are only held to `tolerance()`.
- **The fraction for a height, a plane or a reading is the true one,** by the same model, and so are
  a reading's volumes. A fraction comes back from its height or its reading within the model's
  limits. The sticks reach up to twice the solid's size outside it. One whose foot is thousands of
  times that size away can miss `tolerance()`, as NOTES.md says.
- **A plane that misses or only touches** gives exactly 0 or 1, and leaves the solid on the right
  side.
- **A side that a cut made comes back whole,** at a fraction of 0 or 1 or at the plane that made it,
  and `cut_at` gives exactly 0 or 1 for that plane. That holds after more cuts, as triangles, and
  however much smaller the piece is than the solid.
- **Corners are in the right places.** Those of a cut face or a facet are on its plane and run the
  right way, and a cut face spans all that the plane touches to within rounding. Each piece stays on
  its own side, and those of an exact solid are convex. A facet lists each corner once, and a plane
  through the grid's points gets just the corners that whole numbers give.
- **A face's triangles take its place and cover it once, and the volume stays within
  `tolerance()`.** None faces backward and is wider than four times the precision and rounding,
  unless a model that tries every way can't get under twice those. The inputs include combs,
  spirals, rounded coordinates and pieces that were cut several times. For triangles in a line,
  they're exact solids, single cuts and rounded tanks. NOTES.md has the known limits, for nearly
  level cuts and for faces that are tangled.
- **Directions are right.** A flat surface is clear in every cell and is rebuilt exactly, away from
  the grid's walls, and a ball more closely the more cells it spans. A little noise doesn't make a
  direction clear.
- **A gentle, flat surface along a wall is rebuilt exactly too,** as for a puddle or a film. It has
  to stay between two opposite walls that are at least two cells apart, and rise by under half a
  cell per cell.
- **Where any other surface runs into a wall, its direction is an estimate, with no flag.** Over
  half a million random planes, the worst error was 73 degrees in a cell at a wall, 2 in the next
  and 1.2 in the third. The worst are where a shallow puddle runs out. For planes in any direction,
  in grids of 2 to 11 cells a side, the mean is 3.6 degrees at a wall and 0.1 in the next cell.
- **No call panics.**
