# waterline

This Stet package is for when you know how much is filled, and need to find where the surface lies.
It places a plane to cut a given fraction from a convex solid, such as a tilted tank, and tells how
much is below a height or a mark on a dipstick. It also rebuilds a surface from a grid of partly
filled cells, as in a fluid simulation.

## An example
Add the package to your project with `stet add PATH/TO/THIS/FOLDER local/waterline`, and run this.

```stet
import local/waterline { Dipstick, Gauge, Grid, Polyhedron }
import vectors { vec3 }

fn main() {
  tank = Polyhedron.box(vec3(0.0, 0.0, 0.0), vec3(2.0, 1.0, 1.0))
  up = vec3(0.1, 0.0, 1.0)

  cut = waterline.cut(tank, up, 0.3)
  if cut.below is some(fuel) { Console.print("fuel: {fuel.volume.to_fixed(3)}") }

  gauge = Gauge.new(tank, up)
  Console.print("half full at: {gauge.plane_at(0.5).height.to_fixed(3)}")

  stick = Dipstick.new(gauge, foot: vec3(1.0, 0.5, 0.0), top: vec3(1.0, 0.5, 1.0))
  Console.print("at a reading of 0.4: {stick.contents_at(0.4).least_volume.to_fixed(3)}")

  // This is a column of three cells: full, a quarter full and empty.
  for facet in waterline.reconstruct(Grid.new([1, 1, 3], [1.0, 0.25, 0.0])) {
    if not facet.is_unclear { Console.print("surface at: {facet.plane.height}") }
  }
}
```

It prints:

```text
fuel: 0.600
half full at: 0.597
at a reading of 0.4: 0.800
surface at: 1.25
```

For a longer example, run `stet run demo/main.stet` in this folder. NOTES.md has the finer rules and
the known limits.

## How to use it

### Make a solid
`Polyhedron.box(a, b)` makes a box from two opposite corners. For any other convex solid, call
`Polyhedron.new(vertices, faces)`, where each face lists its corners by position in `vertices`. If
the coordinates were rounded, also give a `precision`, such as 0.001 for three decimals. A solid
that's open, warped, dented, crossed or wound twice is refused with a reason.

`solid.tolerance()` says how far a cut may be from the fraction that you asked for. It's about 5e-13
for a unit cube, and grows if the solid is thin, is far from the origin or has a precision. It also
covers the true solid that rounded coordinates stand for.

`solid.triangulated()` replaces each face that isn't a triangle with triangles, for a viewer or an
STL file.

### Cut it
`cut(solid, direction, fraction)` returns the `plane`, its `fraction`, the pieces `below` and
`above` it, and the corners of the cut `face`. The direction points from the filled part to the
empty part, and may have any length. A piece is a solid like any other, or is none if it's too thin
to tell from empty.

`cut_at(solid, plane)` does the same for a `Plane { normal, height }` of your own, which is the
points p where `normal.dot(p) == height`. The plane comes back scaled to a normal of length 1.

### Gauge it
If you don't need the pieces, make a `Gauge`. Its `plane_at(fraction)` finds the plane, and its
`fraction_at(height)` gives the fraction that's below a height along `gauge.up`.

A `Dipstick` is a straight stick, which may lean or reach outside the solid. A reading is its wet
length from the foot. `contents_at(reading)` gives the least and the greatest fraction and volume
that a reading can mean, and those only differ at the stick's ends. `reading_at(fraction)` gives
`:wet(reading)`, `:dry` or `:covered`. `table(step)` gives a row for 0, each multiple of the step
and the stick's `length`, up to a million rows in all.

### Rebuild a surface
`Grid.new(counts, fractions)` makes a grid of box-shaped cells, with x changing fastest in
`fractions`. You can also give a `spacing`, an `origin` and a `noise`. A fraction within the noise
of 0 or 1 counts as empty or full, which helps if your simulation leaves values such as -1e-17.

`reconstruct(grid)` returns a facet for each mixed cell, with its `cell`, `plane` and `corners`. If
`is_unclear` is set, the neighbors gave no direction, and the facet is simply level.

**Where a surface runs into a grid's wall, its direction is an estimate, with no flag.** Over half a
million random planes, the worst error was 73 degrees in a cell at a wall, 2 in the next and 1.2 in
the third. The worst are where a shallow puddle runs out. In grids of 2 to 11 cells a side, the mean
was 3.6 degrees at a wall and 0.1 in the next cell.

### How long it takes
On one core, a ball of 120,000 vertices takes about 0.3 s to check, 25 ms to cut and 0.2 s for a
table of 10,000 rows. A grid takes about 0.4 µs for each mixed cell.

Some shapes are slower. Checking a tilted box whose flat sides have 80,000 vertices takes 3 or 4 s,
and checking a winding face of 50,000 corners up to 0.5 s. Triangles for a face that isn't convex,
or has corners in a line, take 0.15 s for 5,000 corners and a minute for 100,000.

## What's proved
**No proof says that a number is accurate.** That volumes, heights, lengths, normals and corners are
right is only tested. The proofs are about how faces join, the order of answers and what's refused.
They hold for the real floating-point code, in every call that doesn't panic.

- Every solid is closed, including both pieces of a cut. Each face lists three or more vertices,
  once each, and each edge is in exactly two faces, which run opposite ways along it.
- If a cut has no piece on one side, the other piece is the whole solid.
- A solid's `volume` is worked out from its own faces. The exception is triangles that enclose
  nothing, which keep the original's.
- A solid's triangles keep its vertices, edges and precision, and a solid of triangles keeps its
  faces. That every face then has three corners is checked on every call.
- For one solid and direction, a greater fraction never lowers the plane, and a higher plane never
  gives a smaller fraction. The plane's normal never has the opposite sign to the direction in x, y
  or z, and the fraction is always from 0 to 1.
- A gauge gives exactly 0 at or under the lowest vertex, and exactly 1 at or over the highest, so
  long as their heights differ.
- A greater reading never gives a smaller fraction, and a greater fraction never gives a smaller
  reading. A reading that's returned is from 0 to the stick's length.
- Each row of a table has exactly what its reading gives alone. The first is at 0, the last is at
  the length, and there are at most a million.
- A grid only holds fractions from 0 to 1, and with no noise they're the ones that it was given.
  Each mixed cell gets exactly one facet, of three to six corners, and other cells get none.
- A facet is flagged exactly when no direction was found. None is found if the 3 x 3 x 3 block
  around the cell is its own mirror image along all three axes, as for an even mist.
- In grids of the same spacing and origin, a greater fraction never lowers a cell's facet, so long
  as its estimated direction stays the same or stays unclear.
- An open surface is always refused, and a closed one is never refused as open.
- A gauge or a cut is refused exactly when the direction is zero, a number isn't finite or the
  fraction isn't from 0 to 1.
- A dipstick is refused if an end isn't finite, or if its top's rounded height isn't over its
  foot's. A stick accepts every reading from 0 to its length, and just the fractions from 0 to 1.

## What's only tested
- Planes, pieces, readings and facets have the right volumes, by a separate model that splits
  tetrahedra. The inputs include plates, needles, rounded coordinates and fractions next to 0 and 1.
- Every other refusal is right, and sound input is accepted. `Polyhedron.new` checks each solid for
  dents, warps, fins, tunnels and crossings, but a piece of a cut isn't checked again.
- Corners are on their plane and run the right way. Each piece stays on its own side, and is only
  missing when it's too thin to measure.
- A plane that misses or only touches gives exactly 0 or 1, and a side that a cut made comes back
  whole.
- Triangles cover their face, point outward and keep the solid's volume.
- A table has the right rows between its ends, and `noise` changes the right fractions.
- The right cells are flagged, beyond the mirrored ones. A flat surface is rebuilt exactly away from
  the walls, and so is a gentle film along one. A ball gets closer the more cells it spans.
- No call panics.
