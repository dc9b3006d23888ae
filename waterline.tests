import vectors { vec3 }

test "a tank is cut and a grid is rebuilt through the public names" {
  tank = Polyhedron.box(vec3(0.0, 0.0, 0.0), vec3(2.0, 1.0, 1.0))
  made = cut(tank, vec3(0.1, 0.0, 1.0), 0.3)
  expect made.below is some(fuel) and fuel.volume.is_near(0.6, 1e-15)
  expect reconstruct(Grid.new([1, 1, 3], [1.0, 0.25, 0.0])).map(facet => facet.plane.height)
    == [1.25]
}

test "a facet's plane cuts the fluid in a strip of its cell" {
  strip = Polyhedron.box(vec3(0.75, 0.0, 0.0), vec3(1.0, 1.0, 1.0))
  made = cut_at(strip, Plane { normal: vec3(1.0, 0.0, 1.0), height: 1.0 })
  expect made.fraction.is_near(0.125, 1e-15)
  expect made.below is some(fluid) and fluid.volume.is_near(1.0 / 32.0, 1e-15)
}

test "a cell that's cut at its own facet gives its fraction back" {
  cells = Grid.new([2, 1, 2], [0.9, 0.6, 0.3, 0.1])
  facet = reconstruct(cells)[each(0..4)]
  low = vec3(F64(facet.cell[0]), 0.0, F64(facet.cell[2]))
  made = cut_at(Polyhedron.box(low, low + vec3(1.0, 1.0, 1.0)), facet.plane)
  expect made.fraction.is_near(cells.fractions[facet.index], 1e-14)
}

test "a refusal says where the trouble is, and names the setting that might mend it" {
  expect "{BadSolid.not_convex(3, 7)}"
    == "vertex 7 is outside face 3, by more than the precision that was given"
  expect "{BadSolid.wound_twice}" == "the faces go round the solid more than once"
  expect "{BadSolid.crossed_face(2)}"
    == "face 2 crosses itself, by more than the precision that was given"
  expect "{BadGrid.bad_fraction(12)}"
    == "fraction 12 isn't from 0 to 1, to within the noise that was given"
  expect "{BadRequest.bad_fraction}" == "the fraction has to be from 0 to 1"
  expect "{BadPlane.bad_height}" == "the height has to be finite"
  expect "{BadDipstick.bad_reading}" == "the reading has to be from 0 to the dipstick's length"
}

test "a corner that's cut from a cube has the table of a pyramid" {
  cube = Polyhedron.box(Point.zero(), vec3(1.0, 1.0, 1.0))
  corner = cut_at(cube, Plane { normal: vec3(1.0, 1.0, 1.0), height: 1.0 }).below
    else panic("it isn't empty")
  up = vec3(0.0, 0.0, 1.0)
  rows = Dipstick.new(Gauge.new(corner, up), foot: Point.zero(), top: up).table(0.25)
  expect rows.size == 5
  for at, fraction in [0.0, 37.0 / 64.0, 7.0 / 8.0, 63.0 / 64.0, 1.0] {
    held = rows[at].contents
    expect held.least_fraction.is_near(fraction, 1e-15)
    expect held.least_volume.is_near(fraction / 6.0, 1e-15)
    expect (held.greatest_fraction, held.greatest_volume)
      == (held.least_fraction, held.least_volume)
  }
}
