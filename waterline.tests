import vectors { vec3 }

test "a tank is cut and a grid is rebuilt through the public names" {
  tank = Polyhedron.box(vec3(0.0, 0.0, 0.0), vec3(2.0, 1.0, 1.0))
  made = cut(tank, vec3(0.1, 0.0, 1.0), 0.3)
  expect made.below is some(fuel) and fuel.volume.is_near(0.6, 1e-15)
  expect reconstruct(Grid.new([1, 1, 3], [1.0, 0.25, 0.0])).map(facet => facet.plane.height)
    == [1.25]
}

test "a refusal says where the trouble is, and names the setting that might mend it" {
  expect "{BadSolid.not_convex(3, 7)}"
    == "vertex 7 is outside face 3, by more than the precision that was given"
  expect "{BadSolid.wound_twice}" == "the faces go round the solid more than once"
  expect "{BadGrid.bad_fraction(12)}"
    == "fraction 12 isn't from 0 to 1, to within the noise that was given"
  expect "{BadRequest.bad_fraction}" == "the fraction has to be from 0 to 1"
  expect "{BadPlane.bad_height}" == "the height has to be finite"
}
