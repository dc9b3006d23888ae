import random
import ./samples
import ./test/meshes

test "a solid's surface goes round once, and as many times as it's listed" (seed: u32) {
  var rng = random.new(seed)
  solid = samples.any_solid(edit rng)
  expect count(solid.vertices, solid.faces, solid.volume) == 1
  expect count(solid.vertices, solid.faces + solid.faces, 2.0 * solid.volume) == 2
}

test "the count is right when the slice goes through vertices and along edges" {
  solid = [samples.cube(), samples.globe(2, 4), samples.globe(4, 8)][each(0..3)]
  expect count(solid.vertices, meshes.triangles(solid.faces), solid.volume) == 1
}

test "a tetrahedron's center of mass is the mean of its corners" {
  solid = samples.tetrahedron()
  center = center_of_mass(solid.vertices, solid.faces, solid.volume)
  expect center == Vector { x: 0.25, y: 0.25, z: 0.25 }
}
