import random
import ./polyhedron { Polyhedron }
import ./samples
import ./test/meshes

test "it finds a point beyond a plane just when a plain search does" (seed: u32) {
  var rng = random.new(seed)
  points = List.filled_by(1 + rng.below(300), _ => samples.any_direction(edit rng))
  tree = PointTree.new(points)
  for _ in 0..10 {
    (anchor, normal) =
      (samples.any_direction(edit rng), samples.awkward_direction(samples.cube(), edit rng))
    heights = points.map(point => normal.dot(point - anchor))
    highest = heights.max() else panic("there's a point")
    expect tree.find_beyond(anchor, normal, highest) is none
    expect tree.find_beyond(anchor, normal, highest.nextafter(-9.0)) is some(at)
      and heights[at] == highest
  }
}

test "a point that's only a rounding error beyond a flat side or a straight edge is still found" (
  seed: u32,
) {
  var rng = random.new(seed)
  solid = samples.any_solid(edit rng)
  [a, b, c, ..] =
    solid.faces[rng.below(solid.faces.size)].map(at => solid.vertices[at]) else panic("it's a face")
  width = if rng.chance(0.5) { F64(rng.below(2)) } else { samples.power_of_ten(edit rng, -18, 0) }
  points = List.filled_by(
    1 + rng.below(200),
    _ => a + (b - a) * rng.float() + (c - a) * (width * rng.float()),
  )
  normal = if rng.chance(0.5) {
    (b - a).cross(c - a)
  } else {
    samples.awkward_direction(solid, edit rng)
  }

  highest = points.map(point => normal.dot(point - c)).max() else panic("there's a point")
  expect PointTree.new(points).find_beyond(c, normal, highest.nextafter(-F64.infinity()))
    is not none
}

test "few points are tried for a face, however many are level with it and however it's turned" (
  seed: u32,
) {
  var rng = random.new(seed)
  (sides, rings) = [(600, 2), (4, 300)][rng.below(2)]
  (vertices, faces) = meshes.round_tank(sides, List.filled(rings, 1.0))
  tank = samples.turned(Polyhedron.new(vertices, faces), edit rng)
  tree = PointTree.new(tank.vertices)

  // The last face is an end, and the first is part of a side.
  for face in [tank.faces[0], tank.faces[tank.faces.size - 1]] {
    normal = geometry.unit(geometry.area_vector(tank.vertices, face)) else panic("it has an area")
    expect tree.points_tried(tank.vertices[face[0]], normal, 1e-9) <= 8 * leaf_size
  }
}

fn PointTree.points_tried(self, anchor: Point, normal: Vector, limit: F64) -> Int {
  if @is_ruled_out(anchor, normal, limit) { return 0 }
  match @contents {
    :points(entries) => entries.size
    :halves(halves) => halves.sum(half => half.points_tried(anchor, normal, limit))
  }
}
