import random
import ./samples

test "it finds a point beyond a plane just when a plain search does" (seed: u32) {
  var rng = random.new(seed)
  points = List.filled_by(1 + rng.below(300), _ => samples.any_direction(edit rng))
  tree = PointTree.new(points)
  for _ in 0..10 {
    (anchor, normal) =
      (samples.any_direction(edit rng), samples.awkward_direction(samples.cube(), edit rng))
    heights = points.map(point => normal.dot(point - anchor))
    highest = heights.max() else panic("there's a point")
    expect tree.find_beyond(anchor, normal, highest) is none
    expect tree.find_beyond(anchor, normal, highest.nextafter(-9.0)) is some(at)
      and heights[at] == highest
  }
}
