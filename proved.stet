// Rules about several calls of the public functions. This file is only here for its proofs.

import ./gauge
import ./waterline { Gauge, Polyhedron, Vector }

pub fn greater_fraction_never_lowers_a_cut(
  solid: Polyhedron,
  direction: Vector,
  less: F64,
  more: F64,
) -> Bool {
  require 0.0 <= less <= more <= 1.0
  claim if succeeds { result }

  measured = Gauge.new(solid, direction)
  proof gauge.greater_fraction_never_lowers_the_plane(measured, less, more)
  waterline.cut(solid, direction, less).plane.height
    <= waterline.cut(solid, direction, more).plane.height
}
