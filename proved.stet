// Rules about the public functions that don't belong to any one call.
// This file is only here for its proofs.

import ./contact
import ./direction { estimate }
import ./gauge
import ./geometry
import ./mesh
import ./surface
import ./waterline { Gauge, Grid, Plane, Polyhedron, Vector }

pub fn greater_fraction_never_lowers_a_cut(
  solid: Polyhedron,
  direction: Vector,
  less: F64,
  more: F64,
) -> Bool {
  require 0.0 <= less <= more <= 1.0
  claim if succeeds { result }

  measured = Gauge.new(solid, direction)
  proof gauge.greater_fraction_never_lowers_the_plane(measured, less, more)
  waterline.cut(solid, direction, less).plane.height
    <= waterline.cut(solid, direction, more).plane.height
}

pub fn higher_plane_never_cuts_off_a_smaller_fraction(
  solid: Polyhedron,
  normal: Vector,
  lower: F64,
  higher: F64,
) -> Bool {
  require lower <= higher
  claim if succeeds { result }

  less = waterline.cut_at(solid, Plane { normal, height: lower })
  more = waterline.cut_at(solid, Plane { normal, height: higher })
  measured = Gauge.new(solid, normal)
  proof geometry.scaling_keeps_order(normal, lower, higher)
  prove less.plane.height <= more.plane.height
  prove every vertex in solid.vertices { vertex.dot(measured.up).is_finite() }
  proof contact.contacts_keep_order(solid, measured.up, less.plane.height, more.plane.height)
  proof if less.plane.height.is_finite() and more.plane.height.is_finite() {
    gauge.higher_level_never_gives_a_smaller_fraction(
      measured, less.plane.height, more.plane.height,
    )
  }

  less.fraction <= more.fraction
}

// The two grids might be two steps of a simulation. The facets are one cell's, whose fraction grew
// while its direction stayed the same, or stayed unclear.
pub fn greater_fraction_never_lowers_a_facet(
  less: Grid,
  more: Grid,
  i: Size,
  j: Size,
) -> ProofOnly<Bool> {
  claim result

  low = waterline.reconstruct(less).get(i) else return proof_only(true)
  high = waterline.reconstruct(more).get(j) else return proof_only(true)
  (before, after) = (estimate(less, low.cell), estimate(more, high.cell))
  spec has_only_grown = identical(less.spacing, more.spacing)
    and identical(less.origin, more.origin)
    and low.cell == high.cell
    and identical(before, after)
    and less.fractions[low.index] <= more.fractions[high.index]

  proof if has_only_grown {
    surface.greater_fraction_never_lowers_a_facet(less, more, low, high)
  }

  proof_only(not has_only_grown or not (high.plane.height < low.plane.height))
}

// This is the spec's own wording. It holds for every solid, and so for both pieces of every cut.
pub proof fn every_edge_is_shared_by_exactly_two_faces(solid: Polyhedron, f: Size, i: Size) {
  require f < solid.faces.size, i < solid.faces[f].size

  spec face = solid.faces[f]
  spec (a, b) = (face[i], face[(i + 1) % face.size])
  claim solid.faces.count(other => mesh.has_edge(other, a, b) or mesh.has_edge(other, b, a)) == 2

  mesh.edge_is_paired(solid.faces, f, a, b)

  prove mesh.uses_of(solid.faces, b, a) == 1
}
