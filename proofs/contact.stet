// Why a plane that rises meets the floor, the inside and the lid in that order.

part of contact

pub proof fn contacts_keep_order(solid: Polyhedron, up: Vector, lower: F64, higher: F64) {
  require lower <= higher, every vertex in solid.vertices { vertex.dot(up).is_finite() }

  spec low = at_plane(solid, Plane { normal: up, height: lower })
  spec high = at_plane(solid, Plane { normal: up, height: higher })
  claim if high is :outside(:floor, _) { low is :outside(:floor, _) }
  claim if low is :outside(:lid, _) { high is :outside(:lid, _) }

  depths_keep_order(up, lower, higher, solid.vertices, Extent.of(solid.vertices).length_rounding())
}

proof fn depths_keep_order(up: Vector, lower: F64, higher: F64, vertices: [Point], rounding: F64) {
  require lower <= higher, every vertex in vertices { vertex.dot(up).is_finite() }

  spec shallow = depths_under(Plane { normal: up, height: lower }, vertices, rounding)
  spec deep = depths_under(Plane { normal: up, height: higher }, vertices, rounding)
  claim every i in 0..vertices.size { shallow[i] <= deep[i] }

  prove every i in 0..vertices.size { lower - vertices[i].dot(up) <= higher - vertices[i].dot(up) }
}
