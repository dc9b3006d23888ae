// How far a vertex may be from its true place, and how much is let through because of that.

import ./geometry { Extent }

// A dent in a solid, or a crossing of two edges of a face, is let through up to this many times the
// leeway. Moving two vertices apart by the precision only explains half of that. For a dent, the
// rest gives the search for a supporting plane room to end. For a crossing, it's for what a
// slanting cut leaves in a warped face that isn't convex.
pub const max_dent = 4.0
pub const max_crossing = 4.0

// If the corners of a flat, convex face each move by some distance, they stay within this many
// times that distance of its new plane.
pub const max_warp = 8.0

pub data Blur {
  rounding: F64,        // How far the rounding of an F64 may have moved a vertex.
  with_precision: F64,  // How far it may have moved in all.

  // The precision, with room for the rounding that a check does on top of the vertices' own.
  leeway: F64,
}

pub fn Blur.new(precision: F64, extent: Extent) -> Blur {
  rounding = extent.length_rounding()
  Blur { rounding, with_precision: precision + rounding, leeway: precision + 5.0 * rounding }
}
