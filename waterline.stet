// Positions a plane to cut a required fraction from a convex solid, and rebuilds a boundary surface
// from a grid of partly filled cells.

pub module

import ./checks
import ./cutting
import ./dipstick
import ./gauge
import ./geometry
import ./grid
import ./polyhedron
import ./surface

pub type Point = geometry.Point
pub type Vector = geometry.Vector
pub type Face = geometry.Face
pub type Plane = geometry.Plane

pub type Polyhedron = polyhedron.Polyhedron
pub type BadSolid = checks.BadSolid

pub type Gauge = gauge.Gauge
pub type BadRequest = gauge.BadRequest
pub type BadPlane = gauge.BadPlane
pub type Cut = cutting.Cut

// Cuts a solid so that `fraction` of its volume is below the plane. `direction` points from that
// piece to the other, as "up" does in a tank, and may have any length.
pub fn cut(solid: Polyhedron, direction: Vector, fraction: F64) -> Cut fails BadRequest {
  // What's proved of the inner call holds for the one that users make.
  claim succeeds == (geometry.is_direction(direction) and 0.0 <= fraction <= 1.0)
  claim if succeeds { identical(result, cutting.cut(solid, direction, fraction)) }

  cutting.cut(solid, direction, fraction)
}

// Cuts a solid at a plane, such as a facet's. Its normal points from the piece below to the piece
// above, and may have any length.
pub fn cut_at(solid: Polyhedron, plane: Plane) -> Cut fails BadPlane {
  claim succeeds == (geometry.is_direction(plane.normal) and plane.height.is_finite())
  claim if succeeds { identical(result, cutting.cut_at(solid, plane)) }

  cutting.cut_at(solid, plane)
}

pub type Dipstick = dipstick.Dipstick
pub type Contents = dipstick.Contents
pub type Reading = dipstick.Reading
pub type Row = dipstick.Row
pub type BadDipstick = dipstick.BadDipstick

pub type Grid = grid.Grid
pub type Cell = grid.Cell
pub type BadGrid = grid.BadGrid
pub type Facet = surface.Facet

// Returns one facet for each cell that's neither empty nor full, in the order of the fractions.
pub fn reconstruct(cells: Grid) -> List<Facet> {
  claim identical(result, surface.reconstruct(cells))

  surface.reconstruct(cells)
}
