// Positions a plane to cut a required fraction from a convex solid, and rebuilds a boundary surface
// from a grid of partly filled cells.

pub module

import ./geometry
import ./polyhedron

pub type Point = geometry.Point
pub type Vector = geometry.Vector
pub type Face = geometry.Face

pub type Polyhedron = polyhedron.Polyhedron
pub type BadSolid = polyhedron.BadSolid
