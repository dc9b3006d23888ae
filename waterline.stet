// Positions a plane to cut a required fraction from a convex solid, and rebuilds a boundary surface
// from a grid of partly filled cells.

pub module
