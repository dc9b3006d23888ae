// Rebuilds the boundary between the filled and the empty parts of a grid.

import vectors { vec3 }
import ./direction
import ./geometry { Plane, Point }
import ./grid { Cell, Grid }
import ./unit_cube

// A flat piece of the boundary, which has its cell's fraction below it.
pub data Facet {
  cell: Cell,
  index: Size,           // The cell's position in the grid's fractions.
  plane: Plane,          // Its normal points to the empty side.
  corners: List<Point>,  // Three to six, counterclockwise when seen from the empty side.

  // The neighbors gave no clear direction. The facet still holds the right volume, but it's simply
  // laid level, facing +z.
  is_unclear: Bool,
}

pub fn reconstruct(cells: Grid) -> List<Facet> {
  claim result.map(facet => facet.index) == mixed_before(cells, cells.fractions.size)
  claim every facet in result { grid.is_at(cells, facet.cell, facet.index) }
  claim every facet in result { 3 <= facet.corners.size <= 6 }

  // A facet is flagged just when no direction was found, and none is where the neighbors balance.
  claim every facet in result {
    facet.is_unclear == (direction.estimate(cells, facet.cell) is none)
  }

  claim every facet in result {
    if direction.is_mirrored(cells, facet.cell) { facet.is_unclear }
  }

  var facets = List<Facet>()
  for index, fraction in cells.fractions {
    invariant facets.map(facet => facet.index) == mixed_before(cells, index)

    if 0.0 < fraction < 1.0 { facets.push(facet_of(cells, index)) }
  }

  facets
}

// Lists the cells that are neither empty nor full, among the first few.
spec fn mixed_before(cells: Grid, end: Int) -> List<Int> {
  range_list(0, end)
    .filter(at => cells.fractions.get(at) is some(fraction) and fraction != 0.0 and fraction != 1.0)
}

fn facet_of(cells: Grid, index: Size) -> Facet {
  require index < cells.fractions.size
  claim result.index == index and grid.is_at(cells, result.cell, index)
  claim 3 <= result.corners.size <= 6
  claim result.is_unclear == (direction.estimate(cells, result.cell) is none)
  claim if direction.is_mirrored(cells, result.cell) { result.is_unclear }

  cell = grid.cell_at(cells, index)
  estimate = direction.estimate(cells, cell)
  up = estimate else vec3(0.0, 0.0, 1.0)
  unit_cube.Section { offset, corners } = unit_cube.section(up, cells.fractions[index])

  // Stretching the unit cube into a cell keeps its fractions, and shrinks a normal where it grows.
  stretched = up / cells.spacing
  normal = geometry.unit(stretched) else panic("a grid's spacing is finite and doesn't underflow")
  center = grid.point_in(cells, cell, vec3(0.5, 0.5, 0.5))
  Facet {
    cell,
    index,
    plane: Plane { normal, height: normal.dot(center) + offset / normal.dot(stretched) },
    corners: corners.map(corner => grid.point_in(cells, cell, corner)),
    is_unclear: estimate is none,
  }
}
