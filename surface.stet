// Rebuilds the boundary between the filled and the empty parts of a grid.

import vectors { vec3 }
import ./direction
import ./float_order
import ./geometry { Plane, Point, Vector }
import ./grid { Cell, Grid }
import ./mesh
import ./unit_cube

// The direction of a cell that has no clear one.
const level = vec3(0.0, 0.0, 1.0)

// However level a facet is, its corners aren't taken as one if they're over about 1e-10 of a cell
// apart.
const least_slope = 1e-4

// A flat piece of the boundary, which has its cell's fraction below it.
pub data Facet {
  cell: Cell,
  index: Size,           // The cell's position in the grid's fractions.
  plane: Plane,          // Its normal points to the empty side.
  corners: List<Point>,  // Three to six, once each, counterclockwise from the empty side.

  // The neighbors gave no clear direction. The facet still holds the right volume, but it's simply
  // laid level, facing +z.
  is_unclear: Bool,
}

pub fn reconstruct(cells: Grid) -> List<Facet> {
  claim result.map(facet => facet.index) == mixed_before(cells, cells.fractions.size)
  claim every facet in result { grid.is_at(cells, facet.cell, facet.index) }
  claim every facet in result { 3 <= facet.corners.size <= 6 }

  // A facet is flagged just when no direction was found, and none is where the neighbors balance.
  claim every facet in result {
    facet.is_unclear == (direction.estimate(cells, facet.cell) is none)
  }

  claim every facet in result {
    if direction.is_mirrored(cells, facet.cell) { facet.is_unclear }
  }

  claim every facet in result { is_placed(cells, facet) }

  var facets = List<Facet>()
  for index, fraction in cells.fractions {
    invariant facets.map(facet => facet.index) == mixed_before(cells, index)

    if 0.0 < fraction < 1.0 { facets.push(facet_of(cells, index)) }
  }

  facets
}

// Lists the cells that are neither empty nor full, among the first few.
spec fn mixed_before(cells: Grid, end: Int) -> List<Int> {
  range_list(0, end)
    .filter(at => cells.fractions.get(at) is some(fraction) and fraction != 0.0 and fraction != 1.0)
}

fn facet_of(cells: Grid, index: Size) -> Facet {
  require index < cells.fractions.size
  claim result.index == index and grid.is_at(cells, result.cell, index)
  claim 3 <= result.corners.size <= 6
  claim result.is_unclear == (direction.estimate(cells, result.cell) is none)
  claim if direction.is_mirrored(cells, result.cell) { result.is_unclear }
  claim is_placed(cells, result)

  cell = grid.cell_at(cells, index)
  estimate = direction.estimate(cells, cell)
  up = estimate else level
  unit_cube.Section { offset, corners } = unit_cube.section(up, cells.fractions[index])

  // Stretching the unit cube into a cell keeps its fractions, and shrinks a normal where it grows.
  stretched = up / cells.spacing
  normal = geometry.unit(stretched) else panic("a grid's spacing is finite and doesn't underflow")
  Facet {
    cell,
    index,
    plane: Plane { normal, height: height_in(cells, cell, normal, stretched, offset) },
    corners: without_repeats(
      corners.map(corner => grid.point_in(cells, cell, corner)),
      corner_rounding(cells, cell, up),
    ),
    is_unclear: estimate is none,
  }
}

// Returns how far rounding may move a corner along each axis. An error in the plane's height moves
// it farther along an edge that the plane is nearly parallel to, and then the coordinates are
// rounded.
fn corner_rounding(cells: Grid, cell: Cell, up: Vector) -> Vector {
  slide = up.map(part => 64.0 * F64.epsilon() / max(part.abs(), least_slope))
  reach = cells.origin.abs() + vec3(F64(cell[0]), F64(cell[1]), F64(cell[2])) * cells.spacing
  slide * cells.spacing + reach * (4.0 * F64.epsilon())
}

// A plane that passes within rounding of a vertex can cross two of that vertex's edges. The closest
// corners go first, so that a sliver that has to keep three is left with the best ones.
fn without_repeats(take corners: List<Point>, rounding: Vector) -> List<Point> {
  claim min(old corners.size, 3) <= result.size <= old corners.size

  while corners.size > 3 {
    decreases corners.size

    var closest = 0, least = F64.infinity()
    for at, corner in corners {
      gap = ((corners[mesh.next(at, corners.size)] - corner) / rounding).max_abs_component()
      if gap < least { (closest, least) = (at, gap) }
    }

    if least > 1.0 { break }
    corners.remove(closest)
  }

  corners
}

// `offset` is the plane's height over the center of the unit cube. The floor on the divisor only
// spares the proof from showing that it's positive.
fn height_in(cells: Grid, cell: Cell, normal: Vector, stretched: Vector, offset: F64) -> F64 {
  center = grid.point_in(cells, cell, vec3(0.5, 0.5, 0.5))
  normal.dot(center) + offset / max(normal.dot(stretched), 5e-324)
}

// A facet's plane depends on its neighbors only through the direction that they give.
pub spec fn is_placed(cells: Grid, facet: Facet) -> Bool {
  up = direction.estimate(cells, facet.cell) else level
  cells.fractions.get(facet.index) is some(fraction)
    and 0.0 < fraction < 1.0
    and geometry.has_unit_parts(up)
    and identical(geometry.unit(up / cells.spacing), some(facet.plane.normal))
    and identical(
      facet.plane.height,
      height_in(
        cells,
        facet.cell,
        facet.plane.normal,
        up / cells.spacing,
        unit_cube.offset_at(up, fraction),
      ),
    )
}

// This compares one cell's facet in two grids, such as two steps of a simulation.
pub proof fn greater_fraction_never_lowers_a_facet(
  less: Grid,
  more: Grid,
  low: Facet,
  high: Facet,
) {
  require is_placed(less, low), is_placed(more, high), low.cell == high.cell
  require identical(less.spacing, more.spacing), identical(less.origin, more.origin)
  require identical(direction.estimate(less, low.cell), direction.estimate(more, high.cell))
  require less.fractions[low.index] <= more.fractions[high.index]
  claim identical(low.plane.normal, high.plane.normal)
    and not (high.plane.height < low.plane.height)

  up = direction.estimate(less, low.cell) else level
  (under, over) = (less.fractions[low.index], more.fractions[high.index])
  unit_cube.greater_fraction_never_lowers_the_plane(up, under, over)
  float_order.of_quotient(
    low.plane.normal.dot(grid.point_in(less, low.cell, vec3(0.5, 0.5, 0.5))),
    unit_cube.offset_at(up, under),
    unit_cube.offset_at(up, over),
    max(low.plane.normal.dot(up / less.spacing), 5e-324),
  )
}
