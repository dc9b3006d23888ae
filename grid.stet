// A block of equal, box-shaped cells, and how full each one is.

import vectors { vec3 }
import ./geometry { Point, Vector }

// A cell's position along x, y and z, counted from 0.
pub type Cell = [Int; 3]

pub type Grid {
  pub readonly counts: [Size; 3],     // How many cells there are along x, y and z.
  pub readonly fractions: List<F64>,  // x changes fastest, and z slowest.
  pub readonly spacing: Vector,       // The sides of one cell.
  pub readonly origin: Point,         // The lowest corner of the first cell.
}
  claim @fractions.size == @counts[0] * @counts[1] * @counts[2]
  claim every fraction in @fractions { 0.0 <= fraction <= 1.0 }

pub type BadGrid =
  | wrong_count
  | bad_fraction(Int)  // Its position in the list.
  | bad_spacing
  | not_finite
  | bad_noise

BadGrid is Shown {
  fn text(self) -> Text {
    match self {
      :wrong_count =>
        "the counts have to multiply to the number of fractions, and can't be negative"
      :bad_fraction(at) => "fraction {at} isn't from 0 to 1, to within the noise that was given"
      :bad_spacing =>
        "a cell's sides have to be positive, and not so small that they're lost in rounding"
      :not_finite => "the grid's coordinates don't fit in an F64"
      :bad_noise => "the noise has to be at least 0, and under 0.5"
    }
  }
}

// Cell [x, y, z] has the fraction at `x + counts[0] * (y + counts[1] * z)`.
//
// A simulation leaves fractions such as -1e-17 in cells that are really empty. Any that's within
// `noise` of 0 or 1, on either side, counts as empty or full.
pub fn Grid.new(
  counts: [Int; 3],
  take fractions: List<F64>,
  spacing: Vector = vec3(1.0, 1.0, 1.0),
  origin: Point = Point.zero(),
  noise: F64 = 0.0,
) -> Grid fails BadGrid {
  // With no noise allowed, the grid holds just the fractions that it was given.
  claim if succeeds and noise == 0.0 { result.fractions == old fractions }

  if cell_count(counts) != fractions.size { fail BadGrid.wrong_count }
  sides = [spacing.x, spacing.y, spacing.z]
  if not sides.all(side => side >= F64.smallest_normal()) { fail BadGrid.bad_spacing }

  // No height along any direction can be more than the sum of these parts.
  reach = origin.abs() + to_vector(counts) * spacing
  if not reach.dot(vec3(1.0, 1.0, 1.0)).is_finite() { fail BadGrid.not_finite }

  // No plane could cut a fraction from a cell whose sides are lost in rounding.
  if (reach / spacing).max_abs_component() > 1e14 { fail BadGrid.bad_spacing }

  // A facet's normal has parts that differ as much as these sides do, and none may underflow.
  if sides.any(side => side / spacing.max_abs_component() < F64.smallest_normal()) {
    fail BadGrid.bad_spacing
  }

  if not (0.0 <= noise < 0.5) { fail BadGrid.bad_noise }

  for at in 0..fractions.size {
    invariant every done in 0..at { 0.0 <= fractions[done] <= 1.0 }
    invariant if noise == 0.0 {
      every i in 0..at { fractions[i] == (old fractions)[i] }
    }

    fractions[at] = without_noise(fractions[at], noise) else fail BadGrid.bad_fraction(at)
  }

  Grid { counts: [Size(counts[0]), Size(counts[1]), Size(counts[2])], fractions, spacing, origin }
}

// Returns the cell whose fraction is at this position in the list.
pub fn cell_at(grid: Grid, index: Size) -> Cell {
  require index < grid.fractions.size
  claim is_at(grid, result, index)

  row = index / grid.counts[0]
  [index % grid.counts[0], row % grid.counts[1], row / grid.counts[1]]
}

pub spec fn is_at(grid: Grid, cell: Cell, index: Int) -> Bool {
  is_inside(grid, cell) and index == cell[0] + grid.counts[0] * (cell[1] + grid.counts[1] * cell[2])
}

pub spec fn is_inside(grid: Grid, cell: Cell) -> Bool {
  every axis in 0..3 { 0 <= cell[axis] < grid.counts[axis] }
}

pub spec fn fraction_at(grid: Grid, x: Int, y: Int, z: Int) -> F64 {
  claim 0.0 <= result <= 1.0

  grid.fractions.get(x + grid.counts[0] * (y + grid.counts[1] * z)) else 0.0
}

// Returns none for a cell that's outside the grid.
pub fn fraction_in(grid: Grid, cell: Cell) -> F64? {
  claim (result is not none) == is_inside(grid, cell)
  claim if result is some(fraction) {
    identical(fraction, fraction_at(grid, cell[0], cell[1], cell[2]))
  }

  for axis in 0..3 {
    if not (0 <= cell[axis] < grid.counts[axis]) { return none }
  }

  grid.fractions[cell[0] + grid.counts[0] * (cell[1] + grid.counts[1] * cell[2])]
}

// Returns where a point of a cell is. The parts of `within` go from 0 to 1 across the cell.
pub fn point_in(grid: Grid, cell: Cell, within: Vector) -> Point {
  grid.origin + (to_vector(cell) + within) * grid.spacing
}

fn cell_count(counts: [Int; 3]) -> Int? {
  if counts.any(count => Size.of(count) is none) { return none }
  (try counts[0].checked_mul(counts[1])).checked_mul(counts[2])
}

fn without_noise(fraction: F64, noise: F64) -> F64? {
  if fraction.abs() <= noise { return 0.0 }
  if (fraction - 1.0).abs() <= noise { return 1.0 }
  if 0.0 < fraction < 1.0 { fraction } else { none }
}

fn to_vector(cell: Cell) -> Vector { vec3(F64(cell[0]), F64(cell[1]), F64(cell[2])) }
