// Estimates which way the surface faces in a mixed cell, from the cells around it.
//
// The gradient of the fractions says whether there's a direction at all, and gives it to within a
// few degrees. Where the surface is sharp, the levels in the columns beside the cell then improve
// on that, and are exact for a flat surface. Along a wall, a column may have no full cell or no
// empty one, so there the wall stands in for it. All of it is measured in cells, as if each were a
// unit cube.

import vectors { Axis, vec3 }
import ./geometry { Vector }
import ./grid { Cell, Grid }

// Across a real surface, the fraction changes by a quarter or more of the contrast for each cell.
// Under this share, the neighbors pull about equally in opposite ways, as they do around a lone
// droplet or a thin sheet.
const least_clear_gradient = 0.05

// A flat surface is within three cells along the steepest axis. The fourth is for when the gradient
// picks an axis that's only nearly the steepest.
const column_reach = 4

// A surface that rises by under half a cell per cell is in at most two cells of a column. In the
// next column, those are within this many cells.
const film_reach = 2

type Column = level(F64) | off_grid | no_level

// Returns a direction of length 1 from the filled side to the empty side, or none if no direction
// is clear.
pub fn estimate(cells: Grid, cell: Cell) -> Vector? {
  // If nothing tells one side of the cell from the other, any direction would be a guess.
  claim if is_mixed(cells, cell) and is_mirrored(cells, cell) { result is none }
  claim if result is some(found) { geometry.has_unit_parts(found) }

  downhill = relative_downhill(cells, cell)
  if downhill.length() < least_clear_gradient { return none }
  geometry.unit(
    from_levels(cells, cell, downhill) else from_film(cells, cell, downhill) else downhill
  )
}

// Goes by the columns that have both a full and an empty cell.
fn from_levels(cells: Grid, cell: Cell, downhill: Vector) -> Vector? {
  vertical = downhill.dominant_axis()
  upward = if downhill.component(vertical) > 0.0 { 1 } else { -1 }
  square_to_levels(cells, cell, vertical, upward, start => column(cells, start, vertical, upward))
}

// Goes by columns that may end at a wall. Where a film thins out to nothing, the gradient leans by
// 45 degrees and may pick the wrong axis, so each one gets a try.
fn from_film(cells: Grid, cell: Cell, downhill: Vector) -> Vector? {
  for turn in 0..3 {
    vertical = (downhill.dominant_axis() + turn) % 3
    if downhill.component(vertical) == 0.0 or not is_film_near(cells, cell, vertical) { continue }
    upward = if downhill.component(vertical) > 0.0 { 1 } else { -1 }
    var clearance = F64.infinity()
    found = square_to_levels(cells, cell, vertical, upward, start => {
      film_column(cells, start, vertical, upward, edit clearance)
    }) else continue

    // A surface that only touches the wall has half of its rise across a column to spare. With much
    // less, it runs into the wall, and the levels would make it too gentle.
    rise = found.component((vertical + 1) % 3).abs() + found.component((vertical + 2) % 3).abs()
    if 4.0 * clearance > rise { return found }
  }

  none
}

// Says whether the cell's column, or one beside it, ends nearby in a mixed cell at a wall.
fn is_film_near(cells: Grid, cell: Cell, vertical: Int) -> Bool {
  for distance in [-cell[vertical], cells.counts[vertical] - 1 - cell[vertical]] {
    if distance.abs() > film_reach { continue }
    end = moved(cell, vertical, distance)
    for (turn, step) in [(0, 0), (1, -1), (1, 1), (2, -1), (2, 1)] {
      fraction = grid.fraction_in(cells, moved(end, (vertical + turn) % 3, step)) else continue
      if 0.0 < fraction < 1.0 { return true }
    }
  }

  false
}

// Returns the direction that's square to the slope of the levels, or none if some are missing.
fn square_to_levels(
  cells: Grid,
  cell: Cell,
  vertical: Int,
  upward: Int,
  column_at: fn(Cell) -> Column,
) -> Vector? {
  :level(own) = column_at(cell) else return none

  var parts = [0.0; 3]
  parts[vertical] = F64(upward)
  for axis in 0..3 {
    if axis == vertical or cells.counts[axis] == 1 { continue }
    (before, after) = (column_at(moved(cell, axis, -1)), column_at(moved(cell, axis, 1)))

    // One side alone is a poor guide to a curved surface, so it's only used beside a wall.
    parts[axis] = match (before, after) {
      (:level(a), :level(b)) => (a - b) / 2.0
      (:level(a), :off_grid) => a - own
      (:off_grid, :level(b)) => own - b
      else => return none
    }
  }

  vec3(parts[0], parts[1], parts[2])
}

// Finds how far a column is filled above the floor of `start`. It only has a level if its fractions
// fall steadily from full to empty.
fn column(cells: Grid, start: Cell, vertical: Int, upward: Int) -> Column {
  first = grid.fraction_in(cells, start) else return :off_grid
  var level = first

  // Add what's filled above the first cell, and take away what's missing below it.
  for (step, end) in [(upward, 0.0), (-upward, 1.0)] {
    var gap = first - end, distance = 0
    while gap != 0.0 {
      distance += 1
      if distance > column_reach { return :no_level }
      fraction =
        grid.fraction_in(cells, moved(start, vertical, step * distance)) else return :off_grid
      if (fraction - end).abs() > gap.abs() { return :no_level }
      gap = fraction - end
      level += gap
    }
  }

  :level(level)
}

// Adds up the part of a column that's near `start` and inside the grid, and lowers `clearance` to
// its level's distance from either end. It only has a level if it falls as a gentle surface does.
fn film_column(
  cells: Grid,
  start: Cell,
  vertical: Int,
  upward: Int,
  edit clearance: F64,
) -> Column {
  if grid.fraction_in(cells, start) is none { return :off_grid }
  var level = 0.0, room = 0.0, last = 1.0, mixed = 0
  for distance in -film_reach..=film_reach {
    fraction = grid.fraction_in(cells, moved(start, vertical, upward * distance)) else continue
    mixed += Int(0.0 < fraction < 1.0)
    if fraction > last or mixed > 2 { return :no_level }
    (level, room, last) = (level + fraction, room + (1.0 - fraction), fraction)
  }

  clearance = min(clearance, min(level, room))
  :level(level)
}

fn moved(cell: Cell, axis: Int, distance: Int) -> Cell {
  [
    cell[0] + distance * Int(axis == 0),
    cell[1] + distance * Int(axis == 1),
    cell[2] + distance * Int(axis == 2),
  ]
}

// Returns how fast the fraction falls along each axis, by Youngs's weighted differences over the
// 3 x 3 x 3 block. It's relative to the block's contrast, so that a faint film still counts.
fn relative_downhill(cells: Grid, cell: Cell) -> Vector {
  claim if is_mixed(cells, cell) and is_mirrored(cells, cell) { result == Vector.zero() }

  block = block_around(cells, cell)
  contrast = contrast_in(block)
  var parts = [0.0; 3]
  for axis in 0..3 {
    invariant if is_mixed(cells, cell) and is_mirrored(cells, cell) {
      every part in parts { part == 0.0 }
    }

    // The two layers are closer at a wall, and a flat grid has only one.
    distance = Int(cell[axis] > 0) + Int(cell[axis] + 1 < cells.counts[axis])
    if distance == 0 { continue }
    parts[axis] = fall_along(block, axis) / contrast / (16.0 * F64(distance))
  }

  vec3(parts[0], parts[1], parts[2])
}

fn contrast_in(block: [F64; 27]) -> F64 {
  claim if holds_fractions(block) and 0.0 < block[13] < 1.0 { result > 0.0 }

  var least = block[0], most = block[0]

  // No fraction is a NaN, so this needn't pay for `min` and `max` to look for one.
  for fraction in block {
    least = if fraction < least { fraction } else { least }
    most = if fraction > most { fraction } else { most }
  }

  min(most, 1.0 - least)
}

// Returns how much fuller the block's first layer along an axis is than its last.
fn fall_along(block: [F64; 27], axis: Axis) -> F64 {
  claim if holds_fractions(block) and is_balanced(block) { result == 0.0 }

  strides = [1, 3, 9]
  var fall = 0.0
  for i, row_weight in [1.0, 2.0, 1.0] {
    invariant if holds_fractions(block) and is_balanced(block) { fall == 0.0 }

    for j, column_weight in [1.0, 2.0, 1.0] {
      invariant if holds_fractions(block) and is_balanced(block) { fall == 0.0 }

      first = i * strides[(axis + 1) % 3] + j * strides[(axis + 2) % 3]
      fall += row_weight * column_weight * (block[first] - block[first + 2 * strides[axis]])
    }
  }

  fall
}

// Returns the 27 fractions in the grid's own order. Past a wall, it repeats the nearest cell.
fn block_around(cells: Grid, cell: Cell) -> [F64; 27] {
  claim if grid.is_inside(cells, cell) { is_copied(cells, cell, result, 27) }

  var block = [0.0; 27]
  for k, z in neighbors(cell[2], cells.counts[2]) {
    for j, y in neighbors(cell[1], cells.counts[1]) {
      invariant if grid.is_inside(cells, cell) { is_copied(cells, cell, block, 9 * k + 3 * j) }

      for i, x in neighbors(cell[0], cells.counts[0]) {
        invariant if grid.is_inside(cells, cell) {
          is_copied(cells, cell, block, 9 * k + 3 * j + i)
        }

        block[9 * k + 3 * j + i] =
          grid.fraction_in(cells, [x, y, z]) else panic("neighbors are inside the grid")
      }
    }
  }

  block
}

fn neighbors(position: Int, count: Int) -> [Int; 3] {
  [max(position - 1, 0), position, min(position + 1, count - 1)]
}

pub spec fn is_mixed(cells: Grid, cell: Cell) -> Bool {
  grid.is_inside(cells, cell) and 0.0 < grid.fraction_at(cells, cell[0], cell[1], cell[2]) < 1.0
}

// Says whether the block around a cell looks the same in a mirror, along each of the three axes.
// That's so for a droplet, a bubble, a sheet, a thread and an even mist.
pub spec fn is_mirrored(cells: Grid, cell: Cell) -> Bool {
  every i in 0..3 {
    every j in 0..3 {
      nearby(cells, cell, 0, i, j) == nearby(cells, cell, 2, i, j)
        and nearby(cells, cell, i, 0, j) == nearby(cells, cell, i, 2, j)
        and nearby(cells, cell, i, j, 0) == nearby(cells, cell, i, j, 2)
    }
  }
}

// The cell itself is at (1, 1, 1). Past a wall, this is the nearest cell's fraction.
spec fn nearby(cells: Grid, cell: Cell, x: Int, y: Int, z: Int) -> F64 {
  grid.fraction_at(
    cells,
    max(0, min(cell[0] + x - 1, cells.counts[0] - 1)),
    max(0, min(cell[1] + y - 1, cells.counts[1] - 1)),
    max(0, min(cell[2] + z - 1, cells.counts[2] - 1)),
  )
}

spec fn is_copied(cells: Grid, cell: Cell, block: [F64; 27], end: Int) -> Bool {
  every at in 0..27 {
    if at < end {
      identical(block[at], nearby(cells, cell, at % 3, at / 3 % 3, at / 9))
    }
  }
}

spec fn holds_fractions(block: [F64; 27]) -> Bool {
  every fraction in block { 0.0 <= fraction <= 1.0 }
}

spec fn is_balanced(block: [F64; 27]) -> Bool {
  every i in 0..3 {
    every j in 0..3 {
      block[3 * i + 9 * j] == block[2 + 3 * i + 9 * j]
        and block[i + 9 * j] == block[i + 6 + 9 * j]
        and block[i + 3 * j] == block[i + 3 * j + 18]
    }
  }
}
