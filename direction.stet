// Estimates which way the surface faces in a mixed cell, from the cells around it.
//
// The gradient of the fractions says whether there's a direction at all, and gives it to within a
// few degrees. The levels in the columns beside the cell then improve on that, where they can. All
// of it is measured in cells, as if each were a unit cube.

import vectors { Axis, vec3 }
import ./columns
import ./geometry { Vector }
import ./grid { Cell, Grid }

// Across a real surface, the fraction changes by a quarter or more of the contrast for each cell.
// Under this share, the neighbors pull about equally in opposite ways, as they do around a lone
// droplet or a thin sheet.
const least_clear_gradient = 0.05

// Returns a direction of length 1 from the filled side to the empty side, or none if no direction
// is clear.
pub fn estimate(cells: Grid, cell: Cell) -> Vector? {
  // If nothing tells one side of the cell from the other, any direction would be a guess.
  claim if is_mixed(cells, cell) and is_mirrored(cells, cell) { result is none }
  claim if result is some(found) { geometry.has_unit_parts(found) }

  downhill = relative_downhill(cells, cell)
  if downhill.length() < least_clear_gradient { return none }
  geometry.unit(columns.normal_at(cells, cell, downhill) else downhill)
}

// Returns how fast the fraction falls along each axis, by Youngs's weighted differences over the
// 3 x 3 x 3 block. It's relative to the block's contrast, so that a faint film still counts.
fn relative_downhill(cells: Grid, cell: Cell) -> Vector {
  claim if is_mixed(cells, cell) and is_mirrored(cells, cell) { result == Vector.zero() }

  block = block_around(cells, cell)
  contrast = contrast_in(block)
  var parts = [0.0; 3]
  for axis in 0..3 {
    invariant if is_mixed(cells, cell) and is_mirrored(cells, cell) {
      every part in parts { part == 0.0 }
    }

    // The two layers are closer at a wall, and a flat grid has only one.
    distance = Int(cell[axis] > 0) + Int(cell[axis] + 1 < cells.counts[axis])
    if distance == 0 { continue }
    parts[axis] = fall_along(block, axis) / contrast / (16.0 * F64(distance))
  }

  vec3(parts[0], parts[1], parts[2])
}

fn contrast_in(block: [F64; 27]) -> F64 {
  claim if holds_fractions(block) and 0.0 < block[13] < 1.0 { result > 0.0 }

  var least = block[0], most = block[0]

  // No fraction is a NaN, so this needn't pay for `min` and `max` to look for one.
  for fraction in block {
    least = if fraction < least { fraction } else { least }
    most = if fraction > most { fraction } else { most }
  }

  min(most, 1.0 - least)
}

// Returns how much fuller the block's first layer along an axis is than its last.
fn fall_along(block: [F64; 27], axis: Axis) -> F64 {
  claim if holds_fractions(block) and is_balanced(block) { result == 0.0 }

  strides = [1, 3, 9]
  var fall = 0.0
  for i, row_weight in [1.0, 2.0, 1.0] {
    invariant if holds_fractions(block) and is_balanced(block) { fall == 0.0 }

    for j, column_weight in [1.0, 2.0, 1.0] {
      invariant if holds_fractions(block) and is_balanced(block) { fall == 0.0 }

      first = i * strides[(axis + 1) % 3] + j * strides[(axis + 2) % 3]
      fall += row_weight * column_weight * (block[first] - block[first + 2 * strides[axis]])
    }
  }

  fall
}

// Returns the 27 fractions in the grid's own order. Past a wall, it repeats the nearest cell.
fn block_around(cells: Grid, cell: Cell) -> [F64; 27] {
  claim if grid.is_inside(cells, cell) { is_copied(cells, cell, result, 27) }

  var block = [0.0; 27]
  for k, z in neighbors(cell[2], cells.counts[2]) {
    for j, y in neighbors(cell[1], cells.counts[1]) {
      invariant if grid.is_inside(cells, cell) { is_copied(cells, cell, block, 9 * k + 3 * j) }

      for i, x in neighbors(cell[0], cells.counts[0]) {
        invariant if grid.is_inside(cells, cell) {
          is_copied(cells, cell, block, 9 * k + 3 * j + i)
        }

        block[9 * k + 3 * j + i] =
          grid.fraction_in(cells, [x, y, z]) else panic("neighbors are inside the grid")
      }
    }
  }

  block
}

fn neighbors(position: Int, count: Int) -> [Int; 3] {
  [max(position - 1, 0), position, min(position + 1, count - 1)]
}

pub spec fn is_mixed(cells: Grid, cell: Cell) -> Bool {
  grid.is_inside(cells, cell) and 0.0 < grid.fraction_at(cells, cell[0], cell[1], cell[2]) < 1.0
}

// Says whether the block around a cell looks the same in a mirror, along each of the three axes.
// That's so for a droplet, a bubble, a sheet, a thread and an even mist.
pub spec fn is_mirrored(cells: Grid, cell: Cell) -> Bool {
  every i in 0..3 {
    every j in 0..3 {
      nearby(cells, cell, 0, i, j) == nearby(cells, cell, 2, i, j)
        and nearby(cells, cell, i, 0, j) == nearby(cells, cell, i, 2, j)
        and nearby(cells, cell, i, j, 0) == nearby(cells, cell, i, j, 2)
    }
  }
}

// The cell itself is at (1, 1, 1). Past a wall, this is the nearest cell's fraction.
spec fn nearby(cells: Grid, cell: Cell, x: Int, y: Int, z: Int) -> F64 {
  grid.fraction_at(
    cells,
    max(0, min(cell[0] + x - 1, cells.counts[0] - 1)),
    max(0, min(cell[1] + y - 1, cells.counts[1] - 1)),
    max(0, min(cell[2] + z - 1, cells.counts[2] - 1)),
  )
}

spec fn is_copied(cells: Grid, cell: Cell, block: [F64; 27], end: Int) -> Bool {
  every at in 0..27 {
    if at < end {
      identical(block[at], nearby(cells, cell, at % 3, at / 3 % 3, at / 9))
    }
  }
}

spec fn holds_fractions(block: [F64; 27]) -> Bool {
  every fraction in block { 0.0 <= fraction <= 1.0 }
}

spec fn is_balanced(block: [F64; 27]) -> Bool {
  every i in 0..3 {
    every j in 0..3 {
      block[3 * i + 9 * j] == block[2 + 3 * i + 9 * j]
        and block[i + 9 * j] == block[i + 6 + 9 * j]
        and block[i + 3 * j] == block[i + 3 * j + 18]
    }
  }
}
