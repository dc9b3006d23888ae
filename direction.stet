// Estimates which way the surface faces in a mixed cell, from the cells around it.
//
// All of it is measured in cells, as if each were a unit cube.

import vectors { vec3 }
import ./geometry { Vector }
import ./grid { Cell, Grid }

// Across a real surface, the fraction changes by a quarter or more of the contrast for each cell.
// Under this share, the neighbors pull about equally in opposite ways, as they do around a lone
// droplet or a thin sheet.
const least_clear_gradient = 0.05

// Returns a direction of length 1 from the filled side to the empty side, or none if no direction
// is clear.
pub fn estimate(cells: Grid, cell: Cell) -> Vector? {
  downhill = relative_downhill(cells, cell)
  if downhill.length() < least_clear_gradient { return none }
  geometry.unit(downhill)
}

// Returns how fast the fraction falls along each axis, by Youngs's weighted differences over the
// 3 x 3 x 3 block. It's relative to the block's contrast, so that a faint film still counts.
fn relative_downhill(cells: Grid, cell: Cell) -> Vector {
  block = block_around(cells, cell)
  var least = block[0], most = block[0]
  for fraction in block { (least, most) = (min(least, fraction), max(most, fraction)) }
  contrast = min(most, 1.0 - least)

  strides = [1, 3, 9]
  var parts = [0.0; 3]
  for axis in 0..3 {
    // The two layers are closer at a wall, and a flat grid has only one.
    distance = Int(cell[axis] > 0) + Int(cell[axis] + 1 < cells.counts[axis])
    if distance == 0 { continue }

    var fall = 0.0
    for i, row_weight in [1.0, 2.0, 1.0] {
      for j, column_weight in [1.0, 2.0, 1.0] {
        first = i * strides[(axis + 1) % 3] + j * strides[(axis + 2) % 3]
        fall += row_weight * column_weight * (block[first] - block[first + 2 * strides[axis]])
      }
    }

    parts[axis] = fall / contrast / (16.0 * F64(distance))
  }

  vec3(parts[0], parts[1], parts[2])
}

// Returns the 27 fractions in the grid's own order. Past a wall, it repeats the nearest cell.
fn block_around(cells: Grid, cell: Cell) -> [F64; 27] {
  var block = [0.0; 27], at = 0
  for z in neighbors(cell[2], cells.counts[2]) {
    for y in neighbors(cell[1], cells.counts[1]) {
      for x in neighbors(cell[0], cells.counts[0]) {
        block[at] = grid.fraction_in(cells, [x, y, z]) else panic("neighbors are inside the grid")
        at += 1
      }
    }
  }

  block
}

fn neighbors(position: Int, count: Int) -> [Int; 3] {
  [max(position - 1, 0), position, min(position + 1, count - 1)]
}
