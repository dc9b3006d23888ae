import random
import ./samples

const center: Cell = [1, 1, 1]

// Makes a 3 x 3 x 3 grid from each cell's offset from the center.
fn block_of(fraction: fn([Int; 3]) -> F64) -> Grid {
  Grid.new([3, 3, 3], List.filled_by(27, i => fraction([i % 3 - 1, i / 3 % 3 - 1, i / 9 - 1])))
}

test "a level surface faces its empty side" {
  (axis, side, fraction) = (each(0..3), each(1, -1), each(5e-324, 0.3, 1.0 - 1e-16))
  cells = block_of(offset => [1.0, fraction, 0.0][1 + side * offset[axis]])
  expect estimate(cells, center)
    == vec3(F64(Int(axis == 0)), F64(Int(axis == 1)), F64(Int(axis == 2))) * F64(side)
}

test "a droplet, a bubble, a thin sheet and a mist have no clear direction" {
  expect estimate(block_of(offset => if offset == [0, 0, 0] { 0.3 } else { 0.0 }), center) is none
  expect estimate(block_of(offset => if offset == [0, 0, 0] { 0.3 } else { 1.0 }), center) is none
  expect estimate(block_of(offset => if offset[1] == 0 { 0.3 } else { 0.0 }), center) is none
  expect estimate(block_of(_ => 0.5), center) is none
  expect estimate(Grid.new([1, 1, 1], [0.5]), [0, 0, 0]) is none
}

test "a little noise doesn't make a direction clear" (seed: u32) {
  var rng = random.new(seed)
  expect estimate(block_of(_ => 0.5 + 0.01 * rng.float()), center) is none
  expect estimate(
    block_of(offset => (if offset[1] == 0 { 0.3 } else { 0.0 }) + 0.01 * rng.float()),
    center,
  ) is none
}

test "a direction is clear if the fraction changes by over 5% of the contrast for each cell" {
  // The greatest fraction is 0.4, so the contrast is too, and 5% of it is 0.02.
  (axis, (step, is_clear)) = (each(0..3), each((0.0199, false), (0.0201, true)))
  drops = block_of(offset => 0.4 - step * F64(offset[axis] + 1))
  bubbles = block_of(offset => 0.6 + step * F64(offset[axis] + 1))
  expect (estimate(drops, center) is not none) == is_clear
  expect (estimate(bubbles, center) is not none) == is_clear
}

test "a faint film on the floor faces up" {
  expect estimate(block_of(offset => if offset[2] == -1 { 1e-9 } else { 0.0 }), [1, 1, 0])
    == vec3(0.0, 0.0, 1.0)
}

test "a film that thins out to nothing has its true slope, however faint it is" {
  (count, slope) = (each(2..6), each(0.4, 1e-9, 1e-300))
  row = List.filled_by(count, x => slope / F64(count) * (F64(x) + 0.5))
  found = estimate(Grid.new([count, 1, 2], row + List.filled(count, 0.0)), [each(0, 1), 0, 0])
    else panic("it has to be clear")
  expect (found.x / found.z / (slope / F64(count))).is_near(-1.0, 1e-14)
}

test "a flat grid's directions lie in its own plane" {
  cells = Grid.new([3, 3, 1], [1.0, 1.0, 0.5, 1.0, 0.5, 0.0, 0.5, 0.0, 0.0])
  expect estimate(cells, [1, 1, 0]) == geometry.unit(vec3(1.0, 1.0, 0.0))
}

test "a flat surface is clear in every cell, and within five degrees away from the walls" (
  seed: u32,
) {
  var rng = random.new(seed)
  up = samples.any_direction(edit rng)
  cells = samples.filled_to(
    [3, 3, 3],
    samples.plane_through(vec3(1.5, 1.5, 1.5) + up * (rng.float() - 0.5), up),
  )
  for index, fraction in cells.fractions {
    if fraction == 0.0 or fraction == 1.0 { continue }
    cell = grid.cell_at(cells, index)
    found = estimate(cells, cell) else panic("it has to be clear")
    expect found.dot(up) > if cell == center { F64(5).to_radians().cos() } else { 0.5 }
  }
}

test "a gentle slope is exact beside a wall, and in a flat grid" {
  depth = each(1, 2)
  up = geometry.unit(vec3(0.2, 0.1 * F64(depth - 1), 1.0)) else panic("it isn't zero")
  cells = samples.filled_to([3, depth, 3], samples.plane_through(vec3(1.5, 1.0, 1.5), up))
  found = estimate(cells, [each(0..3), 0, 1]) else panic("it has to be clear")
  expect (found - up).length() < 1e-14
}
