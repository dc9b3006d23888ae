test "x changes fastest in the list of fractions, and z slowest" {
  grid = Grid.new([2, 3, 4], List.filled_by(24, i => F64(i) / 32.0))
  expect [1, 2, 6, 23].map(index => cell_at(grid, index))
    == [[1, 0, 0], [0, 1, 0], [0, 0, 1], [1, 2, 3]]
  for index, fraction in grid.fractions {
    expect fraction_in(grid, cell_at(grid, index)) == fraction
  }

  for outside in [[2, 0, 0], [0, -1, 1], [0, 0, 4]] { expect fraction_in(grid, outside) is none }
}

test "cells are laid out from the origin" {
  grid =
    Grid.new([2, 1, 1], [0.0, 0.0], spacing: vec3(2.0, 3.0, 4.0), origin: vec3(10.0, 20.0, 30.0))
  expect point_in(grid, [1, 0, 0], vec3(0.5, 0.0, 1.0)) == vec3(13.0, 20.0, 34.0)
}

test "the counts have to match the fractions" {
  counts = each([1, 1, 1], [3, 1, 1], [-1, -2, 1], [1 << 40, 1 << 40, 2])
  expect Grid.new(counts, [0.5, 0.5]) fails :wrong_count
  expect Grid.new([0, 4, 4], []) succeeds
}

test "a fraction has to be from 0 to 1" {
  bad = each(-5e-324, F64(1).nextafter(2.0), F64.nan(), F64.infinity())
  expect Grid.new([3, 1, 1], [0.0, 1.0, bad]) fails :bad_fraction(2)
}

test "a fraction within the noise of 0 or 1 is empty or full" {
  noisy: List<F64> = [-1e-12, 1e-12, 1e-6, 1.0 - 1e-12, 1.0 + 1e-12]
  expect Grid.new([5, 1, 1], noisy, noise: 1e-9).fractions == [0.0, 0.0, 1e-6, 1.0, 1.0]
  expect Grid.new([1, 1, 1], [-1e-6], noise: 1e-9) fails :bad_fraction(0)
  expect Grid.new([1, 1, 1], [0.5], noise: each(-1e-9, 0.5, F64.nan())) fails :bad_noise
}

test "cells need a real size and a real place" {
  side = each(0.0, -1.0, 5e-324, F64.nan())
  expect Grid.new([1, 1, 1], [0.5], spacing: vec3(1.0, side, 1.0)) fails :bad_spacing
  expect Grid.new([2, 1, 1], [0.5, 0.5], spacing: vec3(1e308, 1.0, 1.0)) fails :not_finite
  expect Grid.new([1, 1, 1], [0.5], origin: vec3(0.0, F64.nan(), 0.0)) fails :not_finite
}

test "a grid is refused if it's so far off that rounding would flatten its cells" {
  column: List<F64> = [1.0, 0.25, 0.0]
  far = vec3(0.0, 0.0, each(1e17, -1e17))
  expect Grid.new([1, 1, 3], column, origin: far) fails :bad_spacing
  expect Grid.new([1, 1, 3], column, spacing: vec3(1.0, 1.0, 1e4), origin: far) succeeds
}

test "a grid is refused if its cells are so flat that no normal could show their tilt" {
  slope: List<F64> = [1.0, 0.5, 0.5, 0.0]
  expect Grid.new([2, 2, 1], slope, spacing: vec3(1e200, 1e-200, 1.0)) fails :bad_spacing
  expect Grid.new([2, 2, 1], slope, spacing: vec3(1e150, 1e-150, 1.0)) succeeds
}
