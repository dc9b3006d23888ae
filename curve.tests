import random
import ./samples

test "a cube root is right to 15 digits, however small it is" (seed: u32) {
  var rng = random.new(seed)
  number = if rng.chance(0.5) { rng.float() } else { samples.power_of_ten(edit rng, -36, 0) }
  expect cube_root(number).is_near(number.cbrt(), 3e-15 * number.cbrt() + 1e-300)
}

test "the root of a round cube is exact, unless it ends the last span" {
  root = each(0.75, 0.5, 0.125)
  expect cube_root(root * root * root) == root
  expect cube_root(1.0).is_near(1.0, 3e-16)
}

test "solving undoes the curve, on both sides of its knee" (seed: u32) {
  var rng = random.new(seed)
  curve = Curve { linear: 3.0 + 9.0 * rng.float(), square: 3.0, cube: -1.0, knee: rng.float() }
  t = samples.awkward_fraction(edit rng)
  target = curve.linear * t + 3.0 * t * t - t.powi(3) - max(t - curve.knee, 0.0).powi(3)
  expect curve.solve(target).is_near(t, 1e-14)
}

test "a target that the curve doesn't reach gives the nearer end" {
  expect cube_past_one.solve(each(-1.0, -F64.infinity())) < 1e-99
  expect cube_past_one.solve(each(8.0, F64.infinity())) == 1.0
}
