// Arithmetic on plain numbers that several modules need.

// Returns the nearest number from `low` to `high`, or `low` for a NaN, which `F64.clamp` would
// keep.
pub fn clamped(number: F64, low: F64, high: F64) -> F64 {
  if number > high { high } else if number > low { number } else { low }
}
