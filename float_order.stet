// Rounding never puts two results in the wrong order. The prover sees that for a short formula, and
// these lemmas let a longer proof take one formula at a time.

pub proof fn of_sum(start: F64, less: F64, more: F64) {
  require start.is_finite(), less <= more
  claim start + less <= start + more and less + start <= more + start
}

pub proof fn of_difference(less: F64, more: F64, other: F64) {
  require less <= more
  claim not (less - other > more - other)
  claim if (more - other).is_nan() { not (less - other > 0.0) }
}

pub proof fn of_product(factor: F64, less: F64, more: F64) {
  require 0.0 <= factor <= 1.0, 0.0 <= less <= more <= 1.0
  claim 0.0 <= factor * less <= factor * more <= factor
}

pub proof fn of_root(start: F64, less: F64, more: F64) {
  require start.is_finite(), 0.0 <= less <= more
  claim start + less.sqrt() <= start + more.sqrt()
}

pub proof fn of_quotient(start: F64, less: F64, more: F64, divisor: F64) {
  require less <= more, not (divisor <= 0.0)
  claim not (start + less / divisor > start + more / divisor)
}

pub proof fn of_divisor(dividend: F64, less: F64, more: F64) {
  require dividend.is_finite(), dividend > 0.0, 0.0 < less <= more
  claim dividend / more <= dividend / less
}

pub proof fn of_ratio_to_one(part: F64, largest: F64) {
  require largest.is_finite(), largest > 0.0, part.abs() <= largest
  claim (part / largest).abs() <= 1.0
  claim if part.abs() == largest { (part / largest).abs() == 1.0 }

  prove if part >= largest { part / largest >= 1.0 }
}
