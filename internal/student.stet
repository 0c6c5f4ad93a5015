// Student's t distribution, which an error follows when it's measured in standard errors that were
// themselves estimated. An error in a complex number has two parts, and each follows it.

import math { pi }
import ./bisection

// How many points the integral in `tail` takes. That gives six digits at levels from 0.1 up, or
// four with fewer than 2 degrees of freedom.
const points = 256

// The size that one part of the error stays within, with a probability of `level`.
pub fn limit(freedom: F64, level: F64) -> F64 {
  // With 1 degree of freedom or more, no level below 1 needs more than 1e16. Searching the same
  // range for every level keeps the answers in order, however `tail` rounds.
  bisection.first_where(1e17, t => tail(freedom, t) <= 1.0 - level)
}

// The radius that the whole complex error stays within, with a probability of `level`.
pub fn radius(freedom: F64, level: F64) -> F64 {
  (freedom * (-2.0 / freedom * (-level).log1p()).expm1()).sqrt()
}

// The probability that one part's size is above t. At an angle from the other part's axis, that
// takes a radius of t / sin(angle), and every angle is as likely (Craig's formula).
fn tail(freedom: F64, t: F64) -> F64 {
  var total = 0.0
  for at in 0..points {
    needed = t / (pi / 2.0 * (F64(at) + 0.5) / F64(points)).sin()
    total += (-freedom / 2.0 * (needed * needed / freedom).log1p()).exp()
  }

  total / F64(points)
}
