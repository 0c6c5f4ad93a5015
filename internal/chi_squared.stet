// The chi-squared distribution, which an average of noisy spectra follows. It's a gamma
// distribution whose shape is half the degrees of freedom, stretched by 2.

import ./bisection
import ./problem { Problem }

const tolerance = 1e-15

// The two values that leave a probability of `tail` below the first, and `tail` above the second.
pub fn limits(freedom: F64, tail: F64) -> (F64, F64) {
  require 1e-20 <= tail <= 0.5

  claim terminates

  if not (freedom.is_finite() and freedom > 0.0) { fail Problem.numerical_failure }

  // By Chernoff's bound, the probability of a value above `top` is under 1e-43.
  shape = freedom / 2.0
  top = 2.0 * shape + 200.0
  low = bisection.first_where(top, x => tails(shape, x).below >= tail)
  high = bisection.first_where(top, x => tails(shape, x).above <= tail)

  // With a tail of one half, both are the median, and rounding could put them out of order.
  (2.0 * low, 2.0 * max(low, high))
}

data Tails { below: F64, above: F64 }

// The gamma distribution's probabilities on each side of x. The far side is worked out directly,
// since subtracting from 1 would lose a small probability.
fn tails(shape: F64, x: F64) -> Tails {
  factor = (shape * x.ln() - x - shape.ln_gamma()).exp()
  if x < shape + 1.0 {
    below = factor * lower_series(shape, x)
    Tails { below, above: 1.0 - below }
  } else {
    above = factor * upper_fraction(shape, x)
    Tails { below: 1.0 - above, above }
  }
}

// The series and the fraction are slowest where x is near `shape`, and there they settle within
// about 100 + 9√shape terms. This leaves room to spare, and stops one that rounding keeps
// unsettled.
fn most_terms(shape: F64) -> Int { (1000.0 + 20.0 * shape.sqrt()).to_int_clamped() }

// The power series of the lower incomplete gamma function. Its terms shrink if x < shape + 1.
fn lower_series(shape: F64, x: F64) -> F64 {
  var term = 1.0 / shape, total = term, divisor = shape
  for _ in 0..most_terms(shape) {
    divisor += 1.0
    term *= x / divisor
    total += term
    if term <= total * tolerance { return total }
  }

  fail Problem.numerical_failure
}

// The continued fraction of the upper incomplete gamma function, evaluated by Lentz's method.
fn upper_fraction(shape: F64, x: F64) -> F64 {
  var b = x + 1.0 - shape, c = F64.infinity(), d = 1.0 / b
  var value = d, depth = 0.0
  for _ in 0..most_terms(shape) {
    depth += 1.0
    a = depth * (shape - depth)
    b += 2.0
    c = b + a / c
    d = 1.0 / (b + a * d)
    change = c * d
    value *= change
    if (change - 1.0).abs() <= tolerance { return value }
  }

  fail Problem.numerical_failure
}
