// How far a gain and a phase can be trusted.
//
// At each frequency they're a least-squares fit of one complex number, with an error that's as
// likely in any direction. The part of it along the true value moves the gain, and the part across
// turns the phase. So each goes by the limit for one part. The circle that holds the whole error is
// wider, and would hold each of them over 98% of the time at a level of 95%.

import math { pi }
import ./confidence
import ./problem { Problem }
import ./student

// The true phase may lie `phase_margin` radians to either side, going round the circle.
pub data Uncertainty { low_gain: F64, high_gain: F64, phase_margin: F64 }

// What's known about a frequency that has a gain.
pub data Fit {
  gain: F64,
  phase: F64,
  coherence: F64,
  amplitude_ratio: F64,  // The output's amplitude over the input's, noise and all.
  chance_share: F64,     // The share of the output's noise that passes for a response, on average.
}

// What a level means for one recording. `limit` and `radius` are in standard errors.
pub data Bounds { threshold: F64, limit: F64, radius: F64, least_share: F64 }

// `freedom` is the degrees of freedom of a channel's density.
pub fn Bounds.new(freedom: F64, level: F64) -> Bounds {
  // The fit takes two. Even segments that are nearly the same leave two more, though with very
  // little of the noise in them, which `chance_share` allows for.
  left = max(freedom - 2.0, 2.0)
  Bounds {
    threshold: confidence.chance_threshold(freedom, level),
    limit: student.limit(left, level),
    radius: student.radius(left, level),
    // Away from a tone, the terms of a chance share can all but cancel, and what it leaves out then
    // outweighs it. A noisy input's share is 2 / freedom, and the share at a tone is over half of
    // that. So neither is affected by supposing at least a quarter.
    least_share: 0.5 / freedom,
  }
}

pub fn Fit.uncertainty(self, bounds: Bounds) -> Uncertainty {
  error = @standard_error(max(@chance_share, bounds.least_share))
  high_gain = @gain + @amplitude_ratio * (bounds.limit * error)
  if not high_gain.is_finite() { fail Problem.overflow }

  // If the circle reaches 0, there may be no response at all. For separate segments, that's the
  // same as not passing the threshold.
  relative_error = error / @coherence.sqrt()
  (limit, radius) = (bounds.limit * relative_error, bounds.radius * relative_error)
  if not (@coherence > bounds.threshold and radius < 1.0) {
    return Uncertainty { low_gain: 0.0, high_gain, phase_margin: pi }
  }

  Uncertainty {
    low_gain: @gain * low_fraction(limit, radius),
    high_gain,
    phase_margin: limit.asin(),
  }
}

// The standard error of each part of the fit, as a fraction of `amplitude_ratio`, if `share` of the
// noise gets into it.
fn Fit.standard_error(self, share: F64) -> F64 {
  // Both shares are rounded, so neither can show that the noise is exactly 0.
  unexplained = max(1.0 - @coherence, F64.epsilon())
  left_over = max(1.0 - @chance_share, F64.epsilon())
  (unexplained / 2.0 * share / left_over).sqrt()
}

// The low gain as a fraction of the estimate, given the limit and the radius as fractions of it.
//
// Noise makes a weak gain look larger, so `1 - limit` would be too high too often. This is
// √(1 - radius² + limit²) - limit, which is nearly the same for a strong gain, and falls to 0 as
// the circle reaches 0. It's arranged so that no rounding can make it rise with either of them.
fn low_fraction(limit: F64, radius: F64) -> F64 {
  clearance = (1.0 - radius * radius).sqrt()
  ratio = limit / clearance
  clearance / ((1.0 + ratio * ratio).sqrt() + ratio)
}
