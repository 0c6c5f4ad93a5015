// How far a gain and a phase can be trusted.
//
// At each frequency they're a least-squares fit of one complex number. The part of its error along
// the true value moves the gain, and the part across turns the phase. So each goes by the limit for
// one part. The circle that holds the whole error is wider, and would hold each of them over 98% of
// the time at a level of 95%.

import math { pi }
import ./chance { Share }
import ./confidence
import ./problem { Problem }
import ./student
import ./taper { Taper }

// The true phase may lie `phase_margin` radians to either side, going round the circle.
pub data Uncertainty { low_gain: F64, high_gain: F64, phase_margin: F64 }

// What's known about a frequency that has a gain.
pub data Fit {
  gain: F64,
  phase: F64,
  coherence: F64,
  unexplained: F64,      // 1 minus the coherence, but accurate even when it's tiny.
  amplitude_ratio: F64,  // The output's amplitude over the input's, noise and all.
  chance_share: Share,   // The share of the output's noise that passes for a response, on average.
}

// What a level means for one recording. `limit` and `radius` are in standard errors.
pub data Bounds { threshold: F64, limit: F64, radius: F64, least_share: F64, least_error: F64 }

// `freedom` is the degrees of freedom of a channel's density.
pub fn Bounds.new(freedom: F64, used_count: Size, step: Size, shape: Taper, level: F64) -> Bounds {
  // The fit takes two. Even segments that are nearly the same leave two more, though with very
  // little of the noise in them, which `chance_share` allows for. But two untapered segments
  // that are one sample apart differ by just one real number.
  is_slimmest = shape is :rectangular and used_count == 2 and step == 1
  left = max(freedom - 2.0, if is_slimmest { 1.0 } else { 2.0 })
  Bounds {
    threshold: confidence.threshold_for(freedom, level),
    limit: student.limit(left, level),
    radius: student.radius(left, level),
    // Away from a tone, the terms of a chance share can all but cancel, and what it leaves out then
    // outweighs it. A noisy input's share is 2 / freedom, and the share at a tone is over half of
    // that. So neither is affected by supposing at least a quarter.
    least_share: 0.5 / freedom,
    // Each segment rounds the sums behind the fit, and a steady tone rounds them all the same way.
    least_error: F64(used_count) * F64.epsilon() / 2.0,
  }
}

pub fn Fit.uncertainty(self, bounds: Bounds) -> Uncertainty {
  along = @standard_error(@phase, bounds)
  across = @standard_error(@phase + pi / 2.0, bounds)
  high_gain = @gain + @amplitude_ratio * (bounds.limit * along)
  if not high_gain.is_finite() { fail Problem.overflow }

  // If the circle reaches 0, there may be no response at all. For separate segments, that's about
  // the same as not passing the threshold.
  size = @coherence.sqrt()
  radius = bounds.radius * (max(along, across) / size)
  if not (@coherence > bounds.threshold and radius < 1.0) {
    return Uncertainty { low_gain: 0.0, high_gain, phase_margin: pi }
  }

  Uncertainty {
    low_gain: @gain * low_fraction(bounds.limit * (along / size), radius),
    high_gain,
    phase_margin: (bounds.limit * (across / size)).asin(),
  }
}

// The standard error of the fit's part at one angle, as a fraction of `amplitude_ratio`.
fn Fit.standard_error(self, angle: F64, bounds: Bounds) -> F64 {
  // Both shares are rounded, so neither can show that the noise is exactly 0.
  unexplained = max(@unexplained, F64.epsilon())
  left_over = max(1.0 - @chance_share.mean, F64.epsilon())
  chance = max(@chance_share.toward(angle), bounds.least_share)
  max((unexplained / 2.0 * chance / left_over).sqrt(), bounds.least_error)
}

// The low gain as a fraction of the estimate, given the limit and the radius as fractions of it.
//
// Noise makes a weak gain look larger, so `1 - limit` would be too high too often. This is
// √(1 - radius² + limit²) - limit, which is nearly the same for a strong gain, and falls to 0 as
// the circle reaches 0. It's arranged so that no rounding can make it rise with either of them.
fn low_fraction(limit: F64, radius: F64) -> F64 {
  clearance = (1.0 - radius * radius).sqrt()
  ratio = limit / clearance
  clearance / ((1.0 + ratio * ratio).sqrt() + ratio)
}
