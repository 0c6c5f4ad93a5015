// How far a gain and a phase can be trusted.
//
// At each frequency they're a least-squares fit of one complex number. The part of its error along
// the true value moves the gain, and the part across turns the phase. So each goes by the limit for
// one part. The circle that holds the whole error is wider, and would hold each of them over 98% of
// the time at a level of 95%.

import math { pi }
import ./chance { Share }
import ./confidence
import ./floors { Floors }
import ./problem { Problem }
import ./scatter { Model }
import ./student

// The true phase may lie `phase_margin` radians to either side, going round the circle.
pub data Uncertainty { low_gain: F64, high_gain: F64, phase_margin: F64 }

// What's known about a frequency that has a gain.
pub data Fit {
  gain: F64,
  phase: F64,
  coherence: F64,
  unexplained_fraction: F64,  // 1 minus the coherence, but accurate even when it's tiny.
  amplitude_ratio: F64,       // The output's amplitude over the input's, noise and all.
  chance_share: Share,        // How much of the output's noise passes for a response, on average.
}

// What a level means for one recording. `limit` and `radius` are in standard errors.
pub data Bounds { threshold: F64, limit: F64, radius: F64, floors: Floors }

pub fn Bounds.new(model: Model, level: F64) -> Bounds {
  freedom = model.middle().freedom
  floors = Floors(model, freedom)

  // The fit takes two degrees of freedom.
  noise_freedom = max(freedom - 2.0, floors.noise_freedom)
  Bounds {
    threshold: confidence.threshold_for(freedom, level),
    limit: student.limit(noise_freedom, level),
    radius: student.radius(noise_freedom, level),
    floors,
  }
}

pub fn Fit.uncertainty(self, bounds: Bounds) -> Uncertainty {
  along = @standard_error(@phase, bounds.floors)
  across = @standard_error(@phase + pi / 2.0, bounds.floors)
  high_gain = @gain + @amplitude_ratio * (bounds.limit * along)
  if not high_gain.is_finite() { fail Problem.overflow }

  // If the circle reaches 0, there may be no response at all. For separate segments, that's about
  // the same as not passing the threshold.
  size = @coherence.sqrt()
  radius = bounds.radius * (max(along, across) / size)
  if not (@coherence > bounds.threshold and radius < 1.0) {
    return Uncertainty { low_gain: 0.0, high_gain, phase_margin: pi }
  }

  Uncertainty {
    low_gain: @gain * low_fraction(bounds.limit * (along / size), radius),
    high_gain,
    phase_margin: (bounds.limit * (across / size)).asin(),
  }
}

// The standard error of the fit's part at one angle, as a fraction of `amplitude_ratio`.
fn Fit.standard_error(self, angle: F64, floors: Floors) -> F64 {
  unexplained = max(@unexplained_fraction, floors.unexplained_fraction)
  remaining = max(1.0 - @chance_share.mean, floors.remaining_noise)
  chance = max(@chance_share.toward(angle), floors.chance_share)
  max((unexplained / 2.0 * chance / remaining).sqrt(), floors.standard_error)
}

// The low gain as a fraction of the estimate, given the limit and the radius as fractions of it.
//
// Noise makes a weak gain look larger, so `1 - limit` would be too high too often. This is
// √(1 - radius² + limit²) - limit, which is nearly the same for a strong gain, and falls to 0 as
// the circle reaches 0. It's arranged so that no rounding can make it rise with either of them.
fn low_fraction(limit: F64, radius: F64) -> F64 {
  clearance = (1.0 - radius * radius).sqrt()
  ratio = limit / clearance
  clearance / ((1.0 + ratio * ratio).sqrt() + ratio)
}
