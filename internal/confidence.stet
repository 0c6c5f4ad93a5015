// Confidence bands around an averaged spectrum.

import ./chi_squared
import ./problem { Problem }
import ./scatter { Model }

pub data Interval { low: F64, high: F64 }

// Says that an interval has finite ends, or else is the one that means that nothing is known.
pub spec fn is_usable(interval: Interval) -> Bool {
  (interval.low.is_finite() and interval.high.is_finite())
    or (interval.low == 0.0 and interval.high == F64.infinity())
}

// Bins that are this close to either end of the spectrum are worked out one by one. The others
// scatter almost alike, and share the middle bin's answer.
const edge_bins = 12

pub fn check_level(level: F64) {
  if not (0.0 < level < 1.0) { fail Problem.bad_level(level) }
}

pub fn band(density: [F64], model: Model, level: F64) -> List<Interval> {
  check_level(level)
  middle = multipliers(model, density.size / 2, level)
  List.filled_by(density.size, bin => {
    is_near_edge = bin < edge_bins or bin >= density.size - edge_bins
    match if is_near_edge { multipliers(model, bin, level) } else { middle } {
      some((low, high)) => finite_interval(density[bin] * low, density[bin] * high)
      none => Interval { low: 0.0, high: F64.infinity() }
    }
  })
}

fn finite_interval(low: F64, high: F64) -> Interval {
  if not (low.is_finite() and high.is_finite()) { fail Problem.overflow }
  Interval { low, high }
}

// What a bin's density is multiplied by to get the ends of its interval. Returns none if removing
// the trend left nothing to go on.
fn multipliers(model: Model, bin: Size, level: F64) -> (F64, F64)? {
  require 0.0 < level < 1.0

  scatter = try model.scatter(bin)
  (least, most) = chi_squared.limits(scatter.freedom, (1.0 - level) / 2.0)
  scale = scatter.freedom / scatter.retained
  (scale / most, scale / least)
}
