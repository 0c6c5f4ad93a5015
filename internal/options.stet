// The choices that have a sensible default.

import ./taper { Taper }
import ./trend { Trend }

pub data Options {
  // The fraction of each segment that it shares with the next: at least 0, and less than 1.
  overlap: F64 = 0.5,
  trend: Trend = :line,
  taper: Taper = :hann,
}
