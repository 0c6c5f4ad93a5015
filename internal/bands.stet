// Adds up the bins' power between two frequencies.

import ./layout { Layout }
import ./problem { Problem }

// Each bin's power is spread evenly over the frequencies that are nearest to it.
pub fn power(powers: [F64], layout: Layout, low: F64, high: F64) -> F64 {
  require powers.size == layout.bin_count()

  // The recording says nothing about higher frequencies, so a band that reached them would be
  // undercounted.
  half_rate = layout.rate / 2.0
  if not (0.0 <= low <= high <= half_rate) { fail Problem.bad_band(low, high, half_rate) }

  // These are measured in bins. Dividing by `half_rate` keeps them within `top`, however it
  // rounded.
  top = F64(layout.length) / 2.0
  (from, to) = (low / half_rate * top, high / half_rate * top)

  var total = 0.0
  for bin in layout.nearest_bin(from)..=layout.nearest_bin(to) {
    // A bin at 0 or at half the rate is only half as wide as the others.
    (left, right) = (max(F64(bin) - 0.5, 0.0), min(F64(bin) + 0.5, top))
    total += powers[bin] * ((min(right, to) - max(left, from)) / (right - left))
  }

  // These were added in another order than a spectrum's total was, so they can round higher.
  if not total.is_finite() { fail Problem.overflow }
  total
}
