// Turns each bin's sum over the used segments into their mean power.

import ./layout { Layout }

pub spec fn none_negative(powers: [F64]) -> Bool {
  every power in powers { not (power < 0.0) }
}

// A bin's mean includes that of its mirror image.
pub fn mean_powers(sums: [F64], used_count: Size, layout: Layout) -> List<F64> {
  claim result.size == sums.size
  claim if none_negative(sums) and used_count > 0 { none_negative(result) }

  List.filled_by(sums.size, bin => sums[bin] / F64(used_count) * layout.sides(bin))
}
