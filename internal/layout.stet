// Works out how long the segments are, and how far apart they start.

import ./problem { Problem }

// With fewer samples, a straight line would fit them all, and leave nothing to measure.
const shortest_segment = 3

// A ratio or a product that's within this fraction of a whole number was meant to be that number.
const rounding = 4.0 * F64.epsilon()

// Segments are `length` samples long, and one starts every `step` samples.
pub data Layout { rate: F64, length: Size, step: Size }
  where length >= shortest_segment and 1 <= step <= length

spec fn is_in_range(rate: F64, resolution: F64, overlap: F64) -> Bool {
  0.0 < rate <= F64.max_value() and 0.0 < resolution <= F64.max_value() and 0.0 <= overlap < 1.0
}

// Says that each number is in range, that the resolution is less than half the rate by more than
// rounding, and that the recording is long enough for it.
pub spec fn is_valid(sample_count: Size, rate: F64, resolution: F64, overlap: F64) -> Bool {
  is_in_range(rate, resolution, overlap) and 2.0 + 1e-14 <= rate / resolution <= F64(sample_count)
}

// Chooses the shortest segment that gives the resolution that's wanted, or a finer one.
pub fn choose(sample_count: Size, rate: F64, resolution: F64, overlap: F64) -> Layout {
  claim if succeeds { result.length <= sample_count and result.rate == rate }

  // The length is `rate / resolution`, rounded up.
  claim if succeeds and sample_count <= 1 << 48 {
    F64(result.length - 1) <= rate / resolution <= F64(result.length) * (1.0 + 1e-14)
  }

  // Neighbors share `overlap` of their samples, rounded down.
  claim if succeeds and sample_count <= 1 << 48 {
    (shared, wanted) = (result.length - result.step, overlap * F64(result.length))
    F64(shared) <= wanted * (1.0 + 1e-14) and (wanted < F64(shared + 1) or result.step == 1)
  }

  // A number that's out of range is refused.
  claim if succeeds { is_in_range(rate, resolution, overlap) }

  // Every resolution that's accepted is less than half the rate, which is the limit that's given.
  claim if succeeds { rate / resolution > 2.0 }
  claim if fails :resolution_too_coarse(limit) { limit == rate / 2.0 }

  // No list is longer than 2^48, and a float holds every whole number up to there.
  claim if sample_count <= 1 << 48 and is_valid(sample_count, rate, resolution, overlap) {
    succeeds
  }

  if not is_positive(rate) { fail Problem.bad_rate(rate) }
  if not is_positive(resolution) { fail Problem.bad_resolution(resolution) }
  if not (0.0 <= overlap < 1.0) { fail Problem.bad_overlap(overlap) }

  needed = round_up(rate / resolution)
  length = needed.to_int(0, sample_count) else fail Problem.too_few_samples(needed)
  if length < shortest_segment { fail Problem.resolution_too_coarse(rate / 2.0) }

  // This rounds down, but in floats 0.7 * 360 is just under the 252 that was meant. The exact
  // product is below `length`, so the clamp could only ever undo a rounding.
  shared = (overlap * F64(length) * (1.0 + rounding)).to_int_clamped(0, length - 1)
  Layout { rate, length, step: length - shared }
}

fn is_positive(x: F64) -> Bool { x.is_finite() and x > 0.0 }

// Rounds up, unless only the rounding of floats put the ratio above a whole number. In floats
// 2.1 / 0.3 is 7.000000000000001, and whoever wrote those numbers meant 7.
fn round_up(ratio: F64) -> F64 {
  whole = ratio.to_int(0, 1 << 53) else return ratio  // A larger float has no fraction.
  F64(if ratio - F64(whole) <= rounding * F64(whole) { whole } else { whole + 1 })
}

// The spacing of the frequencies.
pub fn Layout.resolution(self) -> F64 { @rate / F64(@length) }

// The number of frequencies, from 0 up to half the sample rate.
pub fn Layout.bin_count(self) -> Size { @length / 2 + 1 }

// The bin that's nearest to a position, which is measured in bins.
internal fn Layout.nearest_bin(self, position: F64) -> Size {
  claim result < @bin_count()

  position.round().to_int_clamped(0, @bin_count() - 1)
}

// A bin also stands for its negative frequency, unless it's at 0 or at half the rate.
pub fn Layout.sides(self, bin: Size) -> F64 {
  if bin == 0 or 2 * bin == @length { 1.0 } else { 2.0 }
}

pub fn Layout.frequencies(self) -> List<F64> {
  // Multiplying before dividing gives 0.3 and not 0.30000000000000004. The rate's exponent is set
  // aside so that the product can't overflow.
  (fraction, exponent) = @rate.frexp()
  List.filled_by(@bin_count(), bin => {
    // Half the rate has to be exact, since a band can't end above it.
    if 2 * bin == @length { return @rate / 2.0 }
    (F64(bin) * fraction / F64(@length)).ldexp(exponent)
  })
}
