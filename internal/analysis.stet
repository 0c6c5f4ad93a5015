// A record of what went into an estimate, for claims to speak of. None of it exists at run time.

import ./complex { Complex }
import ./segments { Segment }

// The samples that an Analyzer was given, the spectrum that it made of them, and the power in a bin
// that it puts down to rounding.
pub spec data Analysis { samples: List<F64>, bins: List<Complex>, floor: F64 }

pub spec fn Analysis.bin(self, bin: Int) -> Complex { @bins.get(bin) else complex.zero }

pub spec fn Analysis.power(self, bin: Int) -> F64 {
  value = @bin(bin)
  value.re * value.re + value.im * value.im
}

// Says that `analyses` has exactly the segments that are listed as used, once each and in order.
pub spec fn covers_used(analyses: [Analysis], segments: [Segment], samples: [F64]) -> Bool {
  covers(analyses, segments.filter(segment => segment.status is :used), samples)
}

spec fn covers(analyses: [Analysis], segments: [Segment], samples: [F64]) -> Bool {
  analyses.size == segments.size and every at, segment in segments {
    segment.start <= segment.end <= samples.size
      and identical(analyses[at].samples, samples[segment.start..segment.end])
  }
}

// One bin's squared magnitude, added up over `analyses`.
pub spec fn power_sum(analyses: [Analysis], bin: Int) -> F64 {
  last = analyses.last() else return 0.0
  power_sum(analyses[..analyses.size - 1], bin) + last.power(bin)
}

// One bin's mean power, with that of its mirror image unless it's at 0 or at half the rate.
pub spec fn mean_power(analyses: [Analysis], bin: Int, length: Int) -> F64 {
  count = Size.of(analyses.size) else return F64.nan()
  sides = if bin == 0 or 2 * bin == length { 1.0 } else { 2.0 }
  power_sum(analyses, bin) / F64(count) * sides
}

pub spec fn count_with_power(analyses: [Analysis], bin: Int) -> Int {
  analyses.count(analysis => analysis.power(bin) > 0.0)
}

pub spec fn count_above_floor(analyses: [Analysis], bin: Int) -> Int {
  analyses.count(analysis => analysis.power(bin) > analysis.floor)
}

// Says that the analysis at `at` holds more than 90% of one bin's power.
spec fn dominates(analyses: [Analysis], at: Int, bin: Int) -> Bool {
  0 <= at < analyses.size and analyses[at].power(bin) > 0.9 * power_sum(analyses, bin)
}

// Says that one and the same segment dominates a bin in both channels.
pub spec fn is_dominated(first: [Analysis], second: [Analysis], bin: Int) -> Bool {
  any at in 0..first.size { dominates(first, at, bin) and dominates(second, at, bin) }
}

// This adds that the segment has more power than any other. A share above 90% implies that, but the
// prover can't follow the arithmetic for powers of every size.
pub spec fn is_dominated_by_loudest(first: [Analysis], second: [Analysis], bin: Int) -> Bool {
  any at in 0..first.size {
    dominates(first, at, bin) and dominates(second, at, bin) and every other, analysis in first {
      other == at or analysis.power(bin) < first[at].power(bin)
    }
  }
}

// One bin of the cross spectrum, added up over pairs of analyses.
pub spec fn cross_sum(first: [Analysis], second: [Analysis], bin: Int) -> Complex {
  x = first.last() else return complex.zero
  y = second.last() else return complex.zero
  cross_sum(first[..first.size - 1], second[..second.size - 1], bin)
    .plus(x.bin(bin).conjugate().times(y.bin(bin)))
}

// One bin's squared cross spectrum, over the product of the channels' powers.
pub spec fn coherence_of(first: [Analysis], second: [Analysis], bin: Int) -> F64 {
  cross = cross_sum(first, second, bin).magnitude()
  magnitude = cross / power_sum(first, bin).sqrt() / power_sum(second, bin).sqrt()
  min(magnitude * magnitude, 1.0)
}
