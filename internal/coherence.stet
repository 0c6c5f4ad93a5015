// How closely one channel follows another at each frequency.

import ./analyzer { Analyzer }
import ./complex
import ./confidence
import ./layout { Layout, choose }
import ./options { Options }
import ./problem { Problem }
import ./scatter { Model }
import ./segments { Segment }

pub type Coherence {
  pub readonly layout: Layout,
  pub readonly options: Options,
  pub readonly segments: List<Segment>,
  pub readonly frequencies: List<F64>,

  // The magnitude-squared coherence at each frequency, from 0 for unrelated channels to 1 where one
  // is a filtered copy of the other. It's none where a channel has power in fewer than two
  // segments.
  pub readonly values: List<F64?>,
}
  claim @segments.count(segment => segment.status is :used) >= 2

// How many segments have power in a bin. Counting stops at 2, which is enough.
type LiveCount = Int where 0 <= it <= 2

// One channel's running totals for one bin.
data Tally { power: F64 = 0.0, live_segments: LiveCount = 0 }

pub fn estimate(
  first: [F64],
  second: [F64],
  rate: F64,
  resolution: F64,
  options: Options,
) -> Coherence {
  if first.size != second.size { fail Problem.different_sizes(first.size, second.size) }
  layout = choose(first.size, rate, resolution, options.overlap)
  listed = segments.cut(layout, first, second)
  used_count = listed.count(segment => segment.is_used())
  if used_count == 0 { fail Problem.no_complete_segment }
  if used_count == 1 { fail Problem.single_segment }

  var analyzer = Analyzer(layout.length, options)
  var first_tallies = List.filled(layout.bin_count(), Tally {})
  var second_tallies = List.filled(layout.bin_count(), Tally {})
  var first_bins = List.filled(layout.bin_count(), complex.zero)
  var cross = List.filled(layout.bin_count(), complex.zero)
  for segment in listed {
    if not segment.is_used() { continue }
    add_segment(edit first_tallies, edit analyzer, first[segment.start..segment.end])
    first_bins.copy_from(analyzer.bins)
    add_segment(edit second_tallies, edit analyzer, second[segment.start..segment.end])
    for bin, edit sum in cross {
      sum = sum.plus(first_bins[bin].conjugate().times(analyzer.bins[bin]))
    }
  }

  values = List.filled_by(cross.size, bin => {
    ratio(cross[bin].magnitude(), first_tallies[bin], second_tallies[bin])
  })

  Coherence { layout, options, segments: listed, frequencies: layout.frequencies(), values }
}

// Leaves the segment's spectrum in `analyzer`.
fn add_segment(edit tallies: [Tally], edit analyzer: Analyzer, segment: [F64]) {
  require segment.size == analyzer.length(), tallies.size == analyzer.bins.size
  proved require every sample in segment { sample.is_finite() }

  claim analyzer.length() == old analyzer.length()

  analyzer.analyze(segment)
  floor = analyzer.rounding_floor(segment)
  for bin, edit tally in tallies {
    power = analyzer.bins[bin].power()
    tally.power += power
    tally.live_segments = min(tally.live_segments + Int(power > floor), 2)
  }
}

fn ratio(cross: F64, first: Tally, second: Tally) -> F64? {
  if not (cross.is_finite() and first.power.is_finite() and second.power.is_finite()) {
    fail Problem.overflow
  }

  // A ratio of rounding errors means nothing. And two channels that wake up for just one segment
  // would look perfect, however many silent segments surround it.
  if first.live_segments < 2 or second.live_segments < 2 { return none }

  // Dividing twice avoids a product that could overflow. Only rounding can take this above 1.
  magnitude = cross / first.power.sqrt() / second.power.sqrt()
  min(magnitude * magnitude, 1.0)
}

// The coherence that unrelated noisy channels stay below with a probability of about `level`, at
// any one frequency. It's high when the segments are few or overlap heavily. It doesn't apply to
// the two frequencies at each end of the spectrum, where chance reaches higher.
pub fn Coherence.chance_threshold(self, level: F64 = 0.95) -> F64 fails Problem {
  confidence.check_level(level)

  // Removing a trend is only known to empty the bin at 0.
  scatter = Model(@layout, @options, @segments).scatter(@values.size / 2)
    else fail Problem.numerical_failure

  // With n independent segments, chance exceeds c with a probability of (1 - c)^(n - 1).
  independent = scatter.freedom / 2.0
  if independent <= 1.0 { return 1.0 }
  -((-level).log1p() / (independent - 1.0)).expm1()
}
