// The running totals of two channels' spectra, over the used segments.

import ./analysis {
  Analysis, count_above_floor, count_with_power, covers_used, cross_sum, power_sum,
}
import ./analyzer { Analyzer }
import ./complex { Complex }
import ./layout { Layout }
import ./options { Options }
import ./segments { Segment, is_marked_right, lists_all }

// How many segments are above the rounding floor in a bin. Counting stops at 2, which is enough.
pub type LiveCount = Int where 0 <= it <= 2

// One channel's running totals for one bin.
pub data Tally { power: F64 = 0.0, live_segments: LiveCount = 0 }

// Says that the power is above 0 if any segment is live, unless overflow has made it NaN.
pub spec fn Tally.is_consistent(self) -> Bool {
  @power.is_nan() or if @live_segments > 0 { @power > 0.0 } else { @power >= 0.0 }
}

pub type Channel {
  pub readonly tallies: List<Tally>,
  pub readonly analyses: ProofOnly<List<Analysis>> = proof_only([]),
}
  claim every bin, tally in @tallies { identical(tally.power, power_sum(@analyses, bin)) }
  claim every bin, tally in @tallies {
    tally.live_segments == min(count_above_floor(@analyses, bin), 2)
  }
  // Wherever the floor is put, a silent segment is never counted.
  claim every bin, tally in @tallies { tally.live_segments <= count_with_power(@analyses, bin) }
  claim every tally in @tallies { tally.is_consistent() }

// Each channel's power in one bin of one segment.
pub data Powers { first: F64 = 0.0, second: F64 = 0.0 }

pub type Totals {
  pub readonly first: Channel,
  pub readonly second: Channel,
  pub readonly cross: List<Complex>,

  // For each bin, the segment where the first channel is loudest. No other can dominate both.
  pub readonly loudest: List<Powers>,
}
  claim @first.tallies.size == @second.tallies.size == @cross.size == @loudest.size
  claim every bin, sum in @cross {
    identical(sum, cross_sum(@first.analyses, @second.analyses, bin))
  }
  claim @first.analyses.size == @second.analyses.size
  claim every bin, loudest in @loudest {
    is_loudest(loudest, @first.analyses, @second.analyses, bin)
  }

// Each channel's power in one bin, and their cross spectrum, added up over the used segments.
pub data Sums { first: F64, second: F64, cross: Complex }

pub fn Totals.bin_count(self) -> Size { @cross.size }

pub fn Totals.sums(self) -> List<Sums> {
  claim result.size == @bin_count()
  claim every sum in result { not (sum.second < 0.0) }

  List.filled_by(@cross.size, bin => {
    Sums {
      first: @first.tallies[bin].power,
      second: @second.tallies[bin].power,
      cross: @cross[bin],
    }
  })
}

spec fn Powers.is_from(self, first: [Analysis], second: [Analysis], at: Int, bin: Int) -> Bool {
  0 <= at < first.size
    and at < second.size
    and identical(@first, first[at].power(bin))
    and identical(@second, second[at].power(bin))
}

// Says that `loudest` is from a segment where the first channel has most power, if it has any.
spec fn is_loudest(loudest: Powers, first: [Analysis], second: [Analysis], bin: Int) -> Bool {
  loudest.first >= 0.0
    and (loudest.first == 0.0
      or any at in 0..first.size { loudest.is_from(first, second, at, bin) })
    and every analysis in first { not (analysis.power(bin) > loudest.first) }
}

pub fn add_up(
  first: [F64],
  second: [F64],
  listed: [Segment],
  layout: Layout,
  options: Options,
) -> Totals {
  proved require lists_all(listed, layout.length, layout.step, first.size)
  proved require every segment in listed { is_marked_right(segment, first, second) }

  claim result.cross.size == layout.bin_count()
  claim covers_used(result.first.analyses, listed, first)
  claim covers_used(result.second.analyses, listed, second)

  silent = Channel { tallies: List.filled(layout.bin_count(), Tally {}) }
  var totals = Totals {
    first: silent,
    second: silent,
    cross: List.filled(layout.bin_count(), complex.zero),
    loudest: List.filled(layout.bin_count(), Powers {}),
  }

  var analyzer = Analyzer(layout.length, options)
  var first_bins = List.filled(layout.bin_count(), complex.zero)
  for segment in listed {
    if not segment.is_used() { continue }
    (start, end) = (segment.start, segment.end)
    totals.add(first[start..end], second[start..end], edit analyzer, edit first_bins)
  }

  totals
}

// Adds one segment of each channel. `first_bins` is working space.
fn Totals.add(
  edit self,
  first: [F64],
  second: [F64],
  edit analyzer: Analyzer,
  edit first_bins: [Complex],
) {
  require first.size == second.size == analyzer.length()
  require @cross.size == first_bins.size == analyzer.bins.size
  proved require every sample in first { sample.is_finite() }
  proved require every sample in second { sample.is_finite() }

  claim analyzer.length() == old analyzer.length()
  claim has_one_more(@first.analyses, old @first.analyses, first)
  claim has_one_more(@second.analyses, old @second.analyses, second)

  @first.add(first, edit analyzer)
  first_bins.copy_from(analyzer.bins)
  @second.add(second, edit analyzer)
  for bin, edit sum in @cross {
    sum = sum.plus(first_bins[bin].conjugate().times(analyzer.bins[bin]))
    powers = Powers { first: first_bins[bin].power(), second: analyzer.bins[bin].power() }
    if powers.first > @loudest[bin].first { @loudest[bin] = powers }
  }
}

spec fn has_one_more(after: [Analysis], before: [Analysis], segment: [F64]) -> Bool {
  after.last() is some(last)
    and identical(after, before + [last])
    and identical(last.samples, segment)
}

// Leaves the segment's spectrum in `analyzer`.
fn Channel.add(edit self, segment: [F64], edit analyzer: Analyzer) {
  require segment.size == analyzer.length(), @tallies.size == analyzer.bins.size
  proved require every sample in segment { sample.is_finite() }

  claim analyzer.length() == old analyzer.length() and identical(analyzer.source, segment)
  claim identical(@analyses, old @analyses + [analyzer.latest()])

  analyzer.analyze(segment)
  floor = analyzer.rounding_floor(segment)
  for bin, edit tally in @tallies {
    power = analyzer.bins[bin].power()
    tally.power += power
    tally.live_segments = min(tally.live_segments + Int(power > floor), 2)
  }

  @analyses = proof_only(@analyses + [analyzer.latest()])
}
