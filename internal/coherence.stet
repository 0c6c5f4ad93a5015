// How closely one channel follows another at each frequency.

import ./analysis {
  Analysis, coherence_of, count_above_floor, count_with_power, covers_used, cross_sum, is_dominated,
  is_dominated_by_loudest, power_sum,
}
import ./analyzer { Analyzer }
import ./complex { Complex }
import ./confidence
import ./layout { Layout, choose }
import ./options { Options }
import ./problem { Problem }
import ./segments { Segment, is_marked_right, lists_all }

// A segment dominates a channel at a frequency if it holds more than this share of the power there.
const dominant_share = 0.9

pub type Coherence {
  pub readonly layout: Layout,
  pub readonly options: Options,
  pub readonly segments: List<Segment>,
  pub readonly frequencies: List<F64>,

  // The magnitude-squared coherence at each frequency, from 0 for unrelated channels to 1 where one
  // is a filtered copy of the other. It's none where a channel has power in fewer than two
  // segments, or one segment holds more than 90% of the power in both channels.
  pub readonly values: List<F64?>,

  first: ProofOnly<List<Analysis>>,
  second: ProofOnly<List<Analysis>>,
}
  claim @segments.count(segment => segment.status is :used) >= 2
  claim @values.size == @frequencies.size == @layout.bin_count()
  claim every bin, value in @values { is_right(value, @first, @second, bin) }

// Code can't compare what only proofs see, so this leaves that out.
pub Coherence is Equal {
  fn equals(self, other: Coherence) -> Bool {
    @layout == other.layout
      and @options == other.options
      and @segments == other.segments
      and @frequencies == other.frequencies
      and @values == other.values
  }
}

// Says when a bin has a value, and what that is.
spec fn is_right(value: F64?, first: [Analysis], second: [Analysis], bin: Int) -> Bool {
  is_live = count_above_floor(first, bin) >= 2 and count_above_floor(second, bin) >= 2
  found = value else return not is_live or is_dominated(first, second, bin)
  is_live
    and not is_dominated_by_loudest(first, second, bin)
    and is_drawn_from(found, first, second, bin)
}

// Says that `value` is the coherence in one bin, and doesn't rest on a single segment of a channel.
spec fn is_drawn_from(value: F64, first: [Analysis], second: [Analysis], bin: Int) -> Bool {
  identical(value, coherence_of(first, second, bin))
    and 0.0 <= value <= 1.0
    and count_with_power(first, bin) >= 2
    and count_with_power(second, bin) >= 2
}

// Says that the segments of each channel that were averaged are exactly those listed as used.
pub spec fn Coherence.averages_used(self, first: [F64], second: [F64]) -> Bool {
  covers_used(@first, @segments, first) and covers_used(@second, @segments, second)
}

pub fn estimate(
  first: [F64],
  second: [F64],
  rate: F64,
  resolution: F64,
  options: Options,
  delay: Int,
) -> Coherence {
  claim if succeeds { result.averages_used(first, second[delay..]) }

  measure(first, second, rate, resolution, options, delay).0
}

// Also returns the totals that the coherence came from.
pub fn measure(
  first: [F64],
  second: [F64],
  rate: F64,
  resolution: F64,
  options: Options,
  delay: Int,
) -> (Coherence, Totals) {
  claim if succeeds { result.0.averages_used(first, second[delay..]) }
  claim if succeeds { result.1.bin_count() == result.0.layout.bin_count() }

  if first.size != second.size { fail Problem.different_sizes(first.size, second.size) }
  layout = choose(first.size, rate, resolution, options.overlap)
  check_delay(delay, first.size, layout)

  // From here on, positions count along the first channel, whose last samples have no partner.
  partners = second[delay..]
  listed = segments.cut(layout, first, partners)
  used_count = listed.count(segment => segment.is_used())
  if used_count == 0 { fail Problem.no_complete_segment }
  if used_count == 1 { fail Problem.single_segment }

  totals = add_up(first, partners, listed, layout, options)
  coherence = Coherence {
    layout,
    options,
    segments: listed,
    frequencies: layout.frequencies(),
    values: totals.values(),
    first: totals.first.analyses,
    second: totals.second.analyses,
  }

  (coherence, totals)
}

// Refuses a delay that would leave fewer than two segments even if there were no gaps.
fn check_delay(delay: Int, size: Size, layout: Layout) {
  if not (0 <= delay < size) { fail Problem.bad_delay(delay, size) }

  // The second segment needs a partner for its last sample.
  longest = size - (layout.step + layout.length)
  if longest < 0 and delay > 0 { fail Problem.single_segment }
  if 0 <= longest < delay { fail Problem.delay_too_long(delay, longest) }
}

// How many segments have power in a bin. Counting stops at 2, which is enough.
type LiveCount = Int where 0 <= it <= 2

// One channel's running totals for one bin.
data Tally { power: F64 = 0.0, live_segments: LiveCount = 0 }

// Says that the power is above 0 if any segment is live, unless overflow has made it NaN.
spec fn Tally.is_consistent(self) -> Bool {
  @power.is_nan() or if @live_segments > 0 { @power > 0.0 } else { @power >= 0.0 }
}

type Channel { tallies: List<Tally>, analyses: ProofOnly<List<Analysis>> = proof_only([]) }
  claim every bin, tally in @tallies { identical(tally.power, power_sum(@analyses, bin)) }
  claim every bin, tally in @tallies { tally.live_segments <= count_with_power(@analyses, bin) }
  claim every bin, tally in @tallies {
    tally.live_segments == min(count_above_floor(@analyses, bin), 2)
  }
  claim every tally in @tallies { tally.is_consistent() }

// Each channel's power in one bin of one segment.
data Powers { first: F64 = 0.0, second: F64 = 0.0 }

pub type Totals {
  first: Channel,
  second: Channel,
  cross: List<Complex>,

  // For each bin, the segment where the first channel is loudest. No other can dominate both.
  loudest: List<Powers>,
}
  claim @first.tallies.size == @second.tallies.size == @cross.size == @loudest.size
  claim every bin, sum in @cross {
    identical(sum, cross_sum(@first.analyses, @second.analyses, bin))
  }
  claim @first.analyses.size == @second.analyses.size
  claim every bin, loudest in @loudest {
    is_loudest(loudest, @first.analyses, @second.analyses, bin)
  }

// Each channel's power in one bin, and their cross spectrum, added up over the used segments.
pub data Sums { first: F64, second: F64, cross: Complex }

pub fn Totals.bin_count(self) -> Size { @cross.size }

pub fn Totals.sums(self) -> List<Sums> {
  claim result.size == @bin_count()
  claim every sum in result { not (sum.second < 0.0) }

  List.filled_by(@cross.size, bin => {
    Sums {
      first: @first.tallies[bin].power,
      second: @second.tallies[bin].power,
      cross: @cross[bin],
    }
  })
}

spec fn Powers.is_from(self, first: [Analysis], second: [Analysis], at: Int, bin: Int) -> Bool {
  0 <= at < first.size
    and at < second.size
    and identical(@first, first[at].power(bin))
    and identical(@second, second[at].power(bin))
}

// Says that `loudest` is from a segment where the first channel has most power, if it has any.
spec fn is_loudest(loudest: Powers, first: [Analysis], second: [Analysis], bin: Int) -> Bool {
  loudest.first >= 0.0
    and (loudest.first == 0.0
      or any at in 0..first.size { loudest.is_from(first, second, at, bin) })
    and every analysis in first { not (analysis.power(bin) > loudest.first) }
}

fn add_up(
  first: [F64],
  second: [F64],
  listed: [Segment],
  layout: Layout,
  options: Options,
) -> Totals {
  proved require lists_all(listed, layout.length, layout.step, first.size)
  proved require every segment in listed { is_marked_right(segment, first, second) }

  claim result.cross.size == layout.bin_count()
  claim covers_used(result.first.analyses, listed, first)
  claim covers_used(result.second.analyses, listed, second)

  silent = Channel { tallies: List.filled(layout.bin_count(), Tally {}) }
  var totals = Totals {
    first: silent,
    second: silent,
    cross: List.filled(layout.bin_count(), complex.zero),
    loudest: List.filled(layout.bin_count(), Powers {}),
  }

  var analyzer = Analyzer(layout.length, options)
  var first_bins = List.filled(layout.bin_count(), complex.zero)
  for segment in listed {
    if not segment.is_used() { continue }
    (start, end) = (segment.start, segment.end)
    totals.add(first[start..end], second[start..end], edit analyzer, edit first_bins)
  }

  totals
}

// Adds one segment of each channel. `first_bins` is working space.
fn Totals.add(
  edit self,
  first: [F64],
  second: [F64],
  edit analyzer: Analyzer,
  edit first_bins: [Complex],
) {
  require first.size == second.size == analyzer.length()
  require @cross.size == first_bins.size == analyzer.bins.size
  proved require every sample in first { sample.is_finite() }
  proved require every sample in second { sample.is_finite() }

  claim analyzer.length() == old analyzer.length()
  claim has_one_more(@first.analyses, old @first.analyses, first)
  claim has_one_more(@second.analyses, old @second.analyses, second)

  @first.add(first, edit analyzer)
  first_bins.copy_from(analyzer.bins)
  @second.add(second, edit analyzer)
  for bin, edit sum in @cross {
    sum = sum.plus(first_bins[bin].conjugate().times(analyzer.bins[bin]))
    powers = Powers { first: first_bins[bin].power(), second: analyzer.bins[bin].power() }
    if powers.first > @loudest[bin].first { @loudest[bin] = powers }
  }
}

spec fn has_one_more(after: [Analysis], before: [Analysis], segment: [F64]) -> Bool {
  after.last() is some(last)
    and identical(after, before + [last])
    and identical(last.samples, segment)
}

// Leaves the segment's spectrum in `analyzer`.
fn Channel.add(edit self, segment: [F64], edit analyzer: Analyzer) {
  require segment.size == analyzer.length(), @tallies.size == analyzer.bins.size
  proved require every sample in segment { sample.is_finite() }

  claim analyzer.length() == old analyzer.length() and identical(analyzer.source, segment)
  claim identical(@analyses, old @analyses + [analyzer.latest()])

  analyzer.analyze(segment)
  floor = analyzer.rounding_floor(segment)
  for bin, edit tally in @tallies {
    power = analyzer.bins[bin].power()
    tally.power += power
    tally.live_segments = min(tally.live_segments + Int(power > floor), 2)
  }

  @analyses = proof_only(@analyses + [analyzer.latest()])
}

fn Totals.values(self) -> List<F64?> {
  claim if succeeds { result.size == @cross.size } else { fails :overflow }
  claim if succeeds {
    every bin, value in result { is_right(value, @first.analyses, @second.analyses, bin) }
  }

  var values = List<F64?>()
  for bin, cross in @cross {
    invariant values.size == bin

    values.push(ratio(cross.magnitude(), @first.tallies[bin], @second.tallies[bin], @loudest[bin]))
  }

  values
}

fn ratio(cross: F64, first: Tally, second: Tally, loudest: Powers) -> F64? {
  proved require first.is_consistent() and second.is_consistent()

  claim if succeeds and result is some(value) { 0.0 <= value <= 1.0 }

  if not (cross.is_finite() and first.power.is_finite() and second.power.is_finite()) {
    fail Problem.overflow
  }

  // A ratio of rounding errors means nothing. And two channels that wake up for just one segment
  // would look perfect, however many silent segments surround it.
  if first.live_segments < 2 or second.live_segments < 2 { return none }

  // They'd look nearly perfect if the other segments were only much fainter.
  if loudest.first > dominant_share * first.power
      and loudest.second > dominant_share * second.power {
    return none
  }

  // Dividing twice avoids a product that could overflow. Only rounding can take this above 1.
  magnitude = cross / first.power.sqrt() / second.power.sqrt()
  min(magnitude * magnitude, 1.0)
}

// The coherence that unrelated noisy channels stay below with a probability of about `level`, at
// any one frequency. It's high when the segments are few or overlap heavily. It doesn't apply to
// the two frequencies at each end of the spectrum, where chance reaches higher, or to a peak in
// the noise that's narrower than a few frequency steps.
pub fn Coherence.chance_threshold(self, level: F64 = 0.95) -> F64 fails Problem {
  confidence.chance_threshold(@layout, @options, @segments, level)
}
