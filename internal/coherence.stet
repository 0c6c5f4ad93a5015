// How closely one channel follows another at each frequency.

import ./analysis {
  Analysis, coherence_of, count_above_floor, count_with_power, covers_used, is_dominated,
  is_dominated_by_loudest,
}
import ./confidence
import ./delay { check_delay }
import ./layout { Layout, choose }
import ./options { Options }
import ./problem { Problem }
import ./segments { Segment }
import ./totals { Powers, Tally, Totals, add_up }

// A segment dominates a channel at a frequency if it holds more than this share of the power there.
const dominant_share = 0.9

pub type Coherence {
  pub readonly layout: Layout,
  pub readonly options: Options,
  pub readonly segments: List<Segment>,
  pub readonly frequencies: List<F64>,

  // The magnitude-squared coherence at each frequency, from 0 for unrelated channels to 1 where one
  // is a filtered copy of the other. It's none where a channel has power in fewer than two
  // segments, or one segment holds more than 90% of the power in both channels.
  pub readonly values: List<F64?>,

  first: ProofOnly<List<Analysis>>,
  second: ProofOnly<List<Analysis>>,
}
  claim @segments.count(segment => segment.status is :used) >= 2
  claim @values.size == @frequencies.size == @layout.bin_count()
  claim every bin, value in @values { is_right(value, @first, @second, bin) }

// Code can't compare what only proofs see, so this leaves that out.
pub Coherence is Equal {
  fn equals(self, other: Coherence) -> Bool {
    @layout == other.layout
      and @options == other.options
      and @segments == other.segments
      and @frequencies == other.frequencies
      and @values == other.values
  }
}

// Says when a bin has a value, and what that is.
spec fn is_right(value: F64?, first: [Analysis], second: [Analysis], bin: Int) -> Bool {
  is_live = count_above_floor(first, bin) >= 2 and count_above_floor(second, bin) >= 2
  found = value else return not is_live or is_dominated(first, second, bin)
  is_live
    and not is_dominated_by_loudest(first, second, bin)
    and is_drawn_from(found, first, second, bin)
}

// Says that `value` is the coherence in one bin, and doesn't rest on a single segment of a channel.
//
// `count_above_floor` takes the floor from the code that it judges, so it would agree with a floor
// that let silence count. `count_with_power` rules that out, whatever the floor is.
spec fn is_drawn_from(value: F64, first: [Analysis], second: [Analysis], bin: Int) -> Bool {
  identical(value, coherence_of(first, second, bin))
    and 0.0 <= value <= 1.0
    and count_with_power(first, bin) >= 2
    and count_with_power(second, bin) >= 2
}

// Says that the segments of each channel that were averaged are exactly those listed as used.
pub spec fn Coherence.averages_used(self, first: [F64], second: [F64]) -> Bool {
  covers_used(@first, @segments, first) and covers_used(@second, @segments, second)
}

pub fn estimate(
  first: [F64],
  second: [F64],
  rate: F64,
  resolution: F64,
  options: Options,
  delay: Int,
) -> Coherence {
  claim if succeeds { result.averages_used(first, second[delay..]) }

  measure(first, second, rate, resolution, options, delay).0
}

// Also returns the totals that the coherence came from.
pub fn measure(
  first: [F64],
  second: [F64],
  rate: F64,
  resolution: F64,
  options: Options,
  delay: Int,
) -> (Coherence, Totals) {
  claim if succeeds { result.0.averages_used(first, second[delay..]) }
  claim if succeeds { result.1.bin_count() == result.0.layout.bin_count() }

  if first.size != second.size { fail Problem.different_sizes(first.size, second.size) }
  layout = choose(first.size, rate, resolution, options.overlap)
  check_delay(delay, first.size, layout)

  // From here on, positions count along the first channel, whose last samples have no partner.
  partners = second[delay..]
  listed = segments.cut(layout, first, partners)
  used_count = listed.count(segment => segment.is_used())
  if used_count == 0 { fail Problem.no_complete_segment }
  if used_count == 1 { fail Problem.single_segment }

  totals = add_up(first, partners, listed, layout, options)
  coherence = Coherence {
    layout,
    options,
    segments: listed,
    frequencies: layout.frequencies(),
    values: values_from(totals),
    first: totals.first.analyses,
    second: totals.second.analyses,
  }

  (coherence, totals)
}

fn values_from(totals: Totals) -> List<F64?> {
  claim if succeeds { result.size == totals.cross.size } else { fails :overflow }
  claim if succeeds {
    every bin, value in result {
      is_right(value, totals.first.analyses, totals.second.analyses, bin)
    }
  }

  var values = List<F64?>()
  for bin, cross in totals.cross {
    invariant values.size == bin

    values.push(
      ratio(
        cross.magnitude(),
        totals.first.tallies[bin],
        totals.second.tallies[bin],
        totals.loudest[bin],
      )
    )
  }

  values
}

fn ratio(cross: F64, first: Tally, second: Tally, loudest: Powers) -> F64? {
  proved require first.is_consistent() and second.is_consistent()

  claim if succeeds and result is some(value) { 0.0 <= value <= 1.0 }

  if not (cross.is_finite() and first.power.is_finite() and second.power.is_finite()) {
    fail Problem.overflow
  }

  // A ratio of rounding errors means nothing. And two channels that wake up for just one segment
  // would look perfect, however many silent segments surround it.
  if first.live_segments < 2 or second.live_segments < 2 { return none }

  // They'd look nearly perfect if the other segments were only much fainter.
  if loudest.first > dominant_share * first.power
      and loudest.second > dominant_share * second.power {
    return none
  }

  // Dividing twice avoids a product that could overflow. Only rounding can take this above 1.
  magnitude = cross / first.power.sqrt() / second.power.sqrt()
  min(magnitude * magnitude, 1.0)
}

// The coherence that unrelated noisy channels stay below with a probability of about `level`, at
// any one frequency. It's high when the segments are few or overlap heavily. It doesn't apply to
// the two frequencies at each end of the spectrum, where chance reaches higher, or to a peak in
// the noise that's narrower than a few frequency steps.
pub fn Coherence.chance_threshold(self, level: F64 = 0.95) -> F64 fails Problem {
  confidence.chance_threshold(@layout, @options, @segments, level)
}
