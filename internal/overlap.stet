// Adds up the noise that overlapping segments have in common, weighted by the input's bins.
//
// Take a bin's values x[i] in the used segments, each with its phase measured from the recording's
// first sample. If the noise in segments i and j has a correlation of r[i][j], the sum is
//
//   Σ r[i][j] · Re(conj(x[i]) · x[j])

import math
import ./complex { Complex }
import ./layout { Layout }

// If more segments than this overlap, neighbors are nearly the same. They're then added up in
// groups, which keeps the time and the memory in proportion to a spectrum's.
const most_overlapping = 32

// The bins of one group's used segments, added up, and where the first of those starts. Groups are
// numbered along the recording, whether or not their segments are used.
data Group { number: Size, start: Size, bins: List<Complex> }

pub type OverlapSums {
  step: Size,
  group_size: Size,
  weights: List<F64>,
  turns: List<Complex>,
  scales: List<F64>,
  open: Group? = none,       // The group that the latest segment is in.
  recent: List<Group> = [],  // The earlier groups that it may overlap.
  totals: List<F64>,         // The sum over all the groups before it.
}
  claim @step >= 1 and @group_size >= 1 and @turns.size == @weights.size >= 1
  claim @scales.size == @totals.size
  claim if @open is some(group) { group.bins.size == @totals.size }
  claim every group in @recent { group.bins.size == @totals.size }

// `weights` is a segment's taper, and `turns` is the `complex.circle` of its length. Each bin's
// values are multiplied by its entry in `scales`.
pub fn OverlapSums.new(
  layout: Layout,
  used_count: Size,
  take weights: List<F64>,
  take turns: List<Complex>,
  take scales: List<F64>,
) -> OverlapSums {
  require turns.size == weights.size >= 1

  claim result.bin_count() == scales.size

  overlapping = min(layout.length.ceil_div(layout.step), used_count)
  group_size = max(overlapping.ceil_div(most_overlapping), 1)
  totals = List.filled(scales.size, 0.0)
  OverlapSums { step: layout.step, group_size, weights, turns, scales, totals }
}

pub fn OverlapSums.bin_count(self) -> Size { @totals.size }

// Adds the bins of the next used segment, which begins at `start`.
pub fn OverlapSums.add(edit self, bins: [Complex], start: Size) {
  require bins.size == @bin_count()

  claim @bin_count() == old @bin_count()

  number = start / @step / @group_size
  if @open is some(group) and group.number != number { @close_group() }

  var group = @open.take() else Group { number, start, bins: List.filled(bins.size, complex.zero) }
  group.add(bins, start, @scales, @turns)
  @open = group
}

// Each bin's sum, over all the segments that were added.
pub fn OverlapSums.finish(take self) -> List<F64> {
  claim result.size == (old self).bin_count()

  @close_group()
  @totals
}

// Adds the open group's products with itself, and with each earlier group that it overlaps.
fn OverlapSums.close_group(edit self) {
  claim @bin_count() == old @bin_count()

  group = @open.take() else return
  add_products(edit @totals, group.bins, group.bins, 1.0)
  length = @weights.size
  @recent.retain(earlier => group.distance(earlier) < length)
  for earlier in @recent {
    both_orders = 2.0 * correlation(@weights, group.distance(earlier))
    add_products(edit @totals, earlier.bins, group.bins, both_orders)
  }

  @recent.push(group)
}

fn Group.distance(self, other: Group) -> Size { (@start - other.start).abs() }

// Adds the bins of the segment at `start`, with their phases measured from the recording's start.
fn Group.add(edit self, bins: [Complex], start: Size, scales: [F64], turns: [Complex]) {
  require @bins.size == bins.size == scales.size, turns.size >= 1

  stride = start % turns.size
  var phase = 0
  for bin, edit sum in @bins {
    sum = sum.plus(bins[bin].times(turns[phase]).scaled(scales[bin]))

    // This is much faster than `%`.
    phase += stride
    if phase >= turns.size { phase -= turns.size }
  }
}

fn add_products(edit totals: [F64], first: [Complex], second: [Complex], weight: F64) {
  require totals.size == first.size == second.size

  for bin, edit total in totals {
    total += weight * first[bin].conjugate().times(second[bin]).re
  }
}

// The correlation of the noise in two segments that start `shift` samples apart.
fn correlation(weights: [F64], shift: Size) -> F64 {
  require shift <= weights.size

  math.dot(weights[shift..], weights[..weights.size - shift]) / math.dot(weights, weights)
}
