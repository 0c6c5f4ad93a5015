// Works out how much of the noise on an output would pass for the response to a given input.
//
// With n separate segments, that's 1/n of it on average. Segments that overlap share noise, and
// what that costs depends on the input. A steady tone is the same in each of them, so it picks up
// more of the shared noise than a random input does. So this goes by the input that was recorded.
//
// Take a bin's values x[i] in the used segments, each with its phase measured from the recording's
// first sample. If the noise in segments i and j has a correlation of r[i][j], the share is
//
//   Σ r[i][j] · Re(conj(x[i]) · x[j]) / (n · Σ |x[i]|²)
//
// That leaves out the trend's removal, and the noise that leaks in from the bin's mirror image.
// Both fade with distance from the spectrum's ends, so the bins near those are worked out in full.

import math
import ./analyzer { Analyzer }
import ./complex { Complex }
import ./influence { Influences }
import ./layout { Layout }
import ./options { Options }
import ./residual { Residuals }
import ./segments { Segment, has_no_gap, lists_all }
import ./taper { Taper }

// If more segments than this overlap, neighbors are nearly the same. They're then added up in
// groups, which keeps the time and the memory in proportion to a spectrum's.
const most_overlapping = 32

// The noise can move a fit more in one direction than in another. `mean` is the share, averaged
// over all directions, and `lean` is 0 if they're all alike.
pub data Share { mean: F64, lean: Complex = complex.zero }

// What the share would be if the noise moved the fit in every direction as it does at this angle.
pub fn Share.toward(self, angle: F64) -> F64 {
  @mean + @lean.re * (2.0 * angle).cos() + @lean.im * (2.0 * angle).sin()
}

// Some neighboring segments' bins, added up, and where the first of them starts.
data Group { start: Size, bins: List<Complex> }

// Returns each bin's share. `powers` is the power that an Analyzer finds in each bin of the input,
// added up over the used segments. A bin that has none gets a share of 0.
//
// It adds each used segment to `residuals` too, which saves analyzing the input a third time.
pub fn shares(
  input: [F64],
  output: [F64],
  powers: [F64],
  listed: [Segment],
  layout: Layout,
  options: Options,
  edit residuals: Residuals,
) -> List<Share> {
  require powers.size == residuals.bin_count() == layout.bin_count()
  proved require lists_all(listed, layout.length, layout.step, input.size)
  proved require every segment in listed {
    if segment.status is :used {
      has_no_gap(input, segment.start, segment.end)
        and has_no_gap(output, segment.start, segment.end)
    }
  }

  claim result.size == residuals.bin_count() == powers.size

  used_count = listed.count(segment => segment.is_used())
  overlapping = min(layout.length.ceil_div(layout.step), used_count)
  group_size = max(overlapping.ceil_div(most_overlapping), 1)
  weights = taper.weights(options.taper, layout.length)
  turns = complex.circle(layout.length)

  // Dividing by the power first keeps the products from overflowing.
  scales = powers.map(power => if power > 0.0 { 1.0 / power.sqrt() } else { 0.0 })

  var edges = List<Influences>()
  for bin in 0..powers.size {
    invariant every edge in edges { edge.bin < powers.size }

    if is_edge(bin, powers.size, options.taper) {
      edges.push(Influences(bin, weights, turns, options.trend))
    }
  }

  var analyzer = Analyzer(layout.length, options)
  var recent = List<Group>(), totals = List.filled(powers.size, 0.0)
  for neighbors in listed.chunks(group_size) {
    // An importer's `claim never panics` needs these sizes spelled out.
    invariant analyzer.length() == layout.length and totals.size == powers.size

    // It needs these too.
    invariant every earlier in recent { earlier.bins.size == powers.size }
    invariant every edge in edges { edge.bin < powers.size }
    invariant residuals.bin_count() == powers.size

    first = neighbors.first_where(segment => segment.is_used()) else continue
    var group = Group { start: first.start, bins: List.filled(powers.size, complex.zero) }
    for segment in neighbors {
      // This is for an importer's `claim never panics`.
      invariant analyzer.length() == layout.length and group.bins.size == powers.size
      invariant every edge in edges { edge.bin < powers.size }
      invariant residuals.bin_count() == powers.size

      if not segment.is_used() { continue }

      // So is this.
      prove segment.end - segment.start == layout.length
      prove has_no_gap(output, segment.start, segment.end)
      analyzer.analyze(input[segment.start..segment.end])
      group.add(analyzer.bins, segment.start, scales, turns)
      add_to_each(edit edges, analyzer.bins, segment.start, scales)
      residuals.add(output[segment.start..segment.end], edit analyzer)
    }

    add_products(edit totals, group.bins, group.bins, 1.0)
    recent.retain(earlier => group.distance(earlier) < layout.length)
    for earlier in recent {
      both_orders = 2.0 * correlation(weights, group.distance(earlier))
      add_products(edit totals, earlier.bins, group.bins, both_orders)
    }

    recent.push(group)
  }

  count = F64(used_count)
  var found = totals.map(total => Share { mean: total / count })
  for edge in edges {
    moments = edge.moments()
    found[edge.bin] = Share {
      mean: moments.power / count,
      lean: moments.square.scaled(1.0 / count),
    }
  }

  found
}

// Says whether a bin is worked out in full. For the others, the formula at the top is good to about
// 4% of a standard error. Nothing is promised of the two at each end.
fn is_edge(bin: Size, bin_count: Size, shape: Taper) -> Bool {
  from_end = min(bin, bin_count - 1 - bin)
  from_end >= 2 and if shape is :rectangular { from_end < 12 } else { bin == 2 }
}

fn add_to_each(edit edges: [Influences], bins: [Complex], start: Size, scales: [F64]) {
  require bins.size == scales.size
  proved require every edge in edges { edge.bin < bins.size }

  claim every edge in edges { edge.bin < bins.size }

  for edit edge in edges { edge.add(bins[edge.bin].scaled(scales[edge.bin]), start) }
}

fn Group.distance(self, other: Group) -> Size { (@start - other.start).abs() }

// Adds the bins of the segment at `start`, with their phases measured from the recording's start.
fn Group.add(edit self, bins: [Complex], start: Size, scales: [F64], turns: [Complex]) {
  require @bins.size == bins.size == scales.size, turns.size >= 1

  stride = start % turns.size
  var phase = 0
  for bin, edit sum in @bins {
    sum = sum.plus(bins[bin].times(turns[phase]).scaled(scales[bin]))

    // This is much faster than `%`.
    phase += stride
    if phase >= turns.size { phase -= turns.size }
  }
}

fn add_products(edit totals: [F64], first: [Complex], second: [Complex], weight: F64) {
  require totals.size == first.size == second.size

  for bin, edit total in totals {
    total += weight * first[bin].conjugate().times(second[bin]).re
  }
}

// The correlation of the noise in two segments that start `shift` samples apart.
fn correlation(weights: [F64], shift: Size) -> F64 {
  require shift <= weights.size

  math.dot(weights[shift..], weights[..weights.size - shift]) / math.dot(weights, weights)
}
