// What a response's limits need to know of the noise on its output. That depends on the totals, so
// it takes a second pass over the used segments.

import ./analyzer { Analyzer }
import ./chance { Chance, Share }
import ./coherence { Coherence }
import ./complex { Complex }
import ./residual { Residuals }
import ./segments { has_no_gap, lists_all }
import ./totals { Sums }

// Each list has an entry for every bin.
pub data Noise {
  unexplained_fractions: List<F64>,  // How much of the output's power the fit leaves over.
  chance_shares: List<Share>,        // How much of the noise would pass for a response.
}

// `coherence` and `sums` are what the first pass found for these paired samples.
pub fn Noise.measure(input: [F64], output: [F64], coherence: Coherence, sums: [Sums]) -> Noise {
  require sums.size == coherence.values.size
  proved require lists_all(
    coherence.segments, coherence.layout.length, coherence.layout.step, input.size,
  )
  proved require every segment in coherence.segments {
    if segment.status is :used {
      has_no_gap(input, segment.start, segment.end)
        and has_no_gap(output, segment.start, segment.end)
    }
  }

  claim result.unexplained_fractions.size == result.chance_shares.size == sums.size

  (layout, options) = (coherence.layout, coherence.options)
  used_count = coherence.segments.count(segment => segment.is_used())
  var chance = Chance(sums.map(sum => sum.first), used_count, layout, options)
  var residuals = Residuals(sums, coherence.values, used_count)
  var analyzer = Analyzer(layout.length, options), input_bins = List<Complex>()
  for segment in coherence.segments {
    if not segment.is_used() { continue }

    analyzer.analyze(input[segment.start..segment.end])
    chance.add(analyzer.bins, segment.start)
    if residuals.needs_segments() {
      input_bins.clear()
      input_bins.extend(analyzer.bins)
      analyzer.analyze(output[segment.start..segment.end])
      residuals.add(input_bins, analyzer.bins)
    }
  }

  Noise { unexplained_fractions: residuals.fractions(), chance_shares: chance.shares() }
}
