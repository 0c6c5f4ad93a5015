// Finds the share of an output's power that its input doesn't explain.
//
// That's 1 minus the coherence. But the rounding of a coherence value's sums can hide most of a
// very faint noise. There it's measured from what the fit leaves of each segment.

import ./analyzer { Analyzer }
import ./coherence { Sums }
import ./complex { Complex }

// A bin that has to be measured.
data Faint {
  bin: Size,
  slope: Complex,  // The fit, which turns the input's bin into the output's.
  scale: F64,      // One over the root of the output's power.
  fitted: Complex = complex.zero,
  total: F64 = 0.0,
}

pub type Residuals { shares: List<F64>, faint: List<Faint> }
  claim every entry in @faint { entry.bin < @shares.size }

pub fn Residuals.new(sums: [Sums], values: [F64?], used_count: Size) -> Residuals {
  require sums.size == values.size

  claim result.bin_count() == sums.size

  // Rounding moves a value by less than one epsilon for each segment, which is 3% of this.
  least_trusted = 32.0 * F64(used_count) * F64.epsilon()
  shares = values.map(value => 1.0 - (value else 0.0))
  var faint = List<Faint>()
  for bin, sum in sums {
    if shares[bin] >= least_trusted { continue }
    faint.push(Faint {
      bin,
      slope: sum.cross.scaled(1.0 / sum.first),
      scale: 1.0 / sum.second.sqrt(),
    })
  }

  Residuals { shares, faint }
}

pub fn Residuals.bin_count(self) -> Size { @shares.size }

// Adds a segment of the output, just after `analyzer` has analyzed that segment of the input.
pub fn Residuals.add(edit self, output: [F64], edit analyzer: Analyzer) {
  require output.size == analyzer.length(), @bin_count() == analyzer.bins.size
  proved require every sample in output { sample.is_finite() }

  claim analyzer.length() == old analyzer.length() and @bin_count() == old @bin_count()

  if @faint.is_empty() { return }
  for edit entry in @faint { entry.fitted = entry.slope.times(analyzer.bins[entry.bin]) }
  analyzer.analyze(output)
  for edit entry in @faint {
    entry.total += analyzer.bins[entry.bin].minus(entry.fitted).scaled(entry.scale).power()
  }
}

// Each bin's share, once every used segment has been added.
pub fn Residuals.unexplained(self) -> List<F64> {
  claim result.size == @bin_count()

  var found = @shares
  for entry in @faint { found[entry.bin] = entry.total }
  found
}
