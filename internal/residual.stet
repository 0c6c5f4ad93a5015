// Finds the fraction of an output's power that its input doesn't explain.
//
// That's 1 minus the coherence. But the rounding of a coherence value's sums can hide most of a
// very faint noise. There it's measured from what the fit leaves of each segment.

import ./complex { Complex }
import ./totals { Sums }

// A bin that has to be measured.
data Faint {
  bin: Size,
  slope: Complex,  // The fit, which turns the input's bin into the output's.
  scale: F64,      // One over the root of the output's power.
  total: F64 = 0.0,
}

pub type Residuals { from_coherence: List<F64>, faint: List<Faint> }
  claim every entry in @faint { entry.bin < @from_coherence.size }

pub fn Residuals.new(sums: [Sums], values: [F64?], used_count: Size) -> Residuals {
  require sums.size == values.size

  claim result.bin_count() == sums.size

  // Rounding moves a value by less than one epsilon for each segment, which is 3% of this.
  least_trusted = 32.0 * F64(used_count) * F64.epsilon()
  from_coherence = values.map(value => 1.0 - (value else 0.0))
  var faint = List<Faint>()
  for bin, sum in sums {
    if from_coherence[bin] >= least_trusted { continue }
    faint.push(Faint {
      bin,
      slope: sum.cross.scaled(1.0 / sum.first),
      scale: 1.0 / sum.second.sqrt(),
    })
  }

  Residuals { from_coherence, faint }
}

pub fn Residuals.bin_count(self) -> Size { @from_coherence.size }

// If this is false, every fraction is already known, and adding a segment changes nothing.
pub fn Residuals.needs_segments(self) -> Bool { not @faint.is_empty() }

// Adds each channel's bins in one used segment.
pub fn Residuals.add(edit self, input: [Complex], output: [Complex]) {
  require input.size == output.size == @bin_count()

  claim @bin_count() == old @bin_count()

  for edit entry in @faint {
    fitted = entry.slope.times(input[entry.bin])
    entry.total += output[entry.bin].minus(fitted).scaled(entry.scale).power()
  }
}

// Each bin's fraction, once every used segment has been added.
pub fn Residuals.fractions(self) -> List<F64> {
  claim result.size == @bin_count()

  var found = @from_coherence
  for entry in @faint { found[entry.bin] = entry.total }
  found
}
