// Turns one segment at a time into its complex spectrum.

import math
import ./analysis { Analysis }
import ./complex { Complex }
import ./fourier { Fourier }
import ./options { Options }
import ./taper
import ./trend { Trend }

pub type Analyzer {
  trend: Trend,
  weights: List<F64>,
  weight_sum: F64,
  fourier: Fourier,
  tapered: List<F64>,
  pub readonly bins: List<Complex>,           // The spectrum of the segment that was analyzed last.
  pub readonly source: ProofOnly<List<F64>>,  // That segment's samples.
}
  claim @length() >= 2 and @bins.size == @length() / 2 + 1
  claim @tapered.size == @fourier.length == @length()
  claim @source.size <= @length()

pub fn Analyzer.length(self) -> Size { @weights.size }

pub spec fn Analyzer.latest(self) -> Analysis {
  Analysis { samples: @source, bins: @bins, floor: @rounding_floor(@source) }
}

pub fn Analyzer.new(length: Size, options: Options) -> Analyzer {
  require length >= 2

  claim result.length() == length

  // The weights are scaled so that the squared bins, with their mirror images, add up to the
  // segment's mean energy.
  weights = taper.weights(options.taper, length)
  scale = 1.0 / (F64(length) * math.dot(weights, weights)).sqrt()
  Analyzer {
    trend: options.trend,
    weights: weights.map(weight => weight * scale),
    weight_sum: math.sum(weights) * scale,
    fourier: Fourier(length),
    tapered: List.filled(length, 0.0),
    bins: List.filled(length / 2 + 1, complex.zero),
    source: proof_only([]),
  }
}

// Samples reach an estimate only through here, so every caller has to prove that none is missing.
pub fn Analyzer.analyze(edit self, segment: [F64]) {
  require segment.size == @length()
  proved require every sample in segment { sample.is_finite() }

  claim @length() == old @length()
  claim identical(@source, segment)

  @tapered.copy_from(segment)
  @source = proof_only(@tapered)
  trend.remove(@trend, edit @tapered)
  for at, edit sample in @tapered { sample *= @weights[at] }
  @fourier.transform(@tapered, edit @bins)
}

// The power in a bin that could come from rounding alone, if each sample were off by a few units
// in the last place of the largest one.
pub fn Analyzer.rounding_floor(self, segment: [F64]) -> F64 {
  claim not (result <= 0.0)

  var peak = 0.0
  for sample in segment {
    if sample.abs() > peak { peak = sample.abs() }
  }

  amplitude = 4.0 * F64.epsilon() * peak * @weight_sum
  max(amplitude * amplitude, F64.smallest_normal())
}
