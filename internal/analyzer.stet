// Turns one segment at a time into its complex spectrum.

import math
import ./complex { Complex }
import ./fourier { Fourier }
import ./options { Options }
import ./taper
import ./trend { Trend }

pub type Analyzer {
  trend: Trend,
  weights: List<F64>,
  fourier: Fourier,
  tapered: List<F64>,
  pub readonly bins: List<Complex>,  // The spectrum of the segment that was analyzed last.
}

pub fn Analyzer.new(length: Size, options: Options) -> Analyzer {
  // The weights are scaled so that the squared bins, with their mirror images, add up to the
  // segment's mean energy.
  weights = taper.weights(options.taper, length)
  scale = 1.0 / (F64(length) * math.dot(weights, weights)).sqrt()
  Analyzer {
    trend: options.trend,
    weights: weights.map(weight => weight * scale),
    fourier: Fourier(length),
    tapered: List.filled(length, 0.0),
    bins: List.filled(length / 2 + 1, complex.zero),
  }
}

// Samples reach an estimate only through here, so every caller has to prove that none is missing.
pub fn Analyzer.analyze(edit self, segment: [F64]) {
  require segment.size == @weights.size
  proved require every sample in segment { sample.is_finite() }

  @tapered.copy_from(segment)
  trend.remove(@trend, edit @tapered)
  for at, edit sample in @tapered { sample *= @weights[at] }
  @fourier.transform(@tapered, edit @bins)
}
