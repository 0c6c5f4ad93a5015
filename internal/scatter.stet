// Works out how one bin of an averaged spectrum would vary, if the signal were Gaussian noise whose
// density is flat near that bin.
//
// A bin's real and imaginary parts are each the dot product of the segment with a fixed list, which
// is called a probe here. The bin's mean and variance follow from how the probes of the used
// segments overlap. That accounts for the taper, the trend, the overlap and the gaps all at once.

import math
import ./complex { Complex }
import ./layout { Layout }
import ./options { Options }
import ./problem { Problem }
import ./segments { Segment }
import ./taper
import ./trend { Trend }

pub data Scatter {
  // The degrees of freedom of the chi-squared distribution that has the same mean and variance.
  freedom: F64,

  // The fraction of the bin's power that's left once the trend is removed.
  retained: F64,
}

// If less than this is retained, it's only rounding error.
const least_retained = 1e-20

pub type Model {
  layout: Layout,
  options: Options,
  weights: List<F64>,
  pair_counts: List<Int>,  // How many pairs of used segments start 0, 1, 2 or more steps apart.
}
  claim @weights.size == @layout.length
  claim 1 <= @pair_counts.size <= @layout.length.ceil_div(@layout.step)

pub fn Model.new(layout: Layout, options: Options, segments: [Segment]) -> Model {
  proved require segments.any(segment => segment.is_used())

  overlapping = min(layout.length.ceil_div(layout.step), segments.size)
  Model {
    layout,
    options,
    weights: taper.weights(options.taper, layout.length),
    pair_counts: List.filled_by(overlapping, steps => count_pairs(segments, steps)),
  }
}

fn count_pairs(segments: [Segment], steps: Size) -> Int {
  var count = 0
  for at in steps..segments.size {
    if segments[at].is_used() and segments[at - steps].is_used() { count += 1 }
  }

  count
}

pub fn Model.used_count(self) -> Int { @pair_counts[0] }

// Says whether one real number is all that tells the used segments apart. That's so for two
// untapered segments with a step of one sample: it's the sample that joins less the one that
// leaves.
pub fn Model.differs_by_one_number(self) -> Bool {
  @options.taper is :rectangular and @used_count() == 2 and @layout.step == 1
}

// Returns none if removing the trend leaves nothing in this bin.
pub fn Model.scatter(self, bin: Size) -> Scatter? {
  probes = probes_for(bin, @weights, complex.circle(@layout.length), @options.trend)
  energy = math.dot(probes[0], probes[0]) + math.dot(probes[1], probes[1])
  retained = energy / math.dot(@weights, @weights)
  if retained < least_retained { return none }

  var half_variance = 0.0
  for steps, count in @pair_counts {
    shift = steps * @layout.step
    orders = if steps == 0 { 1.0 } else { 2.0 }
    for earlier in probes {
      for later in probes {
        covariance = math.dot(earlier[shift..], later[..later.size - shift])
        half_variance += orders * F64(count) * covariance * covariance
      }
    }
  }

  mean = F64(@used_count()) * energy
  Scatter { freedom: mean * mean / half_variance, retained }
}

// The scatter of a bin that's far from both ends of the spectrum.
pub fn Model.middle(self) -> Scatter {
  // Removing a trend is only known to empty the bin at 0.
  @scatter(@layout.bin_count() / 2) else fail Problem.numerical_failure
}

// A bin's real and imaginary probes. `turns` is the `complex.circle` of a segment's length.
//
// Removing a trend is a symmetric projection, so it can be done to the probe and not the segment.
pub fn probes_for(bin: Size, weights: [F64], turns: [Complex], removed: Trend) -> [List<F64>; 2] {
  require turns.size == weights.size >= 2

  claim result[0].size == result[1].size == weights.size

  var real = List<F64>(), imaginary = List<F64>(), phase = 0
  for weight in weights {
    point = turns[phase].scaled(weight)
    real.push(point.re)
    imaginary.push(point.im)
    phase = (phase + bin) % weights.size
  }

  trend.remove(removed, edit real)
  trend.remove(removed, edit imaginary)
  [real, imaginary]
}
