// Splits an output's power by how much of it the input explains.

import ./bands
import ./layout { Layout }
import ./powers { none_negative }
import ./problem { Problem }

// The output's power in three parts. At a frequency with coherence c, the fraction c is explained
// by the input, and the rest is unexplained. Where coherence is none, all of it is undecided.
pub data PowerSplit { explained: F64, unexplained: F64, undecided: F64 }

// Those three parts of each bin's power.
pub type SplitPowers { explained: List<F64>, unexplained: List<F64>, undecided: List<F64> }
  claim @explained.size == @unexplained.size == @undecided.size
  claim none_negative(@explained) and none_negative(@unexplained) and none_negative(@undecided)

pub SplitPowers is Equal

pub fn SplitPowers.new(powers: [F64], coherence: [F64?]) -> SplitPowers {
  require powers.size == coherence.size
  proved require none_negative(powers)
  proved require every value in coherence {
    if value is some(fraction) { 0.0 <= fraction <= 1.0 }
  }

  claim result.bin_count() == powers.size

  SplitPowers {
    explained: List.filled_by(powers.size, bin => {
      if coherence[bin] is some(value) { value * powers[bin] } else { 0.0 }
    }),
    unexplained: List.filled_by(powers.size, bin => {
      if coherence[bin] is some(value) { (1.0 - value) * powers[bin] } else { 0.0 }
    }),
    undecided: List.filled_by(powers.size, bin => {
      if coherence[bin] is none { powers[bin] } else { 0.0 }
    }),
  }
}

pub fn SplitPowers.bin_count(self) -> Size { @explained.size }

// Adds up each part between two frequencies.
pub fn SplitPowers.band(self, layout: Layout, low: F64, high: F64) -> PowerSplit {
  require @bin_count() == layout.bin_count()

  explained = bands.power(@explained, layout, low, high)
  unexplained = bands.power(@unexplained, layout, low, high)
  undecided = bands.power(@undecided, layout, low, high)

  // The band's whole power has to fit, or the parts couldn't add up to it.
  if not (explained + unexplained + undecided).is_finite() { fail Problem.overflow }
  PowerSplit { explained, unexplained, undecided }
}
