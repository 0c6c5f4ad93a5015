// Generated recordings, with every kind of option, an offset, a drift and a few gaps.

import welch { Options, Taper, Trend }
import ../internal/plain

type Length = Int where 3 <= it <= 40
type Extra = Int where 0 <= it <= 150
type Tenths = Int where 0 <= it <= 9
type Gaps = List<u8> where it.size <= 3

pub data Case {
  length: Length,
  extra: Extra,
  overlap: Tenths,
  trend: Trend,
  taper: Taper,
  gaps: Gaps,
  seed: u64,
}

pub const rate = 250.0

pub fn Case.resolution(self) -> F64 { rate / F64(@length) }

pub fn Case.options(self) -> Options {
  Options { overlap: F64(@overlap) / 10.0, trend: @trend, taper: @taper }
}

pub fn Case.samples(self) -> List<F64> {
  var samples = plain.noise(@length + @extra, @seed)
  for at, edit sample in samples { sample += 3.0 + 0.05 * F64(at) }
  for gap in @gaps { samples[Int(gap) % samples.size] = F64.nan() }
  samples
}

// The segments of `samples` that start at `starts`, as the plain version prepares them.
pub fn Case.tapered(self, samples: [F64], starts: [Int]) -> List<List<F64>> {
  weights = plain.weights(@taper.name, @length)
  starts.map(start => plain.tapered(samples[start..start + @length], @trend.name, weights))
}
