// Recordings with every kind of option, an offset, a drift and a few gaps, and tones that are
// simple enough to work out by hand.

import math { pi }
import welch { Options, Response, Taper, Trend }
import ../internal/plain

pub data Case {
  rate: F64,
  length: Size,
  size: Size,
  options: Options = Options {},
  gaps: List<Int> = [],
  seed: u64 = 1,
}

pub fn Case.resolution(self) -> F64 { @rate / F64(@length) }

pub fn Case.samples(self) -> List<F64> {
  var samples = plain.noise(@size, @seed)
  for at, edit sample in samples { sample += 3.0 + 10.0 * F64(at) / F64(@size) }
  for gap in @gaps { samples[gap] = F64.nan() }
  samples
}

// A second channel that partly follows `samples`, one sample late. It has a gap of its own.
pub fn Case.follower(self, gap: u8?) -> List<F64> {
  source = plain.noise(@size, @seed)
  var samples = plain.noise(@size, @seed +% 1)
  for at in 1..@size { samples[at] += 2.0 * source[at - 1] }
  if gap is some(at) { samples[Int(at) % @size] = F64.infinity() }
  samples
}

// The segments of `samples` that start at `starts`, as the plain version prepares them.
pub fn Case.tapered(self, samples: [F64], starts: [Int]) -> List<List<F64>> {
  weights = plain.weights(@options.taper.name, @length)
  starts.map(start => plain.tapered(samples[start..start + @length], @options.trend.name, weights))
}

// For each position, a segment that has only a 1 there, as the plain version prepares it.
pub fn Case.spikes(self) -> List<List<F64>> {
  spike = List.filled_by(2 * @length, at => if at == @length { 1.0 } else { 0.0 })
  @tapered(spike, List.filled_by(@length, at => @length - at))
}

// The bins to compare with the plain version, which is too slow for all of a long segment's. These
// are the 12 at each end, and about 12 more that depend on the seed.
pub fn Case.bins(self) -> List<Int> {
  count = @length / 2 + 1
  stride = count / 12 + 1
  List
    .filled_by(count, bin => bin)
    .filter(bin => bin < 12 or bin >= count - 12 or bin % stride == Int(@seed % u64(stride)))
}

// From one sample a day to radio.
const rates = [1.0 / 86_400.0, 0.3, 1.0, 250.0, 44_100.0, 2.4e9]

type RateChoice = Int where 0 <= it < rates.size
type Length = Int where 3 <= it <= 40
type Extra = Int where 0 <= it <= 150
type Tenths = Int where 0 <= it <= 9
type Gaps = List<u8> where it.size <= 3

// What's generated to make a Case.
pub data Choices {
  rate: RateChoice,
  length: Length,
  extra: Extra,
  overlap: Tenths,
  trend: Trend,
  taper: Taper,
  gaps: Gaps,
  seed: u64,
}

// Its segments have 3 to 40 samples, so that every bin is compared.
pub fn Choices.short_case(self) -> Case {
  size = @length + @extra
  Case {
    rate: rates[@rate],
    length: @length,
    size,
    options: Options { overlap: F64(@overlap) / 10.0, trend: @trend, taper: @taper },
    gaps: @gaps.map(gap => Int(gap) % size),
    seed: @seed,
  }
}

// Its segments have 41 to 3,840 samples.
pub fn Choices.long_case(self) -> Case {
  length = 41 + (@length - 3) * 100 + Int(@seed % 100)
  size = length + length * @extra / 75
  Case { ..@short_case(), length, size, gaps: @gaps.map(gap => Int(gap) * size / 256) }
}

// The sizes that people use, with a length for each way that a segment is transformed.
pub const real_cases: List<Case> = [
  Case { rate: 256.0, length: 512, size: 2000, gaps: [900] },
  Case { rate: 48_000.0, length: 4096, size: 9000, options: Options { taper: :blackman } },
  Case { rate: 44_100.0, length: 4410, size: 9000, options: Options { overlap: 0.75 }, gaps: [7] },
  Case { rate: 0.1, length: 945, size: 3000, options: Options { overlap: 0.0, trend: :mean } },
  Case { rate: 1.0 / 86_400.0, length: 365, size: 1461, options: Options { taper: :rectangular } },
  Case { rate: 1000.0, length: 1009, size: 2500, options: Options { trend: :keep } },
  Case { rate: 2.4e9, length: 20_014, size: 31_000, options: Options { taper: :hamming } },
]

// A 2 Hz cosine at a rate of 8, with one cycle at each amplitude.
pub fn cycles(amplitudes: [F64]) -> List<F64> { amplitudes.flat_map(a => [a, 0.0, -a, 0.0]) }

// A 2 Hz cosine at a rate of 8, with one second at each amplitude.
pub fn two_hertz(amplitudes: [F64]) -> List<F64> { amplitudes.flat_map(a => cycles([a, a])) }

// Two seconds of a 1 Hz cosine at a rate of 8.
pub fn one_hertz() -> List<F64> { plain.sine(16, 1.0, 1.0, 8.0, phase: pi / 2.0) }

// With these, each segment stands alone and is transformed just as it is.
pub const untouched = Options { overlap: 0.0, trend: :keep, taper: :rectangular }

// The response at a rate of 8, where each second is a segment. It also checks that `coherence`
// gives the same segments and values, so a test of those covers both calls.
pub fn by_seconds(first: [F64], second: [F64], delay: Int = 0) -> Response {
  response = welch.response(first, second, 8.0, 1.0, untouched, delay)
  coherence = welch.coherence(first, second, 8.0, 1.0, untouched, delay)
  expect coherence.segments == response.segments and coherence.values == response.coherence
  response
}

pub fn is_about(value: F64?, expected: F64) -> Bool {
  value is some(found) and found.is_near(expected, 1e-12)
}
