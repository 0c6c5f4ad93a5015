import math
import welch { Options, Taper, Trend }
import ../internal/plain
import ./cases { Case, Choices, real_cases }

// The coherence in one bin, from its definition, for segments that are already tapered.
fn plain_coherence(first: [List<F64>], second: [List<F64>], bin: Int) -> F64 {
  var xx = 0.0, yy = 0.0, re = 0.0, im = 0.0
  for at in 0..first.size {
    (x, y) = (plain.fourier(first[at], bin), plain.fourier(second[at], bin))
    xx += x.0 * x.0 + x.1 * x.1
    yy += y.0 * y.0 + y.1 * y.1
    re += x.0 * y.0 + x.1 * y.1
    im += x.0 * y.1 - x.1 * y.0
  }

  (re * re + im * im) / (xx * yy)
}

// Each segment's share of a channel's power in one bin.
fn plain_shares(segments: [List<F64>], bin: Int) -> List<F64> {
  powers = segments.map(segment => {
    (re, im) = plain.fourier(segment, bin)
    re * re + im * im
  })

  total = math.sum(powers)
  powers.map(power => power / total)
}

// Whether one and the same segment holds more than `share` of both channels' power in one bin.
fn is_plainly_dominated(first: [List<F64>], second: [List<F64>], bin: Int, share: F64) -> Bool {
  (x, y) = (plain_shares(first, bin), plain_shares(second, bin))
  for at in 0..x.size {
    if x[at] > share and y[at] > share { return true }
  }

  false
}

fn compare_with_plain(case: Case, second_gap: u8?) {
  first = case.samples()
  var second = plain.noise(first.size, case.seed +% 1)
  if second_gap is some(gap) { second[Int(gap) % second.size] = F64.infinity() }
  compare_channels(case, first, second)
}

// The package is given each channel times its unit, which shouldn't change any answer.
fn compare_channels(case: Case, first: [F64], second: [F64], units: (F64, F64) = (1.0, 1.0)) {
  starts = plain.complete_starts(plain.mix(first, second), case.length, case.options.overlap)
  result = welch.coherence(
    first.map(sample => sample * units.0),
    second.map(sample => sample * units.1),
    case.rate,
    case.resolution(),
    case.options,
  ) catch problem {
    expect (starts.size, problem) is (0, :no_complete_segment) | (1, :single_segment)
    return
  }

  expect result.segments.filter(segment => segment.is_used()).map(used => Int(used.start)) == starts
  expect result.values.size == case.length / 2 + 1

  (x, y) = (case.tapered(first, starts), case.tapered(second, starts))
  for bin in case.bins() {
    value = result.values[bin]
    expect result.frequencies[bin].is_near(F64(bin) * case.resolution(), 4e-15 * case.rate)

    // With no taper, removing the mean leaves nothing at frequency 0.
    if bin == 0 and case.options.taper is :rectangular and case.options.trend is not :keep {
      expect value is none
    } else if value is some(found) {
      expect found.is_near(plain_coherence(x, y, bin), 1e-9)
      expect not is_plainly_dominated(x, y, bin, 0.9 + 1e-9)
    } else {
      expect is_plainly_dominated(x, y, bin, 0.9 - 1e-9)
    }
  }
}

test "coherence matches a plain version" (choices: Choices, second_gap: u8?) {
  compare_with_plain(choices.short_case(), second_gap)
}

test "coherence matches a plain version for long segments" (choices: Choices, second_gap: u8?) {
  set_time_limit(120s)
  compare_with_plain(choices.long_case(), second_gap)
}

test "coherence matches a plain version at real sizes and rates" {
  compare_with_plain(each(real_cases), none)
}

type Exponent = Int where -130 <= it <= 130

// Makes one segment's length of the samples `gain` times as loud.
fn with_burst(take samples: List<F64>, case: Case, position: u8, gain: u8) -> List<F64> {
  start = Int(position) % (samples.size - case.length + 1)
  for edit sample in samples[start..start + case.length] { sample *= 1.0 + F64(gain) }
  samples
}

test "coherence matches a plain version with a burst anywhere in each channel, in any units" (
  choices: Choices,
  position: u8,
  other_position: u8?,
  gains: (u8, u8),
  exponents: (Exponent, Exponent),
) {
  case = choices.short_case()
  first = with_burst(case.samples(), case, position, gains.0)
  noise = plain.noise(first.size, case.seed +% 1)
  second = with_burst(noise, case, other_position else position, gains.1)
  compare_channels(case, first, second, (10.0.pow(F64(exponents.0)), 10.0.pow(F64(exponents.1))))
}

test "a scaled copy is perfectly coherent, in any units" {
  first = plain.noise(200, 1).map(sample => sample * 1e100)
  factor = each(-3.0, 1e-200, 1e40)
  result = welch.coherence(first, first.map(sample => sample * factor), 20.0, 1.0)
  expect result.values.all(value => value is some(found) and 1.0 - 1e-12 <= found <= 1.0)
}

test "a delayed copy with as much noise again has a coherence of one half" {
  source = plain.noise(50_001, 1)
  second = plain.mix(source[..50_000], plain.noise(50_000, 2))
  values = welch.coherence(source[1..], second, 100.0, 1.0).values.filter_map(value => value)
  expect (math.sum(values) / 51.0).is_near(0.5, 0.01)
}

test "one segment is refused, whether the recording is short or gaps took the rest" {
  var first = plain.noise(20, 1), second = plain.noise(20, 2)
  expect welch.coherence(first[..11], second[..11], 8.0, 1.0) fails :single_segment
  expect welch.coherence(first[..12], second[..12], 8.0, 1.0) succeeds

  first[3] = F64.nan()
  second[12] = F64.nan()
  expect welch.coherence(first, second, 8.0, 1.0) fails :single_segment
}

test "468 samples hold two segments of 360 that overlap by 0.7" {
  (first, second) = (plain.noise(468, 1), plain.noise(468, 2))
  expect welch.coherence(first, second, 360.0, 1.0, Options { overlap: 0.7 }) succeeds
}

test "channels that are silent in all but one segment don't look perfect" {
  silence = List.filled(80, 0.0)
  (first, second) = (plain.noise(8, 1) + silence, plain.noise(8, 2) + silence)
  result = welch.coherence(first, second, 8.0, 1.0, Options { overlap: 0.0 })
  expect result.values.all(value => value is none)
}

// Four segments of 8 samples, of which the first `live` are noise and the rest are silent.
fn fading(live: Int, seed: u64) -> List<F64> {
  plain.noise(8 * live, seed) + List.filled(8 * (4 - live), 0.0)
}

test "each channel needs power in two segments, whatever the other has" {
  (first_live, second_live) = (each(0..=4), each(0..=4))
  (first, second) = (fading(first_live, 1), fading(second_live, 2))
  result = welch.coherence(first, second, 8.0, 1.0, Options { overlap: 0.0 })

  case = Case { rate: 8.0, length: 8, size: 32 }
  (x, y) = (case.tapered(first, [0, 8, 16, 24]), case.tapered(second, [0, 8, 16, 24]))
  expect result.values.map(value => value is not none) == List.filled_by(5, bin => {
    first_live >= 2 and second_live >= 2 and not is_plainly_dominated(x, y, bin, 0.9)
  })
}

test "the segments that have power are counted for each frequency" {
  // This has 1 Hz in all four segments, and 3 Hz in only the first.
  burst = plain.sine(8, 1.0, 3.0, 8.0, phase: 0.3) + List.filled(24, 0.0)
  cycle = plain.sine(8, 1.0, 1.0, 8.0, phase: 0.3)
  (tones, noise) = (plain.mix(cycle + cycle + cycle + cycle, burst), plain.noise(32, 1))
  (first, second) = each((tones, noise), (noise, tones))
  options = Options { overlap: 0.0, trend: :keep, taper: :rectangular }
  expect welch.coherence(first, second, 8.0, 1.0, options).values.map(value => value is not none)
    == [false, true, false, false, false]
}

test "a channel that's stuck or only drifts has no coherence, even with itself" {
  (offset, slope) = each((0.7, 0.0), (0.7, 0.1), (-0.7, -0.1))
  options = Options { taper: each(Taper.all) }
  dead = List.filled_by(3000, at => offset + slope * F64(at))
  noise = plain.noise(3000, 1)
  (first, second) = each((dead, dead), (noise, dead), (dead, noise))
  expect welch.coherence(first, second, 1000.0, 1.0, options).values.all(value => value is none)
}

test "two drifting channels have no coherence, even in segments of a million samples" {
  set_time_limit(120s)
  rising = List.filled_by(1_500_000, at => F64(at))
  falling = rising.map(sample => -0.3 * sample)
  expect welch.coherence(rising, falling, 1e6, 1.0).values.filter_map(value => value) == []
}

test "a faint signal on a large offset isn't mistaken for rounding" {
  faint = plain.noise(3000, 1).map(sample => 1e9 + 1e-3 * sample)
  options = Options { trend: each(Trend.mean, Trend.line) }
  expect welch.coherence(faint, faint, 1000.0, 1.0, options).values.all(value => value is not none)
}

test "a tone that's only in the samples' last few bits isn't mistaken for rounding" {
  faint = plain.sine(32, 32.0 * F64.epsilon(), 2.0, 8.0, phase: 0.3).map(sample => 1.0 + sample)
  expect welch.coherence(faint, faint, 8.0, 1.0).values[2] is not none
}

// A tone at a quarter of the rate, on an offset of 1. Its amplitude is `ulps` in the last place.
fn ripple(size: Size, ulps: F64) -> List<F64> {
  cycle = [1.0 + ulps * F64.epsilon(), 1.0, 1.0 - ulps * F64.epsilon(), 1.0]
  List.filled_by(size, at => cycle[at % 4])
}

test "a tone of 10 units in the last place has a value, and one of 6 is put down to rounding" {
  (above, below) = (ripple(32, 10.0), ripple(32, 6.0))
  expect welch.coherence(above, above, 8.0, 1.0).values[2] is some(value)
    and value.is_near(1.0, 1e-12)
  expect welch.coherence(below, below, 8.0, 1.0).values[2] is none
}

// Errors of 4 units in every sample could fill a bin as much as a tone of 8 does.
test "the rounding floor is between tones of 7 and 9, for any length, options and units" {
  length = each(16, 100, 4096)
  options = Options { trend: each(Trend.all), taper: each(Taper.all) }
  unit = each(1.0, -1.0, 1.0.ldexp(400), 1.0.ldexp(-400))
  above = ripple(3 * length, 9.0).map(sample => sample * unit)
  below = ripple(3 * length, 7.0).map(sample => sample * unit)
  for (first, second) in [(above, above), (above, below), (below, above)] {
    value = welch.coherence(first, second, F64(length), 1.0, options).values[length / 4]
    expect (value is not none) == (first == above and second == above)
  }
}

expect welch.coherence(plain.noise(40, 1), plain.noise(41, 2), 8.0, 1.0) fails :different_sizes(
  40,
  41,
)

test "power that overflows in either channel is refused" {
  (quiet, loud) = (plain.noise(40, 1), plain.sine(40, 1e160, 1.0, 8.0, phase: 0.3))
  expect welch.coherence(quiet, loud, 8.0, 1.0) fails :overflow
  expect welch.coherence(loud, quiet, 8.0, 1.0) fails :overflow
}

test "any floats give coherences from 0 to 1, or a refusal" (pairs: List<(F64, F64)>) {
  (first, second) = (pairs.map(pair => pair.0), pairs.map(pair => pair.1))
  result = welch.coherence(first, second, 4.0, 1.0) catch _ { return }
  expect result.values.all(value => value is none or (value is some(found) and 0.0 <= found <= 1.0))
}

test "eleven separate segments give the textbook's chance threshold" {
  (first, second) = (plain.noise(1100, 1), plain.noise(1100, 2))
  result = welch.coherence(first, second, 100.0, 1.0, Options { overlap: 0.0 })
  expect result.chance_threshold().is_near(1.0 - 0.05.pow(0.1), 1e-6)
  expect result.chance_threshold(95.0) fails :bad_level(_)
}

fn compare_threshold_with_plain(case: Case) {
  options = case.options
  samples = case.samples()
  result = welch.coherence(samples, samples, case.rate, case.resolution(), options)

  responses = case.spikes().map(spike => plain.fourier(spike, result.values.size / 2))
  starts = plain.complete_starts(samples, case.length, options.overlap)
  (mean, variance) = plain.power_moments(responses, starts)
  for level in [0.5, 0.95, 0.999] {
    expected = 1.0 - (1.0 - level).pow(1.0 / (mean * mean / variance - 1.0))
    expect result.chance_threshold(level).is_near(expected, 1e-9)
  }
}

test "the chance threshold matches a plain version, at any level and with every option" {
  options = Options { overlap: 0.75, trend: each(Trend.all), taper: each(Taper.all) }
  case = Case { rate: 50.0, length: each(3, 4, 5, 32), size: each(40, 100), options }
  compare_threshold_with_plain(case)
}

test "skipped segments don't lower the chance threshold" {
  compare_threshold_with_plain(Case { rate: 50.0, length: 32, size: 300, gaps: [40, 100, 250] })
}

test "hundreds of segments that are one sample apart don't lower the chance threshold" {
  set_time_limit(120s)
  options = Options { overlap: 0.999, taper: :rectangular }
  compare_threshold_with_plain(Case { rate: 50.0, length: 300, size: 620, options })
}

// The fraction of frequencies at which unrelated noise passes the 95% threshold.
fn false_alarms(size: Size, overlap: F64) -> F64 {
  var alarms = 0, tries = 0
  for seed in 0..100 {
    (first, second) = (plain.noise(size, u64(seed)), plain.noise(size, u64(seed + 100)))
    result = welch.coherence(first, second, 200.0, 1.0, Options { overlap })
    threshold = result.chance_threshold()
    inner = result.values[2..result.values.size - 2]
    alarms += inner.count(value => value is some(found) and found > threshold)
    tries += inner.size
  }

  F64(alarms) / F64(tries)
}

test "unrelated channels pass the 95% threshold 5% of the time" {
  expect false_alarms(each(400, 2000), each(0.0, 0.5)).is_near(0.05, 0.01)
}

test "segments that are nearly the same one don't pass for evidence" {
  expect false_alarms(each(202, 220, 400), 0.99) <= 0.06
  expect false_alarms(each(260, 2000), 0.75) <= 0.06
}

test "every coherence has a threshold from 0 to 1" (choices: Choices) {
  case = choices.short_case()
  samples = case.samples()
  result = welch.coherence(samples, samples, case.rate, case.resolution(), case.options) catch _ {
    return
  }

  expect 0.0 < result.chance_threshold() <= 1.0
}

test "two coherence results can be compared" {
  (x, y, z) = (plain.noise(40, 1), plain.noise(40, 2), plain.noise(40, 3))
  expect welch.coherence(x, y, 8.0, 1.0) == welch.coherence(x, y, 8.0, 1.0, Options {})
  expect welch.coherence(x, y, 8.0, 1.0) != welch.coherence(x, z, 8.0, 1.0)
  expect welch.coherence(x, y, 8.0, 1.0) != welch.coherence(x, y, 16.0, 2.0)
}
