import welch { Options, Taper, Trend }
import ../internal/chi_squared
import ../internal/plain
import ./cases { Case, Choices }

const trials = 1000

// White noise of variance 1 has a one-sided density of 2 / rate, and half that at the ends. Here
// the rate is the segments' length.
fn true_density(length: Size, bin: Size) -> F64 {
  (if bin == 0 or 2 * bin == length { 1.0 } else { 2.0 }) / F64(length)
}

// For each bin, the fraction of noisy recordings in which the 90% band holds the true density.
fn coverage(length: Size, size: Size, options: Options, gaps: [Int]) -> List<F64> {
  var hits = List.filled(length / 2 + 1, 0)
  for seed in 0..trials {
    var samples = plain.noise(size, u64(seed))
    for gap in gaps { samples[gap] = F64.nan() }

    for bin, interval in welch.spectrum(samples, F64(length), 1.0, options).confidence_band(0.9) {
      if interval.low <= true_density(length, bin) <= interval.high { hits[bin] += 1 }
    }
  }

  hits.map(count => F64(count) / F64(trials))
}

test "a 90% band holds the true density 90% of the time, in every bin" {
  set_time_limit(120s)
  covered = match each(0..4) {
    0 => coverage(60, 600, Options {}, [])
    1 => coverage(15, 300, Options { trend: :mean, taper: :blackman }, [20, 50, 90, 200])
    2 => coverage(20, 400, Options { overlap: 0.9, taper: :hamming }, [100])
    else => coverage(16, 16, Options { trend: :keep, taper: :rectangular }, [])
  }

  // The standard error of each fraction is just under 0.01.
  expect covered.filter(fraction => not fraction.is_near(0.9, 0.035)) == []
}

// The bins whose band misses the true density, for noise that's exactly average.
fn misses(length: Size, rounds: Size, trend: Trend, taper: Taper, level: F64) -> List<Int> {
  options = Options { overlap: 0.0, trend, taper }
  spectrum = welch.spectrum(plain.average_noise(length, rounds), F64(length), 1.0, options)
  var missed = List<Int>()
  for bin, interval in spectrum.confidence_band(level) {
    if not (interval.low <= true_density(length, bin) <= interval.high) { missed.push(bin) }
  }

  missed
}

test "a long recording's narrow band allows for what the trend takes past the 12th frequency" {
  set_time_limit(120s)
  expect misses(128, 400, :line, :rectangular, 0.2) == []
}

// A 10% band reaches an eighth of a standard error each way. A bias that fits inside it costs a 95%
// band no more than 0.2% of its coverage.
test "no band is biased by more than a sliver of its own width, however narrow that is" {
  set_time_limit(120s)
  (length, size) = (each(50, 75, 128, 300), each(100_000, 4_000_000))
  expect misses(length, size / (length * length), each(Trend.all), each(Taper.all), 0.1) == []
}

test "five separate segments get the tables' limits for 10 degrees of freedom" {
  spectrum = welch.spectrum(plain.noise(500, 1), 100.0, 1.0, Options { overlap: 0.0 })
  bin = each(11, 25, 38)
  interval = spectrum.confidence_band()[bin]
  expect (interval.low / spectrum.density[bin]).is_near(10.0 / 20.483, 1e-4)
  expect (interval.high / spectrum.density[bin]).is_near(10.0 / 3.247, 1e-4)
}

// Works out each bin's limits from what a spike at each sample does to it. That shares only the
// chi-squared distribution with the package, which has a reference of its own.
fn compare_with_plain(case: Case) {
  samples = case.samples()
  starts = plain.complete_starts(samples, case.length, case.options.overlap)
  if starts.is_empty() { return }

  spectrum = welch.spectrum(samples, case.rate, case.resolution(), case.options)
  band = spectrum.confidence_band(0.95)
  weights = plain.weights(case.options.taper.name, case.length)
  spikes = case.spikes()
  for bin in case.bins() {
    if bin == 0 and case.options.taper is :rectangular and case.options.trend is not :keep {
      expect band[bin].low == 0.0 and band[bin].high == F64.infinity()
      continue
    }

    (mean, variance) = plain.power_moments(spikes.map(spike => plain.fourier(spike, bin)), starts)
    freedom = 2.0 * mean * mean / variance
    unbiased = spectrum.density[bin] * F64(starts.size) * plain.energy(weights) / mean
    (least, most) = chi_squared.limits(freedom, 0.025)
    (low, high) = (unbiased * freedom / most, unbiased * freedom / least)

    // Away from the ends, the bins share one answer.
    tolerance = if bin < 12 or bin >= band.size - 12 { 1e-9 } else { 0.003 }
    expect band[bin].low.is_near(low, tolerance * low)
    expect band[bin].high.is_near(high, tolerance * high)
  }
}

test "a confidence band matches a plain version" (choices: Choices) {
  set_time_limit(120s)
  compare_with_plain(choices.short_case())
}

test "a confidence band matches a plain version where short segments lose most to the trend" {
  options = Options { trend: each(Trend.all), taper: each(Taper.all) }
  compare_with_plain(Case { rate: 50.0, length: each(3..=8), size: each(8, 30), options })
}

test "a confidence band matches a plain version where the middle bins share an answer" {
  set_time_limit(120s)
  options = Options { overlap: each(0.5, 0.9), trend: each(Trend.all), taper: each(Taper.all) }
  compare_with_plain(Case { rate: 50.0, length: each(75, 128), size: 400, options, gaps: [150] })
}

test "a confidence band matches a plain version at a real size" {
  set_time_limit(120s)
  options = Options { taper: each(Taper.hann, Taper.rectangular) }
  compare_with_plain(Case { rate: 48_000.0, length: 600, size: 3000, options, gaps: [1000] })
}

test "nothing is known about a frequency that the trend's removal empties" {
  options = Options { taper: :rectangular }
  interval = welch.spectrum(plain.noise(100, 1), 10.0, 1.0, options).confidence_band()[0]
  expect interval.low == 0.0 and interval.high == F64.infinity()
}

test "a band at a higher level contains one at a lower level" (choices: Choices) {
  case = choices.short_case()
  spectrum = welch.spectrum(
    case.samples(),
    case.rate,
    case.resolution(),
    case.options,
  ) catch :no_complete_segment {
    return
  }

  (inner, outer) = (spectrum.confidence_band(1e-300), spectrum.confidence_band(0.9999999999999999))
  expect inner.size == spectrum.frequencies.size
  for bin, interval in spectrum.confidence_band() {
    expect 0.0 <= outer[bin].low <= interval.low <= inner[bin].low <= inner[bin].high
    expect inner[bin].high <= interval.high <= outer[bin].high
  }
}

test "a confidence band at a level that isn't between 0 and 1 is refused" {
  spectrum = welch.spectrum(plain.noise(20, 1), 10.0, 1.0)
  expect spectrum.confidence_band(each(0.0, 1.0, 95.0, F64.nan())) fails :bad_level(_)
}

test "a confidence band that overflows is refused, though the density fits" {
  spectrum = welch.spectrum([1e153, -1e153, 1e153, -1e153], 4.0, 1.0)
  expect spectrum.confidence_band(0.5) succeeds
  expect spectrum.confidence_band(0.99) fails :overflow
}
