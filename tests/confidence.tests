import welch { Options }
import ../internal/plain
import ./cases { Choices }

const trials = 1000

// For each bin, the fraction of noisy recordings in which the 90% band holds the true density.
fn coverage(length: Size, size: Size, options: Options, gaps: [Int]) -> List<F64> {
  var hits = List.filled(length / 2 + 1, 0)
  for seed in 0..trials {
    var samples = plain.noise(size, u64(seed))
    for gap in gaps { samples[gap] = F64.nan() }

    // White noise of variance 1 has a one-sided density of 2 / rate, and half that at the ends.
    for bin, interval in welch.spectrum(samples, F64(length), 1.0, options).confidence_band(0.9) {
      truth = (if bin == 0 or 2 * bin == length { 1.0 } else { 2.0 }) / F64(length)
      if interval.low <= truth <= interval.high { hits[bin] += 1 }
    }
  }

  hits.map(count => F64(count) / F64(trials))
}

test "a 90% band holds the true density 90% of the time, in every bin" {
  set_time_limit(120s)
  covered = match each(0..4) {
    0 => coverage(60, 600, Options {}, [])
    1 => coverage(15, 300, Options { trend: :mean, taper: :blackman }, [20, 50, 90, 200])
    2 => coverage(20, 400, Options { overlap: 0.9, taper: :hamming }, [100])
    else => coverage(16, 16, Options { trend: :keep, taper: :rectangular }, [])
  }

  // The standard error of each fraction is just under 0.01.
  expect covered.filter(fraction => not fraction.is_near(0.9, 0.035)) == []
}

test "five separate segments get the tables' limits for 10 degrees of freedom" {
  spectrum = welch.spectrum(plain.noise(500, 1), 100.0, 1.0, Options { overlap: 0.0 })
  bin = each(11, 25, 38)
  interval = spectrum.confidence_band()[bin]
  expect (interval.low / spectrum.density[bin]).is_near(10.0 / 20.483, 1e-4)
  expect (interval.high / spectrum.density[bin]).is_near(10.0 / 3.247, 1e-4)
}

test "nothing is known about a frequency that the trend's removal empties" {
  options = Options { taper: :rectangular }
  interval = welch.spectrum(plain.noise(100, 1), 10.0, 1.0, options).confidence_band()[0]
  expect interval.low == 0.0 and interval.high == F64.infinity()
}

test "a band at a higher level contains one at a lower level" (choices: Choices) {
  case = choices.short_case()
  spectrum = welch.spectrum(
    case.samples(),
    case.rate,
    case.resolution(),
    case.options,
  ) catch :no_complete_segment {
    return
  }

  (inner, outer) = (spectrum.confidence_band(1e-300), spectrum.confidence_band(0.9999999999999999))
  expect inner.size == spectrum.frequencies.size
  for bin, interval in spectrum.confidence_band() {
    expect 0.0 <= outer[bin].low <= interval.low <= inner[bin].low <= inner[bin].high
    expect inner[bin].high <= interval.high <= outer[bin].high
  }
}

test "a level that isn't between 0 and 1 is refused" {
  spectrum = welch.spectrum(plain.noise(20, 1), 10.0, 1.0)
  expect spectrum.confidence_band(each(0.0, 1.0, 95.0, F64.nan())) fails :bad_level(_)
}
