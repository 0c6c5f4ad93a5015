import math
import welch { Options, Taper }
import ../internal/plain
import ./cases { Case, Choices, real_cases }

fn compare_with_plain(case: Case) {
  samples = case.samples()
  starts = plain.complete_starts(samples, case.length, case.options.overlap)
  if starts.is_empty() {
    expect welch.spectrum(
      samples,
      case.rate,
      case.resolution(),
      case.options,
    ) fails :no_complete_segment
    return
  }

  spectrum = welch.spectrum(samples, case.rate, case.resolution(), case.options)
  expect spectrum.segments.filter(segment => segment.is_used()).map(used => Int(used.start))
    == starts

  tapered = case.tapered(samples, starts)
  divisor = F64(starts.size) * plain.energy(plain.weights(case.options.taper.name, case.length))
  mean_energy = math.sum_of(tapered, segment => plain.energy(segment)) / divisor
  tolerance = 1e-12 * (mean_energy + mean_energy.sqrt())
  expect spectrum.total_power.is_near(mean_energy, tolerance)

  expect spectrum.density.size == case.length / 2 + 1
  expect spectrum.frequencies.size == spectrum.density.size
  for bin in case.bins() {
    // Fold the negative frequency onto the positive one.
    var expected = 0.0
    for side in Set.of([bin, (case.length - bin) % case.length]) {
      for segment in tapered {
        (re, im) = plain.fourier(segment, side)
        expected += (re * re + im * im) / (divisor * case.rate)
      }
    }

    expect spectrum.density[bin].is_near(expected, tolerance / case.resolution())
    expect spectrum.frequencies[bin].is_near(F64(bin) * case.resolution(), 4e-15 * case.rate)
  }
}

test "the density and the total power match a plain version" (choices: Choices) {
  compare_with_plain(choices.short_case())
}

test "the density and the total power match a plain version for long segments" (choices: Choices) {
  set_time_limit(120s)
  compare_with_plain(choices.long_case())
}

test "the density and the total power match a plain version at real sizes and rates" {
  compare_with_plain(each(real_cases))
}

test "a sine of amplitude 3 peaks at its frequency, and has a power of 4.5 under any taper" {
  options = Options { taper: each(Taper.all), trend: :mean }
  spectrum = welch.spectrum(plain.sine(2000, 3.0, 50.0, 1000.0, phase: 0.3), 1000.0, 2.0, options)
  expect spectrum.total_power.is_near(4.5, 1e-12)
  peak = spectrum.density.find_max_by(density => density) else panic("there are frequencies")
  expect spectrum.frequencies[peak] == 50.0
}

test "white noise of variance 1 at 100 Hz has a density of 0.02 per hertz at any resolution" {
  density = welch.spectrum(plain.noise(40_000, 1), 100.0, each(0.5, 1.0, 3.0)).density
  inner = density[2..density.size - 1]
  expect (math.sum(inner) / F64(inner.size)).is_near(0.02, 0.0005)
}

test "the samples of a skipped segment have no effect" {
  var samples = plain.noise(40, 1)
  samples[0] = F64.nan()
  before = welch.spectrum(samples, 8.0, 1.0)
  samples[1..4].fill(1e300)
  expect welch.spectrum(samples, 8.0, 1.0).density == before.density
}

test "very large and very small units give the same spectrum" {
  exponent = each(-450, 450)
  samples = plain.noise(64, 1)
  scaled = welch.spectrum(samples.map(sample => sample.ldexp(exponent)), 16.0, 1.0)
  expect scaled.density.map(value => value.ldexp(-2 * exponent))
    == welch.spectrum(samples, 16.0, 1.0).density
}

test "samples of 1e150 aren't refused, even in a long recording" {
  samples = plain.sine(50_000, 1e150, 50.0, 1000.0, phase: 0.3)
  resolution = each(1.0, 1000.0 / 1009.0)
  expect welch.spectrum(samples, 1000.0, resolution).total_power.is_near(0.5e300, 1e296)
  expect welch.coherence(samples, samples, 1000.0, resolution).values[50] is not none
}

test "a power or a density that overflows is refused" {
  huge = plain.sine(64, each(1e160, 1.7e308), 3.0, 16.0, phase: 0.3)
  expect welch.spectrum(huge, 16.0, 1.0) fails :overflow

  large = plain.sine(64, 1e10, 3.0, 16.0, phase: 0.3)
  expect welch.spectrum(large, 16e-300, 1e-300) fails :overflow
}

test "a total that overflows is refused, though each frequency's power fits" {
  // One spike spreads its power evenly, so no frequency has more than an eighth of the total.
  options = Options { trend: :keep, taper: :rectangular }
  silence = List.filled(15, 0.0)
  expect welch.spectrum(silence + [4e154], 16.0, 1.0, options).total_power.is_near(1e308, 1e295)
  expect welch.spectrum(silence + [8e154], 16.0, 1.0, options) fails :overflow
}

expect welch.spectrum([], 8.0, 1.0) fails :too_few_samples(_)
expect welch.spectrum(List.filled(99, F64.nan()), 8.0, 1.0) fails :no_complete_segment

test "any floats give finite power that isn't negative, or a refusal" (
  samples: List<F64>,
  options: Options,
) {
  spectrum = welch.spectrum(samples, 4.0, 1.0, Options { ..options, overlap: 0.5 }) catch _ {
    return
  }

  expect spectrum.density.all(density => density.is_finite() and density >= 0.0)
}
