import welch { Options }
import ../internal/plain
import ./cases { Choices }

test "each of two tones is found in its own band, though neither is on a bin" {
  samples = plain.mix(
    plain.sine(8000, 2.0, 50.3, 1000.0, phase: 0.3),
    plain.sine(8000, 0.1, 120.5, 1000.0, phase: 0.3),
  )
  spectrum = welch.spectrum(samples, 1000.0, 1.0)
  expect spectrum.band_power(40.0, 60.0).is_near(2.0, 1e-5)
  expect spectrum.band_power(110.0, 130.0).is_near(0.005, 1e-7)
  expect spectrum.band_power(200.0, 500.0) < 1e-12
}

test "a band that covers part of a bin gets that part of its power" {
  // This has powers of 1 at 0 Hz, 8 at 1 Hz and 4 at 2 Hz.
  options = Options { trend: :keep, taper: :rectangular }
  spectrum = welch.spectrum([7.0, -1.0, -1.0, -1.0], 4.0, 1.0, options)
  expect spectrum.band_power(0.0, 0.25) == 0.5
  expect spectrum.band_power(0.5, 1.5) == 8.0
  expect spectrum.band_power(1.0, 1.25) == 2.0
  expect spectrum.band_power(1.25, 1.75) == 4.0
  expect spectrum.band_power(0.0, 2.0) == 13.0
  expect spectrum.band_power(1.0, 1.0) == 0.0
}

test "bands that meet add up to the total power" (choices: Choices, cuts: List<u8>) {
  case = choices.short_case()
  spectrum = welch.spectrum(
    case.samples(),
    case.rate,
    case.resolution(),
    case.options,
  ) catch :no_complete_segment {
    return
  }

  half_rate = case.rate / 2.0
  edges = [0.0] + cuts.sorted().map(cut => F64(cut) / 255.0 * half_rate) + [half_rate]
  var total = 0.0
  for at in 1..edges.size {
    power = spectrum.band_power(edges[at - 1], edges[at])
    expect power >= 0.0
    total += power
  }

  expect total.is_near(spectrum.total_power, 1e-13 * spectrum.total_power)
}

test "a band can end at the spectrum's own last frequency" {
  spectrum = welch.spectrum(plain.noise(100, 1), 0.1, 0.1 / 24.0)
  power = spectrum.band_power(0.0, spectrum.frequencies[12])
  expect power.is_near(spectrum.total_power, 1e-15)
}

test "a band that's backward, or outside the spectrum, is refused" {
  spectrum = welch.spectrum(plain.noise(20, 1), 10.0, 1.0)
  (low, high) = each((2.0, 1.0), (-1.0, 1.0), (1.0, 5.1), (F64.nan(), 1.0), (1.0, F64.nan()))
  expect spectrum.band_power(low, high) fails :bad_band(_, _, _)
}

test "a band whose power rounds past the largest float is refused" {
  options = Options { trend: :keep, taper: :rectangular }
  spectrum = welch.spectrum([8.044684757965557e154] + List.filled(35, 0.0), 36.0, 1.0, options)
  expect spectrum.band_power(0.0, 9.0) succeeds
  expect spectrum.band_power(0.0, 18.0) fails :overflow
}

test "a rate that's too small to halve exactly gives no negative power" {
  // The rate is 7 times the smallest float, so half of it rounds up to 4 times that.
  spectrum = welch.spectrum([1e-10, -1e-10, 1e-10, -1e-10], 3.5e-323, 1e-323)
  expect spectrum.band_power(2e-323, 2e-323) == 0.0
  expect (spectrum.band_power(0.0, 2e-323) / spectrum.total_power).is_near(1.0, 1e-15)
}
