import math { pi, tau }
import welch { CrossDensity, Options, Response }
import ../internal/plain
import ./cases { Case, Choices, by_seconds, is_about, one_hertz, real_cases, two_hertz, untouched }

// Says that these are the densities at 2 Hz.
fn has_densities(response: Response, first: F64, second: F64, cross: (F64, F64)) -> Bool {
  is_about(response.first_density[2], first)
    and is_about(response.second_density[2], second)
    and is_about(response.cross_density[2].real, cross.0)
    and is_about(response.cross_density[2].imaginary, cross.1)
}

test "a tone that's tripled and a quarter of a turn late has gain 3 and phase -π/2" {
  late = List.filled_by(16, at => [0.0, 6.0, 0.0, -6.0][at % 4])
  response = by_seconds(two_hertz([2.0, 2.0]), late)
  expect has_densities(response, 2.0, 18.0, (0.0, -6.0))
  expect is_about(response.gain[2], 3.0) and is_about(response.phase[2], -pi / 2.0)
  expect response.gain.map(gain => gain is not none) == [false, false, true, false, false]
  expect response.phase.map(phase => phase is not none) == [false, false, true, false, false]

  swapped = by_seconds(late, two_hertz([2.0, 2.0]))
  expect is_about(swapped.gain[2], 1.0 / 3.0) and is_about(swapped.phase[2], pi / 2.0)
}

test "an inverted tone has a phase of π, even if it's a hair below the axis" {
  hair = each(0.0, 1e-30, -1e-30)
  response =
    by_seconds(two_hertz([2.0, 2.0]), List.filled_by(16, at => [-2.0, hair, 2.0, -hair][at % 4]))
  expect is_about(response.gain[2], 1.0) and response.phase[2] == pi
}

test "a cross density of exactly 0 has a gain and a phase of 0" {
  response = by_seconds(two_hertz([each(1.0, -1.0); 2]), two_hertz([-1.0, 1.0]))
  expect has_densities(response, 0.5, 0.5, (0.0, 0.0))
  expect response.gain[2] == 0.0 and response.phase[2] == 0.0
}

test "where the output only partly follows, the gain is the cross density over the input's" {
  response = by_seconds(two_hertz([4.0, 1.0]), two_hertz([1.0, 1.0]))
  expect has_densities(response, 4.25, 0.5, (1.25, 0.0))
  expect is_about(response.coherence[2], 25.0 / 34.0)
  expect is_about(response.chance_threshold(), 0.95)
  expect is_about(response.gain[2], 5.0 / 17.0) and response.phase[2] == 0.0
  expect is_about(by_seconds(two_hertz([1.0, 1.0]), two_hertz([4.0, 1.0])).gain[2], 2.5)
}

test "a frequency that one segment dominates has densities, but no gain or phase" {
  samples = plain.mix(two_hertz([4.0, 1.0]), one_hertz())
  response = by_seconds(samples, samples)
  expect has_densities(response, 4.25, 4.25, (4.25, 0.0))
  expect response.gain[2] is none and response.phase[2] is none
  expect is_about(response.gain[1], 1.0)
}

test "the gain is right for channels in very different units" {
  (from, to) = each((1e-100, 1e100), (1e100, 1e-100), (1e-153, 1e153), (1e153, 1e-153))
  response = by_seconds(two_hertz([from, from]), two_hertz([to, to]))
  expect is_about(response.cross_density[2].real, 0.5)
  expect is_about(response.gain[2].map(gain => gain / (to / from)), 1.0)
}

test "a rate that rounds the densities to 0 leaves the gain alone" {
  (first, second) = (two_hertz([1e-100, 1e-100]), two_hertz([-3e-100, -3e-100]))
  response = welch.response(first, second, 8e200, 1e200, untouched)
  expect is_about(response.gain[2], 3.0) and response.phase[2] == pi
}

test "a delay of one sample turns the phase back in step with frequency" {
  source = plain.noise(20_001, 1)
  response = welch.response(source[1..], source[..20_000].map(x => 0.5 * x), 100.0, 1.0)
  for hertz in 2..49 {
    expect response.gain[hertz] is some(gain) and gain.is_near(0.5, 0.005)
    expect response.phase[hertz] is some(phase) and phase.is_near(-tau * F64(hertz) / 100.0, 0.01)
  }
}

test "a gap in the output takes that segment out of the input's density too" {
  first = two_hertz([1.0, 1.0, 5.0])
  var second = two_hertz([2.0, 2.0, 2.0])
  second[20] = F64.nan()
  response = by_seconds(first, second)
  expect response.segments.map(segment => segment.status) == [:used, :used, :skipped(20)]
  expect has_densities(response, 0.5, 2.0, (1.0, 0.0))
  expect is_about(response.gain[2], 2.0)

  second[10] = F64.nan()
  expect by_seconds(first, second) fails :single_segment
}

fn compare_with_plain(case: Case, second_gap: u8?, delay: Size = 0) {
  (first, recorded) = (case.samples(), case.follower(second_gap))
  second = plain.partners(recorded, delay)
  starts = plain.complete_starts(plain.mix(first, second), case.length, case.options.overlap)
  if starts.size < 2 { return }

  response = welch.response(first, recorded, case.rate, case.resolution(), case.options, delay)
  (x, y) = (case.tapered(first, starts), case.tapered(second, starts))
  energy = plain.energy(plain.weights(case.options.taper.name, case.length))
  for bin in case.bins() {
    sides = if bin == 0 or 2 * bin == case.length { 1.0 } else { 2.0 }
    scale = sides / (F64(starts.size) * case.rate * energy)
    (xx, yy, xy) = (plain.cross(x, x, bin).0, plain.cross(y, y, bin).0, plain.cross(x, y, bin))
    tolerance = 1e-11 * (xx + yy + energy) * scale
    expect response.first_density[bin].is_near(xx * scale, tolerance)
    expect response.second_density[bin].is_near(yy * scale, tolerance)
    expect response.cross_density[bin].real.is_near(xy.0 * scale, tolerance)
    expect response.cross_density[bin].imaginary.is_near(xy.1 * scale, tolerance)

    if response.coherence[bin] is none {
      expect response.gain[bin] is none and response.phase[bin] is none
      continue
    }

    gain = response.gain[bin] else panic("coherence has a value")
    phase = response.phase[bin] else panic("coherence has a value")
    expect gain >= 0.0 and -pi < phase <= pi
    expect (gain * phase.cos()).is_near(xy.0 / xx, 1e-9 * (yy / xx).sqrt())
    expect (gain * phase.sin()).is_near(xy.1 / xx, 1e-9 * (yy / xx).sqrt())
  }
}

test "a response matches a plain version" (choices: Choices, second_gap: u8?) {
  compare_with_plain(choices.short_case(), second_gap)
}

test "a response matches a plain version with any delay" (
  choices: Choices,
  second_gap: u8?,
  delay: u8,
) {
  case = choices.short_case()
  compare_with_plain(case, second_gap, Int(delay) % case.size)
}

test "a response matches a plain version at real sizes and rates" {
  compare_with_plain(each(real_cases), none)
}

test "a channel's cross density with itself is its spectrum's density" {
  case = each(real_cases)
  samples = case.samples()
  density = welch.spectrum(samples, case.rate, case.resolution(), case.options).density
  response = welch.response(samples, samples, case.rate, case.resolution(), case.options)
  expect response.first_density == density and response.second_density == density
  expect response.cross_density == density.map(real => CrossDensity { real, imaginary: 0.0 })
}

test "a response has what coherence has, or is refused likewise" (
  choices: Choices,
  second_gap: u8?,
) {
  case = choices.short_case()
  (first, second) = (case.samples(), case.follower(second_gap))
  (rate, resolution, options) = (case.rate, case.resolution(), case.options)
  coherence = welch.coherence(first, second, rate, resolution, options) catch problem {
    expect welch.response(first, second, rate, resolution, options) fails same and same == problem
    return
  }

  response = welch.response(first, second, rate, resolution, options)
  expect response.layout == coherence.layout and response.segments == coherence.segments
  expect response.frequencies == coherence.frequencies and response.coherence == coherence.values
  expect response.chance_threshold(0.8) == coherence.chance_threshold(0.8)
}

test "a response refuses each bad argument for coherence's reason" {
  x = plain.noise(40, 1)
  expect welch.response(x, x[1..], 0.0, 1.0) fails :different_sizes(40, 39)
  expect welch.response(x, x, 0.0, 1.0) fails :bad_rate(_)
  expect welch.response(x, x, 8.0, -1.0) fails :bad_resolution(_)
  expect welch.response(x, x, 8.0, 1.0, Options { overlap: 1.0 }) fails :bad_overlap(_)
  expect welch.response(x, x, 8.0, 4.0) fails :resolution_too_coarse(_)
  expect welch.response(x, x, 8.0, 0.1) fails :too_few_samples(_)
  expect welch.response(x, List.filled(40, F64.nan()), 8.0, 1.0) fails :no_complete_segment
  expect welch.response(x, plain.sine(40, 1e160, 1.0, 8.0, phase: 0.3), 8.0, 1.0) fails :overflow
  expect welch.response(x, x, 8.0, 1.0).chance_threshold(1.0) fails :bad_level(_)
}

test "a density that overflows is refused, though the power fits" {
  (quiet, loud) = (two_hertz([1.0, 1.0]), two_hertz([1e150, 1e150]))
  (first, second) = each((quiet, loud), (loud, quiet))
  expect welch.coherence(first, second, 8e-10, 1e-10, untouched) succeeds
  expect welch.response(first, second, 8e-10, 1e-10, untouched) fails :overflow
}

test "two responses can be compared" {
  expect by_seconds(two_hertz([1.0, 2.0]), two_hertz([1.0, 1.0]))
    == by_seconds(two_hertz([1.0, 2.0]), two_hertz([1.0, 1.0]))
  expect by_seconds(two_hertz([1.0, 2.0]), two_hertz([1.0, 1.0]))
    != by_seconds(two_hertz([1.0, 2.0]), two_hertz([2.0, 2.0]))
}

test "a resolution that's too coarse is refused with the true limit" {
  (x, y, resolution) = (plain.noise(1000, 1), plain.noise(1000, 2), each(4.0, 100.0))
  reason = "the resolution has to be less than 4, which is half the rate"
  expect welch.spectrum(x, 8.0, resolution) fails problem and "{problem}" == reason
  expect welch.coherence(x, y, 8.0, resolution) fails problem and "{problem}" == reason
  expect welch.response(x, y, 8.0, resolution) fails problem and "{problem}" == reason

  expect welch.spectrum(x, 8.0, 3.9).layout.length == 3
  expect welch.coherence(x, y, 8.0, 3.9).layout.length == 3
  expect welch.response(x, y, 8.0, 3.9).layout.length == 3
}
