import welch { CrossDensity, Options, Response }
import ../internal/plain
import ./cases { Case, Choices, is_about, real_cases, tone, untouched }

// Each second is a segment.
fn by_seconds(first: [F64], second: [F64]) -> Response {
  welch.response(first, second, 8.0, 1.0, untouched)
}

// Says that these are the densities at 2 Hz.
fn has_densities(response: Response, first: F64, second: F64, cross: (F64, F64)) -> Bool {
  is_about(response.first_density[2], first)
    and is_about(response.second_density[2], second)
    and is_about(response.cross_density[2].real, cross.0)
    and is_about(response.cross_density[2].imaginary, cross.1)
}

test "a tone that's tripled and a quarter of a turn late" {
  late = List.filled_by(16, at => [0.0, 6.0, 0.0, -6.0][at % 4])
  response = by_seconds(tone([2.0, 2.0]), late)
  expect has_densities(response, 2.0, 18.0, (0.0, -6.0))
}

test "a tone that the output only partly follows" {
  response = by_seconds(tone([4.0, 1.0]), tone([1.0, 1.0]))
  expect has_densities(response, 4.25, 0.5, (1.25, 0.0))
  expect is_about(response.coherence[2], 25.0 / 34.0)
  expect is_about(response.chance_threshold(), 0.95)
}

test "a gap in the output takes that segment out of the input's density too" {
  first = tone([1.0, 1.0, 5.0])
  var second = tone([2.0, 2.0, 2.0])
  second[20] = F64.nan()
  response = by_seconds(first, second)
  expect response.segments.map(segment => segment.status) == [:used, :used, :skipped(20)]
  expect has_densities(response, 0.5, 2.0, (1.0, 0.0))

  second[10] = F64.nan()
  expect by_seconds(first, second) fails :single_segment
}

fn compare_with_plain(case: Case, second_gap: u8?) {
  (first, second) = (case.samples(), case.follower(second_gap))
  starts = plain.complete_starts(plain.mix(first, second), case.length, case.options.overlap)
  if starts.size < 2 { return }

  response = welch.response(first, second, case.rate, case.resolution(), case.options)
  (x, y) = (case.tapered(first, starts), case.tapered(second, starts))
  energy = plain.energy(plain.weights(case.options.taper.name, case.length))
  for bin in case.bins() {
    sides = if bin == 0 or 2 * bin == case.length { 1.0 } else { 2.0 }
    scale = sides / (F64(starts.size) * case.rate * energy)
    (xx, yy, xy) = (plain.cross(x, x, bin).0, plain.cross(y, y, bin).0, plain.cross(x, y, bin))
    tolerance = 1e-11 * (xx + yy + energy) * scale
    expect response.first_density[bin].is_near(xx * scale, tolerance)
    expect response.second_density[bin].is_near(yy * scale, tolerance)
    expect response.cross_density[bin].real.is_near(xy.0 * scale, tolerance)
    expect response.cross_density[bin].imaginary.is_near(xy.1 * scale, tolerance)
  }
}

test "a response matches a plain version" (choices: Choices, second_gap: u8?) {
  compare_with_plain(choices.short_case(), second_gap)
}

test "it matches at real sizes and rates" { compare_with_plain(each(real_cases), none) }

test "a channel's cross density with itself is its spectrum's density" {
  case = each(real_cases)
  samples = case.samples()
  density = welch.spectrum(samples, case.rate, case.resolution(), case.options).density
  response = welch.response(samples, samples, case.rate, case.resolution(), case.options)
  expect response.first_density == density and response.second_density == density
  expect response.cross_density == density.map(real => CrossDensity { real, imaginary: 0.0 })
}

test "it has what coherence has, or is refused as that is" (choices: Choices, second_gap: u8?) {
  case = choices.short_case()
  (first, second) = (case.samples(), case.follower(second_gap))
  (rate, resolution, options) = (case.rate, case.resolution(), case.options)
  coherence = welch.coherence(first, second, rate, resolution, options) catch problem {
    expect welch.response(first, second, rate, resolution, options) fails same and same == problem
    return
  }

  response = welch.response(first, second, rate, resolution, options)
  expect response.layout == coherence.layout and response.segments == coherence.segments
  expect response.frequencies == coherence.frequencies and response.coherence == coherence.values
  expect response.chance_threshold(0.8) == coherence.chance_threshold(0.8)
}

test "each bad argument is refused for coherence's reason" {
  x = plain.noise(40, 1)
  expect welch.response(x, x[1..], 0.0, 1.0) fails :different_sizes(40, 39)
  expect welch.response(x, x, 0.0, 1.0) fails :bad_rate(_)
  expect welch.response(x, x, 8.0, -1.0) fails :bad_resolution(_)
  expect welch.response(x, x, 8.0, 1.0, Options { overlap: 1.0 }) fails :bad_overlap(_)
  expect welch.response(x, x, 8.0, 4.0) fails :resolution_too_coarse(_)
  expect welch.response(x, x, 8.0, 0.1) fails :too_few_samples(_)
  expect welch.response(x, List.filled(40, F64.nan()), 8.0, 1.0) fails :no_complete_segment
  expect welch.response(x, plain.tone(40, 1e160, 1.0, 8.0), 8.0, 1.0) fails :overflow
  expect welch.response(x, x, 8.0, 1.0).chance_threshold(1.0) fails :bad_level(_)
}

test "a density that overflows is refused, though the power fits" {
  (quiet, loud) = (tone([1.0, 1.0]), tone([1e150, 1e150]))
  (first, second) = each((quiet, loud), (loud, quiet))
  expect welch.coherence(first, second, 8e-10, 1e-10, untouched) succeeds
  expect welch.response(first, second, 8e-10, 1e-10, untouched) fails :overflow
}

test "two responses can be compared" {
  expect by_seconds(tone([1.0, 2.0]), tone([1.0, 1.0]))
    == by_seconds(tone([1.0, 2.0]), tone([1.0, 1.0]))
  expect by_seconds(tone([1.0, 2.0]), tone([1.0, 1.0]))
    != by_seconds(tone([1.0, 2.0]), tone([2.0, 2.0]))
}
