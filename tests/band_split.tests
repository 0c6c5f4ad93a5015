import welch { PowerSplit }
import ../internal/plain
import ./cases { Choices, by_seconds, one_hertz, two_hertz }

fn has_parts(split: PowerSplit, parts: (F64, F64, F64), tolerance: F64 = 1e-12) -> Bool {
  split.explained.is_near(parts.0, tolerance)
    and split.unexplained.is_near(parts.1, tolerance)
    and split.undecided.is_near(parts.2, tolerance)
}

test "coherence is the share that's explained, and half a bin gets half of each part" {
  response = by_seconds(two_hertz([4.0, 1.0]), two_hertz([1.0, 1.0]))
  expect has_parts(response.band_split(0.0, 4.0), (25.0 / 68.0, 9.0 / 68.0, 0.0))
  expect has_parts(response.band_split(0.0, 2.0), (25.0 / 136.0, 9.0 / 136.0, 0.0))
  expect has_parts(response.band_split(2.0, 4.0), (25.0 / 136.0, 9.0 / 136.0, 0.0))
}

test "power is undecided where there's no coherence" {
  samples = plain.mix(two_hertz([4.0, 1.0]), one_hertz())
  response = by_seconds(samples, samples)
  expect has_parts(response.band_split(0.0, 4.0), (0.5, 0.0, 4.25))
}

test "a silent input leaves all of the output undecided" {
  response = by_seconds(two_hertz([0.0, 0.0]), two_hertz([2.0, 2.0]))
  expect has_parts(response.band_split(0.0, 4.0), (0.0, 0.0, 2.0))
}

test "a band's parts add up to the output's power, and over bands that meet" (
  choices: Choices,
  second_gap: u8?,
  cuts: List<u8>,
) {
  case = choices.short_case()
  (first, second) = (case.samples(), case.follower(second_gap))
  (rate, resolution, options) = (case.rate, case.resolution(), case.options)
  if plain.complete_starts(plain.mix(first, second), case.length, options.overlap).size < 2 {
    return
  }

  // Giving the output the input's gaps too leaves just the segments that are used for both.
  spectrum = welch.spectrum(plain.mix(second, first.map(x => 0.0 * x)), rate, resolution, options)
  response = welch.response(first, second, rate, resolution, options)
  edges = [0.0] + cuts.sorted().map(cut => F64(cut) / 255.0 * (rate / 2.0)) + [rate / 2.0]
  var explained = 0.0, unexplained = 0.0, undecided = 0.0
  for at in 1..edges.size {
    split = response.band_split(edges[at - 1], edges[at])
    power = spectrum.band_power(edges[at - 1], edges[at])
    expect split.explained >= 0.0 and split.unexplained >= 0.0 and split.undecided >= 0.0
    expect (split.explained + split.unexplained + split.undecided).is_near(power, 1e-13 * power)
    explained += split.explained
    unexplained += split.unexplained
    undecided += split.undecided
  }

  whole = response.band_split(0.0, rate / 2.0)
  expect has_parts(whole, (explained, unexplained, undecided), 1e-13 * spectrum.total_power)
}

test "the explained power is what would go if the input stopped" {
  (motor, other) = (plain.noise(100_000, 1), plain.noise(100_000, 2))
  floor = plain.mix(motor.map(sample => 2.0 * sample), other)
  expect has_parts(
    welch.response(motor, floor, 100.0, 1.0).band_split(10.0, 35.0),
    (2.0, 0.5, 0.0),
    0.03,
  )
}

test "a split of a band that's backward, or outside the spectrum, is refused" {
  response = by_seconds(two_hertz([4.0, 1.0]), two_hertz([1.0, 1.0]))
  (low, high) = each((0.0, 4.1), (2.0, 1.0), (-1.0, 1.0), (F64.nan(), 1.0), (1.0, F64.nan()))
  expect response.band_split(low, high) fails :bad_band(_, _, _)
}

test "a band whose power overflows is refused, though each part would fit" {
  // The input has only 1 Hz. The output has a power of 1.1e308 there, and as much at 2 Hz.
  slow = one_hertz()
  loud = plain.mix(slow, two_hertz([1.0, 1.0])).map(sample => 1.5e154 * sample)
  response = by_seconds(slow, loud)
  expect response.band_split(0.0, 1.5) succeeds
  expect response.band_split(1.5, 4.0) succeeds
  expect response.band_split(0.0, 4.0) fails :overflow
}
