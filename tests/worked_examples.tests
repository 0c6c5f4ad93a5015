// Small recordings whose answers are pinned. They're at a rate of 8 and a resolution of 1, unless a
// test says otherwise.

import math { pi }
import welch { Options, Response, Segment, Taper }
import ../internal/plain
import ./cases { by_seconds, cycles, is_about, untouched }

fn rounds_to(value: F64?, expected: F64) -> Bool {
  value is some(found) and found.is_near(expected, 1e-4)
}

fn check_gain(response: Response, hertz: Size, gain: F64, low: F64, high: F64, margin: F64) {
  limits = response.uncertainty(0.95)[hertz] else panic("it has a gain")
  expect rounds_to(response.gain[hertz], gain)
  expect rounds_to(limits.low_gain, low) and rounds_to(limits.high_gain, high)
  expect rounds_to(limits.phase_margin, margin)
}

test "noise on the input lowers the gain" {
  first = cycles([4.0, 4.0, 2.0, 2.0, 4.0, 4.0, 2.0, 2.0])
  response = by_seconds(first, cycles([6.0; 8]))
  expect is_about(response.coherence[2], 0.9)
  check_gain(response, 2, gain: 1.8, low: 1.1275, high: 2.3994, margin: 0.3395)
}

test "passing the chance threshold isn't always enough for a low gain" {
  (first, second) = (cycles([1.0; 6]), cycles([3.0, 3.0, 0.0, 0.0, 3.0, 3.0]))
  response = welch.response(first, second, 8.0, 1.0, Options { ..untouched, overlap: 0.5 })
  expect is_about(response.coherence[2], 0.72) and rounds_to(response.chance_threshold(), 0.6881)
  check_gain(response, 2, gain: 1.8, low: 0.0, high: 3.3176, margin: pi)
}

test "two untapered segments that are one sample apart get wide limits" {
  (first, second) = (cycles([1.0, 1.0]) + [1.0], cycles([10.0, 10.0]) + [11.0])
  response = welch.response(first, second, 8.0, 1.0, Options { ..untouched, overlap: 0.9 })
  check_gain(response, 2, gain: 10.125, low: 0.0, high: 14.3272, margin: pi)
}

test "one stray sample widens the limits more near the spectrum's end than at the tone" {
  first = plain.sine(1344, 1.0, 5.0, 64.0)
  var second = first.map(sample => 2.0 * sample)
  second[700] += 1.0
  response = welch.response(first, second, 64.0, 1.0, Options { taper: :rectangular })
  check_gain(response, 5, gain: 1.9987, low: 1.9967, high: 2.0007, margin: 0.001)
  check_gain(response, 2, gain: 1.9939, low: 1.9794, high: 2.0083, margin: 0.0072)
}

test "stuck sensors are coherent only where a trend that's kept has power" {
  (options, coherent_count) = each(
    (Options { trend: :keep, taper: Taper.rectangular }, 1),
    (Options { trend: :keep, taper: Taper.hann }, 2),
    (Options { trend: :keep, taper: Taper.blackman }, 3),
    (Options {}, 0),
  )

  response = welch.response(List.filled(16, 3.0), List.filled(16, -6.0), 8.0, 1.0, options)
  for hertz in 0..=4 {
    (coherence, gain, phase) =
      (response.coherence[hertz], response.gain[hertz], response.phase[hertz])
    if hertz < coherent_count {
      expect is_about(coherence, 1.0) and is_about(gain, 2.0) and is_about(phase, pi)
    } else {
      expect coherence is none and gain is none and phase is none
    }
  }
}

test "samples after the last whole segment aren't used, even if they're missing" {
  spectrum = welch.spectrum(List.filled(8, 0.0) + List.filled(3, each(5.0, F64.nan())), 8.0, 1.0)
  expect spectrum.segments == [Segment { start: 0, end: 8, status: :used }]
  expect spectrum.total_power == 0.0
}

test "samples of 1e-170 are used, but have no power and no coherence" {
  faint = cycles([1e-170; 4])
  spectrum = welch.spectrum(faint, 8.0, 1.0)
  expect spectrum.segments.map(segment => segment.status) == [:used, :used, :used]
  expect spectrum.total_power == 0.0
  expect welch.coherence(faint, faint, 8.0, 1.0).values.all(value => value is none)
}

test "a refusal says what's wrong, in a sentence" {
  samples = cycles([1.0; 4])
  spectrum = welch.spectrum(samples, 8.0, 1.0)
  expect welch.spectrum(samples, 8.0, 3.9999999999999996) fails problem
    and "{problem}" == "the resolution has to be less than 4, which is half the rate"
  expect welch.spectrum(samples, -8.0, 1.0) fails problem
    and "{problem}" == "the sample rate has to be a finite number above 0, not -8"
  expect welch.spectrum(samples, 8.0, 1.0, Options { overlap: 1.0 }) fails problem
    and "{problem}" == "the overlap has to be at least 0 and less than 1, not 1"
  expect spectrum.confidence_band(95.0) fails problem
    and "{problem}" == "a confidence level has to be between 0 and 1, as 0.95 is, not 95"
  expect spectrum.band_power(1.0, 5.0) fails problem
    and "{problem}" == "a band has to run upward within 0 to 4, not 1 to 5"
  expect welch.coherence(samples, samples[..15], 8.0, 1.0) fails problem
    and "{problem}" == "one channel has 16 samples, and the other 15"
}
