// What README.md says of noise or a response that has a peak narrower than the resolution.

import math { tau }
import welch
import ../internal/plain

// Passes samples through a resonance at `turn` radians a sample, and drops 2,000 while it settles.
fn resonate(samples: [F64], turn: F64) -> List<F64> {
  var rung = copy samples
  for at in 2..rung.size {
    rung[at] += 2.0 * 0.99 * turn.cos() * rung[at - 1] - 0.99 * 0.99 * rung[at - 2]
  }

  copy rung[2000..]
}

// A minute of noise at a rate of 200. Its peak at 30 Hz is 0.64 Hz wide, with a density of 0.096.
fn ringing(seed: Int) -> List<F64> {
  resonate(plain.noise(14_000, u64(seed)).map(sample => 0.05 * sample), tau * 30.0 / 200.0)
}

// The response to a 30 Hz motor of a floor that rings, and has a gain of 0.2.
fn floor_response(seed: Int, resolution: F64) -> welch.Response {
  motor = plain.sine(12_000, 2.0, 30.0, 200.0)
  floor = plain.mix(motor.map(sample => 0.2 * sample), ringing(seed))
  welch.response(motor, floor, 200.0, resolution)
}

fn share_of_recordings(passes: fn(Int) -> Bool fails welch.Problem) -> F64 {
  var count = 0
  for seed in 0..400 { count += Int(passes(seed)) }
  F64(count) / 400.0
}

test "limits hold on a floor that rings only once the resolution shows its peak" {
  set_time_limit(120s)
  (resolution, bin, least, most) =
    each((5.0, 6, 0.44, 0.57), (1.0, 30, 0.75, 0.87), (0.2, 150, 0.9, 0.97))
  held = share_of_recordings(seed => {
    limits = floor_response(seed, resolution).uncertainty()[bin]
    limits is some(found) and found.low_gain <= 0.2 <= found.high_gain
  })

  expect least <= held <= most
}

test "the chance threshold holds for noises that ring only once the resolution shows their peak" {
  set_time_limit(120s)
  (resolution, bin, least, most) =
    each((5.0, 6, 0.53, 0.66), (1.0, 30, 0.13, 0.24), (0.2, 150, 0.03, 0.089))
  passed = share_of_recordings(seed => {
    coherence = welch.coherence(ringing(2 * seed), ringing(2 * seed + 1), 200.0, resolution)
    coherence.values[bin] is some(value) and value > coherence.chance_threshold()
  })

  expect least <= passed <= most
}

test "a confidence band holds for noise that rings only once the resolution shows its peak" {
  set_time_limit(120s)
  (resolution, bin, least, most) =
    each((5.0, 6, 0.0, 0.0), (1.0, 30, 0.0, 0.0), (0.2, 150, 0.9, 0.97))
  held = share_of_recordings(seed => {
    band = welch.spectrum(ringing(seed), 200.0, resolution).confidence_band()[bin]
    band.low <= 0.096 <= band.high
  })

  expect least <= held <= most
}

test "a finer resolution gives a narrow peak away, since the noise's density rises" {
  (resolution, bin, expected) = each((5.0, 6, 0.012), (1.0, 30, 0.045), (0.2, 150, 0.085))
  var mean = 0.0
  for seed in 0..20 {
    response = floor_response(seed, resolution)
    coherence = response.coherence[bin] else panic("both channels have the tone")
    mean += response.second_density[bin] * (1.0 - coherence) / 20.0
  }

  expect mean.is_near(expected, 0.15 * expected)
}

test "a narrow resonance with a gain of 60 comes out as 11 or 12, until the resolution shows it" {
  input = plain.noise(66_000, 1)
  output = resonate(input, tau * 10.0 / 64.0)
  coarse = welch.response(input[2000..], output, 64.0, 1.0).uncertainty()[10]
  expect coarse is some(limits) and limits.low_gain > 10.0 and limits.high_gain < 13.5

  fine = welch.response(input[2000..], output, 64.0, 0.02).gain[500]
  expect fine is some(gain) and gain.is_near(60.0, 2.0)
}
