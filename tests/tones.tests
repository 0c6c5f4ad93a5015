// What README.md says of tones that look related.

import math { tau }
import welch { Options }
import ../internal/plain

// A minute of a tone at a rate of 1,000, with a little noise of its own.
fn noisy_tone(hertz: F64, seed: Int) -> List<F64> {
  noise = plain.noise(60_000, u64(seed)).map(sample => 0.1 * sample)
  plain.mix(plain.sine(60_000, 1.0, hertz, 1000.0, phase: 0.3), noise)
}

test "unrelated tones look coherent between them, until the resolution separates them" {
  var passes = 0
  for seed in 0..20 {
    (first, second) = (noisy_tone(50.0, 2 * seed), noisy_tone(60.0, 2 * seed + 1))
    expect welch.coherence(first, second, 1000.0, 5.0).values[11] is some(value) and value > 0.99

    fine = welch.coherence(first, second, 1000.0, 1.0)
    passes += Int(fine.values[55] is some(value) and value > fine.chance_threshold())
  }

  expect passes <= 3
}

test "a tone lends its own gain and phase to the frequencies around it" {
  // The output is a fifth of the input, 5 ms late, so the true phase at 35 Hz is -1.10.
  motor = plain.sine(12_001, 2.0, 30.4, 200.0, phase: 0.3)
  noise = plain.noise(12_000, 1).map(sample => 0.001 * sample)
  floor = plain.mix(motor[..12_000].map(sample => 0.2 * sample), noise)
  response = welch.response(motor[1..], floor, 200.0, 1.0)
  expect response.coherence[35] is some(value) and value > 0.95
  expect response.gain[35] is some(gain) and gain.is_near(0.2, 0.01)
  expect response.phase[35] is some(phase) and phase.is_near(-tau * 30.4 * 0.005, 0.03)
  expect response.uncertainty()[35] is some(limits) and limits.phase_margin < 0.03
}

test "against unrelated noise, a tone passes the threshold too often, but its low gain doesn't" {
  set_time_limit(120s)
  (overlap, least, most) = each((0.0, 0.035, 0.065), (0.5, 0.075, 0.11), (0.75, 0.1, 0.135))
  motor = plain.sine(6400, 1.0, 10.0, 64.0, phase: 0.3)
  var passes = 0, above_zero = 0
  for seed in 0..1000 {
    response = welch.response(motor, plain.noise(6400, u64(seed)), 64.0, 1.0, Options { overlap })
    passes += Int(response.coherence[10] is some(value) and value > response.chance_threshold())
    above_zero += Int(response.uncertainty()[10] is some(limits) and limits.low_gain > 0.0)
  }

  expect least <= F64(passes) / 1000.0 <= most
  expect (F64(above_zero) / 1000.0).is_near(0.05, 0.015)
}
