import math
import ./plain

fn without(trend: Trend, take samples: List<F64>) -> List<F64> {
  remove(trend, edit samples)
  samples
}

expect without(:keep, [1.0, 5.0, 3.0]) == [1.0, 5.0, 3.0]
expect without(:mean, [1.0, 5.0, 3.0]) == [-2.0, 2.0, 0.0]
expect without(:line, [1.0, 5.0, 3.0]) == [-1.0, 2.0, -1.0]
expect without(:line, [7.0, 5.0, 3.0, 1.0]) == [0.0, 0.0, 0.0, 0.0]

test "removing a constant's trend leaves exact zeros" {
  expect without(each(Trend.mean, Trend.line), List.filled(1000, 0.1)).all(sample => sample == 0.0)
}

test "a huge offset costs no accuracy in removing a line" {
  // These are multiples of 1/8, so adding the offset rounds nothing.
  signal = plain.noise(1000, 3).map(sample => (sample * 8.0).round() / 8.0)
  expect without(:line, signal.map(sample => sample + 1e14)) == without(:line, signal)
}

// These have a peak of at most 1. They vary slowly, so that the rounding errors of a sum pile up.
fn slow_shapes(length: Size) -> List<List<F64>> {
  ramp = List.filled_by(length, at => F64(at) / F64(length))
  [
    ramp,
    ramp.map(x => 0.7 - 0.1 * x),
    ramp.map(x => x * x),
    ramp.map(x => if x < 0.01 { -0.1 } else { 0.7 }),
    plain.sine(length, 1.0, 1.0, F64(length), phase: 0.3),
  ]
}

// Coherence takes anything above 4 epsilons for a signal.
test "what's left of a trend is no more than one sample's rounding, at any length" {
  set_time_limit(120s)
  (trend, length) = (each(Trend.line, Trend.mean), each(3, 100, 4096, 100_003, 2_000_000))
  positions = List.filled_by(length, at => F64(at) - F64(length - 1) / 2.0)
  for shape in slow_shapes(length) {
    rest = without(trend, shape)
    offset = math.exact_sum(rest) / F64(length)
    slope = math.exact_dot(positions, rest) / math.exact_dot(positions, positions)
    expect offset.abs() <= F64.epsilon()
    if trend is :line { expect (slope * positions[0]).abs() <= F64.epsilon() }
  }
}
