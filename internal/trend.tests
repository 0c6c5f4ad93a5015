import ./plain

fn without(trend: Trend, take samples: List<F64>) -> List<F64> {
  remove(trend, edit samples)
  samples
}

expect without(:keep, [1.0, 5.0, 3.0]) == [1.0, 5.0, 3.0]
expect without(:mean, [1.0, 5.0, 3.0]) == [-2.0, 2.0, 0.0]
expect without(:line, [1.0, 5.0, 3.0]) == [-1.0, 2.0, -1.0]
expect without(:line, [7.0, 5.0, 3.0, 1.0]) == [0.0, 0.0, 0.0, 0.0]

test "a constant leaves exact zeros" {
  expect without(each(Trend.mean, Trend.line), List.filled(1000, 0.1)).all(sample => sample == 0.0)
}

test "a huge offset costs no accuracy" {
  // These are multiples of 1/8, so adding the offset rounds nothing.
  signal = plain.noise(1000, 3).map(sample => (sample * 8.0).round() / 8.0)
  expect without(:line, signal.map(sample => sample + 1e14)) == without(:line, signal)
}
