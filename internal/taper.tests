fn has_weights(taper: Taper, expected: [F64]) -> Bool {
  actual = weights(taper, expected.size)
  every at in 0..expected.size { actual[at].is_near(expected[at], 1e-15) }
}

expect has_weights(:hann, [0.0, 0.25, 0.75, 1.0, 0.75, 0.25])
expect has_weights(:hann, [0.0, 0.75, 0.75])
expect has_weights(:hamming, [0.08, 0.54, 1.0, 0.54])
expect has_weights(:blackman, [0.0, 0.34, 1.0, 0.34])
expect has_weights(:rectangular, [1.0, 1.0, 1.0])
