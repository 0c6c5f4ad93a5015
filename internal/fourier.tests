import ./plain

// The largest difference from the transform's definition, over every `stride`th bin.
fn worst_error(length: Size, stride: Size) -> F64 {
  require stride >= 1

  samples = plain.noise(length, 7)
  var fourier = Fourier(length), bins = List.filled(length / 2 + 1, complex.zero)

  // An earlier transform mustn't leave anything behind.
  fourier.transform(plain.noise(length, 8), edit bins)
  fourier.transform(samples, edit bins)

  var worst = 0.0
  for bin in 0..bins.size by stride {
    (re, im) = plain.fourier(samples, bin)
    error = bins[bin].minus(Complex { re, im }).magnitude()
    if error.is_nan() { return error }
    worst = max(worst, error)
  }

  worst
}

test "a transform of any short length matches the definition" {
  expect worst_error(each(1..=130), 1) < 2e-13
}

test "a long transform is accurate, whether its length is prime, twice one or has small factors" {
  expect worst_error(each(10_007, 20_014, 16_384, 11_025, 44_100), 997) < 1e-11
}
