// Test signals, and slow, obvious versions to compare the package with. Nothing here calls it.

import math { tau }
import random

// Gaussian white noise with a variance of 1.
pub fn noise(size: Size, seed: u64) -> List<F64> {
  var rng = random.new(seed), samples = List<F64>()
  for _ in 0..size { samples.push(rng.normal()) }
  samples
}

// One bin of the discrete Fourier transform, from its definition, as (real, imaginary).
pub fn fourier(samples: [F64], bin: Int) -> (F64, F64) {
  var re = 0.0, im = 0.0
  for at, sample in samples {
    angle = tau * F64(at * bin % samples.size) / F64(samples.size)
    re += sample * angle.cos()
    im -= sample * angle.sin()
  }

  (re, im)
}
