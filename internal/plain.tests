// Test signals, and slow, obvious versions to compare the package with. Nothing here calls it.

import math { tau }
import random

// Gaussian white noise with a variance of 1.
pub fn noise(size: Size, seed: u64) -> List<F64> {
  var rng = random.new(seed), samples = List<F64>()
  for _ in 0..size { samples.push(rng.normal()) }
  samples
}

// Separate segments, each with one spike, which takes every position once in each round. Their mean
// spectrum is exactly the one that `noise` has on average, with none of the chance.
pub fn average_noise(length: Size, rounds: Size) -> List<F64> {
  var samples = List.filled(length * length * rounds, 0.0)
  for segment in 0..length * rounds {
    samples[segment * length + segment % length] = F64(length).sqrt()
  }

  samples
}

// One bin of the discrete Fourier transform, from its definition, as (real, imaginary).
pub fn fourier(samples: [F64], bin: Int) -> (F64, F64) {
  var re = 0.0, im = 0.0
  for at, sample in samples {
    angle = tau * F64(at * bin % samples.size) / F64(samples.size)
    re += sample * angle.cos()
    im -= sample * angle.sin()
  }

  (re, im)
}

// One bin of the first's conjugated transform times the second's, added up over pairs of segments.
pub fn cross(first: [List<F64>], second: [List<F64>], bin: Int) -> (F64, F64) {
  var re = 0.0, im = 0.0
  for at in 0..first.size {
    (x, y) = (fourier(first[at], bin), fourier(second[at], bin))
    re += x.0 * y.0 + x.1 * y.1
    im += x.0 * y.1 - x.1 * y.0
  }

  (re, im)
}

// A sine that completes `cycles` periods in every `period` samples, starting at `phase` radians.
pub fn sine(size: Size, amplitude: F64, cycles: F64, period: F64, phase: F64 = 0.0) -> List<F64> {
  List.filled_by(size, at => amplitude * (tau * cycles * F64(at) / period + phase).sin())
}

pub fn mix(a: [F64], b: [F64]) -> List<F64> { List.filled_by(a.size, at => a[at] + b[at]) }

// The samples made late, after as many of `filler`, and cut off at the same size.
pub fn late(samples: [F64], delay: Size, filler: F64 = 0.0) -> List<F64> {
  List.filled_by(samples.size, at => if at < delay { filler } else { samples[at - delay] })
}

// What each sample of a first channel is paired with. It's NaN where the second has run out.
pub fn partners(second: [F64], delay: Size) -> List<F64> {
  List.filled_by(second.size, at => second.get(at + delay) else F64.nan())
}

// The textbook's weights, for a taper with this name.
pub fn weights(taper: Str, length: Size) -> List<F64> {
  List.filled_by(length, at => {
    x = tau * F64(at) / F64(length)
    match taper {
      "hann" => (x / 2.0).sin().powi(2)
      "hamming" => 0.54 - 0.46 * x.cos()
      "blackman" => 0.42 - 0.5 * x.cos() + 0.08 * (2.0 * x).cos()
      "rectangular" => 1.0
      else => panic("unknown taper")
    }
  })
}

// A segment, less the trend with this name, times its weights.
pub fn tapered(segment: [F64], trend: Str, weights: [F64]) -> List<F64> {
  var sum_t = 0.0, sum_tt = 0.0, sum_x = 0.0, sum_tx = 0.0
  for t, x in segment {
    sum_t += F64(t)
    sum_tt += F64(t * t)
    sum_x += x
    sum_tx += F64(t) * x
  }

  n = F64(segment.size)
  slope = if trend == "line" {
    (n * sum_tx - sum_t * sum_x) / (n * sum_tt - sum_t * sum_t)
  } else {
    0.0
  }

  intercept = if trend == "keep" { 0.0 } else { (sum_x - slope * sum_t) / n }
  List.filled_by(segment.size, t => (segment[t] - intercept - slope * F64(t)) * weights[t])
}

// Where the segments that have no gap start, for an overlap of up to six decimal places.
pub fn complete_starts(samples: [F64], length: Size, overlap: F64) -> List<Int> {
  millionths = (overlap * 1e6).round().to_int() else panic("the overlap is finite")
  step = length - length * millionths / 1_000_000
  var starts = List<Int>(), start = 0
  while start + length <= samples.size {
    if samples[start..start + length].all(x => x.is_finite()) { starts.push(start) }
    start += step
  }

  starts
}

pub fn energy(samples: [F64]) -> F64 {
  var total = 0.0
  for sample in samples { total += sample * sample }
  total
}

// The mean and the variance of one bin's power, added up over the segments at `starts`, for white
// noise with a variance of 1. `responses[t]` is that bin of a segment that has only a 1 at t.
pub fn power_moments(responses: [(F64, F64)], starts: [Int]) -> (F64, F64) {
  var mean = 0.0, variance = 0.0
  for first in starts {
    for second in starts {
      // These are the covariances of the two segments' real and imaginary parts.
      var re_re = 0.0, re_im = 0.0, im_re = 0.0, im_im = 0.0
      for at in max(first, second)..min(first, second) + responses.size {
        (a, b) = (responses[at - first], responses[at - second])
        re_re += a.0 * b.0
        re_im += a.0 * b.1
        im_re += a.1 * b.0
        im_im += a.1 * b.1
      }

      if first == second { mean += re_re + im_im }
      variance += 2.0 * energy([re_re, re_im, im_re, im_im])
    }
  }

  (mean, variance)
}
