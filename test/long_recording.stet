// Runs a minute of audio through the package, with short, long and prime-length segments, and
// with a delay. Ten minutes go through it in millions of segments.

import math { tau }
import random
import welch

const rate = 48_000.0
const sample_count = 2_880_000

data Mismatch { what: Text, length: Int }

fn verify(is_right: Bool, what: Str, length: Int) {
  if not is_right { fail Mismatch { what, length } }
}

// A 1 kHz tone with a power of 2, in noise with a power of 1, on a large offset.
fn recording(seed: u64) -> List<F64> {
  var rng = random.new(seed), samples = List<F64>()
  for at in 0..sample_count {
    samples.push(1e6 + 2.0 * (tau * F64(at) / 48.0).sin() + rng.normal())
  }

  samples
}

// A microphone 10 m from a loudspeaker hears half of its noise, 1,400 samples late.
fn verify_distant_microphone(speaker: [F64]) {
  heard = List.filled(1400, 0.0) + speaker[..sample_count - 1400].map(sample => 0.5 * sample)
  response = welch.response(speaker, heard, rate, 10.0, delay: 1400)
  verify(response.gain.all(gain => is_about(gain, 0.5)), "gain with a delay", 4800)
  verify(response.phase.all(phase => is_about(phase, 0.0)), "phase with a delay", 4800)
  verify(response.coherence.all(value => is_about(value, 1.0)), "coherence with a delay", 4800)

  // Only the last segment reaches the samples that the microphone never heard.
  skipped = response.segments.filter(segment => not segment.is_used())
  statuses = skipped.map(segment => segment.status)
  verify(statuses == [:skipped(sample_count - 1400)], "skipped with a delay", 4800)
}

// Millions of equal segments round every sum the same way, which moves an exact copy's gain.
fn verify_exact_copy() {
  first = List.filled_by(10 * sample_count, at => (tau * F64(at % 4) / 4.0 + 0.3).sin())
  second = first.map(sample => 0.7 * sample)
  for overlap in [0.0, 0.5] {
    limits = welch.response(first, second, 8.0, 1.0, welch.Options { overlap }).uncertainty()[2]
    verify(limits is some(found) and found.low_gain <= 0.7 <= found.high_gain, "copy's limits", 8)
  }
}

fn is_about(value: F64?, expected: F64) -> Bool {
  value is some(found) and found.is_near(expected, 1e-12)
}

fn main() {
  var first = recording(1)
  first[100] = F64.nan()
  second = recording(2)
  verify_distant_microphone(second)
  verify_exact_copy()

  // This is the first channel, upside down and twice as large, plus noise with a power of 1.
  var rng = random.new(3), output = List<F64>()
  for sample in first { output.push(rng.normal() - 2.0 * sample) }

  for length in [960, 48_000, 100_003] {
    resolution = rate / F64(length)
    spectrum = welch.spectrum(first, rate, resolution)
    verify(spectrum.segments.count(segment => not segment.is_used()) == 1, "skipped", length)
    verify(spectrum.total_power.is_near(3.0, 0.01), "total power", length)
    verify(spectrum.band_power(800.0, 1200.0).is_near(2.0 + 1.0 / 60.0, 0.01), "tone", length)

    band = spectrum.confidence_band()
    hits = band.count(interval => interval.low <= 2.0 / rate <= interval.high)
    verify((F64(hits) / F64(band.size)).is_near(0.95, 0.03), "confidence band", length)

    coherence = welch.coherence(first, second, rate, resolution)
    verify(coherence.values[length / 48] is some(value) and value > 0.99, "coherence", length)

    response = welch.response(first, output, rate, resolution)
    limits = response.uncertainty().filter_map(found => found)
    held = limits.count(found => found.low_gain <= 2.0 <= found.high_gain)
    verify((F64(held) / F64(band.size)).is_near(0.95, 0.03), "gain's limits", length)
    verify(response.phase[length / 48] is some(phase) and phase.abs() > 3.13, "phase", length)

    split = response.band_split(0.0, rate / 2.0)
    verify(split.explained.is_near(12.0, 0.06), "explained power", length)
    verify(split.unexplained.is_near(1.0, 0.03), "unexplained power", length)
  }
}
