// Finds out whether a motor is what shakes a floor. Two sensors record acceleration for a minute,
// and the one on the floor drops out for a moment. The recordings are made up here.

import math { tau }
import random
import welch

const rate = 200.0
const sample_count = 12_000

fn sine(hertz: F64, at: Int) -> F64 { (tau * hertz * F64(at) / rate).sin() }

// The motor turns at 30 Hz, and some of that reaches the floor. The floor also has a 50 Hz hum that
// isn't the motor's, and its sensor drifts.
fn record() -> (List<F64>, List<F64>) {
  var rng = random.new(1), motor = List<F64>(), floor = List<F64>()
  for at in 0..sample_count {
    motor.push(2.0 * sine(30.0, at) + 0.5 * rng.normal())
    floor.push(
      0.4 * sine(30.0, at - 1) + 0.3 * sine(50.0, at) + 0.001 * F64(at) + 0.5 * rng.normal()
    )
  }

  floor[5000..5030].fill(F64.nan())
  (motor, floor)
}

fn main() {
  (motor, floor) = record()

  spectrum = welch.spectrum(floor, rate, resolution: 5.0)
  used = spectrum.segments.count(segment => segment.is_used())
  Console.print("Used {used} of {spectrum.segments.size} segments.")
  for segment in spectrum.segments {
    if segment.status is :skipped(at) {
      Console.print("Skipped samples {segment.start} to {segment.end - 1}: {at} is missing.")
    }
  }

  band = spectrum.confidence_band(0.95)
  coherence = welch.coherence(motor, floor, rate, resolution: 5.0)
  threshold = coherence.chance_threshold(0.999)

  Console.print("\n Hz  (m/s²)²/Hz  95% band          coherence")
  for bin, hertz in spectrum.frequencies {
    limits = "{band[bin].low.to_fixed(4)} to {band[bin].high.to_fixed(4)}"
    verdict = match coherence.values[bin] {
      some(value) if value > threshold => "{value.to_fixed(2)}  follows the motor"
      some(value) => value.to_fixed(2)
      none => "can't tell"
    }

    Console.print(
      "{hertz.to_fixed(0).pad_start(3)}  {spectrum.density[bin].to_fixed(4)}      {limits}  {verdict}"
    )
  }

  Console.print("\nTotal power: {spectrum.total_power.to_fixed(3)} (m/s²)²")
  Console.print("From 20 to 40 Hz: {spectrum.band_power(20.0, 40.0).to_fixed(3)} (m/s²)²")
}
