// Counts how often 95% limits hold at each frequency when the input is a tone. It's too slow for
// the gate, so build it with `stet build slow/tone_limits.stet`, and run that.

import math { tau }
import random
import welch { Options }

// The output is `gain` times a sine, plus noise of variance 1. The resolution is 1.
data Trial { hertz: F64, rate: Size, size: Size, gain: F64, options: Options, recordings: Int }

const rectangular = Options { taper: :rectangular }
const kept = Options { taper: :rectangular, trend: :keep }

const trials: List<Trial> = [
  Trial { hertz: 5.0, rate: 64, size: 13_440, gain: 2.0, options: rectangular, recordings: 1000 },
  Trial {
    hertz: 4.0,
    rate: 64,
    size: 64_000,
    gain: 100.0,
    options: Options { overlap: 0.75 },
    recordings: 500,
  },
  Trial {
    hertz: 10.5,
    rate: 110,
    size: 11_000,
    gain: 1e5,
    options: Options { overlap: 0.99 },
    recordings: 300,
  },
  Trial {
    hertz: 30.5,
    rate: 200,
    size: 12_000,
    gain: 1000.0,
    options: Options { ..kept, overlap: 0.97 },
    recordings: 500,
  },
  Trial {
    hertz: 10.37,
    rate: 100,
    size: 40_000,
    gain: 1000.0,
    options: Options { ..kept, overlap: 0.9 },
    recordings: 500,
  },
]

// How many recordings had limits at one frequency, and how many of those held.
data Tally { tries: Int = 0, gains: Int = 0, phases: Int = 0 }

fn Trial.tallies(self) -> List<Tally> {
  first = List.filled_by(@size, at => (tau * @hertz * F64(at) / F64(@rate)).sin())
  var rng = random.new(1), second = copy first, tallies = List.filled(@rate / 2 + 1, Tally {})
  for _ in 0..@recordings {
    for at, edit sample in second { sample = @gain * first[at] + rng.normal() }
    response = welch.response(first, second, F64(@rate), 1.0, @options)
    for bin, found in response.uncertainty() {
      limits = found else continue
      phase = response.phase[bin] else panic("it has limits")
      tallies[bin].tries += 1
      tallies[bin].gains += Int(limits.low_gain <= @gain <= limits.high_gain)
      tallies[bin].phases += Int(phase.abs() <= limits.phase_margin)
    }
  }

  tallies
}

fn main() -> u8 {
  var code: u8 = 0
  for trial in trials {
    tallies = trial.tallies()
    for bin in 2..tallies.size - 2 {
      tally = tallies[bin]
      is_tone = F64(bin) == trial.hertz
      if tally.tries == 0 and not is_tone { continue }

      shares = [tally.gains, tally.phases].map(held => F64(held) / F64(tally.tries))
      if not shares.all(share => 0.92 <= share <= if is_tone { 0.97 } else { 1.0 }) {
        Log.line("with a {trial.hertz} Hz tone, gain and phase held {shares} at {bin} Hz")
        code = 1
      }
    }
  }

  code
}
