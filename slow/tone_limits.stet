// Counts how often 95% limits hold at each frequency when the input is a tone. It's too slow for
// the gate, so run it by hand, as README.md says.

import math { tau }
import random
import welch
import ../tests/coverage { Tally, count_held }
import ../tests/long_tones { LongTone }

fn tallies_for(tone: LongTone) -> List<Tally> {
  first = List.filled_by(tone.size, at => (tau * tone.hertz * F64(at) / F64(tone.rate)).sin())
  var rng = random.new(1), second = copy first
  count_held(tone.recordings, tone.gain, 0.0, _ => {
    for at, edit sample in second { sample = tone.gain * first[at] + rng.normal() }
    welch.response(first, second, F64(tone.rate), 1.0, tone.options)
  })
}

fn main() -> u8 {
  var code: u8 = 0
  for tone in long_tones.all {
    tallies = tallies_for(tone)
    for bin in 2..tallies.size - 2 {
      tally = tallies[bin]
      is_tone = F64(bin) == tone.hertz
      if tally.tries == 0 and not is_tone { continue }

      held = tally.fractions()
      if not held.all(fraction => 0.92 <= fraction <= if is_tone { 0.97 } else { 1.0 }) {
        Log.line("with a {tone.hertz} Hz tone, gain and phase held {held} at {bin} Hz")
        code = 1
      }
    }
  }

  code
}
