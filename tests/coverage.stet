// Counts how often a response's 95% limits hold. This isn't a .tests file, since
// slow/tone_limits.stet uses it too.

import math { tau }
import welch { Problem, Response }

// How many times there were limits, and how many of those held the true gain and the true phase.
pub data Tally { tries: Int = 0, gains: Int = 0, phases: Int = 0 }

// How often the gain was held, and how often the phase was. Both are NaN if there were no tries.
pub fn Tally.fractions(self) -> [F64; 2] { [F64(@gains) / F64(@tries), F64(@phases) / F64(@tries)] }

// Returns a tally for each frequency. `respond` is given each recording's number, and `gain` and
// `phase` are the true ones.
pub fn count_held(
  recordings: Int,
  gain: F64,
  phase: F64,
  respond: fn(Int) -> Response fails Problem,
) -> List<Tally> {
  var tallies = List<Tally>()
  for number in 0..recordings {
    response = respond(number)
    tallies.grow_to(response.frequencies.size, Tally {})
    for bin, found in response.uncertainty(0.95) {
      limits = found else continue
      estimate = response.phase[bin] else panic("it has limits")
      apart = (estimate - phase).abs()
      edit tally = tallies[bin]
      tally.tries += 1
      tally.gains += Int(limits.low_gain <= gain <= limits.high_gain)
      tally.phases += Int(min(apart, tau - apart) <= limits.phase_margin)
    }
  }

  tallies
}

pub fn pooled(tallies: [Tally]) -> Tally {
  Tally {
    tries: tallies.sum(tally => tally.tries),
    gains: tallies.sum(tally => tally.gains),
    phases: tallies.sum(tally => tally.phases),
  }
}
