// Follows each sample of an output's noise into one bin's fitted response, with nothing left out.
//
// A segment's bin is the dot product of its samples with a probe. The fit multiplies that by the
// conjugate of the input's bin, and adds up the segments. So in all, each sample is multiplied by
// one complex number, which is called its influence here.

import ./complex { Complex }
import ./scatter
import ./trend { Trend }

// The sums of some complex numbers' powers, and of their squares. The squares cancel unless the
// numbers favor one line through 0, and their sum then has twice that line's angle.
pub data Moments { power: F64 = 0.0, square: Complex = complex.zero }

pub type Influences {
  pub readonly bin: Size,
  scale: F64,  // What the input's values are multiplied by.
  probe: List<Complex>,

  // Later segments can still add to the influences on the latest one, which begins at `start`.
  start: Size = 0,
  latest: List<Complex>,
  earlier: Moments = Moments {},
}
  claim @latest.size == @probe.size

pub fn Influences.new(
  bin: Size,
  scale: F64,
  weights: [F64],
  turns: [Complex],
  removed: Trend,
) -> Influences {
  require turns.size == weights.size >= 2

  claim result.bin == bin

  [real, imaginary] = scatter.probes_for(bin, weights, turns, removed)
  probe = List.filled_by(weights.size, at => Complex { re: real[at], im: imaginary[at] })
  Influences { bin, scale, probe, latest: List.filled(probe.size, complex.zero) }
}

// Adds the next segment, which begins at `start`, and has `value` in the input's bin.
pub fn Influences.add(edit self, value: Complex, start: Size) {
  claim @bin == old @bin

  passed = (start - @start).clamp(0, @latest.size)
  @earlier = @earlier.including(@latest[..passed])
  @latest.remove_range(0, passed)
  @latest.grow_by(passed, complex.zero)
  @start = start

  factor = value.scaled(@scale).conjugate()
  for at, edit influence in @latest { influence = influence.plus(factor.times(@probe[at])) }
}

// The moments of all the influences, as fractions of the probe's power.
pub fn Influences.moments(self) -> Moments {
  all = @earlier.including(@latest)
  unit = Moments {}.including(@probe).power
  Moments { power: all.power / unit, square: all.square.scaled(1.0 / unit) }
}

fn Moments.including(self, values: [Complex]) -> Moments {
  var power = @power, square = @square
  for value in values {
    power += value.power()
    square = square.plus(value.times(value))
  }

  Moments { power, square }
}
