// The floors that keep a response's limits wide enough. Each is the least that the limits suppose
// of one quantity, however small that was measured to be.

import ./scatter { Model }

pub data Floors {
  noise_freedom: F64,         // The degrees of freedom that the fit leaves for judging the noise.
  unexplained_fraction: F64,  // The fraction of the output's power that the fit leaves over.
  remaining_noise: F64,       // The fraction of the noise that doesn't pass for a response.
  chance_share: F64,          // The fraction that does, in any one direction.
  standard_error: F64,        // As a fraction of the output's amplitude over the input's.
}

// `freedom` is the degrees of freedom of a channel's density.
pub fn Floors.new(model: Model, freedom: F64) -> Floors {
  Floors {
    // Even segments that are nearly the same leave two, though with very little of the noise in
    // them, which the chance share allows for. But one real number can't give more than one.
    noise_freedom: if model.differs_by_one_number() { 1.0 } else { 2.0 },

    // Both of these are rounded, so neither can show that the noise is exactly 0.
    unexplained_fraction: F64.epsilon(),
    remaining_noise: F64.epsilon(),

    // Away from a tone, the terms of a chance share can all but cancel, and what it leaves out then
    // outweighs it. A noisy input's share is 2 / freedom, and the share at a tone is over half of
    // that. So neither is affected by supposing at least a quarter.
    chance_share: 0.5 / freedom,

    // Each segment rounds the sums behind the fit, and a steady tone rounds them all the same way.
    standard_error: F64(model.used_count()) * F64.epsilon() / 2.0,
  }
}
