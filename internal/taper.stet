// Tapers fade a segment's ends, so that a strong tone leaks less into other frequencies.

import math { tau }

// Each taper is a0 - a1 cos(x) + a2 cos(2x), as x goes once around the circle.
pub table Taper | a0: F64 | a1: F64 | a2: F64 {
  hann          | 0.5     | 0.5     | 0.0
  hamming       | 0.54    | 0.46    | 0.0
  blackman      | 0.42    | 0.5     | 0.08
  rectangular   | 1.0     | 0.0     | 0.0
}

// This is the periodic form, which divides by `length` and not by `length - 1`. It keeps a tone
// that's exactly on one frequency out of all but the nearest few.
pub fn weights(taper: Taper, length: Size) -> List<F64> {
  List.filled_by(length, at => {
    angle = tau * F64(at) / F64(length)
    taper.a0 - taper.a1 * angle.cos() + taper.a2 * (2.0 * angle).cos()
  })
}
