// A fast Fourier transform for any length, even a prime. Bluestein's method rewrites it as a
// convolution with a chirp, which can be padded to a length that's easy to transform.

import ./complex { Complex }
import ./mixed_radix { MixedRadix, is_padded }

pub type Bluestein {
  chirp: List<Complex>,
  filter: List<Complex>,  // The transform of the padded chirp's conjugate, divided by its length.
  padded: List<Complex>,
  inner: MixedRadix,
}
  claim @chirp.size <= @padded.size and @padded.size == @filter.size == @inner.length()

pub fn Bluestein.length(self) -> Size { @chirp.size }

pub fn Bluestein.new(length: Size) -> Bluestein {
  require length >= 1

  claim result.length() == length

  // The chirp's angle grows as k squared. Whole turns are dropped while it's still an integer,
  // since a large angle would lose digits as a float.
  chirp =
    List.filled_by(length, k => complex.clockwise(Int(i128(k) * k % (2 * length)), 2 * length))

  size = padded_size(2 * chirp.size - 1)
  var filter = List.filled(size, complex.zero)
  for k, point in chirp {
    filter[k] = point.conjugate().scaled(1.0 / F64(size))
    if k > 0 { filter[size - k] = filter[k] }
  }

  var inner = MixedRadix.of(size) else never
  inner.transform(edit filter)
  Bluestein { chirp, filter, padded: List.filled(size, complex.zero), inner }
}

// Returns a size that's no less than `least`, and is a power of two times a number up to 8.
fn padded_size(least: Size) -> Size {
  require least <= 1 << 55

  claim result >= least and is_padded(result)

  var unit: Size = 1
  while unit * 8 < least {
    invariant every count in 0..=8 { is_padded(count * unit) }

    unit *= 2
  }

  least.ceil_div(unit) * unit
}

// Replaces `values` with their discrete Fourier transform.
pub fn Bluestein.transform(edit self, edit values: [Complex]) {
  require values.size == @length()

  claim @length() == old @length()

  for k, value in values { @padded[k] = value.times(@chirp[k]) }
  @padded[values.size..].fill(complex.zero)
  @inner.transform(edit @padded)

  // Conjugating before and after a transform makes it the inverse.
  for k, edit value in @padded { value = value.times(@filter[k]).conjugate() }
  @inner.transform(edit @padded)
  for k, edit value in values { value = @padded[k].conjugate().times(@chirp[k]) }
}
