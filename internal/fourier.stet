// The Fourier transform of real samples, of any length.

import ./bluestein { Bluestein }
import ./complex { Complex }
import ./mixed_radix { MixedRadix }

type Method = mixed_radix(MixedRadix) | bluestein(Bluestein)

// The tables and the working space for one length. An even number of samples is packed in pairs
// into half as many complex values, which halves the work.
pub type Fourier {
  pub readonly length: Size,
  method: Method,
  values: List<Complex>,
  twiddles: List<Complex>,
}
  claim @length >= 1 and @method.length() == @values.size
  claim if @length % 2 == 0 {
    @values.size == @twiddles.size == @length / 2
  } else {
    @values.size == @length
  }

pub fn Fourier.new(length: Size) -> Fourier {
  require length >= 1

  claim result.length == length

  is_packed = length % 2 == 0
  size = if is_packed { length / 2 } else { length }
  method: Method = match MixedRadix.of(size) {
    some(plan) => :mixed_radix(plan)
    none => :bluestein(Bluestein(size))
  }

  twiddles = List.filled_by(if is_packed { size } else { 0 }, k => complex.clockwise(k, length))
  Fourier { length, method, values: List.filled(size, complex.zero), twiddles }
}

// Writes the transform from frequency 0 up to half the sample rate. The rest is its mirror image.
pub fn Fourier.transform(edit self, samples: [F64], edit bins: [Complex]) {
  require samples.size == @length, bins.size == @length / 2 + 1

  if @length % 2 == 0 {
    for k, edit value in @values {
      value = Complex { re: samples[2 * k], im: samples[2 * k + 1] }
    }

    @method.transform(edit @values)
    unpack(@values, @twiddles, edit bins)
  } else {
    for k, edit value in @values { value = Complex { re: samples[k], im: 0.0 } }
    @method.transform(edit @values)
    bins.copy_from(@values[..bins.size])
  }
}

fn Method.length(self) -> Size {
  match self {
    :mixed_radix(plan) => plan.length()
    :bluestein(plan) => plan.length()
  }
}

fn Method.transform(edit self, edit values: List<Complex>) {
  require values.size == @length()

  claim values.size == @length() == old @length()

  match edit self {
    :mixed_radix(plan) => plan.transform(edit values)
    :bluestein(plan) => plan.transform(edit values)
  }
}

// Separates the transforms of the even and the odd samples by their symmetry, and combines them.
fn unpack(packed: [Complex], twiddles: [Complex], edit bins: [Complex]) {
  require packed.size >= 1, twiddles.size == packed.size, bins.size == packed.size + 1

  bins[0] = Complex { re: packed[0].re + packed[0].im, im: 0.0 }
  bins[packed.size] = Complex { re: packed[0].re - packed[0].im, im: 0.0 }
  for k in 1..packed.size {
    mirror = packed[packed.size - k].conjugate()
    even = packed[k].plus(mirror)
    odd = mirror.minus(packed[k]).times_i()
    bins[k] = even.plus(odd.times(twiddles[k])).scaled(0.5)
  }
}
