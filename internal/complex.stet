// The complex arithmetic that a Fourier transform needs.

import math { tau }

pub data Complex { re: F64, im: F64 }

pub const zero = Complex { re: 0.0, im: 0.0 }

// The point that's `part / whole` of a turn clockwise around the unit circle.
pub fn clockwise(part: Int, whole: Int) -> Complex {
  angle = tau * F64(part) / F64(whole)
  Complex { re: angle.cos(), im: -angle.sin() }
}

// Every such point for one `whole`, in order.
pub fn circle(whole: Size) -> List<Complex> {
  claim result.size == whole

  List.filled_by(whole, part => clockwise(part, whole))
}

pub inline fn Complex.plus(self, other: Complex) -> Complex {
  Complex { re: @re + other.re, im: @im + other.im }
}

pub inline fn Complex.minus(self, other: Complex) -> Complex {
  Complex { re: @re - other.re, im: @im - other.im }
}

pub inline fn Complex.times(self, other: Complex) -> Complex {
  Complex { re: @re * other.re - @im * other.im, im: @re * other.im + @im * other.re }
}

pub inline fn Complex.times_i(self) -> Complex { Complex { re: -@im, im: @re } }

pub inline fn Complex.scaled(self, factor: F64) -> Complex {
  Complex { re: @re * factor, im: @im * factor }
}

pub inline fn Complex.conjugate(self) -> Complex { Complex { re: @re, im: -@im } }

pub inline fn Complex.power(self) -> F64 { @re * @re + @im * @im }

pub inline fn Complex.magnitude(self) -> F64 { @re.hypot(@im) }
