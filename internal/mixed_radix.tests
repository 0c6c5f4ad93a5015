import ./plain

test "the transform matches its definition" {
  length = each(1, 2, 3, 4, 5, 6, 7, 8, 9, 16, 25, 32, 49, 60, 210, 256)
  (real, imaginary) = (plain.noise(length, 1), plain.noise(length, 2))
  var values = List.filled_by(length, at => Complex { re: real[at], im: imaginary[at] })
  var plan = MixedRadix.of(length) else panic("the length has only small factors")
  plan.transform(edit values)

  for bin, value in values {
    (a, b) = (plain.fourier(real, bin), plain.fourier(imaginary, bin))
    expect value.minus(Complex { re: a.0 - b.1, im: a.1 + b.0 }).magnitude() < 1e-12
  }
}

expect MixedRadix.of(each(11, 26, 1009)) is none
