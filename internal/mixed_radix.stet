// A fast Fourier transform for lengths that have no prime factor above 7.
//
// It's Stockham's form, in which each pass reads one list and writes the other, so the answer comes
// out in order with no shuffle at the end.

import ./complex { Complex }

table Radix | size: Size {
  four      | 4
  two       | 2
  three     | 3
  five      | 5
  seven     | 7
}

pub type MixedRadix { passes: List<Radix>, roots: List<Complex>, scratch: List<Complex> }
  where scratch.size == roots.size
  claim product(@passes) == @roots.size

// The length that these passes transform.
spec fn product(passes: [Radix]) -> Int {
  claim result >= 1

  last = passes.last() else return 1
  product(passes[..passes.size - 1]) * last.size
}

pub fn MixedRadix.length(self) -> Size { @roots.size }

// Says that `length` is a power of two times a number up to 8.
pub spec fn is_padded(length: Int) -> Bool {
  length <= 8 or (length % 2 == 0 and is_padded(length / 2))
}

// Returns none if the length has a larger prime factor.
pub fn MixedRadix.of(length: Size) -> MixedRadix? {
  require length >= 1

  claim if result is some(plan) { plan.length() == length }
  claim if is_padded(length) { result is not none }

  var passes = List<Radix>(), rest = length
  for done, radix in Radix.all {
    invariant rest >= 1 and product(passes) * rest == length
    invariant if is_padded(length) { can_finish(rest, done) }

    while rest > 1 and rest % radix.size == 0 {
      invariant rest >= 1 and product(passes) * rest == length
      invariant if is_padded(length) { can_finish(rest, done) }
      decreases rest

      passes.push(radix)
      rest /= radix.size
    }
  }

  if rest > 1 { return none }
  roots = List.filled_by(length, k => complex.clockwise(k, length))
  MixedRadix { passes, roots, scratch: List.filled(length, complex.zero) }
}

// What can be left of a padded length, once the first `done` radixes have been divided out.
spec fn can_finish(rest: Int, done: Int) -> Bool {
  match done {
    0 | 1 => is_padded(rest)
    2 => rest is 1 | 3 | 5 | 7
    3 => rest is 1 | 5 | 7
    4 => rest is 1 | 7
    else => rest == 1
  }
}

// Replaces `values` with their discrete Fourier transform.
pub fn MixedRadix.transform(edit self, edit values: List<Complex>) {
  require values.size == @length()

  claim values.size == @length() == old @length()

  var stride: Size = 1
  for at, radix in @passes {
    invariant stride == product(@passes[..at])
    invariant values.size == @roots.size

    proof product_grows(@passes, at + 1)
    match radix {
      :two => pass<2>(values, edit @scratch, @roots, stride, butterfly_of_2)
      :four => pass<4>(values, edit @scratch, @roots, stride, butterfly_of_4)
      :three => odd_pass<3>(values, edit @scratch, @roots, stride)
      :five => odd_pass<5>(values, edit @scratch, @roots, stride)
      :seven => odd_pass<7>(values, edit @scratch, @roots, stride)
    }

    swap(edit values, edit @scratch)
    stride *= radix.size
  }
}

proof fn product_grows(passes: [Radix], count: Int) {
  require 0 <= count <= passes.size
  claim product(passes[..count]) <= product(passes)
}

// Splits each of `stride` interleaved transforms into n shorter ones. A butterfly is a transform
// of n values.
inline fn pass<n>(
  from: [Complex],
  edit to: [Complex],
  roots: [Complex],
  stride: Size,
  butterfly: fn([Complex; n]) -> [Complex; n],
) {
  require to.size == from.size, roots.size == from.size, stride >= 1

  part = from.size / n
  for group in 0..part / stride {
    offset = group * stride
    var twiddles = [complex.zero; n]
    for k in 1..n { twiddles[k] = roots[k * offset] }

    for lane in 0..stride {
      var inputs = [complex.zero; n]
      for k in 0..n { inputs[k] = from[k * part + offset + lane] }

      outputs = butterfly(inputs)
      to[n * offset + lane] = outputs[0]
      for k in 1..n {
        to[n * offset + k * stride + lane] = outputs[k].times(twiddles[k])
      }
    }
  }
}

inline fn butterfly_of_2(x: [Complex; 2]) -> [Complex; 2] { [x[0].plus(x[1]), x[0].minus(x[1])] }

inline fn butterfly_of_4(x: [Complex; 4]) -> [Complex; 4] {
  even = butterfly_of_2([x[0], x[2]])
  odd = butterfly_of_2([x[1], x[3]])
  turned = odd[1].times_i()
  [even[0].plus(odd[0]), even[1].minus(turned), even[0].minus(odd[0]), even[1].plus(turned)]
}

fn odd_pass<n>(from: [Complex], edit to: [Complex], roots: [Complex], stride: Size) {
  require from.size >= 1, to.size == from.size, roots.size == from.size, stride >= 1

  var circle = [complex.zero; n]
  for k in 0..n { circle[k] = roots[k * (roots.size / n)] }
  pass<n>(from, edit to, roots, stride, x => odd_butterfly<n>(x, circle))
}

// Outputs k and n - k share their cosines, and differ only in the sign of their sines.
inline fn odd_butterfly<n>(x: [Complex; n], circle: [Complex; n]) -> [Complex; n] {
  var outputs = [x[0]; n]
  for k in 1..n / 2 + 1 {
    var cosines = x[0], sines = complex.zero
    for j in 1..n / 2 + 1 {
      root = circle[j * k % n]
      cosines = cosines.plus(x[j].plus(x[n - j]).scaled(root.re))
      sines = sines.plus(x[j].minus(x[n - j]).scaled(root.im))
    }

    outputs[0] = outputs[0].plus(x[k].plus(x[n - k]))
    outputs[k] = cosines.plus(sines.times_i())
    outputs[n - k] = cosines.minus(sines.times_i())
  }

  outputs
}
