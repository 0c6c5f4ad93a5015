// Coherence is none at a frequency where one segment holds over 90% of both channels' power.

import welch
import ../internal/plain
import ./cases { by_seconds, is_about, one_hertz, two_hertz }

test "unrelated noise that's padded with zeros doesn't look coherent" {
  padding = List.filled(1450, 0.0)
  (first, second) = (plain.noise(550, 1) + padding, plain.noise(550, 2) + padding)
  values = welch.coherence(first, second, 1000.0, 1.0).values
  expect values.size == 501
  expect values.count(value => value is none) >= 490
}

test "a segment with 90.6% of the power leaves no coherence value, and is still listed as used" {
  samples = each(two_hertz([3.1, 1.0]), two_hertz([1.0, 3.1]))
  result = by_seconds(samples, samples)
  expect result.coherence[2] is none
  expect result.segments.map(segment => segment.is_used()) == [true, true]
}

test "a segment with 89.4% of the power leaves the coherence value alone" {
  samples = two_hertz([2.9, 1.0])
  expect is_about(by_seconds(samples, samples).coherence[2], 1.0)
}

test "a segment that dominates only one channel leaves the coherence value alone" {
  (uneven, even) = (two_hertz([4.0, 1.0]), two_hertz([1.0, 1.0]))
  expect is_about(by_seconds(uneven, even).coherence[2], 25.0 / 34.0)
  expect is_about(by_seconds(even, uneven).coherence[2], 25.0 / 34.0)
}

test "two segments that dominate one channel each leave the coherence value alone" {
  expect is_about(
    by_seconds(two_hertz([4.0, 1.0]), two_hertz([1.0, 4.0])).coherence[2],
    64.0 / 289.0,
  )
}

test "a skipped segment has no share of either channel's power" {
  first = two_hertz([4.0, 1.0, 4.0])
  var second = two_hertz([4.0, 1.0, 4.0])
  expect is_about(by_seconds(first, second).coherence[2], 1.0)

  second[20] = F64.nan()
  result = by_seconds(first, second)
  expect result.segments[2].status == :skipped(20)
  expect result.coherence[2] is none
}

test "a segment that dominates one frequency leaves the coherence at the others alone" {
  steady = one_hertz()
  samples = plain.mix(two_hertz([4.0, 1.0]), steady)
  values = by_seconds(samples, samples).coherence
  expect is_about(values[1], 1.0)
  expect values[2] is none
}

test "a segment dominates above 90% of the power, even in units that nearly overflow or underflow" {
  (first_unit, second_unit) = (each(1e-153, 1e153), each(1e-153, 1e153))
  amplitude = each(2.9, 3.1)
  first = two_hertz([amplitude * first_unit, first_unit])
  second = two_hertz([amplitude * second_unit, second_unit])
  value = by_seconds(first, second).coherence[2]
  expect if amplitude > 3.0 { value is none } else { is_about(value, 1.0) }
}
