import ./analyzer { Analyzer }
import ./plain
import ./segments
import ./taper { Taper }
import ./trend { Trend }

fn shares_of(input: [F64], length: Size, options: Options) -> List<F64> {
  chosen = layout.choose(input.size, F64(length), 1.0, options.overlap)
  x = plain_segments(input, length, options)
  energy = F64(length) * plain.energy(plain.weights(options.taper.name, length))
  powers = List.filled_by(length / 2 + 1, bin => plain.cross(x, x, bin).0 / energy)
  var chance = Chance(powers, x.size, chosen, options), analyzer = Analyzer(length, options)
  for segment in segments.cut(chosen, input, input).filter(segment => segment.is_used()) {
    analyzer.analyze(input[segment.start..segment.end])
    chance.add(analyzer.bins, segment.start)
  }

  chance.shares().map(share => share.mean)
}

fn plain_segments(samples: [F64], length: Size, options: Options) -> List<List<F64>> {
  weights = plain.weights(options.taper.name, length)
  plain.complete_starts(samples, length, options.overlap)
    .map(start => plain.tapered(samples[start..start + length], options.trend.name, weights))
}

// White noise is a spike at each sample. So this adds up the power that the input would explain in
// an output that's just one spike, and divides by those outputs' power.
fn plain_share(input: [F64], length: Size, options: Options, bin: Int) -> F64 {
  x = plain_segments(input, length, options)
  var explained = 0.0, total = 0.0
  for at in 0..input.size {
    var spike = input.map(sample => 0.0 * sample)  // This keeps the gaps.
    spike[at] += 1.0
    y = plain_segments(spike, length, options)
    (re, im) = plain.cross(x, y, bin)
    explained += re * re + im * im
    total += plain.cross(y, y, bin).0
  }

  explained / plain.cross(x, x, bin).0 / total
}

// Noise, with or without a strong tone near bin 3 of 15 or 16.
fn input_of(size: Size, amplitude: F64, gaps: [Int]) -> List<F64> {
  var samples = plain.mix(plain.noise(size, 1), plain.sine(size, amplitude, 3.0, 16.0, phase: 0.3))
  for gap in gaps { samples[gap] = F64.nan() }
  samples
}

test "n separate segments give a chance share of 1/n, whatever the input" {
  input = input_of(96, each(0.0, 50.0), [20])
  expect shares_of(input, 16, Options { overlap: 0.0 }).all(share => share.is_near(0.2, 1e-12))
}

test "a steady tone's chance share counts the noise that neighboring segments have in common" {
  // Ten Hann segments that overlap by half make nine pairs, with a correlation of 1/6 each.
  share = shares_of(plain.sine(352, 1.0, 7.0, 64.0, phase: 0.3), 64, Options { trend: :keep })[7]
  expect share.is_near((10.0 + 2.0 * 9.0 / 6.0) / 100.0, 1e-6)
}

test "a chance share matches a plain version, with any overlap, taper and gaps" {
  options = Options { overlap: each(0.3, 0.5, 0.99), trend: :keep, taper: each(Taper.all) }
  (input, length) = (input_of(70, each(0.0, 50.0), [30, 33]), each(15, 16))
  found = shares_of(input, length, options)
  for bin in [0, 3, 4, 7] {
    expect found[bin].is_near(plain_share(input, length, options, bin), 1e-12)
  }
}

test "near the spectrum's ends, a chance share matches a plain version with any trend" {
  (shape, bin) = each((Taper.rectangular, 2), (Taper.rectangular, 6), (Taper.hann, 2))
  options = Options { overlap: each(0.5, 0.99), trend: each(Trend.all), taper: shape }
  input = input_of(70, each(0.0, 50.0), [30, 33])
  found = shares_of(input, 16, options)
  expect found[bin].is_near(plain_share(input, 16, options, bin), 1e-12)
}

test "grouping segments that are one sample apart changes a chance share little" {
  set_time_limit(120s)
  options = Options { overlap: 0.999, trend: :keep, taper: each(Taper.hann, Taper.rectangular) }
  input = input_of(each(120, 200), each(0.0, 50.0), [2])
  (found, expected) = (shares_of(input, 80, options)[15], plain_share(input, 80, options, 15))
  expect (found / (1.0 - found) / (expected / (1.0 - expected))).is_near(1.0, 0.05)
}

test "a chance share doesn't depend on the input's units, and silence has none" {
  (input, options) = (input_of(100, 1.0, []), Options { overlap: 0.9 })
  expected = shares_of(input, 16, options)[3]
  unit = each(1e-150, 1e152)
  expect shares_of(input.map(sample => sample * unit), 16, options)[3].is_near(expected, 1e-12)
  expect shares_of(List.filled(100, 0.0), 16, options)[3] == 0.0
}
