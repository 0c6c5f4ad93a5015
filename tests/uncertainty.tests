import math { pi }
import welch { Options, Response, Taper, Trend, Uncertainty }
import ../internal/plain
import ./cases { Choices, by_seconds, two_hertz }
import ./coverage { count_held, pooled }

// The uncertainty at 2 Hz, where each second is a segment.
fn at_tone(first: [F64], second: [F64], level: F64 = 0.95) -> Uncertainty {
  response = by_seconds(first, second)
  response.uncertainty(level)[2] else panic("both channels have the tone")
}

test "with no noise, the limits close in on the gain and the margin on 0" {
  late = List.filled_by(16, at => [0.0, 6.0, 0.0, -6.0][at % 4])
  found = at_tone(two_hertz([2.0, 2.0]), late)
  expect found.low_gain.is_near(3.0, 5e-7) and found.high_gain.is_near(3.0, 5e-7)
  expect found.phase_margin.is_near(0.0, 5e-7)

  all = by_seconds(two_hertz([2.0, 2.0]), late).uncertainty()
  expect all == [none, none, found, none, none]
}

test "an exact copy's limits hold a gain that only rounding has moved" {
  first = plain.noise(2000, 1)
  for found in welch.response(first, first.map(sample => 0.7 * sample), 64.0, 1.0).uncertainty() {
    expect found is some(limits) and limits.low_gain <= 0.7 <= limits.high_gain
  }
}

test "at or below the chance threshold, the low gain is 0 and the margin is π" {
  // With two segments, the threshold is the level. The coherence is 25/34, or 0.7353.
  (first, second) = (two_hertz([4.0, 1.0]), two_hertz([1.0, 1.0]))
  below = at_tone(first, second, each(0.95, 0.7354))
  expect below.low_gain == 0.0 and below.phase_margin == pi and below.high_gain > 5.0 / 17.0

  above = at_tone(first, second, 0.7352)
  expect above.low_gain > 0.0 and above.phase_margin < pi / 2.0
}

test "separate segments give a least-squares fit's limits" {
  // The slope is 2, and the residuals' squares add up to 0.12. Six complex values leave 10 degrees
  // of freedom, for which the tables give t = 2.2281 and F = 4.1028.
  found = at_tone(two_hertz([1.0; 6]), two_hertz([2.1, 1.9, 2.2, 1.8, 2.1, 1.9]))
  error = (0.12 / 10.0 / 6.0).sqrt()
  (limit, radius) = (2.2281 * error, (2.0 * 4.1028).sqrt() * error)
  expect found.high_gain.is_near(2.0 + limit, 1e-5)
  expect found.low_gain.is_near((4.0 - radius * radius + limit * limit).sqrt() - limit, 1e-5)
  expect found.phase_margin.is_near((limit / 2.0).asin(), 1e-5)
}

test "a gain of 0 still has a high limit" {
  found = at_tone(two_hertz([1.0, 1.0]), two_hertz([1.0, -1.0]))
  expect found.low_gain == 0.0 and found.phase_margin == pi
  expect found.high_gain.is_near(4.30265 * 0.5.sqrt(), 1e-5)
}

test "a gain of 1e200 or 1e-200 has its limits" {
  (from, to) = each((1e-100, 1e100), (1e100, 1e-100))
  (found, gain) = (at_tone(two_hertz([from, from]), two_hertz([to, to])), to / from)
  expect found.low_gain.is_near(gain, 1e-6 * gain) and found.high_gain.is_near(gain, 1e-6 * gain)
}

test "a high gain that overflows is refused, though the gain fits" {
  (first, second) = (two_hertz([4e-153, 1e-153]), two_hertz([1e153, 1e153]))
  expect at_tone(first, second, 0.95) succeeds
  expect at_tone(first, second, 0.9999999999) fails :overflow
}

test "two segments that are nearly the same one give wide limits, and not an overflow" {
  (first, second) = (plain.noise(1001, 1), plain.noise(1001, 2))
  response = welch.response(first, second, 1000.0, 1.0, Options { overlap: 0.9999 })
  expect response.segments.size == 2
  for found in response.uncertainty() {
    expect found is some(limits) and limits.low_gain == 0.0 and limits.high_gain < 1e4
  }
}

test "a level that isn't between 0 and 1 is refused, even where nothing has a gain" {
  samples = each(two_hertz([1.0, 1.0]), two_hertz([0.0, 0.0]))
  response = welch.response(samples, samples, 8.0, 1.0)
  expect response.uncertainty(each(0.0, 1.0, 95.0, F64.nan())) fails :bad_level(_)
}

// Checks each level's limits, and that they contain those of the level before.
fn check_limits(response: Response, levels: [F64]) {
  var inner = response.gain.map(gain => {
    gain.map(value => Uncertainty { low_gain: value, high_gain: value, phase_margin: 0.0 })
  })

  for level in levels {
    (outer, threshold) = (response.uncertainty(level), response.chance_threshold(level))
    expect outer.map(found => found is none) == response.coherence.map(value => value is none)
    for bin, found in outer {
      wide = found else continue
      narrow = inner[bin] else panic("it has a gain")
      expect 0.0 <= wide.low_gain <= narrow.low_gain
      expect narrow.high_gain <= wide.high_gain <= F64.max_value()
      expect narrow.phase_margin <= wide.phase_margin <= pi
      if response.coherence[bin] is some(value) and value <= threshold {
        expect wide.low_gain == 0.0 and wide.phase_margin == pi
      }
    }

    inner = outer
  }
}

test "the limits include the gain, and widen with the level" (choices: Choices, second_gap: u8?) {
  set_time_limit(120s)
  case = choices.short_case()
  (first, second) = (case.samples(), case.follower(second_gap))
  if plain.complete_starts(plain.mix(first, second), case.length, case.options.overlap).size < 2 {
    return
  }

  response = welch.response(first, second, case.rate, case.resolution(), case.options)
  check_limits(response, [1e-300, 0.5, 0.95, 0.95.nextafter(1.0), 1.0.nextafter(0.0)])
}

test "any floats give a finite gain, phase and limits, or a refusal" (pairs: List<(F64, F64)>) {
  (first, second) = (pairs.map(pair => pair.0), pairs.map(pair => pair.1))
  _ = welch.coherence(first, second, 4.0, 1.0) catch _ { return }
  response = welch.response(first, second, 4.0, 1.0)
  expect response.gain.filter_map(gain => gain).all(gain => 0.0 <= gain <= F64.max_value())
  expect response.phase.filter_map(phase => phase).all(phase => -pi < phase <= pi)
  check_limits(response, [0.95]) catch :overflow {}
}

// How often the limits and the margin hold at a 2 Hz tone that the output follows closely.
fn short_coverage(length: Size, size: Size, options: Options) -> [F64; 2] {
  first = plain.sine(size, 1.0, 2.0, F64(length), phase: 0.3)
  tallies = count_held(600, 1e6, 0.0, seed => {
    second = plain.mix(first.map(sample => 1e6 * sample), plain.noise(size, u64(seed)))
    welch.response(first, second, F64(length), 1.0, options)
  })

  expect tallies[2].tries == 600
  tallies[2].fractions()
}

test "limits hold for two untapered segments that are one sample apart" {
  set_time_limit(120s)
  options = Options { overlap: 0.9, trend: :keep, taper: :rectangular }
  expect short_coverage(8, 9, options).filter(fraction => not (fraction >= 0.92)) == []
}

// Exact standard errors can't show this, since it depends on how well the noise itself is known.
test "limits hold for the fewest segments, with any taper and however little is new in each" {
  set_time_limit(120s)
  (size, overlap) = each((9, 0.9), (10, 0.9), (10, 0.75), (12, 0.5))
  options = Options { overlap, trend: each(Trend.line, Trend.keep), taper: each(Taper.all) }
  expect short_coverage(8, size, options).filter(fraction => not (fraction >= 0.92)) == []
}

// Recordings at a rate of 64, whose output is `-gain` times the input, plus noise of variance 1.
// The input is such noise too, or else a tone at each of `hertz`. The output is `delay` samples
// late, and the call is told so.
data Trial {
  size: Size = 1344,
  gain: F64 = 2.0,
  delay: Size = 0,
  options: Options = Options {},
  gaps: List<Int> = [],
  has_tones: Bool = false,
  hertz: List<Int> = List.filled_by(29, at => at + 2),
  recordings: Int = 200,
}

fn Trial.tones(self) -> List<F64> {
  var samples = List.filled(@size, 0.0)
  for hertz in @hertz {
    samples = plain.mix(samples, plain.sine(@size, 1.0, F64(hertz), 64.0, phase: 0.3))
  }

  samples
}

// How often the 95% limits hold the true gain, and how often the margin holds the true phase.
fn Trial.coverage(self) -> [F64; 2] {
  tones = @tones()
  tallies = count_held(@recordings, @gain, pi, seed => {
    first = if @has_tones { copy tones } else { plain.noise(@size, u64(2 * seed)) }
    arriving = plain.late(first.map(x => -@gain * x), @delay)
    var second = plain.mix(arriving, plain.noise(@size, u64(2 * seed + 1)))
    for gap in @gaps { second[gap] = F64.nan() }

    welch.response(first, second, 64.0, 1.0, @options, @delay)
  })

  pooled(@hertz.map(hertz => tallies[hertz])).fractions()
}

test "95% limits hold the gain and the phase 95% of the time, with overlap and with gaps" {
  set_time_limit(120s)
  trial = Trial { options: Options { overlap: each(0.5, 0.75) }, gaps: each([], [300, 900]) }
  expect trial.coverage().filter(fraction => not (0.93 <= fraction <= 0.97)) == []
}

test "95% limits hold 95% of the time with other tapers, few segments, heavy overlap or many gaps" {
  set_time_limit(120s)
  trial = each(
    Trial { options: Options { taper: :rectangular, trend: :mean } },
    Trial { options: Options { taper: :blackman, overlap: 0.99 }, size: 500 },
    Trial { size: 96, gain: 100.0 },
    Trial { gaps: List.filled_by(9, at => 100 + 140 * at) },
  )

  expect trial.coverage().filter(fraction => not (0.93 <= fraction <= 0.97)) == []
}

test "95% limits hold 95% of the time for a late output, given its delay" {
  set_time_limit(120s)
  trial = each(Trial { size: 1368, delay: 24 }, Trial { delay: 500, gaps: [900] })
  expect trial.coverage().filter(fraction => not (0.93 <= fraction <= 0.97)) == []
}

// Limits that supposed a noisy input would hold only about 90% of the time here.
test "95% limits hold 95% of the time when the input is a steady tone, as a motor's is" {
  set_time_limit(120s)
  options = each(Options {}, Options { overlap: 0.75 }, Options { taper: Taper.rectangular })
  hertz = List.filled_by(7, at => 4 + 4 * at)
  trial = Trial { options, gaps: [300], has_tones: true, hertz, recordings: 400 }
  expect trial.coverage().filter(fraction => not (0.93 <= fraction <= 0.97)) == []
}

// Removing a line takes more from the sine in this bin than from the cosine.
test "95% limits hold 95% of the time at a tone whose gain and phase get unequal noise" {
  set_time_limit(120s)
  options = Options { taper: :rectangular }
  trial = Trial { options, has_tones: true, hertz: [2], recordings: 2000 }
  expect trial.coverage().filter(fraction => not (0.935 <= fraction <= 0.965)) == []
}

test "95% limits hold 95% of the time when coherence is within rounding of 1" {
  set_time_limit(120s)
  trial = each(
    Trial { size: 6400, gain: 3e7 },
    Trial { size: 6400, gain: 1e7, has_tones: true, hertz: List.filled_by(7, at => 4 + 4 * at) },
  )

  expect trial.coverage().filter(fraction => not (0.93 <= fraction <= 0.97)) == []
}

test "limits err toward caution where the gain is weak or the segments are nearly the same" {
  set_time_limit(120s)
  trial = each(
    Trial { gain: 0.0 },
    Trial { gain: 0.06 },
    Trial { gain: 0.3 },
    Trial { size: 80, options: Options { overlap: 0.75 } },
    Trial { size: 65, options: Options { overlap: 0.99 } },
  )

  expect trial.coverage().filter(fraction => not (fraction >= 0.94)) == []
}
