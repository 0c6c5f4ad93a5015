// The fit is linear in the output's noise, so its standard errors can be worked out exactly, from
// what each sample does to it. These tests hold a response's limits against those.

import math { pi }
import welch { Options, Taper, Trend }
import ../internal/plain
import ./cases { Case }
import ./long_tones

type Pair = (F64, F64)

fn times(a: Pair, b: Pair) -> Pair { (a.0 * b.0 - a.1 * b.1, a.0 * b.1 + a.1 * b.0) }
fn conjugate(a: Pair) -> Pair { (a.0, -a.1) }
fn power(a: Pair) -> F64 { a.0 * a.0 + a.1 * a.1 }

// One bin of each segment. `probe[t]` is that bin of a segment that has only a 1 at t.
fn bin_values(samples: [F64], starts: [Int], probe: [Pair]) -> List<Pair> {
  starts.map(start => {
    var re = 0.0, im = 0.0
    for at, weight in probe {
      re += weight.0 * samples[start + at]
      im += weight.1 * samples[start + at]
    }

    (re, im)
  })
}

// The standard errors along the fit and across it, for white noise that's as strong as what the fit
// leaves over. It's none if the input has little more than rounding errors in this bin.
fn standard_errors(first: [F64], second: [F64], starts: [Int], probe: [Pair]) -> Pair? {
  (x, y) = (bin_values(first, starts, probe), bin_values(second, starts, probe))
  input_power = x.sum(value => power(value))
  if input_power < 1e-16 { return none }

  var fit = (0.0, 0.0), effects = List.filled(first.size, (0.0, 0.0))
  for number, start in starts {
    factor = times(conjugate(x[number]), (1.0 / input_power, 0.0))
    term = times(factor, y[number])
    fit = (fit.0 + term.0, fit.1 + term.1)
    for at, weight in probe {
      (before, added) = (effects[start + at], times(factor, weight))
      effects[start + at] = (before.0 + added.0, before.1 + added.1)
    }
  }

  var left_over = 0.0
  for number, value in y {
    fitted = times(fit, x[number])
    left_over += power((value.0 - fitted.0, value.1 - fitted.1))
  }

  // This is what noise of variance 1 would leave over, on average.
  expected = F64(starts.size) * probe.sum(weight => power(weight))
    - input_power * effects.sum(effect => power(effect))

  angle = fit.1.atan2(fit.0)
  turned = effects.map(effect => times(effect, (angle.cos(), -angle.sin())))
  (along, across) = (turned.sum(part => part.0 * part.0), turned.sum(part => part.1 * part.1))
  ((along * left_over / expected).sqrt(), (across * left_over / expected).sqrt())
}

// A normal error stays within this many standard errors 93.7% of the time.
const least_reach = 1.86

// The input is a tone, or noise if `hertz` is 0. The output is `gain` times that, plus white noise.
fn check_widths(case: Case, hertz: F64, gain: F64) {
  var first = if hertz == 0.0 {
    plain.noise(case.size, case.seed +% 1)
  } else {
    plain.sine(case.size, 1.0, hertz, case.rate, phase: F64(case.seed % 7))
  }

  for gap in case.gaps { first[gap] = F64.nan() }
  second = plain.mix(first.map(sample => gain * sample), plain.noise(case.size, case.seed))
  starts = plain.complete_starts(first, case.length, case.options.overlap)
  if starts.size < 2 { return }

  response = welch.response(first, second, case.rate, case.resolution(), case.options)
  (all, spikes) = (response.uncertainty(0.95), case.spikes())
  for bin in 2..all.size - 2 {
    limits = all[bin] else continue
    probe = spikes.map(spike => plain.fourier(spike, bin))
    (along, across) = standard_errors(first, second, starts, probe) else continue
    found = response.gain[bin] else panic("it has limits")
    expect limits.high_gain - found >= least_reach * along
    expect limits.low_gain == 0.0 or found - limits.low_gain >= least_reach * along
    expect limits.phase_margin == pi or found * limits.phase_margin.sin() >= least_reach * across
  }
}

const overlaps = [0.5, 0.0, 0.1, 0.25, 0.34, 0.6, 0.67, 0.75, 0.8, 0.9, 0.95, 0.97, 0.98, 0.99]

type Length = Int where 8 <= it <= 120
type OverlapChoice = Int where 0 <= it < overlaps.size
type Gaps = List<u8> where it.size <= 2
type Decades = Int where 0 <= it <= 8

test "95% limits are as wide as the fit's errors call for, with any input and options" (
  length: Length,
  overlap: OverlapChoice,
  taper: Taper,
  trend: Trend,
  gaps: Gaps,
  quarter_hertz: u8,
  gain: Decades,
  seed: u64,
) {
  set_time_limit(120s)
  size = length + 1 + Int(seed % 1009) % (8 * length)
  case = Case {
    rate: F64(length),
    length,
    size,
    options: Options { overlap: overlaps[overlap], trend, taper },
    gaps: gaps.map(gap => Int(gap) * size / 256),
    seed,
  }

  check_widths(case, F64(Int(quarter_hertz) % (2 * length)) / 4.0, F64(10.pow(gain)))
}

test "limits are wide enough near the spectrum's ends, where the trend and a mirror image matter" {
  set_time_limit(120s)
  options = Options { overlap: each(0.5, 0.67), trend: each(Trend.all), taper: each(Taper.all) }
  case = Case { rate: 32.0, length: 32, size: 1600, options }
  for hertz in [0.25, 1.0, 1.5, 2.0, 2.5, 5.0, 13.5, 14.5, 15.75] {
    check_widths(case, hertz, 1000.0)
  }
}

test "limits are wide enough far from a tone, when segments overlap almost entirely" {
  set_time_limit(120s)
  options = Options { overlap: 0.99, taper: each(Taper.all) }
  check_widths(Case { rate: 110.0, length: 110, size: 1100, options }, 10.5, 1e5)
}

test "limits are wide enough however faint the noise is, though long sums round" {
  set_time_limit(120s)
  case = Case { rate: 16.0, length: 16, size: each(160, 16_000) }
  hertz = each(0.0, 4.0, 4.3)
  for half_decades in 8..18 { check_widths(case, hertz, 10.0.pow(F64(half_decades) / 2.0)) }
}

test "limits are wide enough for long recordings of a tone" {
  set_time_limit(120s)
  tone = each(long_tones.all)
  case = Case {
    rate: F64(tone.rate),
    length: tone.rate,
    size: tone.size,
    options: tone.options,
    seed: 0,
  }

  check_widths(case, tone.hertz, tone.gain)
}
