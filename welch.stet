// Estimates how a signal's power is spread over frequency, by Welch's method.
//
// The recording is cut into overlapping segments. Each has its trend removed and its ends tapered,
// and their spectra are averaged. A sample that's NaN or infinite is missing, and a segment that
// contains one is skipped.

pub module

// Every call ends with an answer or a Problem. These cover the modules in internal/ too.
must not panic
must terminate

import ./internal/coherence as coherences
import ./internal/confidence
import ./internal/layout { choose, is_valid }
import ./internal/options
import ./internal/problem
import ./internal/response as responses
import ./internal/segments { has_no_gap, is_complete, is_marked_right, lists_all }
import ./internal/spectrum as spectra
import ./internal/split
import ./internal/taper
import ./internal/trend
import ./internal/uncertainty

pub type Options = options.Options
pub type Taper = taper.Taper
pub type Trend = trend.Trend

pub type Spectrum = spectra.Spectrum
pub type Interval = confidence.Interval
pub type Coherence = coherences.Coherence
pub type Response = responses.Response
pub type CrossDensity = responses.CrossDensity
pub type Uncertainty = uncertainty.Uncertainty
pub type PowerSplit = split.PowerSplit
pub type Layout = layout.Layout
pub type Segment = segments.Segment
pub type Status = segments.Status

pub type Problem = problem.Problem

// Estimates the power spectrum of `samples`, which were taken `rate` times a second. Its
// frequencies are `resolution` hertz apart, or a little closer if that doesn't divide the rate.
pub fn spectrum(
  samples: [F64],
  rate: F64,
  resolution: F64,
  options: Options = Options {},
) -> Spectrum fails Problem {
  claim if succeeds {
    identical(result.layout, choose(samples.size, rate, resolution, options.overlap))
  }

  claim if succeeds {
    lists_all(result.segments, result.layout.length, result.layout.step, samples.size)
  }

  claim if succeeds {
    every segment in result.segments { is_marked_right(segment, samples, samples) }
  }

  claim if succeeds { result.averages_used(samples) }

  // A valid recording with no gap is accepted.
  claim if is_valid(samples.size, rate, resolution, options.overlap)
      and has_no_gap(samples, 0, samples.size) {
    succeeds or fails :overflow
  }

  // If it has gaps, one complete segment is enough.
  claim if choose(samples.size, rate, resolution, options.overlap) returns chosen {
    every number: Size {
      if is_complete(number, chosen, samples, samples) { succeeds or fails :overflow }
    }
  }

  spectra.estimate(samples, rate, resolution, options)
}

// Estimates how closely `second` follows `first` at each frequency. They have to be sampled at the
// same moments. A segment is skipped if either has a gap in it, and at least two have to be left.
//
// If `second` is `delay` samples late, its sample `i + delay` is paired with `first[i]`. Positions
// count along `first`, and a partner that would lie past the end of `second` is missing.
pub fn coherence(
  first: [F64],
  second: [F64],
  rate: F64,
  resolution: F64,
  options: Options = Options {},
  delay: Int = 0,
) -> Coherence fails Problem {
  claim if succeeds {
    identical(result.layout, choose(first.size, rate, resolution, options.overlap))
  }

  claim if succeeds {
    lists_all(result.segments, result.layout.length, result.layout.step, first.size)
  }

  claim if succeeds {
    every segment in result.segments { is_marked_right(segment, first, second[delay..]) }
  }

  claim if succeeds {
    result.segments.count(segment => segment.status is :used) >= 2
  }

  claim if succeeds { result.averages_used(first, second[delay..]) }

  // No answer rests on a partner that's missing, or that was never recorded.
  claim if succeeds {
    every segment in result.segments {
      if segment.status is :used {
        has_no_gap(second, segment.start + delay, segment.end + delay)
      }
    }
  }

  // Gaps are never the reason if neither channel has one.
  claim if has_no_gap(first, 0, first.size) and has_no_gap(second, 0, second.size) {
    never (fails :no_complete_segment)
  }

  // The sizes, the rate, the resolution and the overlap are refused first, whatever the delay.
  claim if first.size != second.size { fails :different_sizes(_, _) }
  claim if first.size == second.size
      and choose(first.size, rate, resolution, options.overlap) fails reason {
    fails own and identical(own, reason)
  }

  claim if first.size == second.size
      and choose(first.size, rate, resolution, options.overlap) returns _ {
    (fails :bad_delay(given, _) and given == delay) == not (0 <= delay < first.size)
  }

  // A delay that leaves the second segment short of partners is refused, whatever gaps there are.
  claim if first.size == second.size
      and 0 <= delay < first.size
      and choose(first.size, rate, resolution, options.overlap) returns chosen {
    second_end = chosen.step + chosen.length
    if second_end > first.size {
      if delay > 0 { fails :single_segment }
    } else {
      (fails :delay_too_long(given, most) and given == delay and second_end + most == second.size)
        == (second_end + delay > second.size)
    }
  }

  // `choose` accepts all valid numbers, and then two complete segments are enough.
  claim if first.size == second.size
      and 0 <= delay < first.size
      and choose(first.size, rate, resolution, options.overlap) returns chosen {
    every later: Size {
      every earlier in 0..later {
        if is_complete(earlier, chosen, first, second[delay..])
            and is_complete(later, chosen, first, second[delay..]) {
          succeeds or fails :overflow
        }
      }
    }
  }

  coherences.estimate(first, second, rate, resolution, options, delay)
}

// Estimates how much of `first`, the input, gets through to `second`, the output, and how late it
// arrives. It uses the same pairs and segments as `coherence`, and refuses whatever that does. The
// phase and the cross density show what's left once `delay` is taken out.
pub fn response(
  first: [F64],
  second: [F64],
  rate: F64,
  resolution: F64,
  options: Options = Options {},
  delay: Int = 0,
) -> Response fails Problem {
  claim if coherence(first, second, rate, resolution, options, delay) returns same {
    if succeeds { result.agrees_with(same) } else { fails :overflow }
  }

  claim if coherence(first, second, rate, resolution, options, delay) fails reason {
    fails own and identical(own, reason)
  }

  responses.estimate(first, second, rate, resolution, options, delay)
}
