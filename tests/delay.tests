import math { pi }
import welch { Options, Problem, Response, Segment, Status }
import ../internal/plain
import ./cases { Case, Choices, by_seconds, is_about, real_cases, two_hertz, untouched }

fn statuses(first: [F64], second: [F64], delay: Int) -> List<Status> {
  by_seconds(first, second, delay).segments.map(segment => segment.status)
}

// The reason for which both calls are refused.
fn refusal(
  first: [F64],
  second: [F64],
  delay: Int,
  rate: F64 = 8.0,
  resolution: F64 = 1.0,
  options: Options = untouched,
) -> Problem? {
  _ = welch.coherence(first, second, rate, resolution, options, delay) catch problem {
    expect welch.response(first, second, rate, resolution, options, delay) fails same
      and same == problem
    return problem
  }

  none
}

// A tone of 19 samples, and the same tripled and 3 samples late.
const source = two_hertz([2.0, 2.0]) + List.filled(3, 0.0)
const tripled = List.filled(3, 9.0) + two_hertz([6.0, 6.0])

test "a tone that's tripled and 3 samples late has gain 3 and phase 0, given its delay" {
  response = by_seconds(source, tripled, 3)
  expect response.segments
    == [Segment { start: 0, end: 8, status: :used }, Segment { start: 8, end: 16, status: :used }]
  expect is_about(response.first_density[2], 2.0) and is_about(response.second_density[2], 18.0)
  expect is_about(response.gain[2], 3.0) and is_about(response.phase[2], 0.0)
  expect is_about(response.coherence[2], 1.0)
}

test "the phase and the cross density show what's left once the delay is taken out" {
  first = List.filled_by(18, at => [2.0, 0.0, -2.0, 0.0][at % 4])
  second = List.filled_by(18, at => [0.0, 6.0, 0.0, -6.0][at % 4])
  (delay, phase) = each((0, -pi / 2.0), (1, 0.0), (2, pi / 2.0))
  response = by_seconds(first, second, delay)
  expect is_about(response.phase[2], phase) and is_about(response.gain[2], 3.0)
  expect is_about(response.cross_density[2].real, 6.0 * phase.cos())
  expect is_about(response.cross_density[2].imaginary, 6.0 * phase.sin())
}

test "a late tone that only partly follows the input is partly explained, given its delay" {
  first = two_hertz([4.0, 1.0]) + List.filled(5, 0.0)
  response = by_seconds(first, List.filled(5, 7.0) + two_hertz([1.0, 1.0]), 5)
  expect is_about(response.coherence[2], 25.0 / 34.0) and is_about(response.gain[2], 5.0 / 17.0)

  split = response.band_split(0.0, 4.0)
  expect is_about(split.explained, 25.0 / 68.0) and is_about(split.unexplained, 9.0 / 68.0)
  expect is_about(split.undecided, 0.0)
}

test "a gap's position counts along the first channel" {
  var first = plain.noise(37, 1), second = plain.noise(37, 2)
  second[20] = F64.nan()
  expect statuses(first, second, 3) == [:used, :used, :skipped(17), :used]

  first[18] = F64.nan()
  expect statuses(first, second, 3) == [:used, :used, :skipped(17), :used]
  expect statuses(first, second, 1) == [:used, :used, :skipped(18), :used]
  expect statuses(first, second, 5) == [:used, :skipped(15), :skipped(18), :used]
}

test "a gap in the samples that the delay leaves out changes nothing" {
  second = [F64.nan(), F64.infinity(), F64.nan()] + two_hertz([6.0, 6.0])
  expect by_seconds(source, second, 3) == by_seconds(source, tripled, 3)
}

test "a segment that reaches past the second channel's end is listed, and skipped" {
  (first, second) = (plain.noise(32, 1), plain.noise(32, 2))
  expect statuses(first, second, 1) == [:used, :used, :used, :skipped(31)]
  expect statuses(first, second, 8) == [:used, :used, :used, :skipped(24)]
  expect statuses(first, second, 9) == [:used, :used, :skipped(23), :skipped(24)]
  expect statuses(first, second, 16) == [:used, :used, :skipped(16), :skipped(24)]
}

test "a delay that leaves fewer than two segments is refused as too long" {
  (first, second) = (plain.noise(32, 1), plain.noise(32, 2))
  delay = each(17, 24, 25, 31)
  expect refusal(first, second, delay) == Problem.delay_too_long(delay, 16)
}

// The reason at a rate of 64, where segments of 64 samples start every 32.
fn reason(first: [F64], second: [F64], delay: Int) -> Text {
  problem = refusal(first, second, delay, 64.0, 1.0, Options {}) else return "none"
  "{problem}"
}

test "a delay that's too long is refused with the longest that isn't, before any gap" {
  var first = plain.noise(1000, 1)
  second = plain.noise(1000, 2)
  listed = welch.response(first, second, 64.0, 1.0, delay: 904).segments
  expect listed.count(segment => segment.is_used()) == 2
  expect welch.coherence(first, second, 64.0, 1.0, delay: 904).segments == listed

  if each(false, true) { first[10] = F64.nan() }
  delay = each(905, 950)
  expect reason(first, second, delay)
    == "a delay of {delay} leaves fewer than two segments: the longest that leaves two is 904"
  expect reason(first, second, 1000) == "the delay has to be from 0 to 999 samples, not 1000"
}

test "with a delay and room for one segment, the reason is that two are needed" {
  first = each(plain.noise(70, 1), List.filled(70, F64.nan()))
  expect reason(first, plain.noise(70, 2), each(1, 10, 69))
    == "coherence needs two complete segments, since one always looks perfect"
}

test "if every segment has a gap and the delay isn't too long, the reason is the gaps" {
  (size, delay) = each((1000, 10), (1000, 904), (70, 0))
  expect reason(List.filled(size, F64.nan()), plain.noise(size, 2), delay)
    == "every segment has a gap: a coarser resolution makes them shorter"
}

test "a delay below 0, or of the channels' size or more, is refused" {
  delay = each(-1, 19, 20, Int.min_value(), Int.max_value())
  problem = refusal(source, tripled, delay) else panic("it's out of range")
  expect problem == :bad_delay(delay, 19)
  expect "{problem}" == "the delay has to be from 0 to 18 samples, not {delay}"
}

test "the sizes, the rate, the resolution and the overlap are refused before the delay" {
  delay = each(-1, 3, 19)
  expect refusal(source, tripled[1..], delay) is some(:different_sizes(19, 18))
  expect refusal(source, tripled, delay, rate: 0.0) is some(:bad_rate(_))
  expect refusal(source, tripled, delay, resolution: -1.0) is some(:bad_resolution(_))
  expect refusal(source, tripled, delay, resolution: 4.0) is some(:resolution_too_coarse(_))
  expect refusal(source, tripled, delay, resolution: 0.1) is some(:too_few_samples(_))
  expect refusal(source, tripled, delay, options: Options { overlap: 1.0 }) is some(:bad_overlap(_))
}

test "the delay is refused before the segments are counted" {
  expect refusal(source, List.filled(19, F64.nan()), -1) is some(:bad_delay(-1, 19))
  expect refusal(source[..8], tripled[..8], 8) is some(:bad_delay(8, 8))
}

test "empty channels are refused as too short, and not for their delay of 0" {
  expect refusal([], [], 0) is some(:too_few_samples(_))
}

test "giving the delay restores the gain that it cost" {
  first = plain.noise(6430, 1)
  second = plain.late(first.map(sample => 0.5 * sample), 24)
  gains = welch.response(first, second, 64.0, 1.0).gain.filter_map(gain => gain).sorted_by(x => x)
  expect gains[gains.size / 2].is_near(0.19, 0.02)

  response = welch.response(first, second, 64.0, 1.0, delay: 24)
  expect response.segments.map(segment => segment.status) == List.filled(199, Status.used)
  expect response.gain.all(gain => is_about(gain, 0.5))
  expect response.phase.all(phase => is_about(phase, 0.0))
  expect response.coherence.all(value => is_about(value, 1.0))
  expect response.uncertainty().all(found => found is some(limits) and limits.phase_margin < 1e-7)
}

test "one sample of delay that isn't given can put the gain outside very tight limits" {
  set_time_limit(120s)
  first = plain.noise(640_000, 1)
  second = plain.mix(plain.late(first, 1), plain.noise(640_000, 2).map(sample => 0.01 * sample))
  response = welch.response(first, second, 64.0, 1.0)
  limits = response.uncertainty()
  for hertz in 2..=30 {
    expect response.gain[hertz] is some(gain) and 0.9975 < gain < 0.9995
    expect limits[hertz] is some(found) and found.high_gain < 1.0
  }
}

fn check_late_copy(case: Case, delay: Size, filler: F64) {
  first = case.samples()
  second = plain.late(first, delay, filler)
  starts = plain.complete_starts(first[..first.size - delay], case.length, case.options.overlap)
  if starts.size < 2 { return }

  response = welch.response(first, second, case.rate, case.resolution(), case.options, delay)
  used = response.segments.filter(segment => segment.is_used())
  expect used.map(segment => Int(segment.start)) == starts
  expect response.gain.filter_map(gain => gain).all(gain => is_about(gain, 1.0))
  expect response.phase.filter_map(phase => phase).all(phase => is_about(phase, 0.0))
  expect response.coherence.filter_map(value => value).all(value => is_about(value, 1.0))
}

test "a late copy has gain 1, phase 0 and coherence 1, whatever came before it" (
  choices: Choices,
  delay: u8,
  filler: F64,
) {
  case = choices.short_case()
  check_late_copy(case, Int(delay) % case.size, filler)
}

test "a late copy has gain 1, phase 0 and coherence 1 at real sizes and rates" {
  check_late_copy(each(real_cases), each(1, 600), 1e300)
}

// What's wrong with a delay that would leave fewer than two segments of a recording with no gap.
fn delay_problem(case: Case, delay: Size) -> Problem? {
  silence = List.filled(case.size, 0.0)
  workable = List.filled_by(case.size, tried => tried).filter(tried => {
    plain.complete_starts(silence[tried..], case.length, case.options.overlap).size >= 2
  })

  if delay == 0 or workable.has(delay) { return none }
  longest = workable.max() else return Problem.single_segment
  Problem.delay_too_long(delay, longest)
}

test "a delay gives just what shifting by hand does, or is refused as that is unless it's too long" (
  choices: Choices,
  second_gap: u8?,
  wanted: u8,
) {
  case = choices.short_case()
  (first, second, delay) = (case.samples(), case.follower(second_gap), Int(wanted) % case.size)
  (rate, resolution, options) = (case.rate, case.resolution(), case.options)
  shifted = plain.partners(second, delay)
  expected = welch.coherence(first, shifted, rate, resolution, options) catch problem {
    expect refusal(first, second, delay, rate, resolution, options)
      == (delay_problem(case, delay) else problem)
    return
  }

  expect welch.coherence(first, second, rate, resolution, options, delay) == expected
  expect welch.response(first, second, rate, resolution, options, delay)
    == welch.response(first, shifted, rate, resolution, options)
}
