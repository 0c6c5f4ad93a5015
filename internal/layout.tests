fn length_for(rate: F64, resolution: F64) -> Int { choose(100_000, rate, resolution, 0.5).length }

test length_for {
  1000.0, 1.0   => 1000
  1000.0, 3.0   => 334
  44100.0, 10.0 => 4410
  2.1, 0.3      => 7
  0.3, 0.1      => 3
  1.0, 0.00001  => 100_000
}

fn step_for(length: Size, overlap: F64) -> Int { choose(length, F64(length), 1.0, overlap).step }

test step_for {
  8, 0.0                   => 8
  8, 0.5                   => 4
  9, 0.5                   => 5
  8, 0.75                  => 2
  1000, 0.9999999999999999 => 1
}

test "an overlap shares what exact arithmetic would, rounded down" {
  whole = each(3, 7, 100)
  for part in 0..whole {
    for length in 3..=1000 {
      expect step_for(length, F64(part) / F64(whole)) == length - length * part / whole
    }
  }
}

test "a rate or a resolution has to be a finite number above 0" {
  bad = each(0.0, -1.0, F64.nan(), F64.infinity())
  expect choose(100, bad, 1.0, 0.5) fails :bad_rate(_)
  expect choose(100, 10.0, bad, 0.5) fails :bad_resolution(_)
}

test "an overlap has to leave a step" {
  expect choose(100, 10.0, 1.0, each(-0.1, 1.0, 50.0, F64.nan())) fails :bad_overlap(_)
}

fn refusal(sample_count: Size, rate: F64, resolution: F64) -> Text {
  _ = choose(sample_count, rate, resolution, 0.5) catch problem { return "{problem}" }
  "none"
}

test refusal {
  100, 100.0, 1.0 => "none"
  99, 100.0, 1.0  => "this resolution needs at least 100 samples"
  0, 100.0, 1.0   => "this resolution needs at least 100 samples"
  99, 30.0, 15.0  => "the resolution has to be less than 15, which is half the rate"
}

test "the limit in a refusal is just where resolutions start to be refused" (
  tenths: u32,
  wanted: F64,
) {
  rate = (F64(tenths) + 1.0) / 10.0
  _ = choose(99, rate, rate + wanted.abs(), 0.5) catch problem {
    :resolution_too_coarse(limit) = problem else return
    expect choose(99, rate, limit, 0.5) fails :resolution_too_coarse(_)
    expect choose(99, rate, limit * (1.0 - 1e-14), 0.5) succeeds
    return
  }

  panic("a segment can't be one sample")
}

expect choose(99, 1e300, 1e-300, 0.5) fails :too_few_samples(_)
expect choose(99, 1e-300, 1e300, 0.5) fails :resolution_too_coarse(_)

expect choose(99, 1.0, 0.1, 0.5).frequencies() == [0.0, 0.1, 0.2, 0.3, 0.4, 0.5]
expect choose(99, 5.0, 1.0, 0.5).frequencies() == [0.0, 1.0, 2.0]
expect choose(99, 1.6e308, 4e307, 0.5).frequencies() == [0.0, 4e307, 8e307]

test "frequencies rise from 0, never pass half the rate, and reach it if the length is even" (
  rate: F64,
) {
  if not is_positive(rate.abs()) { return }
  half_rate = rate.abs() / 2.0
  for length in 3..=200 {
    frequencies = Layout { rate: rate.abs(), length, step: 1 }.frequencies()
    expect frequencies[0] == 0.0 and frequencies.is_sorted()
    expect frequencies.all(frequency => frequency <= half_rate)
    if length % 2 == 0 { expect frequencies.last() == half_rate }
  }
}

test "the resolution is the coarsest that's as fine as the one wanted" (rate: u16, tenths: u8) {
  wanted = (F64(tenths) + 1.0) / 10.0
  layout = choose(1_000_000, F64(rate) + 100.0, wanted, 0.5)
  expect layout.resolution() <= wanted * (1.0 + 1e-14)
  expect layout.rate / F64(layout.length - 1) > wanted
}

test "any numbers give a layout that fits, or a refusal" (rate: F64, wanted: F64, overlap: F64) {
  layout = choose(1000, rate, wanted, overlap) catch _ { return }
  expect layout.length <= 1000
}
