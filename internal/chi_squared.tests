fn has_limits(freedom: F64, tail: F64, low: F64, high: F64) -> Bool {
  actual = limits(freedom, tail)
  actual.0.is_near(low, 1e-10 * low) and actual.1.is_near(high, 1e-10 * high)
}

// These were worked out with mpmath, at 40 digits.
test "chi-squared limits match a reference" {
  expect has_limits(1.0, 0.025, 0.00098206911717526, 5.0238861873149)
  expect has_limits(2.0, 0.025, 0.05063561596858, 7.3777589082279)
  expect has_limits(3.7, 0.05, 0.59386486397726, 8.9971355676277)
  expect has_limits(7.0, 0.5, 6.3458111955215, 6.3458111955215)
  expect has_limits(10.0, 0.025, 3.2469727802368, 20.483177350807)
  expect has_limits(100.0, 0.005, 67.327563305479, 140.16948944231)
  expect has_limits(1000.0, 0.4, 988.05053927348, 1010.7018606419)
  expect has_limits(20000000.0, 0.025, 19987605.993769, 20012397.794843)
  expect has_limits(1.0, 5e-17, 3.9269908169872e-33, 70.336653079151)
  expect has_limits(50.0, 5e-17, 4.9914139334524, 182.84101436592)
}

test "a smaller tail gives wider chi-squared limits" (tenths: u16, halvings: u8) {
  freedom = 1.0 + F64(tenths) / 10.0
  tail = 0.4.ldexp(-Int(halvings % 54))
  (inner, outer) = (limits(freedom, tail), limits(freedom, tail / 2.0))
  expect 0.0 < outer.0 < inner.0 < inner.1 < outer.1
}

test "chi-squared limits are in order even where they meet" {
  (low, high) = limits(F64(each(10..100)) / 10.0, 0.5)
  expect low <= high
}

test "chi-squared limits converge for one segment or a billion, and for any tail" {
  set_time_limit(120s)
  freedom = 1.7.powi(each(0..=41))
  (low, high) = limits(freedom, each(5e-17, 0.025, 0.5))
  expect 0.0 < low <= high < freedom + 13.0 * freedom.sqrt() + 80.0
}

test "a sum that can't converge is refused" {
  expect limits(each(0.0, -1.0, F64.nan(), F64.infinity()), 0.025) fails :numerical_failure
  expect lower_series(2.0, F64.nan()) fails :numerical_failure
  expect upper_fraction(2.0, F64.nan()) fails :numerical_failure
}
