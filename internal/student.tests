// These were worked out with mpmath, at 40 digits.
test "Student's limit matches a reference" {
  (freedom, level, expected) = each(
    (2.0, 0.1, 0.1421338109),
    (2.0, 0.95, 4.30265273),
    (2.0, 0.999999, 999.99925),
    (2.5, 0.1, 0.1388147679),
    (2.5, 0.95, 3.574654842),
    (3.7, 0.5, 0.7464851535),
    (3.7, 0.999999, 62.29077301),
    (10.0, 0.95, 2.228138852),
    (75.3, 0.95, 1.991972074),
    (1e4, 0.5, 0.6745142845),
    (2e9, 0.1, 0.1256613469),
    (2e9, 0.95, 1.959963986),
    (2e9, 0.999999, 4.891638491),
  )

  expect limit(freedom, level).is_near(expected, 1e-6 * expected)
}

test "with one degree of freedom, Student's limit is a tangent" {
  level = each(0.1, 0.95, 0.999999)
  expected = (pi / 2.0 * level).tan()
  expect limit(1.0, level).is_near(expected, 1e-4 * expected)
}

test "half of the radius's square is the tables' F, for 2 degrees of freedom on top" {
  (freedom, level, expected) = each((2.0, 0.95, 19.0), (10.0, 0.95, 4.103), (60.0, 0.99, 4.977))
  expect (radius(freedom, level).powi(2) / 2.0).is_near(expected, 1e-3)
}

test "Student's limit and radius grow with the level, and the limit stays inside the radius" {
  freedom = each(1.0, 2.0, 2.001, 9.5, 1e12)
  levels = [1e-300, 1e-15, 1e-3, 0.5, 0.95, 0.95.nextafter(1.0), 1.0.nextafter(0.0)]
  expect levels.map(level => limit(freedom, level)).is_sorted()
  expect levels.map(level => radius(freedom, level)).is_sorted()
  top = if freedom < 2.0 { 1e17 } else { 1e9 }
  expect levels.all(level => 0.0 < limit(freedom, level) < radius(freedom, level) < top)
}
