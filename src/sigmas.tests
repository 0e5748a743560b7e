test "the quantiles match a printed table of chi-square" {
  at_95 = [3.841459, 5.991465, 7.814728, 9.487729, 11.070498, 12.591587]
  at_99 = [6.634897, 9.210340, 11.344867, 13.276704, 15.086272, 16.811894]
  dimensions = each(1..=6)
  expect quantile(0.95, dimensions).powi(2).is_near(at_95[dimensions - 1], 1e-6)
  expect quantile(0.99, dimensions).powi(2).is_near(at_99[dimensions - 1], 1e-6)
}

test "the highest probability is within the search" {
  expect 8.0 < quantile((1.0).nextafter(0.0), each(1..=6)) < 10.0
}

test "a probability has to be between 0 and 1" {
  expect quantile(each(0.0, 1.0, 95.0, F64.nan()), 2) fails :bad_probability
}
