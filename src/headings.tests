test "a heading that's in range is kept exactly" (heading: Heading) {
  expect to_heading(heading) == heading
}

test "whole turns are taken off" {
  expect to_heading(-pi) == pi and to_heading(tau) == 0.0
  expect to_heading(1.0 + F64(each(-1000, -1, 1, 1000)) * tau) is some(h) and h.is_near(1.0, 1e-12)
  expect to_heading(each(F64.nan(), F64.infinity())) is none
}

test "179 degrees and -179 degrees are 2 degrees apart" {
  (left, right) = ((179.0).to_radians(), (-179.0).to_radians())
  expect turn_between(left, right).to_degrees().is_near(2.0, 1e-12)
  expect turn_between(right, left).to_degrees().is_near(-2.0, 1e-12)
  expect turn_between(0.0, pi) == pi and turn_between(pi, 0.0) == pi
}
