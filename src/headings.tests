test "a heading that's in range is kept exactly" (heading: Heading) {
  expect to_heading(heading) == heading
}

test "whole turns are taken off" {
  expect to_heading(-pi) == pi and to_heading(tau) == 0.0
  expect to_heading(1.0 + F64(each(-1000, -1, 1, 1000)) * tau) is some(h) and h.is_near(1.0, 1e-12)
  expect to_heading(each(F64.nan(), F64.infinity())) is none
}
