// Thresholds and the sizes of ellipses are both given in "sigmas": standard deviations, measured as
// a Mahalanobis distance.

import ./problem { Problem }

// How many quantities are uncertain: 2 for a Point2, 3 for a Point3 or a Move2, and 6 for a Move3.
// Leave out any that are exact.
pub type Dimensions = Int where 1 <= it <= 6

internal fn check_sigmas(sigmas: F64) fails Problem {
  if not (sigmas.is_finite() and sigmas >= 0.0) { fail :bad_sigmas }
}

// The sigmas that a normally distributed error stays within, with the given probability.
pub fn quantile(probability: F64, dimensions: Dimensions) -> F64 fails Problem {
  claim if 0.0 < probability < 1.0 {
    succeeds and 0.0 <= result <= 16.0
  } else {
    fails :bad_probability
  }

  if not (0.0 < probability < 1.0) { fail :bad_probability }

  // The chance of being beyond 16 is less than the gap between 1 and any float below it.
  var low = 0.0, high = 16.0
  for _ in 0..64 {
    invariant 0.0 <= low <= 16.0 and 0.0 <= high <= 16.0

    middle = (low + high) / 2.0
    if chance_beyond(middle, dimensions) > 1.0 - probability { low = middle } else { high = middle }
  }

  high
}

// The tail of the chi distribution, which gains one term for each two dimensions.
fn chance_beyond(sigmas: F64, dimensions: Dimensions) -> F64 {
  x = sigmas * sigmas / 2.0
  var chance = if dimensions % 2 == 1 { x.sqrt().erfc() } else { 0.0 }
  for lower in (dimensions % 2)..dimensions by 2 {
    power = F64(lower) / 2.0
    chance += x.pow(power) * (-x).exp() / (power + 1.0).gamma()
  }

  chance
}
