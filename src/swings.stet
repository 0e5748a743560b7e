// An unknown angle swings a step around a circle, which no covariance describes. The swing is the
// furthest that a position moves, to first order, for one radian of error in the unknown angles.

import ./problem { Problem }
import ./rounding { rounding_share }

// An angle is unknown if its variance is over a square radian. The rest is for rounding, so that a
// deviation of exactly 1 is still known at the end of a long chain.
internal const max_known_variance = 1.0 + 1e-11

// `reach` is the largest coordinate that the position was worked out from.
internal fn check_swing(swing: F64, smallest_deviation: F64, reach: F64) fails Problem {
  if swing > smallest_deviation + rounding_share * reach { fail :unknown_angle }
}
