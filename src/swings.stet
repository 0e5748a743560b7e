// An unknown angle swings a step around a circle, which no covariance describes. The swing is the
// furthest that a position moves, to first order, for one radian of error in the unknown angles.

import vectors { Vec2, Vec3, vec2, vec3 }
import ./covariance { Covariance }
import ./parts { from_vec3, joined, split }
import ./points { Point2, Point3 }
import ./problem { Problem }
import ./rounding { rounding_share }
import ./sources { extract }
import ./spreads { rotation_spread, rotation_variance, spread_of }

// An angle is unknown if its variance is over a square radian. The rest is for rounding, so that a
// deviation of exactly 1 is still known at the end of a long chain.
const max_known_variance = 1.0 + 1e-11

internal fn has_unknown_heading(covariance: Covariance<3>) -> Bool {
  covariance.rows[2][2] > max_known_variance
}

// Refuses `answer` if a move's unknown heading swings the far end of `lever` too far for it. The
// lever starts where the move ends, and is along the axes of `from`.
internal fn check_swing_in_plane(covariance: Covariance<3>, lever: Vec2<F64>, answer: Point2)
    fails Problem {
  claim if fails { fails :unknown_angle or fails :overflow }

  // The shift that comes with a turn is how the earlier steps swing.
  var sources = covariance.sources
  [x, y, turn] = extract(edit sources, 2)
  swing = vec2(x, y) / turn + lever.perpendicular()
  check_swing(swing.x.hypot(swing.y), answer.ellipse(1.0).minor_radius, answer.reach)
}

// What a rotation's variances add up to. The claims use this, so that they owe nothing to the code.
internal spec fn turn_variances(covariance: Covariance<6>) -> F64 {
  covariance.rows[3][3] + covariance.rows[4][4] + covariance.rows[5][5]
}

// Whether the rotation's variance about any axis is over the limit. It isn't if the limit less the
// rotation's table is positive definite, which is far quicker to test than the axes are to find.
internal fn has_unknown_angle(covariance: Covariance<6>) -> Bool {
  claim if result { turn_variances(covariance) > 1.0 }

  if rotation_variance(covariance) <= max_known_variance { return false }
  var room = [[0.0; 3]; 3]
  for i in 0..3 {
    room[i][i] = max_known_variance
    for j in 0..3 { room[i][j] -= covariance.rows[3 + i][3 + j] }
  }

  for k in 0..3 {
    if room[k][k] <= 0.0 { return true }
    for i in k + 1..3 {
      for j in k + 1..3 { room[i][j] -= room[i][k] * room[k][j] / room[k][k] }
    }
  }

  false
}

// Refuses `answer` if a move's unknown angles swing the far end of `lever` too far for it. The
// lever starts where the move ends, and is along the axes of `from`.
internal fn check_swing_in_space(covariance: Covariance<6>, lever: Vec3<F64>, answer: Point3)
    fails Problem {
  claim if fails { fails :unknown_angle or fails :overflow }

  axes = rotation_spread(covariance).axes
  var sources = covariance.sources.map(source => {
    (shift, turn) = split(source)
    joined(shift, vec3(turn.dot(axes[0]), turn.dot(axes[1]), turn.dot(axes[2])))
  })

  // The shift that comes with a turn is how the earlier steps swing. The widest angle is taken out
  // first, so the trace that its rounding leaves about the other axes goes with it.
  var swings = List<[F64; 3]>()
  for i, axis in axes {
    source = extract(edit sources, 3 + i)
    deviation = source[3 + i]
    if deviation * deviation <= max_known_variance { break }
    swings.push(from_vec3(split(source).0 / deviation + axis.cross(lever)))
  }

  check_swing(spread_of(swings).radii[0], answer.ellipsoid(1.0).radii[2], answer.reach)
}

// `reach` is the largest coordinate that the position was worked out from.
fn check_swing(swing: F64, smallest_deviation: F64, reach: F64) fails Problem {
  if swing > smallest_deviation + rounding_share * reach { fail :unknown_angle }
}
