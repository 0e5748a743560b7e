// Moves in space.

part twists

import vectors { Vec3, vec3 }
import ./covariance { Covariance }
import ./frames { check_frame }
import ./fusion { Fusion, check_agreement, is_within }
import ./headings { to_heading }
import ./move2 { Move2 }
import ./parts { from_vec3, joined, split, to_vec3 }
import ./points { Point3 }
import ./problem { Problem }
import ./rotation { Rotation, change_to_error, error_to_change }
import ./rounding { rounding_angle, rounding_share }
import ./spreads { rotation_variance }
import ./swings { check_swing_in_space, has_unknown_angle, turn_variances }

// An x axis that's within this angle of straight up or down has no heading.
const vertical_angle = 1e-9

// Where the frame `to` is and how it's turned, as seen from the frame `from`. The covariance is of
// errors along the x, y and z axes of `from`, and then of small turns about those same axes.
pub type Move3 {
  pub readonly from: Text,
  pub readonly to: Text,
  pub readonly position: Vec3<F64>,
  pub readonly rotation: Rotation,
  pub readonly covariance: Covariance<6>,
  internal readonly reach: F64,  // The largest coordinate that the position was worked out from.
}
  claim @position.is_finite()

pub fn Move3.new(
  from: Str,
  to: Str,
  position: Vec3<F64>,
  rotation: Rotation,
  covariance: Covariance<6>,
) -> Move3 fails Problem {
  claim if succeeds { result.from == from and result.to == to } else { fails :not_finite }
  claim succeeds == position.is_finite()
  claim if succeeds {
    identical(result.position, position) and identical(result.covariance, covariance)
  }

  claim if succeeds { identical(result.rotation, rotation) }

  if not position.is_finite() { fail :not_finite }
  Move3 { from, to, position, rotation, covariance, reach: position.max_abs_component() }
}

// Stays exactly where it is, as the start of a chain does.
pub fn Move3.identity(frame: Str) -> Move3 {
  claim result.from == frame and result.to == frame

  Move3 {
    from: frame,
    to: frame,
    position: Vec3.zero(),
    rotation: Rotation.identity(),
    covariance: Covariance.exact(),
    reach: 0.0,
  }
}

// Makes this move, and then `next`. The errors of the two have to be independent. It's refused if
// an unknown angle in this move would swing the answer further than its smallest deviation.
pub fn Move3.then(self, next: Move3) -> Move3 fails Problem {
  claim (fails :wrong_frame(..)) == (@to != next.from)
  claim if fails {
    fails :wrong_frame(..) or fails :unknown_angle or fails :overflow
  }

  claim if fails :unknown_angle {
    turn_variances(@covariance) > 1.0 and next.position != Vec3.zero()
  }

  claim if succeeds { result.from == @from and result.to == next.to }

  check_frame(@to, next.from)
  lever = @rotation.apply(next.position)
  own = @covariance.sources.map(source => {
    (shift, turn) = split(source)
    joined(shift + turn.cross(lever), turn)
  })

  added = next.covariance.sources.map(source => {
    (shift, turn) = split(source)
    joined(@rotation.apply(shift), @rotation.apply(turn))
  })

  reach = max(@reach, next.reach)
  rotation = @rotation.then(next.rotation)
  answer = computed(@from, next.to, @position + lever, reach, rotation, own + added)
  if has_unknown_angle(@covariance) and next.position != Vec3.zero() {
    check_swing_in_space(@covariance, lever, answer.end_point())
  }

  answer
}

// The move back, from `to` to `from`. It's refused for an unknown angle as `then` is.
pub fn Move3.inverse(self) -> Move3 fails Problem {
  claim if succeeds { result.from == @to and result.to == @from }
  claim if fails { fails :unknown_angle or fails :overflow }
  claim if fails :unknown_angle { turn_variances(@covariance) > 1.0 }

  rotation = @rotation.inverse()
  sources = @covariance.sources.map(source => {
    (shift, turn) = split(source)
    joined(rotation.apply(turn.cross(@position) - shift), -rotation.apply(turn))
  })

  answer = computed(@to, @from, -rotation.apply(@position), @reach, rotation, sources)
  if has_unknown_angle(@covariance) {
    check_swing_in_space(@covariance, -@position, answer.end_point())
  }

  answer
}

// Takes a point that's given in the frame `to`, and returns it in the frame `from`. The errors of
// the move and the point have to be independent. It's refused for an unknown angle as `then` is.
pub fn Move3.transform(self, point: Point3) -> Point3 fails Problem {
  claim (fails :wrong_frame(..)) == (@to != point.frame)
  claim if succeeds { result.frame == @from }
  claim if fails {
    fails :wrong_frame(..) or fails :unknown_angle or fails :overflow
  }

  claim if fails :unknown_angle {
    turn_variances(@covariance) > 1.0 and point.position != Vec3.zero()
  }

  check_frame(@to, point.frame)
  lever = @rotation.apply(point.position)
  own = @covariance.sources.map(source => {
    (shift, turn) = split(source)
    from_vec3(shift + turn.cross(lever))
  })

  added = point.covariance.sources.map(source => from_vec3(@rotation.apply(to_vec3(source))))
  answer = Point3.computed(@from, @position + lever, max(@reach, point.reach), own + added)
  if has_unknown_angle(@covariance) and point.position != Vec3.zero() {
    check_swing_in_space(@covariance, lever, answer)
  }

  answer
}

// Where this move ends, as a point in the frame `from`.
pub fn Move3.end_point(self) -> Point3 fails Problem {
  claim if succeeds { result.frame == @from } else { fails :overflow }

  @transform(Point3(@to, Vec3.zero(), Covariance.exact()))
}

// This move as it's seen on a map, down the z axis of `from`. The heading is where the x axis of
// `to` points, so there's none if that's straight up or down. Compose in space first, since top
// views compose as their moves do only if the frame between them is level.
pub fn Move3.top_view(self) -> Move2 fails Problem {
  claim if succeeds { result.from == @from and result.to == @to }
  claim if succeeds {
    result.position.x == @position.x and result.position.y == @position.y
  }

  claim if fails { fails :no_heading or fails :overflow }
  claim (fails :no_heading) == (@rotation.apply(vec3(1.0, 0.0, 0.0)).xy().length() <= 1e-9)

  forward = @rotation.apply(vec3(1.0, 0.0, 0.0))
  if forward.xy().length() <= vertical_angle { fail :no_heading }
  heading = to_heading(forward.y.atan2(forward.x)) else fail :overflow
  sources = @covariance.sources.map(source => {
    (shift, turn) = split(source)
    [shift.x, shift.y, heading_error(forward, turn)]
  })

  move2.computed(@from, @to, @position.xy(), @reach, heading, sources)
}

// The move that ends a `fraction` of the way from this one's end to `other`'s, in a straight line
// and turning the short way. Its ending frame is named `to`. The two moves have to start in the
// same frame, and have independent errors. Two stops on one chain don't, so use `partway` for
// those.
pub fn Move3.interpolate(self, other: Move3, fraction: F64, to: Str) -> Move3 fails Problem {
  claim if succeeds {
    other.from == @from and result.from == @from and result.to == to
  }

  claim if succeeds { 0.0 <= fraction <= 1.0 }
  claim if @from == other.from and 0.0 <= fraction <= 1.0 { succeeds or fails :overflow }

  check_frame(@from, other.from)
  if not (0.0 <= fraction <= 1.0) { fail :bad_fraction }
  turn = @rotation.turn_to(other.rotation)
  own = @covariance.sources.map(source => felt_partway(source, -turn, 1.0 - fraction))
  others = other.covariance.sources.map(source => felt_partway(source, turn, fraction))
  position = @position * (1.0 - fraction) + other.position * fraction
  reach = max(@reach, other.reach)
  computed(@from, to, position, reach, @rotation.turned(turn * fraction), own + others)
}

// The first `fraction` of this move, with that fraction of its error, ending in a frame named `to`.
pub fn Move3.partway(self, fraction: F64, to: Str) -> Move3 fails Problem {
  claim if succeeds {
    result.from == @from and result.to == to and 0.0 <= fraction <= 1.0
  }

  claim if 0.0 <= fraction <= 1.0 { succeeds or fails :overflow }

  Move3.identity(@from).interpolate(self, fraction, to)
}

// How many standard deviations apart two independent estimates of one move are, which is their
// Mahalanobis distance. It's infinite if they differ in a way in which both are exact.
pub fn Move3.disagreement(self, other: Move3) -> F64 fails Problem {
  claim (fails :wrong_frame(..)) == (other.from != @from or other.to != @to)
  claim if fails { fails :wrong_frame(..) or fails :overflow }

  fusion = @fusion(other)
  fusion.weigh(@gaps(other, fusion)).sigmas
}

// Whether two independent estimates can describe the same move.
pub fn Move3.agrees_with(self, other: Move3, max_sigmas: F64) -> Bool fails Problem {
  claim if succeeds { result == (@disagreement(other) <= max_sigmas) }
  claim if succeeds { other.from == @from and other.to == @to }
  claim if other.from == @from and other.to == @to and 0.0 <= max_sigmas <= F64.max_value() {
    succeeds or fails :overflow
  }

  is_within(@disagreement(other), max_sigmas)
}

// Combines two independent estimates of one move, unless they disagree by more than `max_sigmas`.
pub fn Move3.fuse(self, other: Move3, max_sigmas: F64) -> Move3 fails Problem {
  claim if succeeds { @disagreement(other) <= max_sigmas <= F64.max_value() }
  claim if fails :disagreement(..) { not (@disagreement(other) <= max_sigmas) }
  claim if succeeds {
    other.from == @from and other.to == @to and result.from == @from and result.to == @to
  }

  claim if other.from == @from and other.to == @to and 0.0 <= max_sigmas <= F64.max_value() {
    succeeds or fails :disagreement(..) or fails :overflow
  }

  fusion = @fusion(other)
  gaps = @gaps(other, fusion)
  weighing = fusion.weigh(gaps)
  check_agreement(weighing.sigmas, max_sigmas)
  (position, rotation) = @meet(other, fusion, gaps, weighing.correction)
  computed(@from, @to, position, max(@reach, other.reach), rotation, fusion.sources())
}

fn Move3.fusion(self, other: Move3) -> Fusion<6> fails Problem {
  check_frame(@from, other.from)
  check_frame(@to, other.to)
  Fusion(@covariance, other.covariance, magnitudes(max(@reach, other.reach)))
}

// The size of the numbers that each of a move's quantities is worked out from.
internal fn magnitudes(reach: F64) -> [F64; 6] { [reach, reach, reach, 1.0, 1.0, 1.0] }

// How far a small turn swings the heading of the unit vector `forward`, which isn't vertical. If it
// slopes, a tilt about the level line beneath it swings it too, by the tangent of that slope.
fn heading_error(forward: Vec3<F64>, turn: Vec3<F64>) -> F64 {
  // Rounding leaves a slope in a level axis, which an unknown tilt would magnify.
  if forward.z.abs() <= rounding_share { return turn.z }
  turn.z - turn.xy().dot(forward.xy()) * (forward.z / forward.xy().length_squared())
}

// What an error at the far end of a path does a `fraction` of the way along it. The whole path
// turns through `path_turn`.
fn felt_partway(error: [F64; 6], path_turn: Vec3<F64>, fraction: F64) -> [F64; 6] {
  (shift, turn) = split(error)
  change = error_to_change(path_turn, turn) * fraction
  joined(shift * fraction, change_to_error(path_turn * fraction, change))
}

// Builds the answer to a calculation, unless that overflowed.
internal fn computed(
  from: Str,
  to: Str,
  position: Vec3<F64>,
  input_reach: F64,
  rotation: Rotation,
  take sources: List<[F64; 6]>,
) -> Move3 fails Problem {
  claim if succeeds { result.from == from and result.to == to } else { fails :overflow }

  if not position.is_finite() { fail :overflow }
  reach = max(input_reach, position.max_abs_component())
  Move3 { from, to, position, rotation, covariance: Covariance.from_sources(sources), reach }
}
