// Moves in the plane.

import vectors { Vec2, vec2 }
import ./covariance { Covariance }
import ./frames { check_frame }
import ./fusion { Fusion, check_agreement, is_within }
import ./headings { Heading, apart, heading_between, to_heading, turn_between, turned }
import ./parts { from_vec2, to_vec2 }
import ./points { Point2 }
import ./problem { Problem }
import ./sources { scaled }
import ./swings { check_swing_in_plane, has_unknown_heading }

// Where the frame `to` is and which way it faces, as seen from the frame `from`. The heading is in
// radians, counterclockwise from the x axis. The covariance is of (x, y, heading), with x and y
// along the axes of `from`.
pub type Move2 {
  pub readonly from: Text,
  pub readonly to: Text,
  pub readonly position: Vec2<F64>,
  pub readonly heading: Heading,
  pub readonly covariance: Covariance<3>,
  internal readonly reach: F64,  // The largest coordinate that the position was worked out from.
}
  claim @position.is_finite()

// The heading may be any finite angle, and whole turns are taken off it.
pub fn Move2.new(
  from: Str,
  to: Str,
  position: Vec2<F64>,
  heading: F64,
  covariance: Covariance<3>,
) -> Move2 fails Problem {
  claim if succeeds { result.from == from and result.to == to } else { fails :not_finite }
  claim if succeeds {
    identical(result.position, position) and identical(result.covariance, covariance)
  }

  if not position.is_finite() { fail :not_finite }
  wrapped = to_heading(heading) else fail :not_finite
  Move2 { from, to, position, heading: wrapped, covariance, reach: position.max_abs_component() }
}

// Stays exactly where it is, as the start of a chain does.
pub fn Move2.identity(frame: Str) -> Move2 {
  claim result.from == frame and result.to == frame

  Move2 {
    from: frame,
    to: frame,
    position: Vec2.zero(),
    heading: 0.0,
    covariance: Covariance.exact(),
    reach: 0.0,
  }
}

// Makes this move, and then `next`. The errors of the two have to be independent. It's refused if
// this move's heading is unknown, and would swing the answer further than its smallest deviation.
pub fn Move2.then(self, next: Move2) -> Move2 fails Problem {
  claim (fails :wrong_frame(..)) == (@to != next.from)
  claim if fails {
    fails :wrong_frame(..) or fails :unknown_angle or fails :overflow
  }

  claim if fails :unknown_angle {
    @covariance.rows[2][2] > 1.0 and next.position != Vec2.zero()
  }

  claim if succeeds { result.from == @from and result.to == next.to }

  check_frame(@to, next.from)
  facing = direction(@heading)
  lever = next.position.rotate(facing)
  own = @covariance.sources.map(source => {
    (shift, turn) = split(source)
    joined(shift + lever.perpendicular() * turn, turn)
  })

  added = next.covariance.sources.map(source => {
    (shift, turn) = split(source)
    joined(shift.rotate(facing), turn)
  })

  reach = max(@reach, next.reach)
  heading = turned(@heading, next.heading)
  answer = computed(@from, next.to, @position + lever, reach, heading, own + added)
  if has_unknown_heading(@covariance) and next.position != Vec2.zero() {
    check_swing_in_plane(@covariance, lever, answer.end_point())
  }

  answer
}

// The move back, from `to` to `from`. It's refused for an unknown heading as `then` is.
pub fn Move2.inverse(self) -> Move2 fails Problem {
  claim if succeeds { result.from == @to and result.to == @from }
  claim if fails { fails :unknown_angle or fails :overflow }
  claim if fails :unknown_angle { @covariance.rows[2][2] > 1.0 }

  heading = turned(0.0, -@heading)
  facing = direction(heading)
  sources = @covariance.sources.map(source => {
    (shift, turn) = split(source)
    joined((@position.perpendicular() * turn - shift).rotate(facing), -turn)
  })

  answer = computed(@to, @from, -@position.rotate(facing), @reach, heading, sources)
  if has_unknown_heading(@covariance) {
    check_swing_in_plane(@covariance, -@position, answer.end_point())
  }

  answer
}

// Takes a point that's given in the frame `to`, and returns it in the frame `from`. The errors of
// the move and the point have to be independent. It's refused for an unknown heading as `then` is.
pub fn Move2.transform(self, point: Point2) -> Point2 fails Problem {
  claim (fails :wrong_frame(..)) == (@to != point.frame)
  claim if succeeds { result.frame == @from }
  claim if fails {
    fails :wrong_frame(..) or fails :unknown_angle or fails :overflow
  }

  claim if fails :unknown_angle {
    @covariance.rows[2][2] > 1.0 and point.position != Vec2.zero()
  }

  check_frame(@to, point.frame)
  facing = direction(@heading)
  lever = point.position.rotate(facing)
  own = @covariance.sources.map(source => {
    (shift, turn) = split(source)
    from_vec2(shift + lever.perpendicular() * turn)
  })

  added = point.covariance.sources.map(source => from_vec2(to_vec2(source).rotate(facing)))
  answer = Point2.computed(@from, @position + lever, max(@reach, point.reach), own + added)
  if has_unknown_heading(@covariance) and point.position != Vec2.zero() {
    check_swing_in_plane(@covariance, lever, answer)
  }

  answer
}

// Where this move ends, as a point in the frame `from`.
pub fn Move2.end_point(self) -> Point2 fails Problem {
  claim if succeeds { result.frame == @from } else { fails :overflow }

  @transform(Point2(@to, Vec2.zero(), Covariance.exact()))
}

// The move that ends a `fraction` of the way from this one's end to `other`'s, in a straight line
// and turning the short way. Its ending frame is named `to`. The two moves have to start in the
// same frame, and have independent errors. Two stops on one chain don't, so use `partway` for
// those.
pub fn Move2.interpolate(self, other: Move2, fraction: F64, to: Str) -> Move2 fails Problem {
  claim if succeeds {
    other.from == @from and result.from == @from and result.to == to
  }

  claim if succeeds { 0.0 <= fraction <= 1.0 }
  claim if @from == other.from and 0.0 <= fraction <= 1.0 { succeeds or fails :overflow }

  // The heading is that fraction of the way along the shorter arc.
  spec arc = apart(@heading, other.heading)
  claim if succeeds {
    (apart(@heading, result.heading) - arc * fraction).abs() <= 1e-13
  }

  claim if succeeds {
    (apart(result.heading, other.heading) - arc * (1.0 - fraction)).abs() <= 1e-13
  }

  check_frame(@from, other.from)
  if not (0.0 <= fraction <= 1.0) { fail :bad_fraction }
  heading = heading_between(@heading, other.heading, fraction)
  own = @covariance.sources.map(source => scaled(source, 1.0 - fraction))
  others = other.covariance.sources.map(source => scaled(source, fraction))
  position = @position * (1.0 - fraction) + other.position * fraction
  reach = max(@reach, other.reach)
  computed(@from, to, position, reach, heading, own + others)
}

// The first `fraction` of this move, with that fraction of its error, ending in a frame named `to`.
pub fn Move2.partway(self, fraction: F64, to: Str) -> Move2 fails Problem {
  claim if succeeds {
    result.from == @from and result.to == to and 0.0 <= fraction <= 1.0
  }

  claim if 0.0 <= fraction <= 1.0 { succeeds or fails :overflow }

  Move2.identity(@from).interpolate(self, fraction, to)
}

// How many standard deviations apart two independent estimates of one move are, which is their
// Mahalanobis distance. It's infinite if they differ in a way in which both are exact.
pub fn Move2.disagreement(self, other: Move2) -> F64 fails Problem {
  claim (fails :wrong_frame(..)) == (other.from != @from or other.to != @to)
  claim if fails { fails :wrong_frame(..) or fails :overflow }

  @fusion(other).weigh(@gaps(other)).sigmas
}

// Whether two independent estimates can describe the same move.
pub fn Move2.agrees_with(self, other: Move2, max_sigmas: F64) -> Bool fails Problem {
  claim if succeeds { result == (@disagreement(other) <= max_sigmas) }
  claim if succeeds { other.from == @from and other.to == @to }
  claim if other.from == @from and other.to == @to and 0.0 <= max_sigmas <= F64.max_value() {
    succeeds or fails :overflow
  }

  is_within(@disagreement(other), max_sigmas)
}

// Combines two independent estimates of one move, unless they disagree by more than `max_sigmas`.
pub fn Move2.fuse(self, other: Move2, max_sigmas: F64) -> Move2 fails Problem {
  claim if succeeds { @disagreement(other) <= max_sigmas <= F64.max_value() }
  claim if fails :disagreement(..) { not (@disagreement(other) <= max_sigmas) }
  claim if succeeds {
    other.from == @from and other.to == @to and result.from == @from and result.to == @to
  }

  claim if other.from == @from and other.to == @to and 0.0 <= max_sigmas <= F64.max_value() {
    succeeds or fails :disagreement(..) or fails :overflow
  }

  fusion = @fusion(other)
  weighing = fusion.weigh(@gaps(other))
  check_agreement(weighing.sigmas, max_sigmas)
  (shift, turn) = split(weighing.correction)
  heading = to_heading(@heading + turn) else fail :overflow
  computed(@from, @to, @position + shift, max(@reach, other.reach), heading, fusion.sources())
}

fn Move2.fusion(self, other: Move2) -> Fusion<3> fails Problem {
  check_frame(@from, other.from)
  check_frame(@to, other.to)
  Fusion(@covariance, other.covariance, magnitudes(max(@reach, other.reach)))
}

// The size of the numbers that each of a move's quantities is worked out from.
internal fn magnitudes(reach: F64) -> [F64; 3] { [reach, reach, 1.0] }

fn Move2.gaps(self, other: Move2) -> [F64; 3] {
  claim (result[2].abs() - apart(@heading, other.heading)).abs() <= 1e-14

  joined(other.position - @position, turn_between(@heading, other.heading))
}

// Builds the answer to a calculation, unless that overflowed.
internal fn computed(
  from: Str,
  to: Str,
  position: Vec2<F64>,
  input_reach: F64,
  heading: Heading,
  take sources: List<[F64; 3]>,
) -> Move2 fails Problem {
  claim if succeeds { result.from == from and result.to == to } else { fails :overflow }
  claim if succeeds { identical(result.heading, heading) }
  claim if succeeds { identical(result.position, position) }

  if not position.is_finite() { fail :overflow }
  reach = max(input_reach, position.max_abs_component())
  Move2 { from, to, position, heading, covariance: Covariance.from_sources(sources), reach }
}

fn direction(heading: F64) -> Vec2<F64> { vec2(heading.cos(), heading.sin()) }

// A move's error is a shift of its position and a turn of its heading.
fn split(error: [F64; 3]) -> (Vec2<F64>, F64) { (vec2(error[0], error[1]), error[2]) }

fn joined(shift: Vec2<F64>, turn: F64) -> [F64; 3] { [shift.x, shift.y, turn] }
