// Positions that have a covariance, but no heading.

import vectors { Vec2, Vec3 }
import ./covariance { Covariance }
import ./ellipses { Ellipse, Ellipsoid }
import ./frames { check_frame }
import ./fusion { Fusion, Weighing, check_agreement, is_within }
import ./parts { from_vec2, from_vec3, to_vec2, to_vec3 }
import ./problem { Problem }

// The position and its errors are along the axes of `frame`.
pub type Point2 {
  pub readonly frame: Text,
  pub readonly position: Vec2<F64>,
  pub readonly covariance: Covariance<2>,
  internal readonly reach: F64,  // The largest coordinate that the position was worked out from.
}
  claim @position.is_finite()

// The position and its errors are along the axes of `frame`.
pub type Point3 {
  pub readonly frame: Text,
  pub readonly position: Vec3<F64>,
  pub readonly covariance: Covariance<3>,
  internal readonly reach: F64,  // The largest coordinate that the position was worked out from.
}
  claim @position.is_finite()

pub fn Point2.new(frame: Str, position: Vec2<F64>, covariance: Covariance<2>) -> Point2
    fails Problem {
  claim if succeeds { result.frame == frame } else { fails :not_finite }
  claim succeeds == position.is_finite()
  claim if succeeds {
    identical(result.position, position) and identical(result.covariance, covariance)
  }

  if not position.is_finite() { fail :not_finite }
  Point2 { frame, position, covariance, reach: position.max_abs_component() }
}

pub fn Point3.new(frame: Str, position: Vec3<F64>, covariance: Covariance<3>) -> Point3
    fails Problem {
  claim if succeeds { result.frame == frame } else { fails :not_finite }
  claim succeeds == position.is_finite()
  claim if succeeds {
    identical(result.position, position) and identical(result.covariance, covariance)
  }

  if not position.is_finite() { fail :not_finite }
  Point3 { frame, position, covariance, reach: position.max_abs_component() }
}

// The error ellipse, in the point's frame. One of 2.45 sigmas holds the true point 95% of the time.
pub fn Point2.ellipse(self, sigmas: F64) -> Ellipse fails Problem {
  claim (fails :bad_sigmas) == not (0.0 <= sigmas <= F64.max_value())
  claim if fails { fails :bad_sigmas or fails :overflow }
  claim if succeeds { identical(result.center, @position) }
  claim if succeeds {
    result.minor_radius <= result.major_radius <= F64.max_value()
  }

  Ellipse.around(@position, @covariance, sigmas)
}

// The error ellipsoid, in the point's frame. One of 2.8 sigmas holds the true point 95% of the
// time.
pub fn Point3.ellipsoid(self, sigmas: F64) -> Ellipsoid fails Problem {
  claim (fails :bad_sigmas) == not (0.0 <= sigmas <= F64.max_value())
  claim if fails { fails :bad_sigmas or fails :overflow }
  claim if succeeds { identical(result.center, @position) }
  claim if succeeds {
    result.radii[2] <= result.radii[1] <= result.radii[0] <= F64.max_value()
  }

  Ellipsoid.around(@position, @covariance, sigmas)
}

// The point as it's seen on a map, with its z left out.
pub fn Point3.top_view(self) -> Point2 fails Problem {
  claim if succeeds { result.frame == @frame } else { fails :overflow }

  sources = @covariance.sources.map(source => [source[0], source[1]])
  Point2.computed(@frame, @position.xy(), @reach, sources)
}

// How many standard deviations apart two independent estimates of one point are, which is their
// Mahalanobis distance. It's infinite if they differ in a direction in which both are exact.
pub fn Point2.disagreement(self, other: Point2) -> F64 fails Problem {
  claim (fails :wrong_frame(..)) == (other.frame != @frame)
  claim if fails { fails :wrong_frame(..) or fails :overflow }

  @fusion(other).weigh(@gaps(other)).sigmas
}

// Whether two independent estimates can describe the same point.
pub fn Point2.agrees_with(self, other: Point2, max_sigmas: F64) -> Bool fails Problem {
  claim if succeeds { result == (@disagreement(other) <= max_sigmas) }
  claim if succeeds { other.frame == @frame }
  claim if other.frame == @frame and 0.0 <= max_sigmas <= F64.max_value() {
    succeeds or fails :overflow
  }

  is_within(@disagreement(other), max_sigmas)
}

// Combines two independent estimates of one point, unless they disagree by more than `max_sigmas`.
pub fn Point2.fuse(self, other: Point2, max_sigmas: F64) -> Point2 fails Problem {
  claim if succeeds { @disagreement(other) <= max_sigmas <= F64.max_value() }
  claim if fails :disagreement(..) { not (@disagreement(other) <= max_sigmas) }
  claim if succeeds { other.frame == @frame and result.frame == @frame }
  claim if other.frame == @frame and 0.0 <= max_sigmas <= F64.max_value() {
    succeeds or fails :disagreement(..) or fails :overflow
  }

  fusion = @fusion(other)
  Weighing { sigmas, correction } = fusion.weigh(@gaps(other))
  check_agreement(sigmas, max_sigmas)
  reach = max(@reach, other.reach)
  Point2.computed(@frame, @position + to_vec2(correction), reach, fusion.sources())
}

fn Point2.fusion(self, other: Point2) -> Fusion<2> fails Problem {
  check_frame(@frame, other.frame)
  reach = max(@reach, other.reach)
  Fusion(@covariance, other.covariance, [reach; 2])
}

fn Point2.gaps(self, other: Point2) -> [F64; 2] { from_vec2(other.position - @position) }

// How many standard deviations apart two independent estimates of one point are, which is their
// Mahalanobis distance. It's infinite if they differ in a direction in which both are exact.
pub fn Point3.disagreement(self, other: Point3) -> F64 fails Problem {
  claim (fails :wrong_frame(..)) == (other.frame != @frame)
  claim if fails { fails :wrong_frame(..) or fails :overflow }

  @fusion(other).weigh(@gaps(other)).sigmas
}

// Whether two independent estimates can describe the same point.
pub fn Point3.agrees_with(self, other: Point3, max_sigmas: F64) -> Bool fails Problem {
  claim if succeeds { result == (@disagreement(other) <= max_sigmas) }
  claim if succeeds { other.frame == @frame }
  claim if other.frame == @frame and 0.0 <= max_sigmas <= F64.max_value() {
    succeeds or fails :overflow
  }

  is_within(@disagreement(other), max_sigmas)
}

// Combines two independent estimates of one point, unless they disagree by more than `max_sigmas`.
pub fn Point3.fuse(self, other: Point3, max_sigmas: F64) -> Point3 fails Problem {
  claim if succeeds { @disagreement(other) <= max_sigmas <= F64.max_value() }
  claim if fails :disagreement(..) { not (@disagreement(other) <= max_sigmas) }
  claim if succeeds { other.frame == @frame and result.frame == @frame }
  claim if other.frame == @frame and 0.0 <= max_sigmas <= F64.max_value() {
    succeeds or fails :disagreement(..) or fails :overflow
  }

  fusion = @fusion(other)
  Weighing { sigmas, correction } = fusion.weigh(@gaps(other))
  check_agreement(sigmas, max_sigmas)
  reach = max(@reach, other.reach)
  Point3.computed(@frame, @position + to_vec3(correction), reach, fusion.sources())
}

fn Point3.fusion(self, other: Point3) -> Fusion<3> fails Problem {
  check_frame(@frame, other.frame)
  reach = max(@reach, other.reach)
  Fusion(@covariance, other.covariance, [reach; 3])
}

fn Point3.gaps(self, other: Point3) -> [F64; 3] { from_vec3(other.position - @position) }

// Builds the answer to a calculation, unless that overflowed.
internal fn Point2.computed(
  frame: Str,
  position: Vec2<F64>,
  input_reach: F64,
  take sources: List<[F64; 2]>,
) -> Point2 fails Problem {
  claim if succeeds { result.frame == frame } else { fails :overflow }

  if not position.is_finite() { fail :overflow }
  reach = max(input_reach, position.max_abs_component())
  Point2 { frame, position, covariance: Covariance.from_sources(sources), reach }
}

// Builds the answer to a calculation, unless that overflowed.
internal fn Point3.computed(
  frame: Str,
  position: Vec3<F64>,
  input_reach: F64,
  take sources: List<[F64; 3]>,
) -> Point3 fails Problem {
  claim if succeeds { result.frame == frame } else { fails :overflow }

  if not position.is_finite() { fail :overflow }
  reach = max(input_reach, position.max_abs_component())
  Point3 { frame, position, covariance: Covariance.from_sources(sources), reach }
}
