// Positions that have a covariance, but no heading.

import vectors { Vec2, Vec3, vec2, vec3 }
import ./covariance { Covariance }
import ./problem { Problem }

// The position and its errors are along the axes of `frame`.
pub type Point2 {
  pub readonly frame: Text,
  pub readonly position: Vec2<F64>,
  pub readonly covariance: Covariance<2>,
}
  claim @position.is_finite()

// The position and its errors are along the axes of `frame`.
pub type Point3 {
  pub readonly frame: Text,
  pub readonly position: Vec3<F64>,
  pub readonly covariance: Covariance<3>,
}
  claim @position.is_finite()

pub fn Point2.new(frame: Str, position: Vec2<F64>, covariance: Covariance<2>) -> Point2
    fails Problem {
  if not position.is_finite() { fail :not_finite }
  Point2 { frame, position, covariance }
}

pub fn Point3.new(frame: Str, position: Vec3<F64>, covariance: Covariance<3>) -> Point3
    fails Problem {
  if not position.is_finite() { fail :not_finite }
  Point3 { frame, position, covariance }
}

// The point as it's seen on a map, with its z left out.
pub fn Point3.top_view(self) -> Point2 fails Problem {
  Point2.computed(@frame, @position.xy(), @covariance.sources.map(source => [source[0], source[1]]))
}

// Builds the answer to a calculation, unless that overflowed.
internal fn Point2.computed(frame: Str, position: Vec2<F64>, take sources: List<[F64; 2]>) -> Point2
    fails Problem {
  claim if succeeds { result.frame == frame } else { fails :overflow }

  if not position.is_finite() { fail :overflow }
  Point2 { frame, position, covariance: Covariance.from_sources(sources) }
}

// Builds the answer to a calculation, unless that overflowed.
internal fn Point3.computed(frame: Str, position: Vec3<F64>, take sources: List<[F64; 3]>) -> Point3
    fails Problem {
  claim if succeeds { result.frame == frame } else { fails :overflow }

  if not position.is_finite() { fail :overflow }
  Point3 { frame, position, covariance: Covariance.from_sources(sources) }
}

internal fn to_vec2(parts: [F64; 2]) -> Vec2<F64> { vec2(parts[0], parts[1]) }
internal fn to_vec3(parts: [F64; 3]) -> Vec3<F64> { vec3(parts[0], parts[1], parts[2]) }
internal fn from_vec2(vector: Vec2<F64>) -> [F64; 2] { [vector.x, vector.y] }
internal fn from_vec3(vector: Vec3<F64>) -> [F64; 3] { [vector.x, vector.y, vector.z] }
