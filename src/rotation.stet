// Rotations in space. Angles are in radians, and follow the right-hand rule.

import vectors { Vec3, Vec4, vec3, vec4 }
import ./problem { Problem }
import ./rounding { rounding_share }

// A unit quaternion, in Hamilton's convention. Negating all four parts gives the same rotation.
pub type Rotation {
  pub readonly w: F64,
  pub readonly x: F64,
  pub readonly y: F64,
  pub readonly z: F64,
}

pub fn Rotation.identity() -> Rotation { Rotation { w: 1.0, x: 0.0, y: 0.0, z: 0.0 } }

// The quaternion may have any length but zero. Its real part comes first.
pub fn Rotation.from_quaternion(w: F64, x: F64, y: F64, z: F64) -> Rotation fails Problem {
  unit = unit_vector(vec4(x, y, z, w))
  Rotation { w: unit.w, x: unit.x, y: unit.y, z: unit.z }
}

// Turns about an axis, which may have any length but zero.
pub fn Rotation.about(axis: Vec3<F64>, angle: F64) -> Rotation fails Problem {
  if not angle.is_finite() { fail :not_finite }
  about_unit(unit_vector(Vec4.of(axis, 0.0)).xyz(), angle)
}

// Turns by `yaw` about z, then by `pitch` about the new y, and then by `roll` about the newest x.
pub fn Rotation.from_yaw_pitch_roll(yaw: F64, pitch: F64, roll: F64) -> Rotation fails Problem {
  Rotation.about(vec3(0.0, 0.0, 1.0), yaw)
    .then(Rotation.about(vec3(0.0, 1.0, 0.0), pitch))
    .then(Rotation.about(vec3(1.0, 0.0, 0.0), roll))
}

// Makes this rotation, and then `next` about the axes as this one left them.
pub fn Rotation.then(self, next: Rotation) -> Rotation {
  w = @w * next.w - @imaginary().dot(next.imaginary())
  imaginary = next.imaginary() * @w + @imaginary() * next.w + @imaginary().cross(next.imaginary())

  // Without this, rounding would make a long chain of rotations stretch what it turns.
  length = (w * w + imaginary.length_squared()).sqrt()
  from_parts(w / length, imaginary / length)
}

pub fn Rotation.inverse(self) -> Rotation { from_parts(@w, -@imaginary()) }

pub fn Rotation.apply(self, vector: Vec3<F64>) -> Vec3<F64> {
  across = @imaginary().cross(vector) * 2.0
  vector + across * @w + @imaginary().cross(across)
}

// The rotation's axis times its angle, taken the short way around, so its length is at most pi.
pub fn Rotation.vector(self) -> Vec3<F64> {
  sine = @imaginary().length()
  if sine == 0.0 { return Vec3.zero() }
  angle = 2.0 * sine.atan2(@w.abs())
  @imaginary() * (angle.copysign(@w) / sine)
}

// The shortest turn about fixed axes that takes this rotation to `other`, as an axis times an
// angle.
internal fn Rotation.turn_to(self, other: Rotation) -> Vec3<F64> { other.then(@inverse()).vector() }

// This rotation after a further turn about fixed axes.
internal fn Rotation.turned(self, turn: Vec3<F64>) -> Rotation {
  angle = turn.x.hypot(turn.y).hypot(turn.z)
  if angle == 0.0 { self } else { about_unit(turn / angle, angle).then(self) }
}

// The turns, of this rotation about one unit axis and of `other` about another, that leave the
// least angle between the two.
internal fn Rotation.closest_twists(
  self,
  axis: Vec3<F64>,
  other: Rotation,
  other_axis: Vec3<F64>,
) -> (Vec3<F64>, Vec3<F64>) {
  (u, v) = (axis, if axis.dot(other_axis) < 0.0 { -other_axis } else { other_axis })
  between = other.then(@inverse())
  (w, p) = (between.w, between.imaginary())

  // After turns of mean + half about u and mean - half about v, the real part of `between` is a
  // sine wave in half plus another in mean. The angle is least where both peak, or both dip, and
  // `side` picks the one at which the two turns differ by no more than a half turn.
  both = w * u.dot(v) + v.cross(p).dot(u)
  side = (1.0).copysign(w + both)
  half = (side * p.dot(u + v)).atan2(side * (w + both))

  // If both are the same axis of the thing that's turned, the wave in mean is flat, with no peak.
  is_same_axis = (@inverse().apply(u) - other.inverse().apply(v)).length() <= rounding_share
  mean = if is_same_axis { 0.0 } else { (side * p.dot(u - v)).atan2(side * (w - both)) }
  (first, second) = (u * (mean + half), v * (mean - half))

  // Either turn may be over a half turn. It goes the other way if that makes the two more alike.
  short = (about_unit(u, mean + half).vector(), about_unit(v, mean - half).vector())
  if (short.0 - short.1).length() < (first - second).length() { short } else { (first, second) }
}

// The small extra turn that a rotation gets when a small `change` is added to its vector, `turn`.
// The two differ because turns don't commute. This is known as the left Jacobian.
internal fn change_to_error(turn: Vec3<F64>, change: Vec3<F64>) -> Vec3<F64> {
  axis = turn.normalize() else return change
  half = turn.length() / 2.0
  sinc = half.sin() / half
  across = axis.cross(change)
  change + across * (sinc * half.sin()) + axis.cross(across) * (1.0 - sinc * half.cos())
}

// The inverse of `change_to_error`, for a turn that's well short of a whole one.
internal fn error_to_change(turn: Vec3<F64>, error: Vec3<F64>) -> Vec3<F64> {
  axis = turn.normalize() else return error
  half = turn.length() / 2.0
  across = axis.cross(error)
  error - across * half + axis.cross(across) * (1.0 - half / half.tan())
}

fn Rotation.imaginary(self) -> Vec3<F64> { vec3(@x, @y, @z) }

fn from_parts(w: F64, imaginary: Vec3<F64>) -> Rotation {
  Rotation { w, x: imaginary.x, y: imaginary.y, z: imaginary.z }
}

fn about_unit(axis: Vec3<F64>, angle: F64) -> Rotation {
  half = angle / 2.0
  from_parts(half.cos_full_range(), axis * half.sin_full_range())
}

fn unit_vector(vector: Vec4<F64>) -> Vec4<F64> fails Problem {
  if not vector.is_finite() { fail :not_finite }
  largest = vector.max_abs_component()
  if largest == 0.0 { fail :zero_length }

  // Scaling first keeps the squares from overflowing or vanishing.
  scaled = vector / largest
  scaled / scaled.length()
}
