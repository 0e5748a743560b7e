// Rotations in space. Angles are in radians, and follow the right-hand rule.

import vectors { Vec3, Vec4, vec3, vec4 }
import ./problem { Problem }

// A unit quaternion, in Hamilton's convention. Negating all four parts gives the same rotation.
pub type Rotation {
  pub readonly w: F64,
  pub readonly x: F64,
  pub readonly y: F64,
  pub readonly z: F64,
}

pub fn Rotation.identity() -> Rotation { Rotation { w: 1.0, x: 0.0, y: 0.0, z: 0.0 } }

// The quaternion may have any length but zero. Its real part comes first.
pub fn Rotation.from_quaternion(w: F64, x: F64, y: F64, z: F64) -> Rotation fails Problem {
  unit = unit_vector(vec4(x, y, z, w))
  Rotation { w: unit.w, x: unit.x, y: unit.y, z: unit.z }
}

// Turns about an axis, which may have any length but zero.
pub fn Rotation.about(axis: Vec3<F64>, angle: F64) -> Rotation fails Problem {
  if not angle.is_finite() { fail :not_finite }
  about_unit(unit_vector(Vec4.of(axis, 0.0)).xyz(), angle)
}

// Turns by `yaw` about z, then by `pitch` about the new y, and then by `roll` about the newest x.
pub fn Rotation.from_yaw_pitch_roll(yaw: F64, pitch: F64, roll: F64) -> Rotation fails Problem {
  Rotation.about(vec3(0.0, 0.0, 1.0), yaw)
    .then(Rotation.about(vec3(0.0, 1.0, 0.0), pitch))
    .then(Rotation.about(vec3(1.0, 0.0, 0.0), roll))
}

// Makes this rotation, and then `next` about the axes as this one left them.
pub fn Rotation.then(self, next: Rotation) -> Rotation {
  w = @w * next.w - @imaginary().dot(next.imaginary())
  imaginary = next.imaginary() * @w + @imaginary() * next.w + @imaginary().cross(next.imaginary())

  // Without this, rounding would make a long chain of rotations stretch what it turns.
  length = (w * w + imaginary.length_squared()).sqrt()
  from_parts(w / length, imaginary / length)
}

pub fn Rotation.inverse(self) -> Rotation { from_parts(@w, -@imaginary()) }

pub fn Rotation.apply(self, vector: Vec3<F64>) -> Vec3<F64> {
  across = @imaginary().cross(vector) * 2.0
  vector + across * @w + @imaginary().cross(across)
}

// The rotation's axis times its angle, taken the short way around, so its length is at most pi.
pub fn Rotation.vector(self) -> Vec3<F64> {
  sine = @imaginary().length()
  if sine == 0.0 { return Vec3.zero() }
  angle = 2.0 * sine.atan2(@w.abs())
  @imaginary() * (angle.copysign(@w) / sine)
}

// The shortest turn about fixed axes that takes this rotation to `other`, as an axis times an
// angle.
internal fn Rotation.turn_to(self, other: Rotation) -> Vec3<F64> { other.then(@inverse()).vector() }

// This rotation after a further turn about fixed axes.
internal fn Rotation.turned(self, turn: Vec3<F64>) -> Rotation {
  angle = turn.x.hypot(turn.y).hypot(turn.z)
  if angle == 0.0 { self } else { about_unit(turn / angle, angle).then(self) }
}

// The small extra turn that a rotation gets when a small `change` is added to its vector, `turn`.
// The two differ because turns don't commute. This is known as the left Jacobian.
internal fn change_to_error(turn: Vec3<F64>, change: Vec3<F64>) -> Vec3<F64> {
  axis = turn.normalize() else return change
  half = turn.length() / 2.0
  sinc = half.sin() / half
  across = axis.cross(change)
  change + across * (sinc * half.sin()) + axis.cross(across) * (1.0 - sinc * half.cos())
}

// The inverse of `change_to_error`, for a turn that's well short of a whole one.
internal fn error_to_change(turn: Vec3<F64>, error: Vec3<F64>) -> Vec3<F64> {
  axis = turn.normalize() else return error
  half = turn.length() / 2.0
  across = axis.cross(error)
  error - across * half + axis.cross(across) * (1.0 - half / half.tan())
}

fn Rotation.imaginary(self) -> Vec3<F64> { vec3(@x, @y, @z) }

fn from_parts(w: F64, imaginary: Vec3<F64>) -> Rotation {
  Rotation { w, x: imaginary.x, y: imaginary.y, z: imaginary.z }
}

fn about_unit(axis: Vec3<F64>, angle: F64) -> Rotation {
  half = angle / 2.0
  from_parts(half.cos_full_range(), axis * half.sin_full_range())
}

fn unit_vector(vector: Vec4<F64>) -> Vec4<F64> fails Problem {
  if not vector.is_finite() { fail :not_finite }
  largest = vector.max_abs_component()
  if largest == 0.0 { fail :zero_length }

  // Scaling first keeps the squares from overflowing or vanishing.
  scaled = vector / largest
  scaled / scaled.length()
}
