// Short ways for the tests to write moves and rotations. In every test helper, an angle is in
// radians unless the helper's name ends in `_degrees`. Deviations are always in radians.
import vectors { vec2, vec3 }
import ./covariance { Covariance }
import ./move2 { Move2 }
import ./rotation { Rotation }

pub const odometry = [0.05, 0.02, 0.01]

// `at` is (x, y, heading).
pub fn move(from: Str, to: Str, at: [F64; 3], deviations: [F64; 3]) -> Move2 {
  Move2(from, to, vec2(at[0], at[1]), at[2], Covariance.from_deviations(deviations))
}

pub fn move_degrees(from: Str, to: Str, at: [F64; 3], deviations: [F64; 3]) -> Move2 {
  move(from, to, [at[0], at[1], at[2].to_radians()], deviations)
}

// The rotation that has this axis times angle.
pub fn turn(x: F64, y: F64, z: F64) -> Rotation {
  axis = vec3(x, y, z)
  if axis.length() == 0.0 { Rotation.identity() } else { Rotation.about(axis, axis.length()) }
}

pub fn yaw(angle: F64) -> Rotation { Rotation.from_yaw_pitch_roll(angle, 0.0, 0.0) }
