// Converts between vectors and the arrays that covariances work with.

import vectors { Vec2, Vec3, vec2, vec3 }

internal fn to_vec2(parts: [F64; 2]) -> Vec2<F64> { vec2(parts[0], parts[1]) }
internal fn to_vec3(parts: [F64; 3]) -> Vec3<F64> { vec3(parts[0], parts[1], parts[2]) }
internal fn from_vec2(vector: Vec2<F64>) -> [F64; 2] { [vector.x, vector.y] }
internal fn from_vec3(vector: Vec3<F64>) -> [F64; 3] { [vector.x, vector.y, vector.z] }

// In space, a move's error is a shift and a small turn, as an axis times an angle.
internal fn split(error: [F64; 6]) -> (Vec3<F64>, Vec3<F64>) {
  (vec3(error[0], error[1], error[2]), vec3(error[3], error[4], error[5]))
}

internal fn joined(shift: Vec3<F64>, turn: Vec3<F64>) -> [F64; 6] {
  [shift.x, shift.y, shift.z, turn.x, turn.y, turn.z]
}
