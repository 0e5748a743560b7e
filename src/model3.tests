// A plain model of space, which uses matrices where the package uses quaternions.
import random { Rng }
import vectors { Vec3, vec3 }
import ./covariance { Covariance }
import ./draws { random_rotation, random_vector }
import ./helpers { product, random_table, sum, transposed }
import ./move3 { Move3 }
import ./rotation { Rotation }

pub type Matrix = [[F64; 3]; 3]

pub fn parts(vector: Vec3<F64>) -> [F64; 3] { [vector.x, vector.y, vector.z] }

pub fn times(rows: Matrix, vector: [F64; 3]) -> [F64; 3] {
  column = product(rows, [[vector[0]], [vector[1]], [vector[2]]])
  [column[0][0], column[1][0], column[2][0]]
}

pub fn matrix(rotation: Rotation) -> Matrix {
  (w, x, y, z) = (rotation.w, rotation.x, rotation.y, rotation.z)
  [
    [1.0 - 2.0 * (y * y + z * z), 2.0 * (x * y - w * z), 2.0 * (x * z + w * y)],
    [2.0 * (x * y + w * z), 1.0 - 2.0 * (x * x + z * z), 2.0 * (y * z - w * x)],
    [2.0 * (x * z - w * y), 2.0 * (y * z + w * x), 1.0 - 2.0 * (x * x + y * y)],
  ]
}

// The rotation that has this axis and angle, by the power series for a matrix's exponential.
pub fn matrix_about(turn: [F64; 3]) -> Matrix {
  var term = [[1.0, 0.0, 0.0], [0.0, 1.0, 0.0], [0.0, 0.0, 1.0]], total = term
  for power in 1..30 {
    (x, y, z) = (turn[0] / F64(power), turn[1] / F64(power), turn[2] / F64(power))
    term = product(term, [[0.0, -z, y], [z, 0.0, -x], [-y, x, 0.0]])
    total = sum(total, term)
  }

  total
}

// The axis times the angle of a rotation that's less than a half turn.
pub fn turn_of(rows: Matrix) -> [F64; 3] {
  axis = vec3(rows[2][1] - rows[1][2], rows[0][2] - rows[2][0], rows[1][0] - rows[0][1]) / 2.0
  cosine = (rows[0][0] + rows[1][1] + rows[2][2] - 1.0) / 2.0
  parts(axis.normalize_or_zero() * axis.length().atan2(cosine))
}

// A move with no uncertainty.
pub data Pose { position: Vec3<F64>, rotation: Matrix }

pub fn pose(move: Move3) -> Pose {
  Pose { position: move.position, rotation: matrix(move.rotation) }
}

pub fn nudged(move: Move3, error: [F64; 6]) -> Pose {
  Pose {
    position: move.position + vec3(error[0], error[1], error[2]),
    rotation: product(matrix_about([error[3], error[4], error[5]]), matrix(move.rotation)),
  }
}

// How far `found` is from `expected`.
pub fn error(found: Pose, expected: Pose) -> [F64; 6] {
  shift = found.position - expected.position
  turn = turn_of(product(found.rotation, transposed(expected.rotation)))
  [shift.x, shift.y, shift.z, turn[0], turn[1], turn[2]]
}

pub fn composed(a: Pose, b: Pose) -> Pose {
  offset = times(a.rotation, parts(b.position))
  Pose {
    position: a.position + vec3(offset[0], offset[1], offset[2]),
    rotation: product(a.rotation, b.rotation),
  }
}

pub fn inverted(a: Pose) -> Pose {
  back = times(transposed(a.rotation), parts(-a.position))
  Pose { position: vec3(back[0], back[1], back[2]), rotation: transposed(a.rotation) }
}

pub fn interpolated(a: Pose, b: Pose, fraction: F64) -> Pose {
  turn = turn_of(product(transposed(a.rotation), b.rotation))
  part = matrix_about([turn[0] * fraction, turn[1] * fraction, turn[2] * fraction])
  Pose { position: a.position.mix(b.position, fraction), rotation: product(a.rotation, part) }
}

// The x, y and heading from above. A matrix's first column is where the x axis points.
pub fn seen_from_above(a: Pose) -> [F64; 3] {
  [a.position.x, a.position.y, a.rotation[1][0].atan2(a.rotation[0][0])]
}

pub fn random_move(edit rng: Rng, from: Str, to: Str) -> Move3 {
  position = random_vector(edit rng) * 5.0
  rotation = random_rotation(edit rng)
  Move3(from, to, position, rotation, Covariance(random_table<6>(edit rng, 0.05, 6)))
}
