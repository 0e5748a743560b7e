// A plain model of space, which uses matrices where the package uses quaternions.
import random { Rng }
import vectors { Vec3, vec3 }
import ./helpers { product, sum }
import ./rotation { Rotation }

pub type Matrix = [[F64; 3]; 3]

pub fn parts(vector: Vec3<F64>) -> [F64; 3] { [vector.x, vector.y, vector.z] }

pub fn times(rows: Matrix, vector: [F64; 3]) -> [F64; 3] {
  column = product(rows, [[vector[0]], [vector[1]], [vector[2]]])
  [column[0][0], column[1][0], column[2][0]]
}

pub fn matrix(rotation: Rotation) -> Matrix {
  (w, x, y, z) = (rotation.w, rotation.x, rotation.y, rotation.z)
  [
    [1.0 - 2.0 * (y * y + z * z), 2.0 * (x * y - w * z), 2.0 * (x * z + w * y)],
    [2.0 * (x * y + w * z), 1.0 - 2.0 * (x * x + z * z), 2.0 * (y * z - w * x)],
    [2.0 * (x * z - w * y), 2.0 * (y * z + w * x), 1.0 - 2.0 * (x * x + y * y)],
  ]
}

// The rotation that has this axis and angle, by the power series for a matrix's exponential.
pub fn matrix_about(turn: [F64; 3]) -> Matrix {
  var term = [[1.0, 0.0, 0.0], [0.0, 1.0, 0.0], [0.0, 0.0, 1.0]], total = term
  for power in 1..30 {
    (x, y, z) = (turn[0] / F64(power), turn[1] / F64(power), turn[2] / F64(power))
    term = product(term, [[0.0, -z, y], [z, 0.0, -x], [-y, x, 0.0]])
    total = sum(total, term)
  }

  total
}

pub fn random_vector(edit rng: Rng) -> Vec3<F64> { vec3(rng.normal(), rng.normal(), rng.normal()) }

pub fn random_rotation(edit rng: Rng) -> Rotation {
  Rotation.from_quaternion(rng.normal(), rng.normal(), rng.normal(), rng.normal())
}
