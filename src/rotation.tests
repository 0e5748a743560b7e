import math { pi }
import random
import ./draws { random_rotation, random_vector }
import ./helpers { all_near, product, transposed }
import ./model3 { Matrix, matrix, matrix_about, parts, times }

fn is_rotation(found: Rotation, expected: Matrix) -> Bool {
  every i in 0..3 { all_near(matrix(found)[i], expected[i], 1e-12) }
}

test "a quarter turn about z takes x to y" {
  turn = each(
    Rotation.about(vec3(0.0, 0.0, 1e-300), pi / 2.0),
    Rotation.from_quaternion(1e300, 0.0, 0.0, 1e300),
    Rotation.from_quaternion(-1.0, 0.0, 0.0, -1.0),
    Rotation.from_yaw_pitch_roll(-1.5 * pi, 0.0, 0.0),
  )

  expect all_near(parts(turn.apply(vec3(1.0, 0.0, 0.0))), [0.0, 1.0, 0.0], 1e-12)
  expect all_near(parts(turn.vector()), [0.0, 0.0, pi / 2.0], 1e-12)
}

test "yaw comes first, then pitch, then roll" {
  pitched = product(matrix_about([0.0, 0.0, 0.3]), matrix_about([0.0, -0.7, 0.0]))
  rolled = product(pitched, matrix_about([2.0, 0.0, 0.0]))
  expect is_rotation(Rotation.from_yaw_pitch_roll(0.3, -0.7, 2.0), rolled)
}

test "what isn't a rotation is refused" {
  expect Rotation.from_quaternion(0.0, 0.0, 0.0, 0.0) fails :zero_length
  expect Rotation.from_quaternion(1.0, F64.nan(), 0.0, 0.0) fails :not_finite
  expect Rotation.about(Vec3.zero(), 1.0) fails :zero_length
  expect Rotation.from_yaw_pitch_roll(0.0, F64.infinity(), 0.0) fails :not_finite
}

test "any numbers that are accepted make a unit quaternion" (a: F64, b: F64, c: F64, d: F64) {
  turn = (if each(true, false) {
    Rotation.from_quaternion(a, b, c, d)
  } else {
    Rotation.about(vec3(a, b, c), d)
  }) catch _ {
    return
  }

  expect vec4(turn.x, turn.y, turn.z, turn.w).length().is_near(1.0, 1e-15)
}

test "rotations agree with matrices" (seed: Int) {
  var rng = random.new(seed)
  a = random_rotation(edit rng)
  b = random_rotation(edit rng)
  vector = random_vector(edit rng)
  expect all_near(parts(a.apply(vector)), times(matrix(a), parts(vector)), 1e-12)
  expect is_rotation(a.then(b), product(matrix(a), matrix(b)))
  expect is_rotation(a.inverse(), transposed(matrix(a)))
  expect is_rotation(a, matrix_about(parts(a.vector()))) and a.vector().length() <= pi
}

test "a long chain of rotations doesn't stretch" {
  step = Rotation.from_yaw_pitch_roll(0.1, 0.2, 0.3)
  var chain = Rotation.identity()
  for _ in 0..20_000 { chain = chain.then(step) }
  expect chain.apply(vec3(1.0, 0.0, 0.0)).length().is_near(1.0, 2e-15)
}
