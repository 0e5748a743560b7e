// An unknown angle swings a step around a circle, which no covariance describes.
import poses { Covariance, Move2, Move3, Point2, Rotation }
import random { Rng }
import vectors { Vec3, vec2, vec3 }

// A GNSS fix, which has no heading unless it's given one.
fn fix(deviations: [F64; 3] = [0.02, 0.02, 1e6]) -> Move2 {
  Move2("map", "antenna", vec2(0.0, 1.0), 0.0, Covariance.from_deviations(deviations))
}

fn step(x: F64, from: Str = "antenna", to: Str = "robot") -> Move2 {
  Move2(from, to, vec2(x, 0.0), 0.0, Covariance.exact())
}

test "a fix with no heading can't be carried from the antenna to the robot" {
  expect fix().then(step(-1.0)) fails :unknown_angle
  expect fix().inverse() fails :unknown_angle
  expect fix()
    .transform(Point2("antenna", vec2(-1.0, 0.0), Covariance.exact())) fails :unknown_angle
}

// These walks are each followed twice: as they're told, and as they'd really go if the unknown
// angle were a radian off. They're cut into steps of any length, and go on until one is refused.
test "in the plane, no walk is swung further than the error that it's told" (seed: Int) {
  var rng = random.new(seed)
  (size, huge, stride) = (each(0.02, 3.0), each(1.5, 1e6, 1e9), each(0.05, 0.5, 5.0))
  (start, heading) = (vec2(rng.normal(), rng.normal()), rng.normal())
  covariance = Covariance.from_deviations([size, size * (1.0 + rng.float()), huge])
  var told = Move2("map", "robot", start, heading, covariance)
  var truth = Move2("map", "robot", start, heading + 1.0, Covariance.exact())
  for _ in 0..100 {
    ahead = vec2(rng.float(), 0.2 * rng.normal()) * size * stride
    next = Move2("robot", "robot", ahead, 0.1 * rng.normal(), Covariance.exact())
    told = told.then(next) catch :unknown_angle { return }
    truth = truth.then(next)
    expect (truth.position - told.position).length() <= told.end_point().ellipse(1.0).minor_radius
  }
}

fn random_vector(edit rng: Rng) -> Vec3<F64> { vec3(rng.normal(), rng.normal(), rng.normal()) }

fn random_rotation(edit rng: Rng) -> Rotation {
  Rotation.from_quaternion(rng.normal(), rng.normal(), rng.normal(), rng.normal())
}

fn turn(rotation: Rotation, deviations: [F64; 6] = [0.0; 6]) -> Move3 {
  Move3("a", "a", Vec3.zero(), rotation, Covariance.from_deviations(deviations))
}

test "in space, no walk is swung further than the error that it's told" (seed: Int) {
  var rng = random.new(seed), deviations = [0.02, 0.03, 0.04, 0.01, 0.01, 0.01], wrong = [0.0; 3]
  (unknowns, stride, first) = (each(1..=3), each(0.001, 0.01, 0.1), rng.below(3))
  for i in 0..unknowns {
    axis = (first + i) % 3
    (deviations[3 + axis], wrong[axis]) = ([1.5, 1e6, 1e9][rng.below(3)], rng.normal())
  }

  askew = turn(random_rotation(edit rng))
  var told = askew.then(turn(Rotation.identity(), deviations))
  var truth = askew.then(turn(Rotation.about(vec3(wrong[0], wrong[1], wrong[2]), 1.0)))
  forward = random_vector(edit rng).normalize_or_zero()
  for _ in 0..100 {
    ahead = (forward * rng.float() + random_vector(edit rng) * 0.2) * stride
    next = Move3("a", "a", ahead, Rotation.about(random_vector(edit rng), 0.1), Covariance.exact())
    told = told.then(next) catch :unknown_angle { return }
    truth = truth.then(next)
    expect (truth.position - told.position).length() <= told.end_point().ellipsoid(1.0).radii[2]
  }
}
