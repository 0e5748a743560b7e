// A huge variance stands for what's unknown, and mustn't spoil what's known, in any frame.
import math { pi }
import poses { Covariance, Move2, Move3, Point2, Point3, Rotation }
import random { Rng }
import vectors { Vec2, Vec3, vec2, vec3 }
import /src/draws { random_vector }

test "a distance from a wall keeps its error after a quarter turn" {
  robot = Move2("map", "robot", Vec2.zero(), pi / 2.0, Covariance.exact())

  // The variance along the wall is the largest F32.
  wall = Point2("robot", vec2(0.0, 2.0), Covariance([[3.4e38, 0.0], [0.0, 0.004 * 0.004]]))
  fix = Point2("map", vec2(-2.01, 5.0), Covariance.from_deviations([0.003; 2]))
  expect robot.transform(wall).disagreement(fix).is_near(2.0, 1e-9)
  expect robot.transform(wall).fuse(fix, 3.0).position.x.is_near(-2.0064, 1e-9)
}

// Most are whole quarter turns, whose rounding leaves a trace of each axis in the others.
fn some_angle(edit rng: Rng) -> F64 {
  pi / 2.0 * if rng.chance(0.7) { F64(rng.below(4)) } else { 4.0 * rng.float() }
}

fn some_turn(edit rng: Rng) -> Move3 {
  (yaw, pitch, roll) = (some_angle(edit rng), some_angle(edit rng), some_angle(edit rng))
  rotation = Rotation.from_yaw_pitch_roll(yaw, pitch, roll)
  Move3("map", "robot", Vec3.zero(), rotation, Covariance.exact())
}

// A point that's good to a few millimeters, except along up to three of its axes.
fn partly_known(edit rng: Rng, huge: F64) -> Point3 {
  var deviations = [0.0; 3]
  for edit deviation in deviations {
    deviation = (1.0 + rng.float()) * if rng.chance(0.4) { huge } else { 0.003 }
  }

  position = random_vector(edit rng) * 0.005
  Point3("robot", position, Covariance.from_deviations(deviations))
}

test "partly known points are compared and fused the same in every frame" (seed: Int) {
  var rng = random.new(seed)
  huge = each(1e3, 1e9, 1e12, 1e19, 1e150)
  (a, b, turn) = (partly_known(edit rng, huge), partly_known(edit rng, huge), some_turn(edit rng))
  (first, second) = (turn.transform(a), turn.transform(b))
  expect first.disagreement(second).is_near(a.disagreement(b), 1e-6)

  // A third point that's known in full shows where the fusion is, and how sure it is.
  probe = partly_known(edit rng, 0.003)
  expected = a.fuse(b, 100.0).disagreement(probe)
  expect first.fuse(second, 100.0).disagreement(turn.transform(probe)).is_near(expected, 1e-6)
}

test "the ellipse of a distance from a wall is as thin as that distance is good" {
  robot = Move2("map", "robot", Vec2.zero(), 1.2, Covariance.exact())
  wall = Point2("robot", vec2(0.0, 2.0), Covariance([[1e300, 0.0], [0.0, 0.004 * 0.004]]))
  expect robot.transform(wall).ellipse(1.0).minor_radius.is_near(0.004, 1e-12)
}

test "a partly known point's ellipsoid has its deviations as radii, in every frame" (seed: Int) {
  var rng = random.new(seed)
  point = partly_known(edit rng, each(1e3, 1e19, 1e80, 1e150))
  radii = some_turn(edit rng).transform(point).ellipsoid(1.0).radii
  for i, deviation in point.covariance.deviations().sorted().reversed() {
    expect (radii[i] / deviation).is_near(1.0, 1e-12)
  }
}
