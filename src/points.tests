import math { pi }
import random
import vectors { vec2, vec3 }
import ./draws { random_vector }
import ./helpers { all_near, propagated, random_table, sum, tables_match }
import ./model2
import ./model3
import ./move2 { Move2 }
import ./move3 { Move3 }

test "a point takes on the error of the move that carries it" {
  robot =
    Move2("map", "robot", vec2(1.0, 2.0), pi / 2.0, Covariance.from_deviations([0.4, 0.0, 0.03]))
  seen = robot.transform(Point2("robot", vec2(10.0, 0.0), Covariance.from_deviations([0.2, 0.0])))
  expect seen.frame == "map" and all_near(from_vec2(seen.position), [1.0, 12.0], 1e-12)
  expect all_near(seen.covariance.deviations(), [0.5, 0.2], 1e-12)
  expect robot.end_point().position == robot.position
  expect all_near(robot.end_point().covariance.deviations(), [0.4, 0.0], 1e-12)
}

test "a point in another frame, or that isn't finite, is refused" {
  flat = Point2("dock", Vec2.zero(), Covariance.exact())
  expect Move2.identity("map").transform(flat) fails :wrong_frame("map", "dock")
  solid = Point3("dock", Vec3.zero(), Covariance.exact())
  expect Move3.identity("map").transform(solid) fails :wrong_frame("map", "dock")
  expect Point2("map", vec2(0.0, F64.nan()), Covariance.exact()) fails :not_finite
  expect Point3("map", vec3(0.0, 0.0, F64.infinity()), Covariance.exact()) fails :not_finite
}

test "a top view keeps the frame, and the errors in x and y" {
  rows = [[4.0, 1.0, 0.5], [1.0, 2.0, -0.5], [0.5, -0.5, 9.0]]
  frame = each("map", "scanner")
  flat = Point3(frame, vec3(1.0, 2.0, 3.0), Covariance(rows)).top_view()
  expect flat.frame == frame and flat.position == vec2(1.0, 2.0)
  expect tables_match(flat.covariance.rows, [[4.0, 1.0], [1.0, 2.0]], 1e-14)
}

fn carried2(pose: model2.Pose, point: Vec2<F64>) -> [F64; 2] {
  end = model2.composed(pose, [point.x, point.y, 0.0])
  [end[0], end[1]]
}

fn carried3(pose: model3.Pose, point: Vec3<F64>) -> [F64; 3] {
  model3.parts(model3.composed(pose, model3.Pose { ..pose, position: point }).position)
}

test "transforming in the plane agrees with the model" (seed: Int) {
  var rng = random.new(seed)
  move = model2.random_move(edit rng, "map", "robot")
  at = vec2(rng.normal(), rng.normal()) * 5.0
  rows = random_table<2>(edit rng, 0.05, 2)
  found = move.transform(Point2("robot", at, Covariance(rows)))
  expect all_near(from_vec2(found.position), carried2(model2.pose(move), at), 1e-12)
  from_move = propagated(move.covariance.rows, e => carried2(model2.nudged(move, e), at))
  from_point = propagated(rows, e => carried2(model2.pose(move), at + vec2(e[0], e[1])))
  expect tables_match(found.covariance.rows, sum(from_move, from_point), 1e-7)
}

test "transforming in space agrees with the model" (seed: Int) {
  var rng = random.new(seed)
  move = model3.random_move(edit rng, "map", "scanner")
  at = random_vector(edit rng) * 5.0
  rows = random_table<3>(edit rng, 0.05, 3)
  found = move.transform(Point3("scanner", at, Covariance(rows)))
  expect found.frame == "map" and move.end_point().position == move.position
  expect all_near(model3.parts(found.position), carried3(model3.pose(move), at), 1e-12)
  from_move = propagated(move.covariance.rows, e => carried3(model3.nudged(move, e), at))
  from_point = propagated(rows, e => carried3(model3.pose(move), at + vec3(e[0], e[1], e[2])))
  expect tables_match(found.covariance.rows, sum(from_move, from_point), 1e-7)
}

test "two sightings of a point in the plane are fused, up to the threshold" {
  a = Point2("map", vec2(1.0, 0.0), Covariance.from_deviations([1.0, 3.0]))
  b = Point2("map", vec2(1.0, 10.0), Covariance.from_deviations([0.0, 4.0]))
  expect a.disagreement(b) == 2.0 and a.agrees_with(b, 2.0) and not a.agrees_with(b, 1.999)
  expect a.fuse(b, 1.999) fails :disagreement(..)
  expect a.fuse(Point2("dock", a.position, a.covariance), 2.0) fails :wrong_frame("map", "dock")
  fused = a.fuse(b, 2.0)
  expect all_near(from_vec2(fused.position), [1.0, 3.6], 1e-12)
  expect all_near(fused.covariance.deviations(), [0.0, 2.4], 1e-12)
}

test "two sightings of a point in space are fused, up to the threshold" {
  a = Point3("map", vec3(1.0, 2.0, 0.0), Covariance.from_deviations([1.0, 0.0, 3.0]))
  b = Point3("map", vec3(1.0, 2.0, 10.0), Covariance.from_deviations([0.0, 1.0, 4.0]))
  expect a.disagreement(b) == 2.0 and a.agrees_with(b, 2.0) and not a.agrees_with(b, 1.999)
  expect a.fuse(b, 1.999) fails :disagreement(..)
  expect a.fuse(Point3("dock", a.position, a.covariance), 2.0) fails :wrong_frame("map", "dock")
  fused = a.fuse(b, 2.0)
  expect all_near(from_vec3(fused.position), [1.0, 2.0, 3.6], 1e-12)
  expect all_near(fused.covariance.deviations(), [0.0, 0.0, 2.4], 1e-12)
}
