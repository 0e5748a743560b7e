// A huge variance stands for what's unknown, and mustn't spoil what's known, in any frame.
import math { pi }
import poses { Covariance, Move2, Point2 }
import vectors { Vec2, vec2 }

test "a distance from a wall keeps its error after a quarter turn" {
  robot = Move2("map", "robot", Vec2.zero(), pi / 2.0, Covariance.exact())

  // The variance along the wall is the largest F32.
  wall = Point2("robot", vec2(0.0, 2.0), Covariance([[3.4e38, 0.0], [0.0, 0.004 * 0.004]]))
  fix = Point2("map", vec2(-2.01, 5.0), Covariance.from_deviations([0.003; 2]))
  expect robot.transform(wall).disagreement(fix).is_near(2.0, 1e-9)
  expect robot.transform(wall).fuse(fix, 3.0).position.x.is_near(-2.0064, 1e-9)
}
