// An unknown angle swings a step around a circle, which no covariance describes.
import poses { Covariance, Move2, Point2 }
import vectors { vec2 }

// A GNSS fix, which has no heading unless it's given one.
fn fix(deviations: [F64; 3] = [0.02, 0.02, 1e6]) -> Move2 {
  Move2("map", "antenna", vec2(0.0, 1.0), 0.0, Covariance.from_deviations(deviations))
}

fn step(x: F64, from: Str = "antenna", to: Str = "robot") -> Move2 {
  Move2(from, to, vec2(x, 0.0), 0.0, Covariance.exact())
}

test "a fix with no heading can't be carried from the antenna to the robot" {
  expect fix().then(step(-1.0)) fails :unknown_angle
  expect fix().inverse() fails :unknown_angle
  expect fix()
    .transform(Point2("antenna", vec2(-1.0, 0.0), Covariance.exact())) fails :unknown_angle
}
