// What the tests of networks with known answers share.
import poses { Covariance, Move2, Move3 }
import vectors { Vec3 }
import /src/samples { yaw }

pub const threshold = 3.37
pub const exact = [0.0; 3]

pub fn expect_at_degrees(
  found: Move2,
  values: [F64; 3],
  tolerance: F64 = 1e-4,
  degrees_tolerance: F64 = 1e-4,
) {
  expect found.position.x.is_near(values[0], tolerance)
  expect found.position.y.is_near(values[1], tolerance)
  turn = found.heading - values[2].to_radians()
  expect turn.sin().atan2(turn.cos()).abs() <= degrees_tolerance.to_radians()
}

pub fn expect_deviations(found: Move2, expected: [F64; 3], tolerances: [F64; 3] = [1e-4; 3]) {
  for i, deviation in found.covariance.deviations() {
    expect deviation.is_near(expected[i], tolerances[i])
  }
}

// The same move in space. Its height is as good as its x, and its tilts as its heading.
pub fn with_even_errors(move: Move2) -> Move3 {
  [x, y, heading] = move.covariance.deviations()
  covariance = Covariance.from_deviations([x, y, x, heading, heading, heading])
  Move3(move.from, move.to, Vec3.of(move.position, 0.0), yaw(move.heading), covariance)
}
