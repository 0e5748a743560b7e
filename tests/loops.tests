// A trip that comes back to its start has the rounding of all the places that it went through.
import math { pi }
import poses { Covariance, Move2, Move3, Point2, Point3, Rotation }
import random { Rng }
import vectors { vec2, vec3 }
import /src/draws { random_vector }

test "a cart that runs out along a rail and back is where it started" {
  along_rail = Covariance.from_deviations([0.05, 0.0, 0.0])
  out = Move2("depot", "buffer", vec2(10.0, 0.0), pi, along_rail)
  back = Move2("buffer", "depot", vec2(10.0, 0.0), pi, along_rail)
  expect out.then(back).disagreement(Move2.identity("depot")) < 1e-9
}

// Errors along some axes, and none along the others.
fn shift_error(edit rng: Rng, size: F64) -> F64 {
  if rng.chance(0.5) { 0.01 * size } else { 0.0 }
}

test "in the plane, a closed loop agrees with staying put, whatever is made of it" (seed: Int) {
  var rng = random.new(seed)
  size = each(1e-3, 10.0, 9e6)
  covariance = Covariance.from_deviations([shift_error(edit rng, size), 0.0, 0.0])
  out = Move2("home", "away", vec2(rng.normal(), rng.normal()) * size, rng.normal(), covariance)
  (trip, still) = (out.then(out.inverse()), Move2.identity("home"))
  (a, b) = each((trip, still), (still, trip))
  move = each(trip, trip.inverse(), a.then(b), a.interpolate(b, 0.5, "home"), a.fuse(b, 1e-6))
  expect move.agrees_with(still, 1e-6) and still.agrees_with(move, 1e-6)

  (end, home) = (move.end_point(), still.end_point())
  point = each(end, still.transform(end), end.fuse(home, 1e-6), home.fuse(end, 1e-6))
  expect point.agrees_with(home, 1e-6) and home.agrees_with(point, 1e-6)

  // A real gap still counts.
  expect not point.agrees_with(Point2("home", vec2(0.0, 1e-10 * size), Covariance.exact()), 1e6)
}

test "in space, a closed loop agrees with staying put, whatever is made of it" (seed: Int) {
  var rng = random.new(seed)
  size = each(1e-3, 10.0, 9e6)
  (x, y) = (shift_error(edit rng, size), shift_error(edit rng, size))
  covariance = Covariance.from_deviations([x, y, 0.0, 0.0, 0.0, 0.0])
  position = random_vector(edit rng) * size
  rotation = Rotation.from_yaw_pitch_roll(rng.normal(), rng.normal(), rng.normal())
  out = Move3("home", "away", position, rotation, covariance)
  (trip, still) = (out.then(out.inverse()), Move3.identity("home"))
  (a, b) = each((trip, still), (still, trip))
  move = each(trip, trip.inverse(), a.then(b), a.interpolate(b, 0.5, "home"), a.fuse(b, 1e-6))
  expect move.agrees_with(still, 1e-6) and still.agrees_with(move, 1e-6)

  (end, home) = (move.end_point(), still.end_point())
  point = each(end, still.transform(end), end.fuse(home, 1e-6), home.fuse(end, 1e-6))
  expect point.agrees_with(home, 1e-6) and home.agrees_with(point, 1e-6)
  expect point.top_view().agrees_with(home.top_view(), 1e-6)
  expect move.top_view().agrees_with(Move2.identity("home"), 1e-6)

  // A real gap still counts.
  above = Point3("home", vec3(0.0, 0.0, 1e-10 * size), Covariance.exact())
  expect not point.agrees_with(above, 1e6)
}
