import math { pi }
import random
import ./helpers { all_near, propagated, sum, tables_match }
import ./model3 { composed, error, interpolated, inverted, nudged, parts, pose, random_move }

fn move(from: Str, to: Str, at: [F64; 3], yaw: F64, deviations: [F64; 6]) -> Move3 {
  rotation = Rotation.from_yaw_pitch_roll(yaw, 0.0, 0.0)
  Move3(from, to, vec3(at[0], at[1], at[2]), rotation, Covariance.from_deviations(deviations))
}

test "a small tilt becomes a large error in height" {
  // The tripod faces along y, so a turn about the site's x axis tips its line of sight.
  tripod = move("site", "tripod", [0.0; 3], pi / 2.0, [0.0, 0.0, 0.0, 0.01, 0.0, 0.0])
  sight = move("tripod", "prism", [100.0, 0.0, 0.0], 0.0, [0.1, 0.0, 0.0, 0.0, 0.0, 0.0])
  prism = tripod.then(sight)
  expect prism.from == "site" and prism.to == "prism"
  expect all_near(parts(prism.position), [0.0, 100.0, 0.0], 1e-12)
  expect all_near(prism.covariance.deviations(), [0.0, 0.1, 1.0, 0.01, 0.0, 0.0], 1e-12)
}

test "moves whose frames don't meet are refused" {
  out = move("dock", "door", [1.0, 0.0, 0.0], 0.0, [0.1; 6])
  expect out.then(out) fails :wrong_frame("door", "dock")
  expect pose(Move3.identity("dock").then(out)) == pose(out)
}

test "a number that isn't finite is refused, and never returned" {
  expect move("a", "b", [0.0, 0.0, F64.nan()], 0.0, [0.0; 6]) fails :not_finite
  far = move("a", "a", [1e308, 0.0, 0.0], 0.0, [0.0; 6])
  expect far.then(far) fails :overflow
  expect move("a", "b", [1e200, 0.0, 0.0], 0.0, [1.0; 6]).inverse() fails :overflow
}

test "composition agrees with the model" (seed: Int) {
  var rng = random.new(seed)
  a = random_move(edit rng, "a", "b")
  b = random_move(edit rng, "b", "c")
  found = a.then(b)
  expect all_near(error(pose(found), composed(pose(a), pose(b))), [0.0; 6], 1e-12)
  from_a = propagated(a.covariance.rows, e => error(composed(nudged(a, e), pose(b)), pose(found)))
  from_b = propagated(b.covariance.rows, e => error(composed(pose(a), nudged(b, e)), pose(found)))
  expect tables_match(found.covariance.rows, sum(from_a, from_b), 1e-7)
}

test "inversion agrees with the model, and undoes itself" (seed: Int) {
  var rng = random.new(seed)
  out = random_move(edit rng, "a", "b")
  back = out.inverse()
  expect back.from == "b" and back.to == "a"
  expect all_near(error(pose(out.then(back)), pose(Move3.identity("a"))), [0.0; 6], 1e-12)
  expected = propagated(out.covariance.rows, e => error(inverted(nudged(out, e)), pose(back)))
  expect tables_match(back.covariance.rows, expected, 1e-7)
  expect tables_match(back.inverse().covariance.rows, out.covariance.rows, 1e-12)
}

test "it doesn't matter how a chain is grouped" (seed: Int) {
  var rng = random.new(seed)
  a = random_move(edit rng, "a", "b")
  b = random_move(edit rng, "b", "c")
  c = random_move(edit rng, "c", "d")
  expect tables_match(a.then(b).then(c).covariance.rows, a.then(b.then(c)).covariance.rows, 1e-12)
}

test "interpolation turns the short way" {
  a = move("map", "a", [0.0; 3], (170.0).to_radians(), [0.0; 6])
  b = move("map", "b", [8.0, 4.0, 0.0], (-170.0).to_radians(), [0.0; 6])
  between = a.interpolate(b, 0.75, "between")
  expect between.from == "map" and between.to == "between"
  expect all_near(parts(between.position), [6.0, 3.0, 0.0], 1e-12)
  expect all_near(parts(between.rotation.vector()), [0.0, 0.0, (-175.0).to_radians()], 1e-12)
}

test "part of a move that barely turns has that part of its error" {
  yaw = each(0.0, 5e-324, 1e-160, 1e-9)
  part = move("a", "b", [8.0, 4.0, 0.0], yaw, [0.4; 6]).partway(0.25, "soon")
  expect parts(part.position) == [2.0, 1.0, 0.0]
  expect all_near(part.covariance.deviations(), [0.1; 6], 1e-12)
}

test "a half turn can be interpolated" {
  part = move("a", "b", [0.0; 3], pi, [0.4; 6]).partway(0.5, "soon")
  expect all_near(parts(part.rotation.vector()), [0.0, 0.0, pi / 2.0], 1e-12)
  across = 0.4 / (2.0).sqrt()
  expect all_near(part.covariance.deviations(), [0.2, 0.2, 0.2, across, across, 0.2], 1e-12)
}

test "interpolation needs one starting frame, and a fraction from 0 to 1" {
  here = Move3.identity("map")
  expect here.interpolate(Move3.identity("dock"), 0.5, "x") fails :wrong_frame("map", "dock")
  expect here.partway(each(-0.01, 1.01, F64.nan()), "x") fails :bad_fraction
}

test "interpolation agrees with the model" (seed: Int) {
  var rng = random.new(seed)
  a = random_move(edit rng, "map", "a")
  b = random_move(edit rng, "map", "b")
  fraction = each(0.0, rng.float(), 1.0)

  // Next to a half turn, a nudge could change which way is shorter, so the model has no slope.
  if a.rotation.turn_to(b.rotation).length() > pi - 0.01 { return }
  found = a.interpolate(b, fraction, "between")
  miss = error(pose(found), interpolated(pose(a), pose(b), fraction))
  expect all_near(miss, [0.0; 6], 1e-12)
  from_a = propagated(
    a.covariance.rows,
    e => error(interpolated(nudged(a, e), pose(b), fraction), pose(found)),
  )
  from_b = propagated(
    b.covariance.rows,
    e => error(interpolated(pose(a), nudged(b, e), fraction), pose(found)),
  )
  expect tables_match(found.covariance.rows, sum(from_a, from_b), 1e-7)
}
