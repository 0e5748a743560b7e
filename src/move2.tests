import math { pi }
import random
import ./helpers {
  all_near, inverse, product, propagated, random_table, sum, swings_too_far, table_of, tables_match,
  variance_along,
}
import ./model2 { Pose, composed, error, interpolated, inverted, nudged, pose, random_move }
import ./samples { move, odometry }

test "a small heading error becomes a large sideways one" {
  turn = move("dock", "door", [0.0, 0.0, pi / 2.0], [0.0, 0.0, 0.01])
  drive = move("door", "shelf", [100.0, 0.0, 0.0], [0.1, 0.0, 0.0])
  trip = turn.then(drive)
  expect trip.from == "dock" and trip.to == "shelf"
  expect all_near(pose(trip), [0.0, 100.0, pi / 2.0], 1e-12)
  expect all_near(trip.covariance.deviations(), [1.0, 0.1, 0.01], 1e-12)
  expect trip.covariance.rows[0][2].is_near(-0.01, 1e-12)
}

test "moves whose frames don't meet are refused" {
  out = move("dock", "door", [1.0, 0.0, 0.0], [0.1; 3])
  expect out.then(out) fails :wrong_frame("door", "dock")
  expect out.then(Move2.identity("Door")) fails :wrong_frame("door", "Door")
  expect pose(Move2.identity("dock").then(out)) == pose(out)
}

test "a number that isn't finite is refused, and never returned" {
  expect move("a", "b", [F64.nan(), 0.0, 0.0], [0.0; 3]) fails :not_finite
  expect move("a", "b", [0.0, 0.0, F64.infinity()], [0.0; 3]) fails :not_finite
  far = move("a", "a", [1e308, 0.0, 0.0], [0.0; 3])
  expect far.then(far) fails :overflow
  expect move("a", "b", [1e200, 0.0, 0.0], [1.0; 3]).inverse() fails :overflow
}

test "composition agrees with the model" (seed: Int) {
  var rng = random.new(seed)
  a = random_move(edit rng, "a", "b")
  b = random_move(edit rng, "b", "c")
  found = a.then(b)
  expect all_near(error(pose(found), composed(pose(a), pose(b))), [0.0; 3], 1e-12)
  from_a = propagated(a.covariance.rows, e => error(composed(nudged(a, e), pose(b)), pose(found)))
  from_b = propagated(b.covariance.rows, e => error(composed(pose(a), nudged(b, e)), pose(found)))
  expect tables_match(found.covariance.rows, sum(from_a, from_b), 1e-7)
}

test "inversion agrees with the model, and undoes itself" (seed: Int) {
  var rng = random.new(seed)
  out = random_move(edit rng, "a", "b")
  back = out.inverse()
  expect back.from == "b" and back.to == "a"
  expect all_near(pose(out.then(back)), [0.0; 3], 1e-12)
  expected = propagated(out.covariance.rows, e => error(inverted(nudged(out, e)), pose(back)))
  expect tables_match(back.covariance.rows, expected, 1e-7)
  expect tables_match(back.inverse().covariance.rows, out.covariance.rows, 1e-12)
}

test "errors that cancel leave a table that's still valid" (seed: Int) {
  var rng = random.new(seed)
  turn = move("a", "b", [0.0, 0.0, rng.normal()], [0.0, 0.0, 0.1])
  back = turn.then(move("b", "c", [rng.normal(), rng.normal(), 0.0], [0.0; 3])).inverse()
  expect all_near(Covariance(back.covariance.rows).deviations(), [0.0, 0.0, 0.1], 1e-14)
}

test "interpolation turns the short way" {
  a = move("map", "a", [0.0, 0.0, (170.0).to_radians()], [0.4; 3])
  b = move("map", "b", [8.0, 4.0, (-170.0).to_radians()], [0.0; 3])
  between = a.interpolate(b, 0.75, "between")
  expect between.from == "map" and between.to == "between"
  expect all_near(pose(between), [6.0, 3.0, (-175.0).to_radians()], 1e-12)
  expect all_near(between.covariance.deviations(), [0.1; 3], 1e-12)
}

test "part of a move has that part of its error" {
  part = move("a", "b", [8.0, 4.0, 2.0], [0.4; 3]).partway(0.25, "soon")
  expect pose(part) == [2.0, 1.0, 0.5]
  expect all_near(part.covariance.deviations(), [0.1; 3], 1e-12)
}

test "a place halfway along a leg has the stop's error, and half of the leg's" {
  stop = move("map", "A", [10.0, 0.0, (90.0).to_radians()], odometry)
  step = move("A", "B", [20.0, 0.0, (40.0).to_radians()], odometry)
  half = stop.then(step.partway(0.5, "half"))
  expect half.from == "map" and half.to == "half"
  expect all_near(pose(half), [10.0, 10.0, (110.0).to_radians()], 1e-12)
  expect all_near(half.covariance.deviations(), [0.1122, 0.032, 0.0112], 1e-4)
}

test "interpolation needs one starting frame, and a fraction from 0 to 1" {
  here = Move2.identity("map")
  expect here.interpolate(Move2.identity("dock"), 0.5, "x") fails :wrong_frame("map", "dock")
  expect here.partway(each(-0.01, 1.01, F64.nan()), "x") fails :bad_fraction
}

test "interpolation agrees with the model" (seed: Int) {
  var rng = random.new(seed)
  a = random_move(edit rng, "map", "a")
  b = random_move(edit rng, "map", "b")
  fraction = each(0.0, rng.float(), 1.0)

  // Next to a half turn, a nudge could change which way is shorter, so the model has no slope.
  if error(pose(a), pose(b))[2].abs() > pi - 0.01 { return }
  found = a.interpolate(b, fraction, "between")
  miss = error(pose(found), interpolated(pose(a), pose(b), fraction))
  expect all_near(miss, [0.0; 3], 1e-12)
  from_a = propagated(
    a.covariance.rows,
    e => error(interpolated(nudged(a, e), pose(b), fraction), pose(found)),
  )
  from_b = propagated(
    b.covariance.rows,
    e => error(interpolated(pose(a), nudged(b, e), fraction), pose(found)),
  )
  expect tables_match(found.covariance.rows, sum(from_a, from_b), 1e-7)
}

test "fusion is refused just beyond the threshold, and not at it" {
  a = move("map", "robot", [0.0, 0.0, 0.0], [3.0, 1.0, 0.1])
  b = move("map", "robot", [10.0, 0.0, 0.0], [4.0, 1.0, 0.1])
  expect a.disagreement(b) == 2.0
  expect a.agrees_with(b, 2.0) and not a.agrees_with(b, 1.999)
  expect a.fuse(b, 1.999) fails :disagreement(..)
  fused = a.fuse(b, 2.0)
  expect all_near(pose(fused), [3.6, 0.0, 0.0], 1e-12)
  expect fused.covariance.deviations()[0].is_near(2.4, 1e-12)
}

test "headings are fused the short way around" {
  a = move("map", "robot", [0.0, 0.0, (179.0).to_radians()], [1.0, 1.0, (3.0).to_radians()])
  b = move("map", "robot", [0.0, 0.0, (-179.0).to_radians()], [1.0, 1.0, (1.0).to_radians()])
  expect a.disagreement(b).is_near(2.0 / (10.0).sqrt(), 1e-12)
  expect a.fuse(b, 1.0).heading.to_degrees().is_near(-179.2, 1e-10)
}

test "fusion needs estimates of the same move, and a real threshold" {
  a = move("map", "robot", [0.0; 3], [1.0; 3])
  expect a.fuse(a.inverse(), 3.0) fails :wrong_frame("map", "robot")
  expect a.disagreement(Move2.identity("map")) fails :wrong_frame("robot", "map")
  expect a.fuse(a, each(-1.0, F64.nan(), F64.infinity())) fails :bad_sigmas
  far = move("map", "robot", [1e308, 0.0, 0.0], [1.0; 3])
  expect far.fuse(move("map", "robot", [-1e308, 0.0, 0.0], [1.0; 3]), 3.0) fails :overflow
}

test "millimeters still count at a survey's coordinates" {
  a = move("grid", "peg", [500_000.0, 9_000_000.0, 0.0], [0.0003, 0.0003, 0.001])
  b = move("grid", "peg", [500_000.0, 9_000_000.001, 0.0], [0.0004, 0.0004, 0.001])
  expect a.disagreement(b).is_near(2.0, 1e-5)
}

test "fusion agrees with the textbook's formulas, in either order" (seed: Int) {
  var rng = random.new(seed)
  a = random_move(edit rng, "map", "robot")
  b = random_move(edit rng, "map", "robot")
  gap = error(pose(b), pose(a))
  gap_weights = inverse(sum(a.covariance.rows, b.covariance.rows))
  correction = product(product([gap], gap_weights), a.covariance.rows)[0]
  rows = inverse(sum(inverse(a.covariance.rows), inverse(b.covariance.rows)))

  (first, second) = each((a, b), (b, a))
  expect first.disagreement(second).is_near(variance_along(gap_weights, gap).sqrt(), 1e-8)
  fused = first.fuse(second, 1e6)
  expect all_near(error(pose(fused), nudged(a, correction)), [0.0; 3], 1e-10)
  expect tables_match(fused.covariance.rows, rows, 1e-10)
}

test "between opposite headings, the turn is counterclockwise from the first" {
  east = move("map", "robot", [0.0; 3], [1.0; 3])
  west = move("map", "robot", [0.0, 0.0, pi], [1.0; 3])
  (first, second, halfway) = each((east, west, pi / 2.0), (west, east, -pi / 2.0))
  expect first.interpolate(second, 0.5, "robot").heading.is_near(halfway, 1e-14)
  expect first.fuse(second, 3.0).heading.is_near(halfway, 1e-14)
}

// The covariance of the position that f gives, when `move` has errors with the table `rows`.
fn spread(move: Move2, rows: [[F64; 3]; 3], f: fn(Pose) -> Pose) -> [[F64; 2]; 2] {
  propagated(rows, e => {
    [x, y, _] = f(nudged(move, e))
    [x, y]
  })
}

test "a call is refused just when the model's swing is over its smallest deviation" (seed: Int) {
  var rng = random.new(seed)
  deviation = each(0.99, 1.01, 30.0)

  // The position already turns with the heading, as it would after earlier steps.
  radian = [rng.normal(), rng.normal(), 1.0]
  unknown = table_of(radian, if deviation > 1.0 { 1.0 } else { 0.0 })
  var rows = table_of(radian, deviation)
  for _ in 0..4 {
    rows = sum(rows, table_of([rng.normal(), rng.normal(), 0.0], 1.0))
  }

  a = Move2("a", "b", vec2(rng.normal(), rng.normal()), rng.normal(), Covariance(rows))
  next_rows = sum(random_table<3>(edit rng, 0.3, 3), table_of([0.0, 0.0, 1.0], each(0.0, 1e3)))
  b = Move2("b", "c", vec2(rng.normal(), rng.normal()), rng.normal(), Covariance(next_rows))

  told = sum(
    spread(a, rows, at => composed(at, pose(b))),
    spread(b, next_rows, at => composed(pose(a), at)),
  )
  if swings_too_far(spread(a, unknown, at => composed(at, pose(b))), told) {
    expect a.then(b) fails :unknown_angle
    expect a.transform(b.end_point()) fails :unknown_angle
  } else {
    expect a.then(b).position == a.transform(b.end_point()).position
  }

  if swings_too_far(spread(a, unknown, inverted), spread(a, rows, inverted)) {
    expect a.inverse() fails :unknown_angle
  } else {
    expect all_near(error(pose(a.inverse()), inverted(pose(a))), [0.0; 3], 1e-12)
  }
}
