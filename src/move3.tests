import math { pi }
import random { Rng }
import ./draws { random_rotation, random_vector }
import ./helpers {
  all_near, inverse, product, propagated, random_table, sum, swings_too_far, table_of, tables_match,
  variance_along,
}
import ./model2
import ./model3 {
  Pose, composed, error, interpolated, inverted, nudged, parts, pose, random_move, seen_from_above,
}

fn yawed(from: Str, to: Str, at: [F64; 3], yaw: F64, deviations: [F64; 6]) -> Move3 {
  rotation = Rotation.from_yaw_pitch_roll(yaw, 0.0, 0.0)
  Move3(from, to, vec3(at[0], at[1], at[2]), rotation, Covariance.from_deviations(deviations))
}

test "a small tilt becomes a large error in height" {
  // The tripod faces along y, so a turn about the site's x axis tips its line of sight.
  tripod = yawed("site", "tripod", [0.0; 3], pi / 2.0, [0.0, 0.0, 0.0, 0.01, 0.0, 0.0])
  sight = yawed("tripod", "prism", [100.0, 0.0, 0.0], 0.0, [0.1, 0.0, 0.0, 0.0, 0.0, 0.0])
  prism = tripod.then(sight)
  expect prism.from == "site" and prism.to == "prism"
  expect all_near(parts(prism.position), [0.0, 100.0, 0.0], 1e-12)
  expect all_near(prism.covariance.deviations(), [0.0, 0.1, 1.0, 0.01, 0.0, 0.0], 1e-12)
}

test "moves whose frames don't meet are refused" {
  out = yawed("dock", "door", [1.0, 0.0, 0.0], 0.0, [0.1; 6])
  expect out.then(out) fails :wrong_frame("door", "dock")
  expect pose(Move3.identity("dock").then(out)) == pose(out)
}

test "a number that isn't finite is refused, and never returned" {
  expect yawed("a", "b", [0.0, 0.0, F64.nan()], 0.0, [0.0; 6]) fails :not_finite
  far = yawed("a", "a", [1e308, 0.0, 0.0], 0.0, [0.0; 6])
  expect far.then(far) fails :overflow
  expect yawed("a", "b", [1e200, 0.0, 0.0], 0.0, [1.0; 6]).inverse() fails :overflow
}

test "composition agrees with the model" (seed: Int) {
  var rng = random.new(seed)
  a = random_move(edit rng, "a", "b")
  b = random_move(edit rng, "b", "c")
  found = a.then(b)
  expect all_near(error(pose(found), composed(pose(a), pose(b))), [0.0; 6], 1e-12)
  from_a = propagated(a.covariance.rows, e => error(composed(nudged(a, e), pose(b)), pose(found)))
  from_b = propagated(b.covariance.rows, e => error(composed(pose(a), nudged(b, e)), pose(found)))
  expect tables_match(found.covariance.rows, sum(from_a, from_b), 1e-7)
}

test "inversion agrees with the model, and undoes itself" (seed: Int) {
  var rng = random.new(seed)
  out = random_move(edit rng, "a", "b")
  back = out.inverse()
  expect back.from == "b" and back.to == "a"
  expect all_near(error(pose(out.then(back)), pose(Move3.identity("a"))), [0.0; 6], 1e-12)
  expected = propagated(out.covariance.rows, e => error(inverted(nudged(out, e)), pose(back)))
  expect tables_match(back.covariance.rows, expected, 1e-7)
  expect tables_match(back.inverse().covariance.rows, out.covariance.rows, 1e-12)
}

test "it doesn't matter how a chain is grouped" (seed: Int) {
  var rng = random.new(seed)
  a = random_move(edit rng, "a", "b")
  b = random_move(edit rng, "b", "c")
  c = random_move(edit rng, "c", "d")
  expect tables_match(a.then(b).then(c).covariance.rows, a.then(b.then(c)).covariance.rows, 1e-12)
}

test "a top view agrees with the model" (seed: Int) {
  var rng = random.new(seed)

  // Nearer the vertical, a nudge turns the heading too far for the model to measure its slope.
  pitch = each(0.0, pi) + each(0.0, 1.5, 3.0 * rng.float() - 1.5)
  rotation = Rotation.from_yaw_pitch_roll(3.0 * rng.normal(), pitch, 3.0 * rng.normal())
  covariance = Covariance(random_table<6>(edit rng, 0.05, 6))
  solid = Move3("a", "b", random_vector(edit rng) * 5.0, rotation, covariance)
  flat = model2.pose(solid.top_view())
  expect all_near(model2.error(flat, seen_from_above(pose(solid))), [0.0; 3], 1e-12)
  expected = propagated(covariance.rows, e => model2.error(seen_from_above(nudged(solid, e)), flat))
  expect tables_match(solid.top_view().covariance.rows, expected, 1e-7)
}

test "with no pitch or no tilt errors, a top view has just its part of the table" (seed: Int) {
  var rng = random.new(seed), rows = random_table<6>(edit rng, 0.05, 6)

  // Unknown tilts would magnify the pitch that rounding leaves in a level move.
  (pitch, tilt) = each((0.0, 1.0), (0.0, 1e10), (pi, 1e10), (3.0 * rng.float() - 1.5, 0.0))
  scales = [1.0, 1.0, 1.0, tilt, tilt, 1.0]
  for i in 0..6 {
    for j in 0..6 { rows[i][j] *= scales[i] * scales[j] }
  }

  rotation = Rotation.from_yaw_pitch_roll(3.0 * rng.normal(), pitch, 3.0 * rng.normal())
  view = Move3("a", "b", Vec3.zero(), rotation, Covariance(rows)).top_view()
  [x, y, _, _, _, turn] = rows
  expected = [[x[0], x[1], x[5]], [y[0], y[1], y[5]], [turn[0], turn[1], turn[5]]]
  expect tables_match(view.covariance.rows, expected, 1e-12)
}

test "interpolation turns the short way" {
  a = yawed("map", "a", [0.0; 3], (170.0).to_radians(), [0.0; 6])
  b = yawed("map", "b", [8.0, 4.0, 0.0], (-170.0).to_radians(), [0.0; 6])
  between = a.interpolate(b, 0.75, "between")
  expect between.from == "map" and between.to == "between"
  expect all_near(parts(between.position), [6.0, 3.0, 0.0], 1e-12)
  expect all_near(parts(between.rotation.vector()), [0.0, 0.0, (-175.0).to_radians()], 1e-12)
}

test "part of a move that barely turns has that part of its error" {
  yaw = each(0.0, 5e-324, 1e-160, 1e-9)
  part = yawed("a", "b", [8.0, 4.0, 0.0], yaw, [0.4; 6]).partway(0.25, "soon")
  expect parts(part.position) == [2.0, 1.0, 0.0]
  expect all_near(part.covariance.deviations(), [0.1; 6], 1e-12)
}

test "a half turn can be interpolated" {
  part = yawed("a", "b", [0.0; 3], pi, [0.4; 6]).partway(0.5, "soon")
  expect all_near(parts(part.rotation.vector()), [0.0, 0.0, pi / 2.0], 1e-12)
  across = 0.4 / (2.0).sqrt()
  expect all_near(part.covariance.deviations(), [0.2, 0.2, 0.2, across, across, 0.2], 1e-12)
}

test "interpolation needs one starting frame, and a fraction from 0 to 1" {
  here = Move3.identity("map")
  expect here.interpolate(Move3.identity("dock"), 0.5, "x") fails :wrong_frame("map", "dock")
  expect here.partway(each(-0.01, 1.01, F64.nan()), "x") fails :bad_fraction
}

test "interpolation agrees with the model" (seed: Int) {
  var rng = random.new(seed)
  a = random_move(edit rng, "map", "a")
  b = random_move(edit rng, "map", "b")
  fraction = each(0.0, rng.float(), 1.0)

  // Next to a half turn, a nudge could change which way is shorter, so the model has no slope.
  if a.rotation.turn_to(b.rotation).length() > pi - 0.01 { return }
  found = a.interpolate(b, fraction, "between")
  miss = error(pose(found), interpolated(pose(a), pose(b), fraction))
  expect all_near(miss, [0.0; 6], 1e-12)
  from_a = propagated(
    a.covariance.rows,
    e => error(interpolated(nudged(a, e), pose(b), fraction), pose(found)),
  )
  from_b = propagated(
    b.covariance.rows,
    e => error(interpolated(pose(a), nudged(b, e), fraction), pose(found)),
  )
  expect tables_match(found.covariance.rows, sum(from_a, from_b), 1e-7)
}

fn is_at(found: Move3, expected: Move3, tolerance: F64) -> Bool {
  all_near(error(pose(found), pose(expected)), [0.0; 6], tolerance)
}

test "a robot on a flat floor is fused as it would be in the plane, the short way around" {
  a = yawed("map", "robot", [0.0; 3], (179.0).to_radians(), [
    3.0,
    1.0,
    0.0,
    0.0,
    0.0,
    (3.0).to_radians(),
  ])
  b = yawed("map", "robot", [10.0, 0.0, 0.0], (-179.0).to_radians(), [
    4.0,
    1.0,
    0.0,
    0.0,
    0.0,
    (1.0).to_radians(),
  ])
  expect a.disagreement(b).is_near((4.4).sqrt(), 1e-12)
  expect a.agrees_with(b, 2.1) and not a.agrees_with(b, 2.09)
  expect a.fuse(b, 2.09) fails :disagreement(..)
  fused = a.fuse(b, 2.1)
  expect is_at(
    fused,
    yawed("map", "robot", [3.6, 0.0, 0.0], (-179.2).to_radians(), [0.0; 6]),
    1e-12,
  )
  expect fused.covariance.deviations()[2..5] == [0.0; 3]
}

test "fusion needs estimates of the same move, and a real threshold" {
  a = yawed("map", "robot", [0.0; 3], 0.0, [1.0; 6])
  expect a.fuse(a.inverse(), 3.0) fails :wrong_frame("map", "robot")
  expect a.disagreement(Move3.identity("map")) fails :wrong_frame("robot", "map")
  expect a.fuse(a, each(-1.0, F64.nan(), F64.infinity())) fails :bad_sigmas
}

test "a quaternion and its negative don't disagree" {
  a = Move3("a", "b", Vec3.zero(), Rotation.from_quaternion(1.0, 2.0, 3.0, 4.0), Covariance.exact())
  b = Move3(
    "a",
    "b",
    Vec3.zero(),
    Rotation.from_quaternion(-1.0, -2.0, -3.0, -4.0),
    Covariance.exact(),
  )
  expect a.disagreement(b) == 0.0 and is_at(a.fuse(b, 0.0), a, 1e-15)
}

fn facing(yaw: F64, pitch: F64, roll: F64, tilt_error: F64, yaw_error: F64) -> Move3 {
  covariance = Covariance.from_deviations([1.0, 1.0, 1.0, tilt_error, tilt_error, yaw_error])
  Move3("map", "scanner", Vec3.zero(), Rotation.from_yaw_pitch_roll(yaw, pitch, roll), covariance)
}

test "a good tilt with a useless heading corrects only the tilt" {
  tilt = each(0.05, 0.005, 0.0005)
  level = facing(each(0.0, 1.5, -3.0, 0.4 + pi), 0.8 * tilt, -0.6 * tilt, 1e-6, 1e6)
  compass = facing(0.4, 0.0, 0.0, 0.05, 1e-6)
  (first, second) = each((level, compass), (compass, level))
  miss = error(pose(first.fuse(second, 3.0)), pose(facing(0.4, 0.8 * tilt, -0.6 * tilt, 0.0, 0.0)))

  // Tilting about two axes in turn changes a heading, but only to second order.
  expect miss[5].abs() < 2.0 * tilt * tilt
  expect miss[3].hypot(miss[4]) < 1e-9
}

test "readings of tilt alone never add up to a heading" {
  var rng = random.new(1), fused = facing(0.0, 0.0, 0.0, 0.01, 1e3)
  for _ in 1..100 {
    fused = fused.fuse(facing(0.0, 0.01 * rng.normal(), 0.01 * rng.normal(), 0.01, 1e3), 6.0)
  }

  expect all_near(fused.covariance.deviations(), [0.1, 0.1, 0.1, 0.001, 0.001, 100.0], 1e-9)
}

test "fusion agrees with the textbook's formulas to first order" (seed: Int) {
  var rng = random.new(seed)
  a = random_move(edit rng, "map", "robot")
  position = a.position + random_vector(edit rng) * 1e-5
  rotation = a.rotation.turned(random_vector(edit rng) * 1e-5)
  b = Move3("map", "robot", position, rotation, Covariance(random_table<6>(edit rng, 0.05, 6)))
  gap = error(pose(b), pose(a))
  gap_weights = inverse(sum(a.covariance.rows, b.covariance.rows))
  correction = product(product([gap], gap_weights), a.covariance.rows)[0]
  rows = inverse(sum(inverse(a.covariance.rows), inverse(b.covariance.rows)))

  expect a.disagreement(b).is_near(variance_along(gap_weights, gap).sqrt(), 1e-12)
  fused = a.fuse(b, 3.0)
  expect all_near(error(pose(fused), nudged(a, correction)), [0.0; 6], 1e-9)
  expect tables_match(fused.covariance.rows, rows, 1e-10)
}

test "the order of two estimates doesn't matter, however far apart they are" (seed: Int) {
  var rng = random.new(seed)
  a = random_move(edit rng, "map", "robot")
  b = random_move(edit rng, "map", "robot")
  expect a.disagreement(b).is_near(b.disagreement(a), 1e-9)
  expect is_at(a.fuse(b, 1e6), b.fuse(a, 1e6), 1e-9)
  expect tables_match(a.fuse(b, 1e6).covariance.rows, b.fuse(a, 1e6).covariance.rows, 1e-12)
}

// Errors of about half a radian in heading and a thousandth in tilt. The heading's shifts the
// position by about as much as its own error, and the tilt's by `tilt_shift` times that.
fn loose_heading(edit rng: Rng, tilt_shift: F64) -> Covariance<6> {
  var sources: List<[F64; 6]> = [
    joined(random_vector(edit rng) * tilt_shift, vec3(0.001, 0.0, 0.0)),
    joined(random_vector(edit rng) * tilt_shift, vec3(0.001, 0.003, 0.0)),
    joined(random_vector(edit rng), vec3(0.0, 0.0, 0.5)),
  ]

  for shift in [vec3(1.0, 0.0, 0.0), vec3(0.0, 1.0, 0.0), vec3(0.0, 0.0, 1.0)] {
    sources.push(joined(shift, Vec3.zero()))
  }

  Covariance.from_sources(sources)
}

// The estimate that becomes `truth` when it's corrected, in its heading first.
fn short_of(truth: Move3, correction: [F64; 6], covariance: Covariance<6>) -> Move3 {
  (shift, turn) = split(correction)
  rotation = truth.rotation.turned(vec3(-turn.x, -turn.y, 0.0)).turned(vec3(0.0, 0.0, -turn.z))
  Move3(truth.from, truth.to, truth.position - shift, rotation, covariance)
}

// Builds two estimates around a true move, with the errors that the textbook's formulas would find
// in them, and checks that fusion finds the same.
fn matches_textbook_across_headings(seed: Int, tilt_shift: F64) -> Bool {
  var rng = random.new(seed)
  truth = random_move(edit rng, "map", "robot")
  (first, second) = (loose_heading(edit rng, tilt_shift), loose_heading(edit rng, tilt_shift))
  turn = vec3(0.002 * rng.normal(), 0.002 * rng.normal(), 1.0 + 1.5 * rng.float())
  gap = joined(random_vector(edit rng), turn)
  gap_weights = inverse(sum(first.rows, second.rows))
  weighted = product([gap], gap_weights)
  a = short_of(truth, product(weighted, first.rows)[0], first)
  b = short_of(truth, product(product([[-1.0]], weighted), second.rows)[0], second)

  miss = error(pose(a.fuse(b, 100.0)), pose(truth))
  a.disagreement(b).is_near(variance_along(gap_weights, gap).sqrt(), 0.01)
    and all_near(miss, [0.0; 6], 0.02)
    and miss[3].hypot(miss[4]) < 2e-5
}

test "fusion agrees with the textbook's formulas across a wide gap in heading" (seed: Int) {
  expect matches_textbook_across_headings(seed, 0.1)
}

// Here a gap in tilt can swing both headings by a radian, which is far beyond first order. About
// one such pair in 600 has no settled gap, or more than one.
test "gaps that are slow to settle nearly always do" {
  expect matches_textbook_across_headings(516, 1.0)
  var misses = 0
  for seed in 0..1000 {
    if not matches_textbook_across_headings(seed, 1.0) { misses += 1 }
  }

  expect misses <= 3
}

test "a position that's tied to a heading stays tied, however far fusion turns it" (seed: Int) {
  var rng = random.new(seed)
  tied = Covariance.from_sources([[0.02, 0.0, 0.0, 0.0, 0.0, 0.01]])
  a = Move3("map", "robot", Vec3.zero(), Rotation.identity(), tied)
  rotation = Rotation.about(random_vector(edit rng), 1.5)
  b = Move3("map", "robot", Vec3.zero(), rotation, Covariance(random_table<6>(edit rng, 0.005, 6)))
  (first, second) = each((a, b), (b, a))
  fused = first.fuse(second, 1e6)
  heading = fused.rotation.vector().z
  expect is_at(fused, yawed("map", "robot", [2.0 * heading, 0.0, 0.0], heading, [0.0; 6]), 1e-9)
}

// A move at the origin, whose turns about nearly one axis are far less sure than the others.
fn thin_move(edit rng: Rng) -> Move3 {
  axis = vec3(0.0, 0.0, 1.0) + random_vector(edit rng) * 0.1
  var sources: List<[F64; 6]> = [joined(Vec3.zero(), axis * 0.1)]
  for _ in 0..3 {
    sources.push(joined(Vec3.zero(), random_vector(edit rng) * 0.002))
  }

  Move3("map", "robot", Vec3.zero(), random_rotation(edit rng), Covariance.from_sources(sources))
}

test "a gap is the direct turn, unless the errors that it stands for bring the two together" {
  var rng = random.new(1), unsettled = 0
  for _ in 0..200 {
    (a, b) = (thin_move(edit rng), thin_move(edit rng))
    fusion = a.fusion(b)
    (_, gap) = split(a.gaps(b, fusion))
    (_, turn) = split(fusion.weigh(joined(Vec3.zero(), gap)).correction)
    (first, second) = (a.twist(turn), b.twist(turn - gap))
    rest = a.rotation.turned(first).turn_to(b.rotation.turned(second))
    if (first - second + rest - gap).length() > 1e-4 {
      expect gap == a.rotation.turn_to(b.rotation)
      unsettled += 1
    }
  }

  expect 0 < unsettled < 200
}

test "no twist lets estimates agree that are further apart than their errors reach" (seed: Int) {
  var rng = random.new(seed)
  (a, b) = (thin_move(edit rng), thin_move(edit rng))
  rows = sum(a.covariance.rows, b.covariance.rows)
  reach = (2.0 * (rows[3][3] + rows[4][4] + rows[5][5])).sqrt() * a.disagreement(b)
  [_, _, _, x, y, z] = error(pose(a), pose(b))
  expect vec3(x, y, z).length() <= reach
}

// The covariance of the position that f gives, when `move` has errors with the table `rows`.
fn spread(move: Move3, rows: [[F64; 6]; 6], f: fn(Pose) -> Pose) -> [[F64; 3]; 3] {
  propagated(rows, e => parts(f(nudged(move, e)).position))
}

test "a call is refused just when the model's swing is over its smallest deviation" (seed: Int) {
  var rng = random.new(seed), rows = [[0.0; 6]; 6], unknown = [[0.0; 6]; 6]
  (axes, deviations) = (random_rotation(edit rng), [0.01, 0.7, 0.99, 1.01, 2.0, 30.0])
  for axis in [vec3(1.0, 0.0, 0.0), vec3(0.0, 1.0, 0.0), vec3(0.0, 0.0, 1.0)] {
    // The position already turns with each angle, as it would after earlier steps.
    radian = joined(random_vector(edit rng), axes.apply(axis))
    deviation = deviations[rng.below(deviations.size)]
    rows = sum(rows, table_of(radian, deviation))
    if deviation > 1.0 { unknown = sum(unknown, table_of(radian, 1.0)) }
  }

  for _ in 0..8 {
    rows = sum(rows, table_of(joined(random_vector(edit rng), Vec3.zero()), 1.0))
  }

  a = Move3("a", "b", random_vector(edit rng), random_rotation(edit rng), Covariance(rows))
  next_turn = table_of(joined(Vec3.zero(), random_vector(edit rng)), each(0.0, 1e3))
  next_rows = sum(random_table<6>(edit rng, 0.3, 6), next_turn)
  b = Move3("b", "c", random_vector(edit rng), random_rotation(edit rng), Covariance(next_rows))

  told = sum(
    spread(a, rows, at => composed(at, pose(b))),
    spread(b, next_rows, at => composed(pose(a), at)),
  )
  if swings_too_far(spread(a, unknown, at => composed(at, pose(b))), told) {
    expect a.then(b) fails :unknown_angle
    expect a.transform(b.end_point()) fails :unknown_angle
  } else {
    expect a.then(b).position == a.transform(b.end_point()).position
  }

  if swings_too_far(spread(a, unknown, inverted), spread(a, rows, inverted)) {
    expect a.inverse() fails :unknown_angle
  } else {
    expect all_near(error(pose(a.inverse()), inverted(pose(a))), [0.0; 6], 1e-12)
  }
}
