// Estimates in space that are turned far apart, as they are when one has an unknown heading.
import math { tau }
import poses { Covariance, Move3, Rotation }
import random { Rng }
import vectors { Vec3, vec3 }
import /src/draws { random_rotation }
import /src/samples { turn }

const unknown = 1e6
const half_degree = (0.5).to_radians()

fn yaw_degrees(degrees: F64) -> Rotation { turn(0.0, 0.0, degrees.to_radians()) }

fn angle_between(a: Rotation, b: Rotation) -> F64 { a.then(b.inverse()).vector().length() }

// `turns` has its deviations about x, y and z, and `shift` is that of its position.
fn estimate(rotation: Rotation, turns: [F64; 3], shift: F64 = 1.0) -> Move3 {
  covariance = Covariance.from_deviations([shift, shift, shift, turns[0], turns[1], turns[2]])
  Move3("site", "scanner", Vec3.zero(), rotation, covariance)
}

// The same estimate, from a frame in which the site's axes are turned by `axes`.
fn seen_askew(move: Move3, axes: Rotation) -> Move3 {
  Move3("map", "site", Vec3.zero(), axes, Covariance.exact()).then(move)
}

// An honest reading of `truth`, with errors of these sizes. Its unknown angle may be anything.
fn reading(edit rng: Rng, truth: Rotation, turns: [F64; 3]) -> Rotation {
  var small = [0.0; 3], large = [0.0; 3]
  for i, size in turns {
    if size == unknown { large[i] = tau * rng.float() } else { small[i] = size * rng.normal() }
  }

  turn(large[0], large[1], large[2]).then(turn(small[0], small[1], small[2])).then(truth)
}

// Checks that a 90% threshold passes 90% of 1,000 honest pairs, and that their fusion is as near
// the truth as it says. `compared` is how many angles both know, and `known` how many either does.
fn expect_honest(compared: Int, known: Int, pair: fn(edit Rng) -> (Move3, Move3, Rotation)) {
  var rng = random.new(1), agreed = 0, hits = 0
  (to_agree, to_hit) = (poses.sigmas_for(0.9, compared), poses.sigmas_for(0.9, known))
  for _ in 0..1000 {
    (a, b, rotation) = pair(edit rng)
    truth = Move3(a.from, a.to, Vec3.zero(), rotation, Covariance.exact())
    if a.agrees_with(b, to_agree) { agreed += 1 }
    if a.fuse(b, 10.0).agrees_with(truth, to_hit) { hits += 1 }
  }

  // Each count has a standard deviation of 9.5, and this allows three of those.
  expect 871 <= agreed <= 929
  expect 871 <= hits <= 929
}

test "a 99% threshold refuses 1% of honest tilt readings, at any true heading" {
  var rng = random.new(1), refused = 0
  truth = yaw_degrees(each(0.0, 90.0, 175.0, 180.0))
  turns = [half_degree, half_degree, 4.0 * half_degree]
  threshold = poses.sigmas_for(0.99, 2)
  for _ in 0..2000 {
    tracked = estimate(reading(edit rng, truth, turns), turns)
    tilt = reading(edit rng, Rotation.identity(), [half_degree, half_degree, 0.0])
    level = estimate(tilt, [half_degree, half_degree, unknown], unknown)
    if not tracked.agrees_with(level, threshold) { refused += 1 }
  }

  // This count has a standard deviation of 4.4.
  expect 7 <= refused <= 33
}

test "a gap in tilt counts the same at any heading, and is shared out the same" {
  facing = yaw_degrees(each(0.0, 10.0, -90.0, 175.0, 180.0))
  axes = each(Rotation.identity(), turn(0.3, -1.0, 2.0))
  no_heading = each(1e4, unknown, 1e12)

  // This one is good about x alone, so it matters which way the gap is taken to point.
  tracked = estimate(turn(0.01, 0.0, 0.0).then(facing), [0.003, 0.05, 0.02])
  level = estimate(Rotation.identity(), [0.004, 0.004, no_heading])
  (a, b) = (seen_askew(tracked, axes), seen_askew(level, axes))
  (first, second) = each((a, b), (b, a))
  expect first.disagreement(second).is_near(2.0, 2e-4)
  expect first.fuse(second, 1.999) fails :disagreement(..)
  expected = axes.then(turn(0.0064, 0.0, 0.0)).then(facing)
  expect angle_between(first.fuse(second, 2.001).rotation, expected) < 1e-6
}

test "an unknown heading never excuses a wrong tilt" (seed: Int) {
  var rng = random.new(seed)
  (wrong_by, toward) = (each(0.05, 3.1 * rng.float() + 0.04), tau * rng.float())
  tilted = turn(wrong_by * toward.cos(), wrong_by * toward.sin(), 0.0)
  tracked =
    estimate(tilted.then(yaw_degrees(360.0 * rng.float())), [0.003, 0.003, each(0.02, unknown)])
  level = estimate(yaw_degrees(360.0 * rng.float()), [0.004, 0.004, each(unknown, 1e150)])
  expect tracked.disagreement(level) >= 0.999 * wrong_by / 0.005
}

test "a tilt reading is fused honestly with an estimate that's better about one axis" {
  (turns, tilt) = ([0.002, 0.02, 0.01], [half_degree, half_degree, unknown])
  expect_honest(2, 3, (edit rng) => {
    truth = random_rotation(edit rng)
    tracked = estimate(reading(edit rng, truth, turns), turns)
    (tracked, estimate(reading(edit rng, truth, tilt), tilt), truth)
  })
}

test "two tilt readings are fused honestly, even in a frame that isn't quite level" {
  tilt = [half_degree, half_degree, unknown]
  axes = each(Rotation.identity(), turn(0.01, 0.015, 0.0))
  expect_honest(2, 2, (edit rng) => {
    truth = random_rotation(edit rng)
    a = seen_askew(estimate(reading(edit rng, truth, tilt), tilt), axes)
    b = seen_askew(estimate(reading(edit rng, truth, tilt), tilt), axes)
    expect a.disagreement(b).is_near(b.disagreement(a), 1e-4)
    expect angle_between(a.fuse(b, 10.0).rotation, b.fuse(a, 10.0).rotation) < 1e-6
    (a, b, axes.then(truth))
  })
}

test "readings of two directions, such as down and north, are fused honestly" {
  (down, north) = ([half_degree, half_degree, unknown], [unknown, half_degree, half_degree])
  expect_honest(1, 3, (edit rng) => {
    truth = random_rotation(edit rng)
    a = estimate(reading(edit rng, truth, down), down)
    (a, estimate(reading(edit rng, truth, north), north), truth)
  })
}

test "estimates that are each unsure about just one axis don't contradict each other" {
  size = each(1e-5, 0.01, 0.5)
  truth = turn(0.3, -1.0, 2.0)
  rolled = estimate(turn(3.0 * size, 0.0, 0.0).then(truth), [size, 0.0, 0.0])
  yawed = estimate(turn(0.0, 0.0, -4.0 * size).then(truth), [0.0, 0.0, size])
  expect rolled.disagreement(yawed).is_near(5.0, 2e-4)
  expect angle_between(rolled.fuse(yawed, 6.0).rotation, truth) < 1e-12
}

test "if all axes are alike, the gap is the angle between the estimates" {
  angle = each(0.1, 1.0, 3.1)
  deviation = each(0.001, 0.5)
  a = estimate(Rotation.identity(), [0.6 * deviation; 3])
  b = estimate(Rotation.about(vec3(1.0, -2.0, 3.0), angle), [0.8 * deviation; 3])
  expect a.disagreement(b).is_near(angle / deviation, 1e-9)
  expect angle_between(a.fuse(b, 1e4).rotation, a.rotation).is_near(0.36 * angle, 1e-12)
}

test "the unknown angle may be about any axis, with a variance of any size" {
  axis = each(0..3)
  var far = [0.0; 3], near = [0.0; 3], turns = [0.004; 3]
  (far[axis], near[(axis + 1) % 3], turns[axis]) = (3.0, 0.01, each(unknown, 1e150))
  tilted = turn(near[0], near[1], near[2]).then(turn(far[0], far[1], far[2]))
  (a, b) = (estimate(tilted, [0.003; 3]), estimate(Rotation.identity(), turns))
  expect a.disagreement(b).is_near(2.0, 2e-4) and b.disagreement(a).is_near(2.0, 2e-4)
}

test "estimates are twisted together up to 40 times their combined deviation apart" {
  rolled = estimate(turn(0.006, 0.0, 0.0), [0.006, 0.0, 0.0])
  near = estimate(turn(0.0, 0.0, 0.392), [0.0, 0.0, 0.008])
  expect rolled.disagreement(near).is_near((49.0).hypot(1.0), 2e-4)

  // The direct turn has a part about y, where both are exact.
  far = estimate(turn(0.0, 0.0, 0.408), [0.0, 0.0, 0.008])
  expect rolled.disagreement(far) == F64.infinity()
}

test "a compass and a level together give the whole rotation" {
  (tilt, facing) = (turn(0.2, 0.0, 0.0), yaw_degrees(120.0))
  compass = estimate(facing, [unknown, unknown, 0.001])
  level = estimate(facing.inverse().then(tilt).then(facing), [0.001, 0.001, unknown])
  expect angle_between(compass.fuse(level, 3.0).rotation, tilt.then(facing)) < 1e-6
}

test "readings that are right in all that they know are fused into the truth" (seed: Int) {
  var rng = random.new(seed)
  (truth, axes) = (random_rotation(edit rng), random_rotation(edit rng))
  huge = each(1e3, unknown, 1e12)

  // Each angle is unknown to the first reading, to the second, or to neither.
  var turns = [[0.001; 3]; 2], wrong = [[0.0; 3]; 2]
  for axis in 0..3 {
    side = rng.below(3)
    if side < 2 {
      (turns[side][axis], wrong[side][axis]) = (huge, 2.0 * rng.float() - 1.0)
    }
  }

  var readings = List<Move3>()
  for side, [x, y, z] in wrong {
    readings.push(seen_askew(estimate(turn(x, y, z).then(truth), turns[side]), axes))
  }

  expect angle_between(readings[0].fuse(readings[1], 0.01).rotation, axes.then(truth)) < 1e-6
}

// An estimate of `rotation` whose unknown angle is about the z axis as it's turned by `axes`.
fn unsure_about(axes: Rotation, rotation: Rotation, turns: [F64; 3]) -> Move3 {
  seen_askew(estimate(axes.inverse().then(rotation), turns), axes)
}

test "two levels whose verticals differ by a hair can't agree on tilts 30 degrees apart" {
  turns = [0.004, 0.004, unknown]
  flat = unsure_about(Rotation.identity(), Rotation.identity(), turns)
  tipped = unsure_about(turn(0.0, 1e-4, 0.0), turn((30.0).to_radians(), 0.0, 0.0), turns)
  expect flat.fuse(tipped, 3.0) fails :disagreement(..)
}

test "readings of down and north agree when each one's unknown angle is a half turn off" {
  down = estimate(yaw_degrees(180.0), [0.004, 0.004, unknown])
  north = estimate(turn(tau / 2.0, 0.0, 0.0), [unknown, 0.004, 0.004])
  expect angle_between(down.fuse(north, 3.0).rotation, Rotation.identity()) < 1e-6
}

// Each reading says where one of the map's directions is, as the scanner sees it. No rotation
// changes the angle between two directions, so that's all that the two can disagree about.
test "readings of any two directions disagree by the error in the angle between them" (seed: Int) {
  var rng = random.new(seed)
  apart = each(1e-11, 1e-6, 1e-3, 0.02, tau / 4.0, 0.1 + 3.0 * rng.float())
  wrong_by = each(0.0, 0.01, 3.0 * rng.float())
  huge = each(1e3, 1e12, 1e19)

  // Whole quarter turns are where a search can balance on the worst answer.
  is_square = each(true, false)
  var angles = [0.0; 3]
  for edit angle in angles {
    angle = tau * if is_square { F64(rng.below(4)) / 4.0 } else { rng.float() }
  }

  (truth, axes) = (random_rotation(edit rng), random_rotation(edit rng))
  other_axes = axes.then(turn(0.0, apart, 0.0))
  (up, other_up) = (axes.apply(vec3(0.0, 0.0, 1.0)), other_axes.apply(vec3(0.0, 0.0, 1.0)))
  slip = Rotation.about(axes.apply(vec3(angles[2].cos(), angles[2].sin(), 0.0)), wrong_by)
  first = Rotation.about(up, angles[0]).then(slip).then(truth)
  second = Rotation.about(other_up, angles[1]).then(truth)
  a = unsure_about(axes, first, [0.003, 0.003, huge])
  b = unsure_about(other_axes, second, [0.004, 0.004, huge])

  (seen, other_seen) = (first.inverse().apply(up), second.inverse().apply(other_up))
  seen_apart = seen.cross(other_seen).length().atan2(seen.dot(other_seen))
  expected = (seen_apart - apart).abs() / 0.005
  expect a.disagreement(b).is_near(expected, 0.01) and b.disagreement(a).is_near(expected, 0.01)
}

test "two tilt readings compare the same from the scanner's side, in either order" (seed: Int) {
  var rng = random.new(seed)
  (truth, tilt) = (random_rotation(edit rng), [half_degree, half_degree, unknown])
  a = estimate(reading(edit rng, truth, tilt), tilt)
  b = estimate(reading(edit rng, truth, tilt), tilt)
  (first, second) = (a.inverse(), b.inverse())
  expect first.disagreement(second).is_near(a.disagreement(b), 0.01)
  expect angle_between(first.fuse(second, 10.0).rotation, second.fuse(first, 10.0).rotation) < 1e-6
}

test "angles that are very loose, but not unknown, are compared the short way around" (seed: Int) {
  var rng = random.new(seed)
  (first, second) = (tau * (rng.float() - 0.5), tau * (rng.float() - 0.5))
  yawed = estimate(turn(0.0, 0.0, first), [0.001, 0.001, 2.0])
  apart = min((first - second).abs(), tau - (first - second).abs())
  also_yawed = estimate(turn(0.0, 0.0, second), [0.001, 0.001, 1.5])
  expect yawed.disagreement(also_yawed).is_near(apart / 2.5, 1e-4)
  rolled = estimate(turn(second, 0.0, 0.0), [2.0, 0.001, 0.001])
  expect yawed.disagreement(rolled).is_near(first.hypot(second) / 2.0, 1e-4)
}
