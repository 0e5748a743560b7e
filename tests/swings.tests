// An unknown angle swings a step around a circle, which no covariance describes.
import math { pi }
import poses { Covariance, Move2, Move3, Point2, Point3, Problem, Rotation }
import random { Rng }
import vectors { Vec3, vec2, vec3 }
import /src/draws { random_rotation, random_vector }

// A GNSS fix, which has no heading unless it's given one.
fn fix(deviations: [F64; 3] = [0.02, 0.02, 1e6]) -> Move2 {
  Move2("map", "antenna", vec2(0.0, 1.0), 0.0, Covariance.from_deviations(deviations))
}

fn step(x: F64, from: Str = "antenna", to: Str = "robot") -> Move2 {
  Move2(from, to, vec2(x, 0.0), 0.0, Covariance.exact())
}

test "a fix with no heading can't be carried from the antenna to the robot" {
  expect fix().then(step(-1.0)) fails :unknown_angle
  expect fix().inverse() fails :unknown_angle
  expect fix()
    .transform(Point2("antenna", vec2(-1.0, 0.0), Covariance.exact())) fails :unknown_angle
}

fn expect_move(move: Move2, at: [F64; 3], deviations: [F64; 3]) {
  for i, value in [move.position.x, move.position.y, move.heading] {
    expect value.is_near(at[i], 5e-5)
    expect move.covariance.deviations()[i].is_near(deviations[i], 5e-5)
  }
}

test "a wrong frame comes before an unknown angle" {
  expect fix().then(step(-1.0, "mast")) fails :wrong_frame("antenna", "mast")
  point = Point2("mast", vec2(-1.0, 0.0), Covariance.exact())
  expect fix().transform(point) fails :wrong_frame("antenna", "mast")
}

test "the refusal says what's wrong, and what to do" {
  text = "{Problem.unknown_angle}"
  expect text.contains("unknown angle would swing") and text.contains("first, by fusing")
}

test "an off-center antenna is used by fusing at the antenna" {
  covariance = Covariance.from_deviations([1.0, 1.0, 0.01])
  (robot, back) = (Move2("map", "robot", vec2(0.0, 0.0), pi / 2.0, covariance), step(-1.0))
  found = robot.then(back.inverse()).fuse(fix(), 3.37).then(back)
  expect_move(found, [0.0, 0.0, pi / 2.0], [0.0224, 0.02, 0.01])
}

test "an unknown heading swings nothing at its own origin, or before it" {
  end = fix().end_point()
  expect end.position == vec2(0.0, 1.0) and end.covariance.deviations() == [0.02, 0.02]
  spin = Move2("antenna", "robot", vec2(0.0, 0.0), pi / 2.0, Covariance.exact())
  expect_move(fix().then(spin), [0.0, 1.0, pi / 2.0], [0.02, 0.02, 1e6])
  expect_move(step(5.0, "site", "map").then(fix()), [5.0, 1.0, 0.0], [0.02, 0.02, 1e6])
}

test "a move that's already swung too far can still turn on the spot, and has an end point" {
  lost = Move2("robot", "robot", vec2(0.0, 0.0), 0.0, Covariance.from_deviations([0.0, 0.0, 0.1]))
  swung = fix([0.02, 0.02, 1.0]).then(step(-1.0)).then(lost)
  expect swung.then(lost).position == vec2(-1.0, 1.0)
  expect swung.end_point().position == vec2(-1.0, 1.0)
  expect swung.transform(lost.end_point()).position == vec2(-1.0, 1.0)
  expect swung.then(step(1e-200, "robot")) fails :unknown_angle

  // A step back to where it turned undoes the swing.
  expect swung.then(step(1.0, "robot")).position == vec2(0.0, 1.0)
}

test "the inverse of a move at its origin is refused if earlier steps swing it" {
  swung = step(1.0, "site", "map").then(fix([0.02, 0.02, 1.0])).then(step(-1.0))
  lost = Move2("robot", "robot", vec2(0.0, -1.0), 0.0, Covariance.from_deviations([0.0, 0.0, 0.1]))
  expect swung.then(lost).position == vec2(0.0, 0.0)
  expect swung.then(lost).inverse() fails :unknown_angle
}

test "a heading is unknown if its deviation is over a radian" {
  expect_move(fix([0.02, 0.02, 1.0]).then(step(-1.0)), [-1.0, 1.0, 0.0], [0.02, 1.0002, 1.0])
  expect fix([0.02, 0.02, each(1.0 + 1e-10, 1.01, 1e150)]).then(step(-1.0)) fails :unknown_angle
}

test "a step may be as long as the position's error, however it's cut up" {
  loose = fix([3.0, 3.0, each(1e6, 1e12)])
  expect loose.then(step(-2.9)).position == vec2(-2.9, 1.0)
  expect loose.then(step(-3.0)).position == vec2(-3.0, 1.0)
  expect loose.then(step(-3.1)) fails :unknown_angle

  var walk = loose
  for _ in 0..7 { walk = walk.then(step(-0.4, walk.to)) }
  expect walk.then(step(-0.4, walk.to)) fails :unknown_angle
}

test "a sensor that knows no position isn't refused" {
  expect fix([1e6; 3]).then(step(-1.0)).position == vec2(-1.0, 1.0)
  expect fix([1e6; 3]).inverse().position == vec2(0.0, -1.0)
}

test "a heading that grew along a chain is as unknown as one that was given" {
  covariance = Covariance.from_deviations([0.01, 0.01, 0.3])
  leg = Move2("robot", "robot", vec2(1.0, 0.0), 0.0, covariance)

  // After 11 legs its variance is 0.99, and after 12 it's 1.08.
  var drive = Move2.identity("robot")
  for _ in 0..12 { drive = drive.then(leg) }
  expect drive.then(leg) fails :unknown_angle
}

// A move keeps no history, so it can't tell the two turns apart.
test "a heading that's made of two unknown turns swings the steps between them by its share" {
  lost = Move2("robot", "robot", vec2(0.0, 0.0), 0.0, Covariance.from_deviations([0.0, 0.0, 1e6]))
  turret = fix([3.0, 3.0, 1e6]).then(step(-2.9)).then(lost)
  expect turret.then(step(-1.5, "robot")).position == vec2(-4.4, 1.0)
  expect turret.then(step(-1.6, "robot")) fails :unknown_angle
}

test "in the plane, rounding doesn't make a deviation of one radian unknown" {
  var rng = random.new(each(1..=3)), walk = fix([0.02, 0.02, 1.0])
  for _ in 0..10_000 {
    ahead = vec2(rng.normal(), rng.normal())
    walk = walk.then(Move2(walk.to, "robot", ahead, rng.normal(), Covariance.exact()))
  }

  expect walk.covariance.rows[2][2].is_near(1.0, 1e-12)
}

test "a swing's rounding is 1e-13 of the largest coordinate" {
  reach = each(1e-200, 1e-3, 9e6)
  peg = Move2("map", "antenna", vec2(reach, 0.0), 0.3, Covariance.from_deviations([0.0, 0.0, 1e6]))
  expect peg.then(step(0.95e-13 * reach)).to == "robot"
  expect peg.then(step(1.05e-13 * reach)) fails :unknown_angle
}

// These walks are each followed twice: as they're told, and as they'd really go if the unknown
// angle were a radian off. They're cut into steps of any length, and go on until one is refused.
test "in the plane, no walk is swung further than the error that it's told" (seed: Int) {
  var rng = random.new(seed)
  (size, huge, stride) = (each(0.02, 3.0), each(1.5, 1e6, 1e9), each(0.05, 0.5, 5.0))
  (start, heading) = (vec2(rng.normal(), rng.normal()), rng.normal())
  covariance = Covariance.from_deviations([size, size * (1.0 + rng.float()), huge])
  var told = Move2("map", "robot", start, heading, covariance)
  var truth = Move2("map", "robot", start, heading + 1.0, Covariance.exact())
  for _ in 0..100 {
    ahead = vec2(rng.float(), 0.2 * rng.normal()) * size * stride
    next = Move2("robot", "robot", ahead, 0.1 * rng.normal(), Covariance.exact())
    told = told.then(next) catch :unknown_angle { return }
    truth = truth.then(next)
    expect (truth.position - told.position).length() <= told.end_point().ellipse(1.0).minor_radius
  }
}

fn on_the_spot(rotation: Rotation, deviations: [F64; 6] = [0.0; 6]) -> Move3 {
  Move3("a", "a", Vec3.zero(), rotation, Covariance.from_deviations(deviations))
}

test "in space, no walk is swung further than the error that it's told" (seed: Int) {
  var rng = random.new(seed), deviations = [0.02, 0.03, 0.04, 0.01, 0.01, 0.01], wrong = [0.0; 3]
  (unknowns, stride, first) = (each(1..=3), each(0.001, 0.01, 0.1), rng.below(3))
  for i in 0..unknowns {
    axis = (first + i) % 3
    (deviations[3 + axis], wrong[axis]) = ([1.5, 1e6, 1e9][rng.below(3)], rng.normal())
  }

  askew = on_the_spot(random_rotation(edit rng))
  var told = askew.then(on_the_spot(Rotation.identity(), deviations))
  var truth = askew.then(on_the_spot(Rotation.about(vec3(wrong[0], wrong[1], wrong[2]), 1.0)))
  forward = random_vector(edit rng).normalize_or_zero()
  for _ in 0..100 {
    ahead = (forward * rng.float() + random_vector(edit rng) * 0.2) * stride
    next = Move3("a", "a", ahead, Rotation.about(random_vector(edit rng), 0.1), Covariance.exact())
    told = told.then(next) catch :unknown_angle { return }
    truth = truth.then(next)
    expect (truth.position - told.position).length() <= told.end_point().ellipsoid(1.0).radii[2]
  }
}

fn offset(position: Vec3<F64>) -> Move3 {
  Move3("a", "a", position, Rotation.identity(), Covariance.exact())
}

// A fix that's good to 2 cm, with these deviations about x, y and z.
fn masthead(turns: [F64; 3]) -> Move3 {
  deviations = [0.02, 0.02, 0.02, turns[0], turns[1], turns[2]]
  offset(vec3(0.0, 1.0, 2.0)).then(on_the_spot(Rotation.identity(), deviations))
}

test "an unknown heading doesn't swing a step down the mast" {
  top = masthead([0.01, 0.01, each(1e6, F64.max_value().sqrt())])
  foot = top.then(offset(vec3(0.0, 0.0, -2.0)))
  expect foot.position == vec3(0.0, 1.0, 0.0)
  for i, deviation in [0.0283, 0.0283, 0.02] {
    expect foot.covariance.deviations()[i].is_near(deviation, 5e-5)
  }

  expect top.then(offset(vec3(-1.0, 0.0, 0.0))) fails :unknown_angle
}

test "three unknown angles swing every step" {
  ahead = each(vec3(0.0, 0.0, -2.0), vec3(-1.0, 0.0, 0.0))
  expect masthead([1e6; 3]).then(offset(ahead)) fails :unknown_angle
  expect masthead([1e6; 3]).then(Move3.identity("b")) fails :wrong_frame("a", "b")
  point = Point3("b", ahead, Covariance.exact())
  expect masthead([1e6; 3]).transform(point) fails :wrong_frame("a", "b")
}

test "a step along a slanted unknown axis has no swing but its rounding" {
  slanted = on_the_spot(Rotation.from_yaw_pitch_roll(0.3, 0.4, 0.5))
  top = slanted.then(on_the_spot(Rotation.identity(), [0.0, 0.0, 0.0, 0.0, 0.0, 1e6]))
  down = vec3(0.0, 0.0, -2.0)
  expect top.then(offset(down)).position == slanted.rotation.apply(down)
  expect top.then(offset(vec3(0.001, 0.0, -2.0))) fails :unknown_angle
}

test "steps along an unknown axis are never refused, whatever else is unsure" (seed: Int) {
  var rng = random.new(seed), deviations = [0.0; 6]
  for i in 0..3 { deviations[i] = [0.0, 0.02, 1e6][rng.below(3)] }
  for i in 3..5 { deviations[i] = [0.0, 0.01, 0.9][rng.below(3)] }
  deviations[5] = each(1.01, 1e6, 1e9)
  var walk =
    on_the_spot(random_rotation(edit rng)).then(on_the_spot(Rotation.identity(), deviations))
  for _ in 0..10 { walk = walk.then(offset(vec3(0.0, 0.0, rng.normal()))) }
  expect (walk.inverse().position.xy()).length() < 1e-12
}

test "an unknown angle is found beside one that's far wider, in any frame" (seed: Int) {
  var rng = random.new(seed)
  deviations = [3.0, 3.0, 3.0, each(1.01, 1e3), 0.01, each(1e6, 1e12)]
  top = on_the_spot(random_rotation(edit rng)).then(on_the_spot(Rotation.identity(), deviations))

  // The first step is swung by the wider angle, and the second, which is longer, by the other.
  bent = top.then(offset(vec3(0.1, 0.0, 0.0)))
  expect bent.then(offset(vec3(0.0, 0.0, 2.99))).to == "a"
  expect bent.then(offset(vec3(0.0, 0.0, 3.01))) fails :unknown_angle
}

test "in space, a move that's swung too far can still turn on the spot, and has an end point" {
  lost = on_the_spot(Rotation.identity(), [0.0, 0.0, 0.0, 0.0, 0.0, 0.1])
  swung = masthead([0.0, 0.0, 1.0]).then(offset(vec3(-1.0, 0.0, 0.0))).then(lost)
  expect swung.then(lost.inverse()).position == swung.position
  expect swung.end_point().position == swung.position
  expect swung.then(offset(vec3(0.0, 0.0, 1e-200))) fails :unknown_angle
}

test "angles of up to a radian are never refused, whatever they add up to" {
  var rng = random.new(1)
  [x, y, z] = each([1.0, 0.0, 0.0], [1.0, 1.0, 0.01], [1.0; 3], [0.9; 3])
  var walk = on_the_spot(Rotation.identity(), [0.0, 0.0, 0.0, x, y, z])
  for _ in 0..2000 {
    next = Move3("a", "a", random_vector(edit rng), random_rotation(edit rng), Covariance.exact())
    walk = walk.then(next).inverse()
  }

  rows = walk.covariance.rows
  expect (rows[3][3] + rows[4][4] + rows[5][5]).is_near(x * x + y * y + z * z, 1e-11)
}
