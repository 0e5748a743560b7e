// Makes noisy trips many times over, and counts how often what the package says comes true.
import math { pi }
import poses { Covariance, Move2, Move3, Network2, Point2, Point3, Rotation }
import random { Rng }
import vectors { Vec2, Vec3, vec2, vec3 }

const trials = 2000

// The count of a 90% chance has a standard deviation of 13 here, and this allows three of those.
fn is_about_90_percent(count: Int) -> Bool { 1760 <= count <= 1840 }

// Three legs that end facing the way of the wrap in headings. With no noise, it's the true trip.
fn drive(edit rng: Rng, noise: F64) -> Move2 {
  covariance = Covariance.from_deviations([0.05, 0.02, 0.01])
  var trip = Move2.identity("0")
  for leg in 0..3 {
    position = vec2(10.0, 0.0) + vec2(0.05 * rng.normal(), 0.02 * rng.normal()) * noise
    heading = pi / 3.0 + 0.01 * rng.normal() * noise
    trip = trip.then(Move2("{leg}", "{leg + 1}", position, heading, covariance))
  }

  trip
}

fn fly(edit rng: Rng, noise: F64) -> Move3 {
  covariance = Covariance.from_deviations([0.05, 0.02, 0.03, 0.002, 0.004, 0.01])
  var trip = Move3.identity("0")
  for leg in 0..3 {
    shift = vec3(0.05 * rng.normal(), 0.02 * rng.normal(), 0.03 * rng.normal())
    turn = vec3(0.002 * rng.normal(), 0.004 * rng.normal(), 0.01 * rng.normal())
    rotation =
      Rotation.about(turn, turn.length() * noise).then(Rotation.from_yaw_pitch_roll(1.0, 0.4, -0.7))
    trip = trip.then(
      Move3("{leg}", "{leg + 1}", vec3(10.0, 0.0, 1.0) + shift * noise, rotation, covariance)
    )
  }

  trip
}

test "a 90% ellipse holds the true point 90% of the time" {
  var rng = random.new(1), hits = 0
  point = Point2("3", vec2(4.0, -2.0), Covariance.exact())
  truth = drive(edit rng, 0.0).transform(point).position
  sigmas = poses.sigmas_for(0.9, 2)
  for _ in 0..trials {
    ellipse = drive(edit rng, 1.0).transform(point).ellipse(sigmas)
    miss = (truth - ellipse.center).rotate(vec2(ellipse.angle.cos(), -ellipse.angle.sin()))
    if (miss.x / ellipse.major_radius).hypot(miss.y / ellipse.minor_radius) <= 1.0 { hits += 1 }
  }

  expect is_about_90_percent(hits)
}

test "a 90% ellipsoid holds the true point 90% of the time, on the way back" {
  var rng = random.new(2), hits = 0
  point = Point3("0", vec3(4.0, -2.0, 1.0), Covariance.exact())
  truth = fly(edit rng, 0.0).inverse().transform(point).position
  sigmas = poses.sigmas_for(0.9, 3)
  for _ in 0..trials {
    ellipsoid = fly(edit rng, 1.0).inverse().transform(point).ellipsoid(sigmas)
    var squares = 0.0
    for i, axis in ellipsoid.axes {
      squares += ((truth - ellipsoid.center).dot(axis) / ellipsoid.radii[i]).powi(2)
    }

    if squares <= 1.0 { hits += 1 }
  }

  expect is_about_90_percent(hits)
}

test "in the plane, a 90% threshold passes 90% of honest pairs, and their fusion is honest too" {
  var rng = random.new(3), agreed = 0, hits = 0
  true_trip = drive(edit rng, 0.0)
  truth = Move2("0", "3", true_trip.position, true_trip.heading, Covariance.exact())
  sigmas = poses.sigmas_for(0.9, 3)
  for _ in 0..trials {
    first = drive(edit rng, 1.0)
    second = drive(edit rng, 1.0)
    if first.agrees_with(second, sigmas) { agreed += 1 }
    if first.fuse(second, 10.0).agrees_with(truth, sigmas) { hits += 1 }
  }

  expect is_about_90_percent(agreed) and is_about_90_percent(hits)
}

test "in space, a 90% threshold passes 90% of honest pairs, and their fusion is honest too" {
  var rng = random.new(4), agreed = 0, hits = 0
  true_trip = fly(edit rng, 0.0)
  truth = Move3("0", "3", true_trip.position, true_trip.rotation, Covariance.exact())
  sigmas = poses.sigmas_for(0.9, 6)
  for _ in 0..trials {
    first = fly(edit rng, 1.0)
    second = fly(edit rng, 1.0)
    if first.agrees_with(second, sigmas) { agreed += 1 }
    if first.fuse(second, 10.0).agrees_with(truth, sigmas) { hits += 1 }
  }

  expect is_about_90_percent(agreed) and is_about_90_percent(hits)
}

test "a steep move's top view is honest, though most of its heading's error comes from tilts" {
  var rng = random.new(6), hits = 0
  covariance = Covariance.from_deviations([0.05, 0.02, 0.1, 0.02, 0.02, 0.01])
  true_rotation = Rotation.from_yaw_pitch_roll(1.0, pi / 3.0, 0.3)
  truth = Move2("map", "scanner", Vec2.zero(), 1.0, Covariance.exact())
  sigmas = poses.sigmas_for(0.9, 3)
  for _ in 0..trials {
    shift = vec3(0.05 * rng.normal(), 0.02 * rng.normal(), 0.1 * rng.normal())
    turn = vec3(0.02 * rng.normal(), 0.02 * rng.normal(), 0.01 * rng.normal())
    rotation = Rotation.about(turn, turn.length()).then(true_rotation)
    view = Move3("map", "scanner", shift, rotation, covariance).top_view()
    if view.agrees_with(truth, sigmas) { hits += 1 }
  }

  expect is_about_90_percent(hits)
}

// A square and its diagonals, each measured once.
fn braced_square(edit rng: Rng, noise: F64) -> List<Move2> {
  covariance = Covariance.from_deviations([0.05, 0.02, 0.01])
  var moves = List<Move2>()
  for (from, to) in [(0, 1), (1, 2), (2, 3), (3, 0), (0, 2), (1, 3)] {
    (position, heading) = if to == from + 2 {
      (vec2(30.0, 30.0), pi)
    } else {
      (vec2(30.0, 0.0), pi / 2.0)
    }

    shift = vec2(0.05 * rng.normal(), 0.02 * rng.normal()) * noise
    moves.push(
      Move2("{from}", "{to}", position + shift, heading + 0.01 * rng.normal() * noise, covariance)
    )
  }

  moves
}

test "a network's moves and checks are honest, and its threshold can be shared among its moves" {
  var rng = random.new(5), hits = 0, passed = 0, accepted = 0
  true_move = Network2(braced_square(edit rng, 0.0), 1e-9).between("3", "1")
  truth = Move2("3", "1", true_move.position, true_move.heading, Covariance.exact())
  (sigmas, shared) = (poses.sigmas_for(0.9, 3), poses.sigmas_for(1.0 - 0.1 / 6.0, 3))
  for _ in 0..trials {
    network = Network2(braced_square(edit rng, 1.0), 10.0)
    checks = network.checks().map(check => check else F64.infinity())
    if network.between("3", "1").agrees_with(truth, sigmas) { hits += 1 }
    if checks[4] <= sigmas { passed += 1 }
    if checks.all(check => check <= shared) { accepted += 1 }
  }

  expect is_about_90_percent(hits) and is_about_90_percent(passed) and accepted >= 1800
}
