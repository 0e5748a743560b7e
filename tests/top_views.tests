// Moves in space, seen from above. Angles are in degrees, and a move in the plane is
// (x, y, heading).
import math { pi }
import poses { Covariance, Move2, Move3, Network2, Problem, Rotation }
import random
import vectors { Vec3, vec2, vec3 }

const tracking = [0.05, 0.02, 0.1, 0.003, 0.004, 0.01]
const exact = [0.0; 6]

fn scanner_degrees(yaw: F64, pitch: F64, roll: F64, deviations: [F64; 6] = tracking) -> Move3 {
  rotation = Rotation.from_yaw_pitch_roll(yaw.to_radians(), pitch.to_radians(), roll.to_radians())
  Move3("map", "scanner", vec3(3.0, 4.0, 1.5), rotation, Covariance.from_deviations(deviations))
}

fn leg(from: Str, to: Str, position: Vec3<F64>, deviations: [F64; 6] = tracking) -> Move3 {
  Move3(from, to, position, Rotation.identity(), Covariance.from_deviations(deviations))
}

fn floor_plan_fix() -> Move2 {
  covariance = Covariance.from_deviations([0.05, 0.02, 0.01])
  Move2("map", "scanner", vec2(3.1, 4.0), (31.0).to_radians(), covariance)
}

fn exact_step() -> Move2 {
  Move2("scanner", "ahead", vec2(1.0, 0.0), 0.0, Covariance.exact())
}

fn expect_view_degrees(found: Move2, values: [F64; 3], deviations: [F64; 3]) {
  expect found.position.x.is_near(values[0], 1e-4) and found.position.y.is_near(values[1], 1e-4)
  expect found.heading.to_degrees().is_near(values[2], 1e-4)
  for i, deviation in found.covariance.deviations() {
    expect deviation.is_near(deviations[i], 1e-4)
  }
}

test "a level move keeps its frames, its x and y, and its yaw" {
  view = scanner_degrees(30.0, 0.0, 0.0).top_view()
  expect view.from == "map" and view.to == "scanner"
  expect_view_degrees(view, [3.0, 4.0, 30.0], [0.05, 0.02, 0.01])
}

test "a chain keeps the tie between its heading and its position" {
  chain = leg("map", "A", vec3(10.0, 0.0, 1.0)).then(leg("A", "B", vec3(100.0, 0.0, 2.0)))
  expect_view_degrees(chain.top_view(), [110.0, 0.0, 0.0], [0.0712, 1.0004, 0.0141])
  expect chain.top_view().covariance.rows[1][2].is_near(0.01, 1e-4)
}

test "a move that's nearly upside down keeps its yaw" {
  expect_view_degrees(
    scanner_degrees(-135.0, 0.0, 170.0).top_view(),
    [3.0, 4.0, -135.0],
    [0.05, 0.02, 0.01],
  )
}

test "a move on a ramp keeps its yaw" {
  view = scanner_degrees(120.0, 20.0, -10.0, [0.05, 0.02, 0.1, 0.0, 0.0, 0.01]).top_view()
  expect_view_degrees(view, [3.0, 4.0, 120.0], [0.05, 0.02, 0.01])
}

test "past the vertical, the heading is opposite to the yaw" {
  view = scanner_degrees(30.0, 120.0, 0.0, exact).top_view()
  expect_view_degrees(view, [3.0, 4.0, -150.0], [0.0; 3])
  expect view.covariance.rows == [[0.0; 3]; 3]
}

test "a half turn is always pi" {
  expect scanner_degrees(each(180.0, -180.0), 0.0, 0.0).top_view().heading == pi
}

test "an x axis that points straight up or down has no heading" {
  expect scanner_degrees(30.0, each(90.0, -90.0), 0.0, exact).top_view() fails :no_heading
  expect "{Problem.no_heading}".contains("straight up or down")
}

test "straight up or down is to within 1e-9 radians, on either side" {
  (yaw, vertical, roll) = (each(0.0, 45.0, -100.0), each(90.0, -90.0), each(0.0, 70.0))
  side = each(1.0, -1.0)
  near = scanner_degrees(yaw, vertical + side * (0.999e-9).to_degrees(), roll)
  expect near.top_view() fails :no_heading

  clear = scanner_degrees(yaw, vertical + side * (1.001e-9).to_degrees(), roll)
  is_past = side * vertical > 0.0
  turn = clear.top_view().heading - yaw.to_radians()
  expect turn.cos().is_near(if is_past { -1.0 } else { 1.0 }, 1e-12)
}

test "a top view is fused with a fix from the floor plan" {
  view = scanner_degrees(30.0, 0.0, 0.0).top_view()
  expect view.disagreement(floor_plan_fix()).is_near(1.877, 1e-3)
  expect_view_degrees(
    view.fuse(floor_plan_fix(), 3.37),
    [3.05, 4.0, 30.5],
    [0.0354, 0.0141, 0.0071],
  )
}

test "a top view is adjusted in a network" {
  network = Network2([scanner_degrees(30.0, 0.0, 0.0).top_view(), floor_plan_fix()], 3.37)
  expect_view_degrees(
    network.between("map", "scanner"),
    [3.05, 4.0, 30.5],
    [0.0354, 0.0141, 0.0071],
  )
  expect network.checks().all(check => check is some(sigmas) and sigmas.is_near(1.877, 1e-3))
}

test "a heading that's exact but for rounding is exact in fusion and in a network" (seed: Int) {
  var rng = random.new(seed)
  yaw = 360.0 * rng.float()
  rotation = scanner_degrees(yaw, 170.0 * rng.float() - 85.0, 360.0 * rng.float()).rotation
  mount = Move3("map", "mount", vec3(5e5, 9e6, 300.0), rotation, Covariance.exact())
  view =
    mount.then(leg("mount", "scanner", Vec3.zero(), [0.0, 0.0, 0.0, 0.01, 0.0, 0.0])).top_view()
  covariance = Covariance.from_deviations([0.05, 0.02, 0.0])
  fix = Move2("map", "scanner", vec2(5e5 + 0.1, 9e6), yaw.to_radians(), covariance)
  expect view.disagreement(fix).is_near(2.0, 1e-6)
  checks = Network2([view, fix], 3.37).checks()
  expect checks.all(check => check is some(sigmas) and sigmas.is_near(2.0, 1e-6))
}

test "an unknown heading stays unknown" {
  view =
    scanner_degrees(30.0, each(0.0, 20.0), 0.0, [0.05, 0.02, 0.1, 0.003, 0.004, 1e6]).top_view()
  expect_view_degrees(view, [3.0, 4.0, 30.0], [0.05, 0.02, 1e6])
  expect view.then(exact_step()) fails :unknown_angle
}

test "a pitched move's tilt errors turn its heading" {
  view =
    scanner_degrees(30.0, each(60.0, -60.0), 0.0, [0.05, 0.02, 0.1, 0.02, 0.02, 0.01]).top_view()
  expect_view_degrees(view, [3.0, 4.0, 30.0], [0.05, 0.02, 0.0361])
}

test "a heading is unknown if a tilt error could swing it around the vertical" {
  view = scanner_degrees(0.0, 89.9, 0.0).top_view()
  expect_view_degrees(view, [3.0, 4.0, 0.0], [0.05, 0.02, 1.7189])
  expect view.then(exact_step()) fails :unknown_angle
}

test "an unknown turn about the move's own x axis leaves its heading known" {
  mount = Move3(
    "map",
    "mount",
    vec3(3.0, 4.0, 1.5),
    scanner_degrees(30.0, 20.0, 0.0).rotation,
    Covariance.exact(),
  )
  spin = leg("mount", "scanner", Vec3.zero(), [0.0, 0.0, 0.0, 1e6, 0.0, 0.0])
  expect_view_degrees(mount.then(spin).top_view(), [3.0, 4.0, 30.0], [0.0; 3])
}

test "a pitch of up to 1e-13 radians counts as none" {
  (pitch, expected) =
    each((0.95e-13, 0.0), (-0.95e-13, 0.0), (1.05e-13, 1.05e-7), (-1.05e-13, 1.05e-7))
  view = scanner_degrees(0.0, pitch.to_degrees(), 0.0, [0.0, 0.0, 0.0, 1e6, 1e6, 0.0]).top_view()
  expect view.covariance.deviations()[2].is_near(expected, 1e-15)
}

test "a heading error that's too large for a float is an overflow" {
  loose = [0.0, 0.0, 0.0, 1e153, 0.0, 0.0]
  expect scanner_degrees(0.0, 89.9, 0.0, loose).top_view() fails :overflow
}

test "millimeters count in a top view at a survey's coordinates" {
  view = leg("grid", "peg", vec3(5e5, 9e6, 300.0), [0.0003, 0.0, 0.1, 0.0, 0.0, 0.0]).top_view()
  covariance = Covariance.from_deviations([0.0004, 0.0, 0.0])
  fix = Move2("grid", "peg", vec2(5e5 + 0.001, 9e6), 0.0, covariance)
  expect view.disagreement(fix).is_near(2.0, 1e-5)
}

test "a top view keeps the rounding of its move's furthest stop, even if that's straight up" {
  far = each(vec3(9e6, 0.0, 0.0), vec3(0.0, 0.0, 9e6))
  view = leg("home", "away", far, exact).then(leg("away", "home", -far, exact)).top_view()
  (gap, expected) = each((8.5e-6, 0.0), (9.5e-6, F64.infinity()))
  fix = Move2("home", "home", vec2(0.0, gap), 0.0, Covariance.exact())
  expect view.disagreement(fix) == expected
}
