// Small networks whose answers were worked out elsewhere.
import poses { Covariance, Move2, Move3, Network2, Network3, Point2, Rotation, Suspect }
import vectors { vec2, vec3 }
import /src/samples { move_degrees, odometry }
import ./worked_cases { exact, expect_at_degrees, expect_deviations, threshold, with_even_errors }

fn expect_checks(found: [F64?], expected: [F64], tolerance: F64) {
  expect found.size == expected.size
  for i, check in found {
    expect check is some(sigmas) and sigmas.is_near(expected[i], tolerance)
  }
}

fn suspects_in(moves: [Move2]) -> List<Suspect> {
  _ = Network2(moves, threshold) catch :failed_checks(suspects, _) { return suspects }
  []
}

test "closing a loop corrects every stop" {
  legs = [
    move_degrees("A", "B", [40.0, 0.0, 90.0], odometry),
    move_degrees("B", "C", [25.0, 0.0, 90.0], odometry),
    move_degrees("C", "D", [40.0, 0.0, 90.0], odometry),
    move_degrees("D", "A", [25.3, 0.2, 91.0], odometry),
  ]

  network = Network2(each(legs.list(), legs.reversed()), threshold)
  expect network.frames() == ["A", "B", "C", "D"]
  expect_at_degrees(network.between("A", "C"), [40.1048, 24.9989, 179.567], 1e-4, 1e-3)
  expect_deviations(network.between("A", "C"), [0.1334, 0.0534, 0.0019])
  expect_at_degrees(network.between("B", "C"), [24.9993, -0.0001, 89.805], 1e-4, 1e-3)
  expect_deviations(network.between("B", "C"), [0.0496, 0.0199, 0.0053])
  expect_checks(network.checks(), [0.88; 4], 0.01)
}

fn there_and_back() -> Network2 {
  moves = [
    move_degrees("A", "B", [10.0, 0.0, 90.0], odometry),
    move_degrees("B", "A", [0.0, 10.1, -90.0], odometry),
    move_degrees("B", "C", [5.0, 0.0, 0.0], odometry),
  ]

  Network2(moves, threshold)
}

test "a spur is unchecked, but gains from the loop that it hangs on" {
  network = there_and_back()
  expect_checks(network.checks()[..2], [1.857; 2], 1e-3)
  expect network.checks()[2] is none
  expect_at_degrees(network.between("A", "C"), [10.0862, 5.0, 90.0])
  expect_deviations(network.between("A", "C"), [0.0346, 0.0537, 0.0109])
}

test "a point that's seen from an adjusted frame has an ellipse" {
  point = Point2("C", vec2(2.0, 1.0), Covariance.from_deviations([0.01, 0.01]))
  ellipse = there_and_back().between("A", "C").transform(point).ellipse(2.0)
  expect ellipse.center.x.is_near(9.0862, 1e-4) and ellipse.center.y.is_near(7.0, 1e-3)
  expect ellipse.major_radius.is_near(0.1108, 1e-4) and ellipse.minor_radius.is_near(0.0919, 1e-4)
  expect ellipse.angle.is_near(1.4118, 1e-4)
}

test "README.md's thresholds share a 1% chance among a network's moves" {
  (moves, in_plane, in_space) =
    each((10, 4.0331, 4.739), (100, 4.5943, 5.2779), (1000, 5.0894, 5.7539))
  expect poses.sigmas_for(1.0 - 0.01 / F64(moves), 3).is_near(in_plane, 1e-4)
  expect poses.sigmas_for(1.0 - 0.01 / F64(moves), 6).is_near(in_space, 1e-4)
}

fn braced_square() -> List<Move2> {
  deviations = [0.02, 0.02, 0.001]
  [
    move_degrees("A", "B", [40.0, 0.0, 90.0], deviations),
    move_degrees("B", "C", [25.15, 0.0, 90.0], deviations),
    move_degrees("C", "D", [40.0, 0.0, 90.0], deviations),
    move_degrees("D", "A", [25.0, 0.0, 90.0], deviations),
    move_degrees("A", "C", [40.0, 25.0, 180.0], deviations),
    move_degrees("B", "D", [25.0, 40.0, 180.0], deviations),
  ]
}

test "a blunder heads the list of suspects" {
  [worst, second, third] = suspects_in(braced_square()) else panic("there should be three")
  expect worst.index == 1 and worst.from == "B" and worst.to == "C"
  expect second.index == 4 and third.index == 0
  expect_checks([worst.sigmas, second.sigmas, third.sigmas], [4.9, 3.6, 3.6], 0.1)
  expect_checks(Network2(braced_square(), 5.0).checks(), [3.6, 4.9, 2.0, 0.2, 3.6, 2.0], 0.1)
}

test "without its blunder, a network says what that move should have been" {
  var moves = braced_square()
  moves.remove(1)
  network = Network2(moves, threshold)
  expect_checks(network.checks(), [0.0; 5], 1e-9)
  expect_at_degrees(network.between("B", "C"), [25.0, 0.0, 90.0])
  expect_deviations(network.between("B", "C"), [0.0242, 0.0211, 0.0007])
}

test "a check may be at the threshold, and a refusal says which moves are over it" {
  moves = [
    move_degrees("A", "B", [0.0; 3], [1.0; 3]),
    move_degrees("B", "B", [3.0, 0.0, 0.0], [0.5; 3]),
  ]
  expect Network2(moves, 6.0).checks() == [none, 6.0]
  _ = Network2(moves, 5.5) catch problem {
    expect "{problem}"
      == `some checks are over the limit of 5.5 standard deviations; move 1, from "B" to "B", is at 6`
    return
  }

  panic("it should be refused")
}

test "a repeat is averaged the short way around" {
  first = move_degrees("A", "B", [10.0, 0.0, 179.0], [0.1, 0.1, 0.02])
  second = move_degrees("A", "B", [10.2, 0.0, -179.0], [0.1, 0.1, 0.02])
  network = Network2([first, second], threshold)
  expect_at_degrees(network.between("A", "B"), [10.1, 0.0, 180.0])
  expect_deviations(network.between("A", "B"), [0.0707, 0.0707, 0.0141])
  expect_checks(network.checks(), [1.877; 2], 0.001)
}

fn controlled_traverse() -> List<Move2> {
  [
    move_degrees("grid", "P", [500000.0, 5000000.0, 0.0], exact),
    move_degrees("grid", "R", [500200.0, 5000000.0, 0.0], exact),
    move_degrees("P", "Q", [100.004, 0.0, 0.0], [0.003, 0.003, 0.00002]),
    move_degrees("Q", "R", [100.002, 0.0, 0.0], [0.003, 0.003, 0.00002]),
  ]
}

test "control stations stay where they are" {
  network = Network2(controlled_traverse(), threshold)
  expect_at_degrees(network.between("grid", "Q"), [500100.001, 5000000.0, 0.0])
  expect_deviations(network.between("grid", "Q"), [0.00212, 0.00222, 0.000013], [1e-5, 1e-5, 1e-6])
  expect_at_degrees(network.between("P", "R"), [200.0, 0.0, 0.0], 1e-9, 1e-12)
  expect network.between("P", "R").covariance.deviations() == exact
  expect_checks(network.checks(), [1.41; 4], 0.01)
}

test "exact moves that contradict each other have infinite checks" {
  suspects =
    suspects_in(controlled_traverse() + [move_degrees("P", "R", [200.001, 0.0, 0.0], exact)])
  expect suspects.map(suspect => suspect.index).sorted() == [0, 1, 4]
  expect suspects.all(suspect => suspect.sigmas == F64.infinity())
}

fn two_fixes(guess: F64, deviation: F64) -> List<Move2> {
  [
    move_degrees("map", "A", [0.0, 0.0, guess], [0.02, 0.02, deviation]),
    move_degrees("A", "B", [100.0, 0.0, 0.0], [0.02, 0.02, 0.001]),
    move_degrees("map", "B", [0.0, 100.0, 0.0], [0.02, 0.02, 1e6]),
  ]
}

test "two fixes find a heading that was only guessed, but not one that's unknown" {
  found = Network2(two_fixes(50.0, 0.9), threshold).between("map", "A")
  expect_at_degrees(found, [0.0, 0.0, 90.0], 1e-3, 1e-3)
  expect_deviations(found, [0.02, 0.0163, 0.00035], [1e-4, 1e-4, 1e-5])
  expect Network2(two_fixes(50.0, 1e6), threshold) fails :unknown_angle
}

fn flight_degrees(from: Str, to: Str, position: [F64; 3], degrees: F64) -> Move3 {
  rotation = Rotation.from_yaw_pitch_roll(degrees.to_radians(), 0.0, 0.0)
  covariance = Covariance.from_deviations([0.02, 0.02, 0.02, 0.001, 0.001, 0.001])
  Move3(from, to, vec3(position[0], position[1], position[2]), rotation, covariance)
}

test "a loop in space shares out its gap in height" {
  legs = [
    flight_degrees("A", "B", [10.0, 0.0, 1.0], 90.0),
    flight_degrees("B", "C", [10.0, 0.0, 1.0], 90.0),
    flight_degrees("A", "C", [10.0, 10.0, 2.06], 180.0),
  ]

  network = Network3(legs, threshold)
  (first, both) = (network.between("A", "B"), network.between("A", "C"))
  expect (first.position - vec3(10.0, 0.0, 1.019)).max_abs_component() <= 1e-3
  expect (both.position - vec3(10.0, 10.0, 2.041)).max_abs_component() <= 1e-3
  for i, expected in [0.0165, 0.0163, 0.0165] {
    expect first.covariance.deviations()[i].is_near(expected, 1e-4)
  }

  expect_checks(network.checks(), [1.69; 3], 0.01)
}

fn loose_leg(from: Str, to: Str) -> Move2 {
  move_degrees(from, to, [10.0, 0.0, 0.0], [0.05, 0.02, 0.8])
}

test "a move isn't read if an angle that has grown unknown swings it, or if a name is wrong" {
  network = Network2([loose_leg("A", "B"), loose_leg("B", "C"), loose_leg("C", "D")], threshold)
  expect_at_degrees(network.between("B", "C"), [10.0, 0.0, 0.0], 1e-14, 1e-14)
  expect_deviations(network.between("B", "C"), [0.05, 0.02, 0.8], [1e-14; 3])
  expect network.between("A", "D") fails :unknown_angle
  expect network.between("A", "a") fails :wrong_frame(_, "a")
  expect network.between("a", each("A", "a")) fails :wrong_frame(_, "a")
}

test "frames that aren't joined are refused, after a bad threshold" {
  legs = [loose_leg("A", "B"), loose_leg("C", "D")]
  expect Network2(legs, threshold) fails :not_joined("A", "C")
  expect Network2(legs, each(-1.0, F64.infinity(), 0.0 / 0.0)) fails :bad_sigmas
}

test "the first frames that aren't joined are named, in any order of the list" {
  var moves = [
    move_degrees("Y", "Z", [1.0, 0.0, 0.0], odometry),
    move_degrees("C", "D", [2.0, 0.0, 0.0], odometry),
    move_degrees("A", "B", [3.0, 0.0, 0.0], odometry),
  ]

  moves.swap(0, each(0..3))
  moves.swap(1, each(1..3))
  expect Network2(moves, threshold) fails :not_joined("A", "C")
}

test "frames are listed in the order of their names' bytes" {
  moves = ["a", "2", "B", "10"].map(to => move_degrees("b", to, [1.0, 0.0, 0.0], odometry))
  expect Network2(moves, threshold).frames() == ["10", "2", "B", "a", "b"]
}

test "from a frame to itself is exactly no move" {
  frame = each("grid", "P", "Q")
  still = Network2(controlled_traverse(), threshold).between(frame, frame)
  expect still.position == vec2(0.0, 0.0) and still.heading == 0.0
  expect still.covariance.rows == [[0.0; 3]; 3]
}

test "an empty list gives a network with no frames" {
  expect Network2([], 0.0).frames().is_empty() and Network3([], 0.0).frames().is_empty()
  expect Network3([], 0.0).between("A", "A") fails :wrong_frame(..)
}

test "a compass that knows no position and fixes that know no heading make a survey together" {
  (fix, huge) = ([0.02, 0.02, 1e6], each(1e9, 1e150))
  moves = [
    move_degrees("grid", "P", [0.0, 0.0, 91.0], [huge, huge, 0.01]),
    move_degrees("grid", "P", [500000.0, 5000000.0, -70.0], fix),
    move_degrees("P", "Q", [100.0, 0.0, 0.0], [0.02, 0.02, 0.001]),
    move_degrees("grid", "Q", [500000.0, 5000100.0, 0.0], fix),
  ]

  network = Network2(moves, threshold)
  expect_at_degrees(network.between("grid", "P"), [500000.0, 5000000.0, 90.0], 1e-3, 2e-3)
  expect_deviations(network.between("grid", "P"), [0.02, 0.0163, 0.00035], [1e-4, 1e-4, 1e-5])
  expect_checks(network.checks(), [1.744; 4], 1e-3)
}

fn suspects_in_space(moves: [Move3]) -> List<Suspect> {
  _ = Network3(moves, threshold) catch :failed_checks(suspects, _) { return suspects }
  []
}

fn station_listed_twice(degrees: F64, second_x: F64 = 500000.0) -> List<Move2> {
  grid = each("Grid", "grid")
  [
    move_degrees(grid, "P", [500000.0, 5000000.0, 180.0], exact),
    move_degrees(grid, "R", [500030.0, 5000130.0, 90.0], exact),
    move_degrees("P", "R", [-30.0, -130.0, degrees], [0.05, 0.05, 0.0001]),
    move_degrees(grid, "P", [second_x, 5000000.0, 180.0], exact),
  ]
}

test "listing a station twice doesn't hide a blunder" {
  moves = station_listed_twice(-80.0)
  suspects = each(suspects_in(moves), suspects_in_space(moves.map(with_even_errors)))
  expect suspects.map(suspect => suspect.index).sorted() == [1, 2]
  expect suspects.all(suspect => suspect.sigmas.is_near(1745.3, 0.1))
}

test "a station that's listed twice checks itself, and leaves the other checks alone" {
  moves = station_listed_twice(-89.99)
  expect_checks(Network2(moves, threshold).checks(), [0.0, 1.745, 1.745, 0.0], 1e-3)
  expect_checks(
    Network3(moves.map(with_even_errors), threshold).checks(),
    [0.0, 1.745, 1.745, 0.0],
    1e-3,
  )
}

test "two listings of a station that are a millimeter apart contradict each other" {
  moves = station_listed_twice(-89.99, 500000.001)
  suspects = each(suspects_in(moves), suspects_in_space(moves.map(with_even_errors)))
  expect suspects.map(suspect => suspect.index).sorted() == [0, 3]
  expect suspects.all(suspect => suspect.sigmas == F64.infinity())
}

test "a network passes in millimeters, as it does in meters and kilometers" {
  mm = each(1.0, 1e-3, 1e-6)
  moves = [
    move_degrees("A", "B", [300000.0 * mm, -300000.0 * mm, 0.0], [20.0 * mm, 20.0 * mm, 0.00002]),
    move_degrees(
      "B",
      "C",
      [-1000200.0 * mm, 1000200.0 * mm, -90.0],
      [100.0 * mm, 100.0 * mm, 0.01],
    ),
    move_degrees("A", "B", [300000.0 * mm, -299700.0 * mm, 0.0], [100.0 * mm, 100.0 * mm, 0.001]),
    move_degrees("C", "A", [700000.0 * mm, 700000.0 * mm, 0.0], [3.0 * mm, 3.0 * mm, 1e6]),
  ]

  network = Network2(moves, threshold)
  expect_checks(network.checks(), [2.13, 2.85, 3.02, 2.85], 0.01)
  expect_at_degrees(
    network.between("A", "C"),
    [-699994.4 * mm, 700005.9 * mm, -90.0],
    0.1 * mm,
    1e-3,
  )
}

const floor_fix = [0.05, 0.05, 0.05, 0.01, 0.01, 0.01]
const floor_leg = [0.02, 0.02, 0.0, 0.0, 0.0, 0.03]

fn floor_move_degrees(
  from: Str,
  to: Str,
  values: [F64; 3],
  deviations: [F64; 6],
  pitch_degrees: F64 = 0.0,
) -> Move3 {
  [x, y, degrees] = values
  rotation = Rotation.from_yaw_pitch_roll(degrees.to_radians(), pitch_degrees.to_radians(), 0.0)
  Move3(from, to, vec3(x, y, 0.0), rotation, Covariance.from_deviations(deviations))
}

fn floor_triangle(second_length: F64) -> List<Move3> {
  [
    floor_move_degrees("A", "B", [10.0, 0.0, 90.0], floor_leg),
    floor_move_degrees("B", "C", [second_length, 0.0, 90.0], floor_leg),
    floor_move_degrees("C", "A", [10.0, 10.0, 180.0], floor_leg),
  ]
}

test "a wrong fix on a flat floor fails its check" {
  map = each("map", "Atlas")
  fixes = [
    floor_move_degrees(map, "A", [0.0; 3], floor_fix),
    floor_move_degrees(map, "B", [13.0, 0.0, 90.0], floor_fix),
  ]
  [first, second, third] =
    suspects_in_space(fixes.list() + floor_triangle(10.0)) else panic("there should be three")
  expect [first.index, second.index].sorted() == [0, 1] and third.index == 2
  expect_checks([first.sigmas, second.sigmas, third.sigmas], [40.9, 40.9, 34.6], 0.1)
}

test "an honest flat floor passes" {
  fixes = [
    floor_move_degrees("map", "A", [0.0; 3], floor_fix),
    floor_move_degrees("map", "B", [10.0, 0.0, 91.1], floor_fix, pitch_degrees: 1.0),
    floor_move_degrees("map", "C", [10.0, 10.0, 180.0], floor_fix),
  ]

  network = Network3(fixes.list() + floor_triangle(9.99), threshold)
  expect_checks(network.checks(), [0.78, 2.36, 1.18, 0.72, 1.66, 0.67], 0.01)
  expect (network.between("map", "B").position - vec3(10.01, 0.01, 0.014)).max_abs_component()
    <= 1e-3
}

fn dock_and_gnss(second_fix_x: F64) -> List<Move3> {
  (leg, fix) = ([0.02, 0.02, 0.0, 0.0, 0.0, 0.01], [0.05, 0.05, 0.0, 1e6, 1e6, 1e6])
  [
    floor_move_degrees("map", "A", [0.0; 3], [0.05, 0.05, 0.0, 0.0, 0.0, 0.1]),
    floor_move_degrees("A", "B", [10.0, 0.0, 0.0], leg),
    floor_move_degrees("B", "C", [0.0, 10.0, 0.0], leg),
    floor_move_degrees("C", "D", [-10.0, 0.0, 0.0], leg),
    floor_move_degrees("map", "B", [10.0, 0.0, 0.0], fix),
    floor_move_degrees("map", "C", [second_fix_x, 10.0, 0.0], fix),
    floor_move_degrees("map", "D", [0.0, 10.0, 0.0], fix),
  ]
}

fn expect_on_floor(found: Move3) {
  expect found.position.z.abs() <= 1e-9 and found.rotation.vector().xy().length() <= 1e-9
}

test "a level dock holds a floor whose fixes have exact heights and no tilts" {
  network = Network3(dock_and_gnss(10.1), threshold)
  expect_checks(network.checks(), [0.33, 0.33, 0.52, 1.26, 0.24, 1.46, 1.26], 0.01)
  expect_on_floor(network.between("map", "C"))
  expect_at_degrees(network.between("map", "C").top_view(), [10.047, 9.994, -0.077], 1e-3, 1e-3)
}

test "with a level dock, a wrong fix that has no tilt heads the suspects" {
  suspects = suspects_in_space(dock_and_gnss(10.6))
  [first, second, third] = suspects else panic("there should be three")
  expect [first.index, second.index, third.index] == [5, 3, 6]
  expect_checks([first.sigmas, second.sigmas, third.sigmas], [8.74, 7.52, 7.52], 0.01)
}

test "a level leg with no heading is refused alone, and counts beside one that has a heading" {
  leg = floor_move_degrees("A", "B", [10.0, 0.0, 0.0], [0.02, 0.02, 0.0, 0.0, 0.0, 1e6])
  expect Network3([leg], threshold) fails :unknown_angle

  network = Network3([leg, floor_move_degrees("A", "B", [10.1, 0.0, 30.0], floor_fix)], threshold)
  expect_checks(network.checks(), [1.857; 2], 1e-3)
  found = network.between("A", "B")
  expect_on_floor(found)
  expect_at_degrees(found.top_view(), [10.0138, 0.0, 30.0])
  for i, expected in [0.0186, 0.0186, 0.0, 0.0, 0.0, 0.01] {
    expect found.covariance.deviations()[i].is_near(expected, 1e-4)
  }
}
