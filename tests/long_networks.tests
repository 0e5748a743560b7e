// Networks of 100 to 1,000 legs, whose answers were worked out elsewhere.
import poses { Move2, Move3, Network2, Network3 }
import /src/samples { move_degrees, odometry }
import ./worked_cases { exact, expect_at_degrees, expect_deviations, threshold, with_even_errors }

test "stops of one chain share their errors" {
  legs =
    List.filled_by(100, stop => move_degrees("{stop}", "{stop + 1}", [10.0, 0.0, 0.0], odometry))
  chain = Network2(legs, threshold)
  expect_at_degrees(chain.between("99", "100"), [10.0, 0.0, 0.0])
  expect_deviations(chain.between("99", "100"), odometry)
  expect_at_degrees(chain.between("100", "99"), [-10.0, 0.0, 0.0])
  expect_deviations(chain.between("100", "99"), [0.05, 0.102, 0.01])
  expect_at_degrees(chain.between("0", "100"), [1000.0, 0.0, 0.0])
  expect_deviations(chain.between("0", "100"), [0.5, 57.302, 0.1], [1e-3; 3])
  expect chain.checks() == List<F64?>.filled(100, none)
}

test "a long traverse of overlapping legs passes at a survey's coordinates" {
  set_time_limit(120s)
  var moves: List<Move2> = [
    move_degrees("grid", "0", [500000.0, 5000000.0, 0.0], exact),
    move_degrees("grid", "400", [504000.0, 5000000.0, 0.0], exact),
  ]

  for i in 0..400 {
    for k in 1..=min(3, 400 - i) {
      degrees = (0.01 * F64((3 * i + k).pow(2)).sin_full_range()).to_degrees()
      moves.push(
        move_degrees("{i}", "{i + k}", [10.0 * F64(k), 0.0, degrees], [0.002, 0.002, 0.01])
      )
    }
  }

  network = Network2(moves, threshold)
  expect worst_of(network.checks()).is_near(1.76, 0.01)
  expect_at_degrees(network.between("grid", "200"), [502000.0, 4999999.749, -0.008], 1e-3, 1e-3)
  expect_deviations(network.between("grid", "200"), [0.0054, 1.276, 0.0009], [1e-4, 1e-3, 1e-4])
}

fn worst_of(checks: [F64?]) -> F64 {
  checks.filter_map(check => check).max() else panic("no move is checked")
}

test "scans that are each matched with the next two have a best fit, however they're named" {
  set_time_limit(300s)
  (last, x, y) = each((400, 4000.0, 1.685), (1000, 9999.999, 4.223))
  digits = each(1, 4)
  var moves = List<Move3>()
  for i in 0..last {
    for k in 1..=min(2, last - i) {
      values = [10.0 * F64(k), 0.0, if i % 2 == 0 { 0.5 } else { -0.5 }]
      moves.push(
        with_even_errors(
          move_degrees(i.zero_pad(digits), (i + k).zero_pad(digits), values, [0.01; 3])
        )
      )
    }
  }

  network = Network3(moves, threshold)
  expect worst_of(network.checks()).is_near(1.23, 0.01)
  whole = network.between((0).zero_pad(digits), last.zero_pad(digits))
  expect_at_degrees(whole.top_view(), [x, y, 0.026], 1e-3, 1e-3)
  expect whole.position.z.abs() <= 1e-3
}
