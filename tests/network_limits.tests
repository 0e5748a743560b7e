// Networks at the edges: exact moves that contradict each other, rounding, unknown angles in space,
// and numbers from the far ends of a float's range.
import math { pi, tau }
import poses { Covariance, Move2, Move3, Network2, Network3, Problem, Rotation }
import random
import vectors { Vec3, vec2, vec3 }
import /src/draws { odd_number, one_of, random_rotation }
import /src/samples { move, odometry, turn }

const exact = [0.0; 3]

// The places of the moves whose checks are infinite.
fn contradicted(moves: [Move2]) -> List<Int> {
  _ = Network2(moves, F64.max_value()) catch :failed_checks(suspects, _) {
    return suspects.map(suspect => suspect.index).sorted()
  }

  []
}

test "exact moves may differ by ten times their rounding, as in fusion" {
  (reach, quantity) = (each(1e-3, 9e6), each(0..3))
  (gap, deviation, expected) =
    each((9.5, 0.0, 0.0), (-10.5, 0.0, -1.0), (21.0, 0.95, -1.0), (21.0, 1.05, 20.0))
  resolution = 1e-13 * if quantity == 2 { 1.0 } else { reach }
  var values = [reach, 0.5 * reach, 0.0], deviations = exact
  first = move("grid", "peg", values, exact)
  values[quantity] += gap * resolution
  deviations[quantity] = deviation * resolution
  moves = [first, move("grid", "peg", values, deviations)]
  if expected < 0.0 {
    expect contradicted(moves) == [0, 1]
  } else {
    expect Network2(moves, 25.0).checks().all(check => (check else -1.0).is_near(expected, 0.002))
  }
}

test "only the exact moves that are in a contradiction get infinite checks" {
  wrong_by = each(1e-6, 3.0, 1e4)
  moves = [
    move("A", "B", [10.0, 0.0, pi / 2.0], exact),
    move("B", "C", [10.0, 0.0, 0.0], exact),
    move(
      "A",
      "C",
      each([10.0, 10.0 + wrong_by, pi / 2.0], [10.0, 10.0, pi / 2.0 + wrong_by]),
      exact,
    ),
    move("C", "D", [5.0, 0.0, 1.0], exact),
    move("C", "D", [5.0, 0.0, 1.0], exact),
    move("D", "E", [5.0, 0.0, 0.0], odometry),
    move("E", "A", [-7.0, 12.0, 2.0], odometry),
    move("E", "F", [1.0, 0.0, 0.0], exact),
  ]

  expect contradicted(moves) == [0, 1, 2]
}

test "a move from a frame to itself is checked against staying put" {
  expect Network2([move("A", "A", [0.15, 0.0, 0.04], odometry)], 9.0).checks()[0] is some(check)
    and check.is_near(5.0, 1e-12)
  expect Network2([move("A", "A", [0.0; 3], exact)], 0.0).checks() == [0.0]
  expect contradicted([move("A", "A", [1.0, 0.0, 0.0], exact)]) == [0]
}

// Two rods of exact length, which turn freely enough, and a third that their ends are `span` apart.
fn hinge(span: F64, angle: F64) -> List<Move2> {
  [
    move("A", "B", [10.0, 0.0, angle], [0.0, 0.0, 0.5]),
    move("B", "C", [10.0, 0.0, 0.0], [0.0, 0.0, 0.5]),
    move("A", "D", [0.0, 0.0, angle / 2.0], [0.0, 0.0, 0.5]),
    move("D", "C", [span, 0.0, 0.0], [0.0, 0.0, 0.5]),
  ]
}

test "exact lengths bend to meet if they can, and there's no best fit if they can't" {
  network = Network2(hinge(19.0, each(0.0, 0.3)), 5.0)
  expect network.between("A", "C").position.length().is_near(19.0, 1e-12)
  expect network.between("A", "B").heading.abs().is_near(2.0 * (0.95).acos(), 1e-12)
  expect Network2(hinge(21.0, 0.3), 5.0) fails :no_best_fit
}

test "a contradiction is named even if the rest has no best fit" {
  moves = hinge(21.0, 0.3)
    + [move("A", "E", [1.0, 0.0, 0.0], exact), move("A", "E", [2.0, 0.0, 0.0], exact)]
  expect contradicted(moves) == [4, 5]
}

fn scan(rotation: Rotation, turns: [F64; 3]) -> Move3 {
  covariance = Covariance.from_deviations([1.0, 1.0, 1.0, turns[0], turns[1], turns[2]])
  Move3("site", "scanner", Vec3.zero(), rotation, covariance)
}

test "in space, a move with unknown angles counts as it does in fusion, however far off they are" (
  seed: Int,
) {
  var rng = random.new(seed)
  truth = random_rotation(edit rng)
  tracked = scan(
    turn(0.003 * rng.normal(), 0.005 * rng.normal(), 0.02 * rng.normal()).then(truth),
    [0.003, 0.005, 0.02],
  )
  huge = each(1e6, 1e150)
  other = each(
    scan(turn(0.0, 0.0, tau * rng.float()).then(truth), [0.004, 0.004, huge]),
    scan(turn(rng.float(), rng.float(), 0.0).then(truth), [huge, huge, 0.01]),
    scan(turn(3.0 * rng.normal(), 3.0 * rng.normal(), rng.normal()), [huge; 3]),
  )

  network = Network3([tracked, other], 9.0)
  expect network.between("site", "scanner").disagreement(tracked.fuse(other, 9.0)) < 0.05
  for check in network.checks() {
    expect check is some(sigmas) and sigmas.is_near(tracked.disagreement(other), 0.05)
  }
}

test "in space, estimates that are each unsure about just one axis don't contradict each other" {
  size = each(1e-5, 0.01, 0.3)
  rolled = scan(turn(3.0 * size, 0.0, 0.0), [size, 0.0, 0.0])
  yawed = scan(turn(0.0, 0.0, -4.0 * size), [0.0, 0.0, size])
  network = Network3([rolled, yawed], 6.0)
  expect network.between("site", "scanner").rotation.vector().length() < 1e-12
  expect network.checks().all(check => (check else 0.0).is_near(5.0, 1e-9))
}

test "in space, an angle that has grown unknown is read only if it swings nothing" {
  covariance = Covariance.from_deviations([0.05, 0.02, 0.02, 0.01, 0.01, 0.8])
  moves = [("A", "B", 10.0), ("B", "C", 0.0), ("C", "D", 10.0)].map(((from, to, x)) => {
    Move3(from, to, vec3(x, 0.0, 0.0), Rotation.identity(), covariance)
  })

  network = Network3(moves, 3.0)
  expect network.between("A", "C").covariance.deviations()[5].is_near((1.28).sqrt(), 1e-12)
  expect network.between("A", "D") fails :unknown_angle
  expect network.between("C", "A") fails :unknown_angle
}

test "extreme networks give a sound answer, or else are refused" (seed: Int) {
  var rng = random.new(seed), moves = List<Move2>()
  sizes = [0.0, 0.0, 5e-324, 1e-160, 1e-14, 0.01, 0.01, 0.01, 1.0, 1.0, 1e14, 1e100, 1e153]
  for index in 0..4 {
    values = [odd_number(edit rng, sizes), odd_number(edit rng, sizes), odd_number(edit rng, sizes)]
    deviations = [
      one_of(edit rng, sizes),
      one_of(edit rng, sizes),
      min(one_of(edit rng, sizes), 0.1),
    ]
    from = if index < 2 { index + 1 } else { rng.below(3) }
    moves.push(move("{from}", "{rng.below(min(index + 1, 3))}", values, deviations))
  }

  {
    network = Network2(moves, F64.max_value())
    expect network.checks().all(check => (check else 0.0) >= 0.0)
    _ = Covariance(network.between("2", "1").covariance.rows)
  } catch problem {
    expect problem is :overflow | :no_best_fit | :failed_checks(..)
  }
}

test "a network that's too large for a float is an overflow" {
  far = [1e308, 0.0, 0.0]
  expect Network2([move("A", "B", far, exact), move("B", "C", far, exact)], 3.0) fails :overflow
  huge = [1e154, 1.0, 0.0]
  network = Network2([move("A", "B", [0.0; 3], huge), move("B", "C", [0.0; 3], huge)], 3.0)
  expect network.between("A", "C") fails :overflow
}

test "a search settles at a survey's coordinates, though a draw of its rounding all but cancels" {
  moves = [
    move("grid", "P", [500000.0, 5000000.0, 0.19999999999999998], exact),
    move("grid", "Q", [500043.0, 5000019.0, 0.19999999999999998], [0.008, 0.008, 0.003]),
    move("Q", "P", [-45.92, -10.08, 0.0], [0.003, 0.003, 0.001]),
  ]

  expect Network2(moves, 1.0).checks().all(check => check is not none)
}
