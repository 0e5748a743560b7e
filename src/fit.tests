import math { pi }
import random
import vectors { vec2 }
import ./covariance { Covariance }
import ./move2 { Move2 }
import ./network_model { measured, misfit, placed, traverse, walk }
import ./networks { Network2 }
import ./samples { move, odometry }

// Checks that no small change to one frame makes the fit better.
fn expect_least_nearby(moves: [Move2], network: Network2) {
  var stops = placed(network)
  for frame in 0..stops.size {
    own = moves.filter(move => move.from == "{frame}" or move.to == "{frame}")
    least = misfit(own, stops)
    for i in 0..3 {
      for change in [1e-5, -1e-5] {
        before = replace(edit stops[frame][i], stops[frame][i] + change)
        expect misfit(own, stops) > least
        stops[frame][i] = before
      }
    }
  }
}

test "a long straight traverse settles, though it bends like a beam" {
  set_time_limit(120s)
  var rng = random.new(each(0..3))
  stops = walk(edit rng, each(300, 1000), 0.0)
  moves = traverse(edit rng, stops, odometry)
  network = Network2(moves, 9.0)
  expect misfit(moves, placed(network)) < misfit(moves, stops)
  expect_least_nearby(moves, network)
}

test "a loop with a gross blunder still has a best fit, so its checks are given" {
  var rng = random.new(each(0..40))
  var moves = traverse(edit rng, walk(edit rng, 5, 1.0), odometry)
  leg = moves[2]
  (shift, turn) = each((vec2(rng.normal(), rng.normal()) * 50.0, 0.0), (vec2(0.0, 0.0), 3.0))
  moves[2] = Move2(leg.from, leg.to, leg.position + shift, leg.heading + turn, leg.covariance)
  expect Network2(moves, 5.0) fails :failed_checks(..)
  expect_least_nearby(moves, Network2(moves, 1e9))
}

test "a heading that's guessed exactly backward is still found" {
  moves = [
    move("0", "1", [0.0, 0.0, pi], [0.02, 0.02, each(0.05, 0.9)]),
    move("1", "2", [100.0, 0.0, 0.0], [0.02, 0.02, 0.001]),
    move("0", "2", [100.0, 0.0, 0.0], [0.02, 0.02, 1e6]),
  ]

  expect Network2(moves, 100.0).between("0", "1").heading.abs() < 1e-3
}

test "a straight chain that's too long for its ends bows, since that fits better" {
  var moves = List.filled_by(100, stop => move("{stop}", "{stop + 1}", [10.0, 0.0, 0.0], odometry))
  moves.push(move("0", "100", [998.0, 0.0, 0.0], odometry))
  network = Network2(moves, 5.0)
  expect misfit(moves, placed(network)) < 0.9 * (2.0 / 0.05).powi(2) / 101.0
  expect network.between("0", "50").position.y.abs() > 10.0
}

test "where angles are loose, the fit is no worse than the truth" {
  set_time_limit(120s)
  var rng = random.new(each(0..300))
  stops = walk(edit rng, 6, 1.0)
  var moves = traverse(edit rng, stops, [0.02, 0.02, 0.5])
  for _ in 0..2 {
    moves.push(measured(edit rng, stops, rng.below(6), rng.below(6), moves[0].covariance))
  }

  expect misfit(moves, placed(Network2(moves, 1e9))) < misfit(moves, stops)
}

test "repeats that are spread around the circle are averaged the best way" {
  headings = [0.0, 2.0, -2.1]
  first = each(0..3)
  moves = List.filled_by(
    3,
    i => move("0", "1", [0.0, 0.0, headings[i]], [0.1, 0.1, if i == first { 0.99 } else { 1.0 }]),
  )
  least = List.filled_by(6283, i => misfit(moves, [[0.0; 3], [0.0, 0.0, F64(i) / 1000.0]])).min()
  expect least is some(best) and misfit(moves, placed(Network2(moves, 1e9))) <= best
}

test "a long chain whose heading drifts by a half turn is tied together by its loops" {
  var rng = random.new(each(0..5))
  stops = walk(edit rng, 400, 0.3)
  var moves = traverse(edit rng, stops, [0.05, 0.02, 0.09])
  closing = Covariance.from_deviations([0.05, 0.02, 0.095])
  for _ in 0..20 {
    moves.push(measured(edit rng, stops, rng.below(400), rng.below(400), closing))
  }

  expect misfit(moves, placed(Network2(moves, 1e9))) < misfit(moves, stops)
}
