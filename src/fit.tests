import random
import vectors { vec2 }
import ./move2 { Move2 }
import ./network_model { misfit, placed, traverse, walk }
import ./networks { Network2 }

const odometry = [0.05, 0.02, 0.01]

// Checks that no small change to one frame makes the fit better.
fn expect_least_nearby(moves: [Move2], network: Network2) {
  var stops = placed(network)
  for frame in 0..stops.size {
    own = moves.filter(move => move.from == "{frame}" or move.to == "{frame}")
    least = misfit(own, stops)
    for i in 0..3 {
      for change in [1e-5, -1e-5] {
        before = replace(edit stops[frame][i], stops[frame][i] + change)
        expect misfit(own, stops) > least
        stops[frame][i] = before
      }
    }
  }
}

test "a long straight traverse settles, though it bends like a beam" {
  var rng = random.new(each(0..5))
  stops = walk(edit rng, 300, 0.0)
  moves = traverse(edit rng, stops, odometry)
  network = Network2(moves, 5.0)
  expect misfit(moves, placed(network)) < misfit(moves, stops)
  expect_least_nearby(moves, network)
}

test "a loop with a gross blunder still has a best fit, so its checks are given" {
  var rng = random.new(each(0..40))
  var moves = traverse(edit rng, walk(edit rng, 5, 1.0), odometry)
  leg = moves[2]
  (shift, turn) = each((vec2(rng.normal(), rng.normal()) * 50.0, 0.0), (vec2(0.0, 0.0), 3.0))
  moves[2] = Move2(leg.from, leg.to, leg.position + shift, leg.heading + turn, leg.covariance)
  expect Network2(moves, 5.0) fails :failed_checks(..)
  expect_least_nearby(moves, Network2(moves, 1e9))
}
