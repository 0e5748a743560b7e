// A plain model of networks in the plane. It takes nothing from the package but the moves' numbers.
import random { Rng }
import vectors { vec2 }
import ./conversions { measurement_in_plane }
import ./covariance { Covariance }
import ./helpers { inverse, variance_along }
import ./measurements { Measurement }
import ./model2 { Pose, composed, error, inverted, pose }
import ./move2 { Move2 }
import ./networks { Network2 }
import ./samples { move }

// A walk in legs of 10, each of which turns by about `wander`. Its frames are named by number.
pub fn walk(edit rng: Rng, frames: Size, wander: F64) -> List<Pose> {
  var stops: List<Pose> = [[0.0; 3]]
  for i in 1..frames {
    stops.push(composed(stops[i - 1], [10.0, 0.0, wander * rng.normal()]))
  }

  stops
}

// An honest measurement of the move between two stops.
pub fn measured(
  edit rng: Rng,
  stops: [Pose],
  from: Int,
  to: Int,
  covariance: Covariance<3>,
) -> Move2 {
  var values = composed(inverted(stops[from]), stops[to])
  for source in covariance.sources {
    amount = rng.normal()
    for i in 0..3 { values[i] += amount * source[i] }
  }

  Move2("{from}", "{to}", vec2(values[0], values[1]), values[2], covariance)
}

// A walk's legs, and one more move from its start to its end.
pub fn traverse(edit rng: Rng, stops: [Pose], deviations: [F64; 3]) -> List<Move2> {
  covariance = Covariance.from_deviations(deviations)
  var moves = List<Move2>()
  for i in 1..stops.size { moves.push(measured(edit rng, stops, i - 1, i, covariance)) }
  moves.push(measured(edit rng, stops, 0, stops.size - 1, covariance))
  moves
}

pub fn number(frame: Str) -> Int { frame.to_int() else panic("frames are named by number") }

pub fn placed(network: Network2) -> List<Pose> {
  List.filled_by(network.frames().size, frame => pose(network.between("0", "{frame}")))
}

pub fn gap(move: Move2, stops: [Pose]) -> [F64; 3] {
  error(composed(inverted(stops[number(move.from)]), stops[number(move.to)]), pose(move))
}

// What the squares of the moves' disagreements with the stops add up to.
pub fn misfit(moves: [Move2], stops: [Pose]) -> F64 {
  moves.sum(move => variance_along(inverse(move.covariance.rows), gap(move, stops)))
}

// A leg of 10, for tests that only care which frames it joins and how sure its heading is.
pub fn plain_leg(from: Str, to: Str, turn_deviation: F64 = 0.01) -> Measurement {
  measurement_in_plane(move(from, to, [10.0, 0.0, 0.0], [0.05, 0.02, turn_deviation]))
}

pub fn is_joined(moves: [Measurement], from: Str, to: Str) -> Bool {
  var reached = Set<Text>()
  reached.add(from)
  for _ in moves {
    for move in moves {
      if reached.has(move.from) or reached.has(move.to) { reached.extend([move.from, move.to]) }
    }
  }

  reached.has(to)
}
