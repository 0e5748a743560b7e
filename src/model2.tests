// A plain model of moves in the plane, as (x, y, heading) with no uncertainty.
import random { Rng }
import vectors { vec2 }
import ./covariance { Covariance }
import ./helpers { random_table }
import ./move2 { Move2 }

pub type Pose = [F64; 3]

pub fn pose(move: Move2) -> Pose { [move.position.x, move.position.y, move.heading] }

pub fn nudged(move: Move2, error: [F64; 3]) -> Pose {
  [move.position.x + error[0], move.position.y + error[1], move.heading + error[2]]
}

// How far `found` is from `expected`, with the headings compared the short way.
pub fn error(found: Pose, expected: Pose) -> [F64; 3] {
  turn = found[2] - expected[2]
  [found[0] - expected[0], found[1] - expected[1], turn.sin().atan2(turn.cos())]
}

pub fn composed(a: Pose, b: Pose) -> Pose {
  (cos, sin) = (a[2].cos(), a[2].sin())
  [a[0] + cos * b[0] - sin * b[1], a[1] + sin * b[0] + cos * b[1], a[2] + b[2]]
}

pub fn inverted(a: Pose) -> Pose { composed([0.0, 0.0, -a[2]], [-a[0], -a[1], 0.0]) }

pub fn interpolated(a: Pose, b: Pose, fraction: F64) -> Pose {
  gap = error(b, a)
  [a[0] + gap[0] * fraction, a[1] + gap[1] * fraction, a[2] + gap[2] * fraction]
}

pub fn random_move(edit rng: Rng, from: Str, to: Str) -> Move2 {
  position = vec2(rng.normal(), rng.normal()) * 5.0
  heading = rng.normal() * 5.0
  Move2(from, to, position, heading, Covariance(random_table<3>(edit rng, 0.05, 3)))
}
