// Sites that are drawn from a known truth, and the ways in which a user might write one down.
import math { tau }
import poses { Covariance, Move3, Rotation }
import random { Rng }
import vectors { vec3 }

pub const exact = [0.0; 6]

// `unit` is how many of the user's lengths make a meter, and `north` is the site's place on the
// grid.
pub data View { unit: F64 = 1.0, north: F64 = 0.0, is_renamed: Bool = false }

pub fn each_view() -> View {
  View { unit: each(1.0, 1e-3, 1e3, 1e6), north: each(0.0, 5e6), is_renamed: each(false, true) }
}

// Renaming reverses the order of the names.
pub fn View.name(self, frame: Str) -> Text {
  if @is_renamed { frame.bytes.map(byte => "{999 - Int(byte)}").join("") } else { frame }
}

// A move whose errors are independent, as it's written in this view.
pub fn View.of(self, move: Move3) -> Move3 {
  var position = move.position, deviations = move.covariance.deviations()
  if move.from == "grid" { position += vec3(0.1, 1.0, 0.0) * @north }
  for edit deviation in deviations[..3] { deviation *= @unit }
  covariance = Covariance.from_deviations(deviations)
  Move3(@name(move.from), @name(move.to), position * @unit, move.rotation, covariance)
}

pub fn yaw(angle: F64) -> Rotation { Rotation.from_yaw_pitch_roll(angle, 0.0, 0.0) }

// A size that's as likely to be of any one order as of another.
pub fn draw_size(edit rng: Rng, least: F64, most: F64) -> F64 {
  least * (most / least).pow(rng.float())
}

// Level stops that are named by number, as exact moves from the grid.
pub fn draw_stops(edit rng: Rng, count: Size, spread: F64) -> List<Move3> {
  var stops = List<Move3>()
  for stop in 0..count {
    position = vec3(rng.normal(), rng.normal(), 0.0) * spread
    heading = tau * if rng.chance(0.3) { F64(rng.below(4)) / 4.0 } else { rng.float() }
    stops.push(Move3("grid", "{stop}", position, yaw(heading), Covariance.exact()))
  }

  stops
}
