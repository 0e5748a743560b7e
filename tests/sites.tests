// Sites that are drawn from a known truth, and the ways in which a user might write one down.
import math { tau }
import poses { Covariance, Move3, Rotation }
import random { Rng }
import vectors { Vec3, vec3 }
import /src/either_network { Network, Setting }
import /src/samples { yaw }

pub const exact = [0.0; 6]

// `unit` is how many of the user's lengths make a meter, and `north` is the site's place on the
// grid.
pub data View { unit: F64 = 1.0, north: F64 = 0.0, is_renamed: Bool = false }

pub fn each_view() -> View {
  View {
    unit: each(1.0, 1e-3, 1e3, 1e6, 1e9),
    north: each(0.0, 5e6),
    is_renamed: each(false, true),
  }
}

// Renaming reverses the order of the names.
pub fn View.name(self, frame: Str) -> Text {
  if @is_renamed { frame.bytes.map(byte => "{999 - Int(byte)}").join("") } else { frame }
}

// A move whose errors are independent, as it's written in this view.
pub fn View.of(self, move: Move3) -> Move3 {
  var position = move.position, deviations = move.covariance.deviations()
  if move.from == "grid" { position += vec3(0.1, 1.0, 0.0) * @north }
  for edit deviation in deviations[..3] { deviation *= @unit }
  covariance = Covariance.from_deviations(deviations)
  Move3(@name(move.from), @name(move.to), position * @unit, move.rotation, covariance)
}

// A size that's as likely to be of any one order as of another.
pub fn draw_size(edit rng: Rng, least: F64, most: F64) -> F64 {
  least * (most / least).pow(rng.float())
}

// Level stops that are named by number, as exact moves from the grid.
pub fn draw_stops(edit rng: Rng, count: Size, spread: F64) -> List<Move3> {
  var stops = List<Move3>()
  for stop in 0..count {
    position = vec3(rng.normal(), rng.normal(), 0.0) * spread
    heading = tau * if rng.chance(0.3) { F64(rng.below(4)) / 4.0 } else { rng.float() }
    stops.push(Move3("grid", "{stop}", position, yaw(heading), Covariance.exact()))
  }

  stops
}

// An honest reading of the move between two stops. An unknown error is drawn as one of 0.3.
pub fn measured(edit rng: Rng, from: Move3, to: Move3, deviations: [F64; 6]) -> Move3 {
  var errors = deviations
  for edit error in errors { error = min(error, 0.3) * rng.normal() }
  [x, y, z, roll, pitch, heading] = errors
  truth = from.inverse().then(to)
  rotation = Rotation.from_yaw_pitch_roll(heading, pitch, roll).then(truth.rotation)
  covariance = Covariance.from_deviations(deviations)
  Move3(truth.from, truth.to, truth.position + vec3(x, y, z), rotation, covariance)
}

pub fn fixed(edit rng: Rng, stop: Move3, deviations: [F64; 6]) -> Move3 {
  measured(edit rng, Move3.identity("grid"), stop, deviations)
}

pub fn evenly(shift: F64, turn: F64) -> [F64; 6] { [shift, shift, shift, turn, turn, turn] }

// A network's checks, with -1 for none, and where stop 1 is from stop 0, in meters.
pub data Answer { checks: List<F64>, position: Vec3<F64> }

// Adjusts moves that are already written in this view, in space or as seen from above.
pub fn View.answer(self, moves: [Move3], setting: Setting) -> Answer {
  network = Network(setting, moves, move => move.top_view())
  position = network.between(@name("0"), @name("1")).position
  Answer { checks: network.checks().map(check => check else -1.0), position: position / @unit }
}

pub fn View.adjust(self, moves: [Move3], setting: Setting = :in_space) -> Answer {
  @answer(moves.map(move => @of(move)), setting)
}

// A position is judged as if it were good to a centimeter.
pub fn expect_same(found: Answer, expected: Answer, sigmas: F64 = 1e-3) {
  expect (found.position - expected.position).length() <= 0.01 * sigmas
  expect found.checks.size == expected.checks.size
  for index, check in found.checks { expect check.is_near(expected.checks[index], sigmas) }
}
