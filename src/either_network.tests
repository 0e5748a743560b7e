// A network in the plane or in space, which takes and gives Move3s so that one test serves both.
import vectors { Vec3 }
import ./covariance { Covariance }
import ./move2 { Move2 }
import ./move3 { Move3 }
import ./networks { Network2, Network3 }
import ./problem { Problem }
import ./samples { yaw }

pub type Setting = in_plane | in_space

pub type Network = in_plane(Network2) | in_space(Network3)

// Its threshold lets any likely check through. `to_plane` gives a move's part in the plane.
pub fn Network.new(
  setting: Setting,
  moves: [Move3],
  to_plane: fn(Move3) -> Move2 fails Problem,
) -> Network {
  match setting {
    :in_plane => :in_plane(Network2(moves.map(move => to_plane(move)), 1e9))
    :in_space => :in_space(Network3(moves, 1e9))
  }
}

pub fn Network.checks(self) -> List<F64?> {
  match self {
    :in_plane(network) => network.checks()
    :in_space(network) => network.checks()
  }
}

pub fn Network.between(self, from: Str, to: Str) -> Move3 {
  match self {
    :in_plane(network) => on_flat_floor(network.between(from, to))
    :in_space(network) => network.between(from, to)
  }
}

// The same move in space, with a height and tilts that are exactly zero.
pub fn on_flat_floor(move: Move2) -> Move3 {
  sources = move.covariance.sources.map(s => [s[0], s[1], 0.0, 0.0, 0.0, s[2]])
  rotation = yaw(move.heading)
  Move3(move.from, move.to, Vec3.of(move.position, 0.0), rotation, Covariance.from_sources(sources))
}
