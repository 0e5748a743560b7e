// Networks of measured moves, which may form chains, branches, loops and repeats.

import ./adjustment { Adjustment }
import ./checks { is_worst_first, passes }
import ./conversions { measurement_in_plane, measurement_in_space, move_in_plane, move_in_space }
import ./move2 { Move2 }
import ./move3 { Move3 }
import ./problem { Problem }
import ./sigmas { check_sigmas }
import ./swings { turn_variances }

// Frames in the plane, placed where they best fit the moves that were measured between them.
pub type Network2 { adjustment: Adjustment }

// The same in space.
pub type Network3 { adjustment: Adjustment }

// Adjusts moves whose errors are independent, unless some move's check is over `max_sigmas`.
pub fn Network2.new(moves: [Move2], max_sigmas: F64) -> Network2 fails Problem {
  claim (fails :bad_sigmas) == not (0.0 <= max_sigmas <= F64.max_value())
  claim if fails :unknown_angle {
    any move in moves { move.covariance.rows[2][2] > 1.0 }
  }

  claim if succeeds { result.checks().size == moves.size }
  claim if succeeds {
    every check in result.checks() { passes(check, max_sigmas) }
  }

  claim if fails :failed_checks(suspects, _) { is_worst_first(suspects) }
  claim if fails :failed_checks(suspects, _) {
    every suspect in suspects {
      suspect.sigmas > max_sigmas
        and 0 <= suspect.index < moves.size
        and suspect.from == moves[suspect.index].from
        and suspect.to == moves[suspect.index].to
    }
  }

  check_sigmas(max_sigmas)
  Network2 { adjustment: Adjustment(moves.map(measurement_in_plane), max_sigmas) }
}

// Adjusts moves whose errors are independent, unless some move's check is over `max_sigmas`.
pub fn Network3.new(moves: [Move3], max_sigmas: F64) -> Network3 fails Problem {
  claim (fails :bad_sigmas) == not (0.0 <= max_sigmas <= F64.max_value())
  claim if fails :unknown_angle {
    any move in moves { turn_variances(move.covariance) > 1.0 }
  }

  claim if succeeds { result.checks().size == moves.size }
  claim if succeeds {
    every check in result.checks() { passes(check, max_sigmas) }
  }

  claim if fails :failed_checks(suspects, _) { is_worst_first(suspects) }
  claim if fails :failed_checks(suspects, _) {
    every suspect in suspects {
      suspect.sigmas > max_sigmas
        and 0 <= suspect.index < moves.size
        and suspect.from == moves[suspect.index].from
        and suspect.to == moves[suspect.index].to
    }
  }

  check_sigmas(max_sigmas)
  Network3 { adjustment: Adjustment(moves.map(measurement_in_space), max_sigmas) }
}

// For each move, in the list's order, how many sigmas it lies from what all the others say of it.
// It's none for a move that's unchecked, because it lies on no loop.
pub fn Network2.checks(self) -> List<F64?> { @adjustment.checks }

// Each move's check, as for a Network2.
pub fn Network3.checks(self) -> List<F64?> { @adjustment.checks }

// The frames' names, sorted.
pub fn Network2.frames(self) -> List<Text> { @adjustment.frames() }

// The frames' names, sorted.
pub fn Network3.frames(self) -> List<Text> { @adjustment.frames() }

// The adjusted move from one frame to another. Two such moves share errors, so read the one that
// you need, and don't compose or fuse them. It's refused if its heading is unknown, and already
// swings its position further than its smallest deviation.
pub fn Network2.between(self, from: Str, to: Str) -> Move2 fails Problem {
  claim (fails :wrong_frame(..)) == not (@adjustment.has(from) and @adjustment.has(to))
  claim if succeeds { result.from == from and result.to == to }
  claim if fails {
    fails :wrong_frame(..) or fails :unknown_angle or fails :overflow
  }

  move_in_plane(from, to, @adjustment.between(from, to))
}

// The adjusted move from one frame to another, as for a Network2.
pub fn Network3.between(self, from: Str, to: Str) -> Move3 fails Problem {
  claim (fails :wrong_frame(..)) == not (@adjustment.has(from) and @adjustment.has(to))
  claim if succeeds { result.from == from and result.to == to }
  claim if fails {
    fails :wrong_frame(..) or fails :unknown_angle or fails :overflow
  }

  move_in_space(from, to, @adjustment.between(from, to))
}
