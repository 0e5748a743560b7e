import ./network_model { is_joined, plain_leg }

test "frames that no path joins are named, before any unknown angle" {
  expect check_joined([plain_leg("A", "B", 1e6), plain_leg("C", "D")]) fails :not_joined("A", "C")
}

test "only a frame that a move starts from is named" {
  expect check_joined([plain_leg("D", "B"), plain_leg("C", "A")]) fails :not_joined("C", "D")
}

test "frames that only an unknown angle joins are refused" {
  expect check_joined([plain_leg("A", "B", 1.01), plain_leg("B", "A", 1e6)]) fails :unknown_angle
  expect check_joined([plain_leg("A", "B", 1.0), plain_leg("B", "B", 1e6)]) succeeds
}

test "moves are refused just when the model finds no path" (legs: List<(u8, u8, Bool)>) {
  moves = legs.map(((from, to, is_known)) => {
    plain_leg("{from % 5}", "{to % 5}", if is_known { 0.01 } else { 1e6 })
  })

  known = moves.filter(move => not move.has_unknown_angle)
  frames = moves.map(move => copy move.from) + moves.map(move => copy move.to)
  if not frames.all(frame => is_joined(moves, frames[0], frame)) {
    expect check_joined(moves) fails :not_joined(..)
  } else if not frames.all(frame => is_joined(known, frames[0], frame)) {
    expect check_joined(moves) fails :unknown_angle
  } else {
    expect check_joined(moves) succeeds
  }
}
