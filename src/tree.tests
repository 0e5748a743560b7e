import random
import vectors { vec2 }
import ./covariance { Covariance }
import ./move2 { Move2 }

fn leg(from: Str, to: Str, turn_deviation: F64 = 0.01) -> Measurement {
  covariance = Covariance.from_deviations([0.05, 0.02, turn_deviation])
  Move2(from, to, vec2(10.0, 0.0), 0.0, covariance).measurement()
}

fn is_joined(moves: [Measurement], from: Str, to: Str) -> Bool {
  var reached = Set<Text>()
  reached.add(from)
  for _ in moves {
    for move in moves {
      if reached.has(move.from) or reached.has(move.to) { reached.extend([move.from, move.to]) }
    }
  }

  reached.has(to)
}

test "the tree leaves out the move that's least sure of its angle" {
  tree = Tree([leg("A", "B", each(0.5, 1e6)), leg("B", "C"), leg("A", "C")])
  expect tree.members() == [false, true, true]
}

test "frames that no path joins are named, before any unknown angle" {
  expect Tree([leg("A", "B", 1e6), leg("C", "D")]) fails :not_joined("A", "C")
}

test "frames that only an unknown angle joins are refused" {
  expect Tree([leg("A", "B", 1.01), leg("B", "A", 1e6)]) fails :unknown_angle
  expect Tree([leg("A", "B", 1.0), leg("B", "B", 1e6)]).members() == [true, false]
}

test "a frame is placed by following moves either way" {
  moves = [leg("A", "B"), leg("C", "A")]
  tree = Tree(moves)
  frames = tree.place(moves.map(move => move.placement))
  for (name, x) in [("A", 0.0), ("B", 10.0), ("C", -10.0)] {
    expect tree.frames.position(name) is some(frame) and frames[frame].position.x == x
  }
}

test "a path leads from frame to frame, and a move is on a loop if there's a way round it" (
  seed: Int,
) {
  var rng = random.new(seed), moves = List<Measurement>()
  for frame in 1..8 {
    moves.push(leg("{frame}", "{rng.below(frame)}", rng.float()))
  }

  for _ in 0..rng.below(4) {
    moves.push(leg("{rng.below(8)}", "{rng.below(8)}", rng.float()))
  }

  tree = Tree(moves)

  var at = rng.below(8)
  end = rng.below(8)
  for step in tree.path(at, end) {
    link = tree.links[step.move]
    expect at == if step.is_reversed { link.to } else { link.from }
    at = if step.is_reversed { link.from } else { link.to }
  }

  expect at == end
  for index, loops in tree.loops() {
    others = moves[..index] + moves[index + 1..]
    expect loops.is_empty() != is_joined(others, moves[index].from, moves[index].to)
  }
}
