import random
import ./network_model { is_joined, plain_leg }

fn surest_tree(moves: [Measurement]) -> Tree {
  Tree(Graph(moves), moves, :surest) else panic("the moves are joined")
}

test "the tree leaves out the move that's least sure of its angle" {
  tree =
    surest_tree([plain_leg("A", "B", each(0.5, 1e6)), plain_leg("B", "C"), plain_leg("A", "C")])
  expect tree.is_member == [false, true, true]
}

test "the tree leaves out a move from a frame to itself" {
  expect surest_tree([plain_leg("A", "B", 1.0), plain_leg("B", "B", 1e6)]).is_member
    == [true, false]
}

test "frames that aren't joined have no tree" {
  moves = [plain_leg("A", "B"), plain_leg("C", "D")]
  expect Tree(Graph(moves), moves, each(Preference.all)) is none
}

test "a frame is placed by following moves either way" {
  moves = [plain_leg("A", "B"), plain_leg("C", "A")]
  (graph, tree) = (Graph(moves), surest_tree(moves))
  frames = tree.place(moves.map(move => move.placement))
  for (name, x) in [("A", 0.0), ("B", 10.0), ("C", -10.0)] {
    expect graph.frames.position(name) is some(frame) and frames[frame].position.x == x
  }
}

test "a path leads from frame to frame, and a move is on a loop if there's a way round it" (
  seed: Int,
) {
  var rng = random.new(seed), moves = List<Measurement>()
  for frame in 1..8 {
    moves.push(plain_leg("{frame}", "{rng.below(frame)}", rng.float()))
  }

  for _ in 0..rng.below(4) {
    moves.push(plain_leg("{rng.below(8)}", "{rng.below(8)}", rng.float()))
  }

  (graph, tree) = (Graph(moves), surest_tree(moves))

  var at = rng.below(8)
  end = rng.below(8)
  for step in tree.path(at, end) {
    link = graph.links[step.move]
    expect at == if step.is_reversed { link.to } else { link.from }
    at = if step.is_reversed { link.from } else { link.to }
  }

  expect at == end
  for index, loops in tree.loops(graph) {
    others = moves[..index] + moves[index + 1..]
    expect loops.is_empty() != is_joined(others, moves[index].from, moves[index].to)
  }
}
