// Which frames a network's moves join. Frames are numbered here and nowhere else, so a number means
// the same frame in every tree and layout. Moves are numbered by their place in the list.

import ./measurements { Measurement }

// The frames that a move joins.
internal data Link { from: Size, to: Size }

// Frame 0 is where the first move starts.
internal type Graph { internal readonly frames: Set<Text>, internal readonly links: List<Link> }
  claim every link in @links { link.is_among(@frames.size) }

internal spec fn Link.is_among(self, frames: Int) -> Bool { @from < frames and @to < frames }

internal fn Graph.new(moves: [Measurement]) -> Graph {
  claim result.links.size == moves.size

  var frames = Set<Text>(), links = List<Link>()
  for move in moves {
    from = number_of(move.from, edit frames)
    to = number_of(move.to, edit frames)
    links.push(Link { from, to })
  }

  Graph { frames, links }
}

// A frame that's new is given the next number.
fn number_of(name: Str, edit frames: Set<Text>) -> Size {
  claim result < frames.size and frames.size >= old frames.size

  if frames.position(name) is some(number) { return number }
  frames.add(name)
  frames.size - 1
}
