// A spanning tree of a network. Its moves place the frames, and each other move closes one loop.
// Frames are numbered in the order that the tree reaches them, and moves by their place in the
// list.

import ./measurements { Measurement, Placement }
import ./problem { Problem }

// How much the drift on the way to a move counts against it, beside its own. At 0, a long chain
// would be taken whole, and could drift by a half turn. At 1, two rough fixes would be taken before
// a good move between them.
const drift_share = 0.5

// A move is level if its tilt is known better than this, which allows for a tiny error that stands
// in for zero.
const level_tilt = 1e-5

// Which moves a tree takes first.
internal type Preference = surest | level

// The frames that a move joins.
internal data Link { from: Size, to: Size }

// A move that's followed forward, or from its end back to its start.
internal data Leg { move: Size, is_reversed: Bool }

// How the tree reaches a frame.
type Branch { parent: Size, leg: Leg }

internal type Tree {
  internal readonly frames: Set<Text>,
  internal readonly links: List<Link>,
  branches: List<Branch>,  // The first reaches frame 1.
}
  claim @branches.size == max(@frames.size - 1, 0)
  claim every link in @links { link.is_among(@frames.size) }
  claim every i in 0..@branches.size { @branches[i].fits(i + 1, @links.size) }

internal spec fn Link.is_among(self, frames: Int) -> Bool { @from < frames and @to < frames }

spec fn Branch.fits(self, frames: Int, moves: Int) -> Bool {
  @parent < frames and @leg.move < moves
}

// A way to reach a frame. The one with the lowest rank is taken first. `drift` is what the
// variances of the turns add up to, all the way from frame 0.
type Candidate { rank: (F64, Bool, F64, F64, Size), drift: F64, frame: Text, branch: Branch }

// Takes the moves that are surest of their angles, since those give the best start for a fit. So it
// only takes one with an unknown angle if it has to. With `:level`, it takes level moves before
// those.
internal fn Tree.new(moves: [Measurement], preference: Preference = :surest) -> Tree fails Problem {
  claim if succeeds { result.links.size == moves.size }
  claim if fails { fails :not_joined(..) }

  first = moves.first() else return Tree { frames: Set(), links: [], branches: [] }
  var leaving = Map<Text, List<Leg>>()
  for index, move in moves {
    invariant every _, legs in leaving {
      every leg in legs { leg.move < moves.size }
    }

    leaving.get_or_insert(move.from, []).push(Leg { move: index, is_reversed: false })
    leaving.get_or_insert(move.to, []).push(Leg { move: index, is_reversed: true })
  }

  var frames = Set<Text>(), branches = List<Branch>(), candidates = Heap<Candidate>()
  var newest = copy first.from, drift = 0.0
  frames.add(newest)
  for parent in 0..leaving.size {
    invariant branches.size == parent and frames.size == parent + 1
    invariant every i in 0..branches.size { branches[i].fits(i + 1, moves.size) }
    invariant every next in candidates.items() { next.branch.fits(frames.size, moves.size) }

    for leg in leaving.get(newest) else [] {
      invariant every next in candidates.items() { next.branch.fits(frames.size, moves.size) }

      move = moves[leg.move]
      (shift, turn) = move.variances()
      frame = if leg.is_reversed { move.from } else { move.to }
      cost = if turn == 0.0 { 0.0 } else { turn + drift_share * drift }
      tilt = if preference is :level { min(move.tilt, level_tilt) } else { 0.0 }
      rank = (tilt, move.has_unknown_angle, cost, shift, parent)
      candidates.push(
        Candidate { rank, drift: drift + turn, frame, branch: Branch { parent, leg } },
        comes_first,
      )
    }

    best = best_unreached(edit candidates, frames) else break
    frames.add(best.frame)
    branches.push(best.branch)
    (newest, drift) = (best.frame, best.drift)
  }

  var links = List<Link>()
  for move in moves {
    from = frames.position(move.from) else fail :not_joined(first.from, move.from)
    to = frames.position(move.to) else fail :not_joined(first.from, move.to)
    links.push(Link { from, to })
  }

  Tree { frames, links, branches }
}

// The tree's moves that lead from one frame to another.
internal fn Tree.path(self, from: Size, to: Size) -> List<Leg> {
  proved require from < @frames.size and to < @frames.size

  claim every leg in result { leg.move < @links.size }

  var up = List<Leg>(), down = List<Leg>(), start = from, end = to
  while start != end {
    decreases start + end

    if start > end {
      branch = @branches[start - 1]
      up.push(Leg { move: branch.leg.move, is_reversed: not branch.leg.is_reversed })
      start = branch.parent
    } else {
      branch = @branches[end - 1]
      down.push(branch.leg)
      end = branch.parent
    }
  }

  up + down.reversed()
}

// Whether each move is one of the tree's.
internal fn Tree.members(self) -> List<Bool> {
  claim result.size == @links.size

  var is_member = List.filled(@links.size, false)
  for branch in @branches { is_member[branch.leg.move] = true }
  is_member
}

// The loops that each move lies on, each named by the move that closes it.
internal fn Tree.loops(self) -> List<List<Size>> {
  claim result.size == @links.size

  var loops = List.filled(@links.size, List<Size>())
  for index, is_member in @members() {
    if is_member { continue }
    loops[index].push(index)
    for leg in @path(@links[index].from, @links[index].to) { loops[leg.move].push(index) }
  }

  loops
}

// Where each frame is, as seen from frame 0, if the tree's moves are as given.
internal fn Tree.place(self, moves: [Placement]) -> List<Placement> {
  proved require moves.size == @links.size

  claim result.size == max(@frames.size, 1)

  var frames: List<Placement> = [Placement.identity()]
  for branch in @branches {
    frames.push(frames[branch.parent].then(branch.leg.along(moves)))
  }

  frames
}

// Where each frame is, if it's put in turn at the weighted mean of what all of its moves to earlier
// frames say. A move with an unknown angle is left out.
internal fn Tree.blend(self, moves: [Measurement]) -> List<Placement> {
  proved require moves.size == @links.size

  claim result.size == max(@frames.size, 1)

  var others = List.filled(@frames.size, List<Size>())
  for index, is_member in @members() {
    invariant every own in others {
      every move in own { move < moves.size }
    }

    Link { from, to } = @links[index]
    if is_member or from == to or moves[index].has_unknown_angle { continue }
    others[max(from, to)].push(index)
  }

  placements = moves.map(move => move.placement)
  var frames = List.filled(max(@frames.size, 1), Placement.identity())
  for frame in 1..@frames.size {
    Branch { parent, leg } = @branches[frame - 1]
    var mean = frames[parent].then(leg.along(placements))
    var (shift, turn) = moves[leg.move].variances()
    for move in others[frame] {
      Link { from, to } = @links[move]
      other = frames[min(from, to)].then(Leg { move, is_reversed: from > to }.along(placements))
      (other_shift, other_turn) = moves[move].variances()
      gap = mean.rotation.turn_to(other.rotation)
      mean.position += (other.position - mean.position) * add_reading(edit shift, other_shift)
      mean.rotation = mean.rotation.turned(gap * add_reading(edit turn, other_turn))
    }

    frames[frame] = mean
  }

  frames
}

// Gives a new reading's share of a weighted mean, and lowers the mean's variance to match.
fn add_reading(edit variance: F64, reading_variance: F64) -> F64 {
  if variance == 0.0 { return 0.0 }
  share = variance / (variance + reading_variance)
  variance = share * reading_variance
  share
}

internal fn Leg.along(self, moves: [Placement]) -> Placement {
  proved require @move < moves.size

  if @is_reversed { moves[@move].inverse() } else { moves[@move] }
}

fn best_unreached(edit candidates: Heap<Candidate>, frames: Set<Text>) -> Candidate? {
  while candidates.pop(comes_first) is some(best) {
    if not frames.has(best.frame) { return best }
  }

  none
}

fn comes_first(a: Candidate, b: Candidate) -> Bool { a.rank < b.rank }
