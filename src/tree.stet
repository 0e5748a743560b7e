// A spanning tree of a network. Its moves place the frames, and each other move closes one loop.

import ./graph { Graph, Link }
import ./measurements { Measurement, Placement }

// How much the drift on the way to a move counts against it, beside its own. At 0, a long chain
// would be taken whole, and could drift by a half turn. At 1, two rough fixes would be taken before
// a good move between them.
const drift_share = 0.5

// A move is level if its tilt is known better than this, which allows for a tiny error that stands
// in for zero.
const level_tilt = 1e-5

// Which moves a tree takes first. `:surest` takes those that are surest of their angles, so it only
// takes an unknown angle if it has to. `:level` takes level moves before those.
internal type Preference = surest | level

// A move that's followed forward, or from its end back to its start.
internal data Leg { move: Size, is_reversed: Bool }

// How the tree reaches a frame.
internal data Branch { parent: Size, frame: Size, leg: Leg }

internal type Tree {
  internal readonly branches: List<Branch>,  // In the order that they were taken, from frame 0.
  internal readonly arrivals: List<Size>,    // For each frame, how many were reached before it.
  internal readonly is_member: List<Bool>,   // For each move.
}
  claim @branches.size == max(@arrivals.size - 1, 0)
  claim every branch in @branches { branch.fits(@arrivals.size, @is_member.size) }
  claim every arrival in @arrivals { arrival <= @branches.size }
  claim every i in 0..@branches.size { @arrivals[@branches[i].parent] <= i }
  claim every i in 0..@branches.size { @arrivals[@branches[i].frame] == i + 1 }

internal spec fn Tree.fits(self, graph: Graph) -> Bool {
  @arrivals.size == graph.frames.size and @is_member.size == graph.links.size
}

spec fn Branch.fits(self, frames: Int, moves: Int) -> Bool {
  @parent < frames and @frame < frames and @leg.move < moves
}

// A way to reach a frame. The one with the lowest rank is taken first. `drift` is what the
// variances of the turns add up to, all the way from frame 0.
type Candidate { rank: (F64, Bool, F64, F64, Size), drift: F64, branch: Branch }

spec fn Branch.grows_from(self, is_reached: [Bool], moves: Int) -> Bool {
  @fits(is_reached.size, moves) and is_reached[@parent]
}

spec fn all_grow_from(candidates: Heap<Candidate>, is_reached: [Bool], moves: Int) -> Bool {
  every next in candidates.items() { next.branch.grows_from(is_reached, moves) }
}

// It's none if the moves don't join all of the frames.
internal fn Tree.new(graph: Graph, moves: [Measurement], preference: Preference) -> Tree? {
  proved require moves.size == graph.links.size

  claim if result is some(tree) { tree.fits(graph) }

  frames = graph.frames.size
  leaving = branches_from_each(graph)
  var branches = List<Branch>(), candidates = Heap<Candidate>()
  var arrivals = List<Size>.filled(frames, 0), is_reached = List.filled_by(frames, at => at == 0)
  var newest: Size = 0, drift = 0.0
  for arrival in 0..frames {
    invariant branches.size == arrival and if frames > 0 { newest < frames and is_reached[newest] }
    invariant every branch in branches { branch.grows_from(is_reached, moves.size) }
    invariant every branch in branches { is_reached[branch.frame] }
    invariant all_grow_from(candidates, is_reached, moves.size)

    for branch in leaving[newest] {
      move = moves[branch.leg.move]
      (shift, turn) = move.variances()
      cost = if turn == 0.0 { 0.0 } else { turn + drift_share * drift }
      tilt = if preference is :level { min(move.tilt, level_tilt) } else { 0.0 }
      rank = (tilt, move.has_unknown_angle, cost, shift, arrival)
      candidates.push(Candidate { rank, drift: drift + turn, branch }, comes_first)
    }

    best = best_unreached(edit candidates, is_reached) else break
    branches.push(best.branch)
    (newest, drift) = (best.branch.frame, best.drift)
    (arrivals[newest], is_reached[newest]) = (branches.size, true)
  }

  if branches.size != max(frames - 1, 0) { return none }
  var is_member = List.filled(moves.size, false)
  for branch in branches { is_member[branch.leg.move] = true }
  Tree { branches, arrivals, is_member }
}

// The tree's moves that lead from one frame to another.
internal fn Tree.path(self, from: Size, to: Size) -> List<Leg> {
  proved require from < @arrivals.size and to < @arrivals.size

  claim every leg in result { leg.move < @is_member.size }

  // Whichever end was reached later steps back to its parent, until they meet.
  var up = List<Leg>(), down = List<Leg>(), start = @arrivals[from], end = @arrivals[to]
  while start != end {
    decreases start + end

    if start > end {
      branch = @branches[start - 1]
      up.push(Leg { move: branch.leg.move, is_reversed: not branch.leg.is_reversed })
      start = @arrivals[branch.parent]
    } else {
      branch = @branches[end - 1]
      down.push(branch.leg)
      end = @arrivals[branch.parent]
    }
  }

  up + down.reversed()
}

// The loops that each move lies on, each named by the move that closes it.
internal fn Tree.loops(self, graph: Graph) -> List<List<Size>> {
  proved require @fits(graph)

  claim result.size == graph.links.size

  var loops = List.filled(graph.links.size, List<Size>())
  for index, link in graph.links {
    if @is_member[index] { continue }
    loops[index].push(index)
    for leg in @path(link.from, link.to) { loops[leg.move].push(index) }
  }

  loops
}

// Where each frame is, as seen from frame 0, if the tree's moves are as given.
internal fn Tree.place(self, moves: [Placement]) -> List<Placement> {
  proved require moves.size == @is_member.size

  claim result.size == @arrivals.size

  var frames = List.filled(@arrivals.size, Placement.identity())
  for Branch { parent, frame, leg } in @branches {
    frames[frame] = frames[parent].then(leg.along(moves))
  }

  frames
}

internal fn Leg.along(self, moves: [Placement]) -> Placement {
  proved require @move < moves.size

  if @is_reversed { moves[@move].inverse() } else { moves[@move] }
}

spec fn are_listed_by_parent(leaving: [List<Branch>], graph: Graph) -> Bool {
  leaving.size == graph.frames.size and every frame in 0..leaving.size {
    every branch in leaving[frame] {
      branch.parent == frame and branch.fits(graph.frames.size, graph.links.size)
    }
  }
}

// For each frame, the branches that could grow from it.
fn branches_from_each(graph: Graph) -> List<List<Branch>> {
  claim are_listed_by_parent(result, graph)

  var leaving = List.filled(graph.frames.size, List<Branch>())
  for move, Link { from, to } in graph.links {
    leaving[from].push(Branch { parent: from, frame: to, leg: Leg { move, is_reversed: false } })
    leaving[to].push(Branch { parent: to, frame: from, leg: Leg { move, is_reversed: true } })
  }

  leaving
}

fn best_unreached(edit candidates: Heap<Candidate>, is_reached: [Bool]) -> Candidate? {
  proved require every next in candidates.items() { next.branch.frame < is_reached.size }

  while candidates.pop(comes_first) is some(best) {
    if not is_reached[best.branch.frame] { return best }
  }

  none
}

fn comes_first(a: Candidate, b: Candidate) -> Bool { a.rank < b.rank }
