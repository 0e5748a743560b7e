// Where the search for a network's best fit starts, at first and whenever it's tried again. A start
// is a list of corrections, one for each equation.

import random { Rng }
import ./graph { Graph, Link }
import ./measurements { Measurement, Placement }
import ./parts { split }
import ./survey { Survey }
import ./tree { Branch, Leg, Tree }

// Blending is used if it leaves less than this share of the gaps. It can only halve a lone loop's.
const blended_share = 0.1

// A correction of more sigmas than this is left to the search, so no exact direction is bent.
const largest_correction_sigmas = 100.0

// Other starts turn the loosest move by about this much.
const restart_turn = 1.5

// Starts from a tree of the moves that are surest of their angles. That needn't be the survey's
// own, which takes level moves first.
//
// A tree's branches can run side by side and drift apart, as the odd and even scans of a chain do.
// Once the gap between them passes a half turn, the search would close it the wrong way around. So
// such frames are blended instead.
internal fn first_start(survey: Survey) -> List<F64>? {
  claim if result is some(start) { start.size == survey.extent.equations }

  surest = try Tree(survey.graph, survey.moves, :surest)
  measured = surest.place(survey.moves.map(move => move.placement))
  blended = blend(surest, survey.graph, survey.moves)
  if turn_gaps(survey, blended) < blended_share * turn_gaps(survey, measured) {
    corrections_to(survey, blended)
  } else if surest.is_member != survey.tree.is_member {
    // The search would otherwise follow a long floor's legs, whose headings can drift by turns.
    corrections_to(survey, measured)
  } else {
    survey.no_corrections()
  }
}

// A start that's drawn about as far out as the best fit so far, whose misfit is `sigmas`. `loosest`
// is the survey's loosest turn.
internal fn other_start(survey: Survey, sigmas: F64, loosest: F64, edit rng: Rng) -> List<F64> {
  claim result.size == survey.extent.equations

  survey.from_sigmas(random_sigmas(survey, edit rng, min(sigmas, restart_turn / loosest)))
}

// The largest deviation in a known angle of one of the tree's moves.
internal fn loosest_turn(survey: Survey) -> F64 {
  var variance = 0.0
  for index, move in survey.moves {
    if survey.tree.is_member[index] and not move.has_unknown_angle {
      variance = max(variance, move.variances().1)
    }
  }

  variance.sqrt()
}

// Only the tree's angles can lead to another fit, and only the known ones are drawn.
internal fn random_sigmas(survey: Survey, edit rng: Rng, size: F64) -> List<F64> {
  claim result.size == survey.extent.equations

  var sigmas = survey.no_corrections()
  for index, move in survey.moves {
    if not survey.tree.is_member[index] or move.has_unknown_angle { continue }
    for k, component in move.components {
      is_angle = split(component.effect).1.max_abs_component() >= 1.0
      if is_angle { sigmas[6 * index + k] = size * rng.normal() }
    }
  }

  sigmas
}

// Where each frame is, if it's put in turn at the weighted mean of what all of its moves to earlier
// frames say. A move with an unknown angle is left out.
fn blend(tree: Tree, graph: Graph, moves: [Measurement]) -> List<Placement> {
  proved require tree.fits(graph) and moves.size == graph.links.size

  claim result.size == graph.frames.size

  var others = List.filled(graph.frames.size, List<Size>())
  for index, Link { from, to } in graph.links {
    invariant every own in others {
      every move in own { move < moves.size }
    }

    if tree.is_member[index] or from == to or moves[index].has_unknown_angle { continue }
    later = if tree.arrivals[from] > tree.arrivals[to] { from } else { to }
    others[later].push(index)
  }

  placements = moves.map(move => move.placement)
  var frames = List.filled(graph.frames.size, Placement.identity())
  for Branch { parent, frame, leg } in tree.branches {
    var mean = frames[parent].then(leg.along(placements))
    var (shift, turn) = moves[leg.move].variances()
    for move in others[frame] {
      Link { from, to } = graph.links[move]
      is_reversed = from == frame
      earlier = frames[if is_reversed { to } else { from }]
      other = earlier.then(Leg { move, is_reversed }.along(placements))
      (other_shift, other_turn) = moves[move].variances()
      gap = mean.rotation.turn_to(other.rotation)
      mean.position += (other.position - mean.position) * add_reading(edit shift, other_shift)
      mean.rotation = mean.rotation.turned(gap * add_reading(edit turn, other_turn))
    }

    frames[frame] = mean
  }

  frames
}

// Gives a new reading's share of a weighted mean, and lowers the mean's variance to match.
fn add_reading(edit variance: F64, reading_variance: F64) -> F64 {
  if variance == 0.0 { return 0.0 }
  share = variance / (variance + reading_variance)
  variance = share * reading_variance
  share
}

// What the squares of the gaps in the known angles add up to.
fn turn_gaps(survey: Survey, frames: [Placement]) -> F64 {
  proved require frames.size >= survey.graph.frames.size

  var total = 0.0
  for index, link in survey.graph.links {
    move = survey.moves[index]
    if move.has_unknown_angle { continue }
    placed = frames[link.from].move_to(frames[link.to])
    total += move.placement.rotation.turn_to(placed.rotation).length_squared()
  }

  total
}

fn corrections_to(survey: Survey, frames: [Placement]) -> List<F64> {
  proved require frames.size >= survey.graph.frames.size

  claim result.size == survey.extent.equations

  var corrections = survey.no_corrections()
  for index, link in survey.graph.links {
    placed = frames[link.from].move_to(frames[link.to])
    for k, amount in survey.moves[index].correction_to(placed) {
      id = 6 * index + k
      if amount.abs() <= largest_correction_sigmas * survey.deviations[id] {
        corrections[id] = amount
      }
    }
  }

  corrections
}
