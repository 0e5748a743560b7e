// Where the search for a network's best fit starts.
//
// A tree's branches can run side by side and drift apart, as the odd and even scans of a chain do.
// Once the gap between them passes a half turn, the search would close it the wrong way around.

import ./measurements { Placement }
import ./survey { Survey }

// Blending is used if it leaves less than this share of the gaps. It can only halve a lone loop's.
const blended_share = 0.1

// A correction of more sigmas than this is left to the search, so no exact direction is bent.
const max_sigmas = 100.0

// The corrections to start from, which are none if the tree places the frames well enough.
internal fn first_start(survey: Survey) -> List<F64> {
  claim result.size == survey.extent.equations

  measured = survey.surest.place(survey.moves.map(move => move.placement))
  blended = survey.surest.blend(survey.graph, survey.moves)
  if turn_gaps(survey, blended) < blended_share * turn_gaps(survey, measured) {
    corrections_to(survey, blended)
  } else if survey.surest.is_member != survey.tree.is_member {
    // The search would otherwise follow a long floor's legs, whose headings can drift by turns.
    corrections_to(survey, measured)
  } else {
    survey.no_corrections()
  }
}

// What the squares of the gaps in the known angles add up to.
fn turn_gaps(survey: Survey, frames: [Placement]) -> F64 {
  proved require frames.size >= survey.graph.frames.size

  var total = 0.0
  for index, link in survey.graph.links {
    move = survey.moves[index]
    if move.has_unknown_angle { continue }
    placed = frames[link.from].move_to(frames[link.to])
    total += move.placement.rotation.turn_to(placed.rotation).length_squared()
  }

  total
}

fn corrections_to(survey: Survey, frames: [Placement]) -> List<F64> {
  proved require frames.size >= survey.graph.frames.size

  claim result.size == survey.extent.equations

  var corrections = survey.no_corrections()
  for index, link in survey.graph.links {
    placed = frames[link.from].move_to(frames[link.to])
    for k, amount in survey.moves[index].correction_to(placed) {
      id = 6 * index + k
      if amount.abs() <= max_sigmas * survey.deviations[id] { corrections[id] = amount }
    }
  }

  corrections
}
