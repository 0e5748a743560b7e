// A network at its best fit, whether its moves are in the plane or in space.

import ./fit { best_fit }
import ./measurements { Estimate, Measurement, Placement }
import ./parts { from_vec3 }
import ./problem { Problem }
import ./survey { Layout, Survey }
import ./tree { Link }

internal type Adjustment { survey: Survey, layout: Layout, loops: List<List<Size>> }

internal fn Adjustment.new(moves: [Measurement]) -> Adjustment fails Problem {
  survey = Survey(moves.sorted_by(sort_key))
  layout = best_fit(survey) else fail :no_best_fit
  Adjustment { loops: survey.tree.loops(), survey, layout }
}

internal fn Adjustment.frames(self) -> List<Text> { @survey.tree.frames.keys().sorted() }

// Follows the tree, so that a short move keeps its digits though frame 0 is far away.
internal fn Adjustment.between(self, from: Str, to: Str) -> Estimate fails Problem {
  link = Link { from: @frame(from), to: @frame(to) }
  var placement = Placement.identity(), reach = 0.0
  for leg in @survey.tree.path(link.from, link.to) {
    placement = placement.then(leg.along(@layout.moves))
    own = if @loops[leg.move].is_empty() { @survey.moves[leg.move].reach } else { @layout.reach }
    reach = max(reach, max(own, placement.position.max_abs_component()))
  }

  Estimate { placement, reach, sources: @survey.sources(@layout, link) }
}

fn Adjustment.frame(self, name: Str) -> Size fails Problem {
  @survey.tree.frames.position(name) else fail :wrong_frame("any in the network", name)
}

// The moves are adjusted in an order of their own, so the caller's can't choose the search's start.
fn sort_key(move: Measurement) -> (Text, Text, List<F64>) {
  Placement { position, rotation } = move.placement
  var numbers: List<F64> = [rotation.w, rotation.x, rotation.y, rotation.z]
  numbers.extend(from_vec3(position))
  for component in move.components {
    numbers.push(component.deviation)
    numbers.extend(component.effect)
  }

  (move.from, move.to, numbers)
}
