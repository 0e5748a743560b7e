// A network at its best fit, whether its moves are in the plane or in space.

import ./checks { checks_of, is_one_of, is_worst_first, passes, refuse_suspects }
import ./fit { best_fit }
import ./graph { Link }
import ./joins { check_joined }
import ./measurements { Estimate, Measurement, Placement }
import ./parts { from_vec3 }
import ./problem { Problem }
import ./survey { Layout, Survey }

internal type Adjustment {
  survey: Survey,
  layout: Layout,
  is_on_loop: List<Bool>,
  internal readonly checks: List<F64?>,  // In the caller's order, unlike the rest.
}
  claim @layout.fits(@survey) and @is_on_loop.size == @survey.moves.size

internal fn Adjustment.new(moves: [Measurement], max_sigmas: F64) -> Adjustment fails Problem {
  proved require not max_sigmas.is_nan()

  claim never (fails :bad_sigmas)
  claim if fails :unknown_angle { moves.any(move => move.has_unknown_angle) }
  claim if succeeds {
    result.checks.size == moves.size and every check in result.checks { passes(check, max_sigmas) }
  }

  claim if fails :failed_checks(suspects, _) {
    is_worst_first(suspects)
      and every suspect in suspects { is_one_of(suspect, moves) and suspect.sigmas > max_sigmas }
  }

  check_joined(moves)
  order =
    List<Size>.filled_by(moves.size, index => index).sorted_by(index => sort_key(moves[index]))

  // The moves are joined, so they have a survey, though that isn't proved.
  survey = Survey(order.map(index => copy moves[index])) else fail :no_best_fit
  fit = best_fit(survey)
  has_fit = fit is not none

  // With no fit, the moves as they were measured can still show that exact ones are contradicted.
  layout = fit else survey.lay_out(survey.no_corrections()) else fail :no_best_fit
  found = checks_of(survey, layout)
  if not has_fit and not found.has(F64.infinity()) { fail :no_best_fit }
  var checks = List<F64?>.filled(moves.size, none)
  for at, index in order { checks[index] = found[at] }
  refuse_suspects(moves, checks, max_sigmas)
  Adjustment { survey, layout, is_on_loop: found.map(check => check is not none), checks }
}

internal spec fn Adjustment.has(self, frame: Str) -> Bool { @survey.graph.frames.has(frame) }

internal fn Adjustment.frames(self) -> List<Text> { @survey.graph.frames.keys().sorted() }

// Follows the tree, so that a short move keeps its digits though frame 0 is far away.
internal fn Adjustment.between(self, from: Str, to: Str) -> Estimate fails Problem {
  claim if @has(from) and @has(to) { succeeds } else { fails :wrong_frame(..) }

  link = Link { from: @frame(from), to: @frame(to) }
  var placement = Placement.identity(), reach = 0.0
  for leg in @survey.tree.path(link.from, link.to) {
    placement = placement.then(leg.along(@layout.moves))
    own = if @is_on_loop[leg.move] { @layout.reach } else { @survey.moves[leg.move].reach }
    reach = max(reach, max(own, placement.position.max_abs_component()))
  }

  Estimate { placement, reach, sources: @survey.sources(@layout, link) }
}

fn Adjustment.frame(self, name: Str) -> Size fails Problem {
  @survey.graph.frames.position(name) else fail :wrong_frame("any in the network", name)
}

// The moves are adjusted in an order of their own, so the caller's can't choose the search's start.
// Names only break ties, and rotations come first, since no unit or origin changes them.
fn sort_key(move: Measurement) -> (List<F64>, Text, Text) {
  Placement { position, rotation } = move.placement
  var numbers: List<F64> = [rotation.w, rotation.x, rotation.y, rotation.z]
  numbers.extend(from_vec3(position))
  for component in move.components {
    numbers.push(component.deviation)
    numbers.extend(component.effect)
  }

  (numbers, move.from, move.to)
}
