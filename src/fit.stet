// Searches for the placing of a network's frames that fits its measurements best.

import random
import ./fusion { rounding_share }
import ./parts { split }
import ./problem { Problem }
import ./survey { Layout, Survey, amounts_at, sizes_of }

const max_rounds = 200

// Each round finds the corrections that would be best if the equations were linear. It's none if
// they never settle.
internal fn best_fit(survey: Survey) -> Layout? fails Problem {
  var corrections = List.filled(survey.deviations.size, 0.0)
  for _ in 0..max_rounds {
    layout = survey.lay_out(corrections)
    best = layout.elimination.unexplained(layout.gaps)
    if is_rounding(survey, layout, plus(best, corrections, -1.0)) { return survey.lay_out(best) }
    corrections = best
  }

  none
}

// Whether a step moves the frames no more than the rounding in the loops' gaps could.
fn is_rounding(survey: Survey, layout: Layout, step: [F64]) -> Bool {
  var rng = random.new(0), noise = List.filled(step.size, 0.0)
  for index, move in survey.moves {
    for k, component in move.components {
      noise[6 * index + k] = rounding_share * sizes_of(component, layout.reach).turn * rng.normal()
    }
  }

  (shift, turn) = largest_change(survey, step)
  (noise_shift, noise_turn) = largest_change(survey, layout.elimination.unexplained(noise))
  shift <= noise_shift + rounding_share * layout.reach and turn <= noise_turn + rounding_share
}

// The furthest that a step shifts one of the tree's moves, and the furthest that it turns one.
fn largest_change(survey: Survey, step: [F64]) -> (F64, F64) {
  var largest_shift = 0.0, largest_turn = 0.0
  for index, move in survey.moves {
    if not survey.is_in_tree[index] { continue }
    (shift, turn) = split(move.effect(amounts_at(step, index)))
    largest_shift = max(largest_shift, shift.max_abs_component())
    largest_turn = max(largest_turn, turn.max_abs_component())
  }

  (largest_shift, largest_turn)
}

fn plus(values: [F64], others: [F64], multiple: F64) -> List<F64> {
  List.filled_by(values.size, i => values[i] + multiple * others[i])
}
