// A move's check is how many sigmas it lies from what all the other moves say of it.

import ./measurements { Measurement }
import ./problem { Problem, Suspect }
import ./survey { Layout, Survey }

// Each move's check, or none if it's on no loop. Moves that are on just the same loops can't be
// told apart, so their check is only worked out once.
internal fn checks_of(survey: Survey, layout: Layout) -> List<F64?> fails Problem {
  proved require layout.fits(survey)

  claim if succeeds { result.size == survey.moves.size } else { fails :overflow }

  mixed = layout.elimination.mixed(layout.gaps)
  var known = Map<List<Size>, F64>(), checks = List<F64?>()
  for index, own in survey.tree.loops() {
    if own.is_empty() {
      checks.push(none)
      continue
    }

    sigmas = known.get_or_insert_by(own, () => survey.check(layout, index, mixed))
    if sigmas.is_nan() { fail :overflow }
    checks.push(sigmas)
  }

  checks
}

internal fn refuse_suspects(moves: [Measurement], checks: [F64?], max_sigmas: F64) fails Problem {
  proved require checks.size == moves.size

  var suspects = List<Suspect>()
  for index, check in checks {
    if check is some(sigmas) and not (sigmas <= max_sigmas) {
      suspects.push(Suspect { index, from: moves[index].from, to: moves[index].to, sigmas })
    }
  }

  suspects.sort_by(suspect => -suspect.sigmas)
  if not suspects.is_empty() { fail :failed_checks(suspects, max_sigmas) }
}
