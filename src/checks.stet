// A move's check is how many sigmas it lies from what all the other moves say of it.

import ./measurements { Measurement }
import ./problem { Problem, Suspect }
import ./survey { Layout, Survey }

// Each move's check, or none if it's on no loop. Moves that are on just the same loops can't be
// told apart, so their check is only worked out once.
internal fn checks_of(survey: Survey, layout: Layout) -> List<F64?> fails Problem {
  proved require layout.fits(survey)

  claim if succeeds { result.size == survey.moves.size } else { fails :overflow }
  claim if succeeds {
    every check in result { is_number(check) }
  }

  mixed = layout.elimination.mixed(layout.gaps)
  var known = Map<List<Size>, F64>(), checks = List<F64?>()
  for index, own in survey.tree.loops(survey.graph) {
    if own.is_empty() {
      checks.push(none)
      continue
    }

    sigmas = known.get_or_insert_by(own, () => survey.check(layout, index, mixed))
    if sigmas.is_nan() { fail :overflow }
    checks.push(sigmas)
  }

  checks
}

internal spec fn passes(check: F64?, max_sigmas: F64) -> Bool {
  check is not some(sigmas) or sigmas <= max_sigmas
}

internal spec fn is_number(check: F64?) -> Bool { check is not some(sigmas) or not sigmas.is_nan() }

internal spec fn is_worst_first(suspects: [Suspect]) -> Bool {
  not suspects.is_empty()
    and every i in 1..suspects.size { suspects[i - 1].sigmas >= suspects[i].sigmas }
}

internal spec fn is_one_of(suspect: Suspect, moves: [Measurement]) -> Bool {
  index = suspect.index
  0 <= index < moves.size and suspect.from == moves[index].from and suspect.to == moves[index].to
}

internal fn refuse_suspects(moves: [Measurement], checks: [F64?], max_sigmas: F64) fails Problem {
  proved require checks.size == moves.size and not max_sigmas.is_nan()
  proved require every check in checks { is_number(check) }

  claim succeeds == every check in checks { passes(check, max_sigmas) }
  claim if fails { fails :failed_checks(..) }
  claim if fails :failed_checks(suspects, limit) {
    identical(limit, max_sigmas)
      and is_worst_first(suspects)
      and every suspect in suspects { is_one_of(suspect, moves) and suspect.sigmas > max_sigmas }
  }

  var suspects = List<Suspect>()
  for index, check in checks {
    if check is some(sigmas) and not (sigmas <= max_sigmas) {
      suspects.push(Suspect { index, from: moves[index].from, to: moves[index].to, sigmas })
    }
  }

  suspects.sort_by(suspect => -suspect.sigmas)
  if not suspects.is_empty() { fail :failed_checks(suspects, max_sigmas) }
}
