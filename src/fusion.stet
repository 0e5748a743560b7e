// Weighs two independent estimates of the same n quantities against each other.
//
// This is a Kalman update in square-root form. Each quantity's gap, which is the second estimate
// less the first, reveals one combination of the sources of error. That combination is taken out,
// and the sources that are left are the error of the fused estimate. No table is inverted, so
// either estimate may be exact, or nearly useless, in any direction.

import ./covariance { Covariance }
import ./problem { Problem }
import ./rounding { exact_gap_multiple, rounding_share }
import ./sigmas { check_sigmas }
import ./sources { extract }

// One source of error, as its effect on the n gaps and then on the first estimate's n quantities.
internal type Joint<n> = [F64; 2 * n]

// What the gap in one quantity reveals, once the clues before it have been used.
internal data Clue<n> { index: Int, finding: Finding<n> } where 0 <= index < n
internal type Finding<n> = source(Joint<n>) | both_exact(allowed_gap: F64)

internal type Fusion<n> { internal readonly clues: List<Clue<n>>, unrevealed: List<Joint<n>> }

internal data Weighing<n> {
  sigmas: F64,           // The Mahalanobis distance between the estimates.
  correction: [F64; n],  // What to add to the first estimate.
}

// `magnitudes` has the size of the numbers that each gap is worked out from.
internal fn Fusion.new<n>(
  first: Covariance<n>,
  second: Covariance<n>,
  magnitudes: [F64; n],
) -> Fusion<n> {
  // Lengths and angles are compared as shares of their magnitudes. A zero has no rounding to go by.
  var units = magnitudes
  for edit unit in units {
    if unit == 0.0 { unit = 1.0 }
  }

  var clues = List<Clue<n>>(), unrevealed = joint_sources(first, second), is_used = [false; n]
  for _ in 0..n {
    for edit source in unrevealed { drop_rounding<n>(edit source, units) }
    (index, spread) = widest_gap(unrevealed, is_used, units)
    is_used[index] = true
    resolution = magnitudes[index] * rounding_share
    finding: Finding<n> = if spread > resolution {
      :source(reveal_gap<n>(edit unrevealed, index))
    } else {
      :both_exact(exact_gap_multiple * resolution)
    }

    clues.push(Clue { index, finding })
  }

  Fusion { clues, unrevealed }
}

internal fn Fusion.weigh<n>(self, gaps: [F64; n]) -> Weighing<n> fails Problem {
  claim if fails { fails :overflow }

  var unexplained = gaps, sigmas = 0.0, correction = [0.0; n]
  for Clue { index, finding } in @clues {
    match finding {
      :source(effect) => {
        amount = unexplained[index] / effect[index]
        sigmas = sigmas.hypot(amount)
        for i in 0..n {
          unexplained[i] -= effect[i] * amount
          correction[i] -= effect[n + i] * amount
        }
      }
      :both_exact(allowed_gap) => {
        if unexplained[index].abs() > allowed_gap { sigmas = F64.infinity() }
        correction[index] += unexplained[index] / 2.0
      }
    }
  }

  if not correction.all(value => value.is_finite()) { fail :overflow }
  Weighing { sigmas, correction }
}

// The sources of error in the fused estimate.
internal fn Fusion.sources<n>(self) -> List<[F64; n]> {
  @unrevealed.map(source => {
    var effect = [0.0; n]
    for i in 0..n { effect[i] = source[n + i] }
    effect
  })
}

internal fn is_within(sigmas: F64, max_sigmas: F64) -> Bool fails Problem {
  check_sigmas(max_sigmas)
  sigmas <= max_sigmas
}

internal fn check_agreement(sigmas: F64, max_sigmas: F64) fails Problem {
  if not is_within(sigmas, max_sigmas) { fail :disagreement(sigmas, max_sigmas) }
}

fn joint_sources<n>(first: Covariance<n>, second: Covariance<n>) -> List<Joint<n>> {
  var joint = List.filled(2 * n, [0.0; 2 * n])
  for k in 0..n {
    for i in 0..n {
      joint[k][i] = -first.sources[k][i]
      joint[k][n + i] = first.sources[k][i]
      joint[n + k][i] = second.sources[k][i]
    }
  }

  joint
}

// Takes out the one source that the gap `index` reveals. The second estimate's sources are gathered
// by themselves first, as the first's are by coming first. Otherwise, if both had a huge error
// along one slanted line, a part of one would be set against all of the other, and they wouldn't
// cancel.
fn reveal_gap<n>(edit sources: [Joint<n>], index: Int) -> Joint<n> {
  require 0 <= index < n, sources.size == 2 * n

  if sources[n..].find_where(source => source[index] != 0.0) is some(emptied) {
    sources[n + emptied] = extract(edit sources[n..], index)
  }

  extract(edit sources, index)
}

// Rounding leaves a trace of a source in gaps that it has no effect on. Reading that as a clue
// would reveal the source, and make the answer look more certain than it is. A trace has to be
// small in `units` too, or a real angle would be lost beside a length in a small enough unit.
fn drop_rounding<n>(edit source: Joint<n>, units: [F64; n]) {
  var largest = 0.0, widest = 0.0
  for i in 0..n {
    size = max(source[i].abs(), source[n + i].abs())
    (largest, widest) = (max(largest, size), max(widest, size / units[i]))
  }

  for i in 0..n {
    if source[i].abs() <= min(largest, widest * units[i]) * rounding_share { source[i] = 0.0 }
  }
}

// Finds the unused gap that a source has the largest effect on, in `units`, and that effect. Taking
// them in this order keeps one gap's rounding from being magnified beyond another's, as it would be
// if a heading were read from a position at a survey's coordinates.
fn widest_gap<n>(sources: [Joint<n>], is_used: [Bool; n], units: [F64; n]) -> (Int, F64) {
  var index = 0, spread = 0.0, widest = 0.0
  for i in 0..n {
    if is_used[i] { continue }
    for source in sources {
      width = source[i].abs() / units[i]
      if width >= widest { (index, spread, widest) = (i, source[i].abs(), width) }
    }
  }

  (index, spread)
}
