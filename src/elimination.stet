// Solves a network's linear equations by least squares, a frame at a time. Each frame is taken out
// of just the equations that have it, so the work goes by how tangled the loops are.
//
// What's left are pivots, which give each unknown in terms of later ones, and residuals, which have
// no unknowns and say how far the equations disagree. All of their errors are independent.

import ./fronts {
  Column, Extent, Front, Levers, Mix, Row, add_multiples, columns_fit, is_turn, mixes_fit, rows_fit,
}
import ./rounding { Magnitudes }
import ./sources { scaled }

// The equation that gives the unknown at `columns[at]`.
type Pivot { row: Row, columns: List<Column>, at: Size }

internal type Elimination {
  internal readonly extent: Extent,
  pivots: List<Pivot>,
  residuals: List<Row>,
  mixes: List<Mix>,
}
  claim every pivot in @pivots { pivot.fits(@extent) }
  claim rows_fit(@residuals, 0, @extent.equations) and mixes_fit(@mixes, @extent.equations)

// The fronts that each frame will be taken out of, by its place.
type Waiting = Map<Int, List<Front>>

spec fn Pivot.fits(self, extent: Extent) -> Bool {
  @at < @columns.size
    and @row.values.size == @columns.size
    and @row.id < extent.equations
    and columns_fit(@columns, extent.unknowns)
}

spec fn all_have(waiting: Waiting, extent: Extent) -> Bool {
  every _, fronts in waiting {
    every front in fronts { front.extent == extent }
  }
}

internal fn Elimination.new(
  extent: Extent,
  take equations: List<Front>,
  levers: Levers,
) -> Elimination {
  proved require every front in equations { front.extent == extent }

  claim result.extent == extent

  var done = Elimination { extent, pivots: [], residuals: [], mixes: [] }, waiting = Waiting()
  for front in take equations { done.pass_on(front, 0, edit waiting) }

  for place in 0..extent.unknowns / 6 {
    invariant done.extent == extent and all_have(waiting, extent)

    var front = Front.merged(extent, waiting.swap_remove(place) else continue)
    limit = 6 * (place + 1)
    done.take_pivots(edit front, limit, levers)
    done.pass_on(front, limit, edit waiting)
  }

  done
}

// How many unknowns the equations settle.
internal fn Elimination.rank(self) -> Size { @pivots.size }

// The gaps of the pivots and the residuals, given those of the equations that they came from.
internal fn Elimination.mixed(self, gaps: [F64]) -> List<F64> {
  proved require gaps.size == @extent.equations

  claim result.size == gaps.size

  var mixed = copy gaps
  for mix in @mixes {
    if mix.is_trace { continue }
    mixed[mix.other] -= mix.multiple * mixed[mix.pivot]
    mixed[mix.pivot] += mix.share * mixed[mix.other]
  }

  mixed
}

// The part of each equation's gap that's left at the best fit. A residual that's exact is left out,
// so that exact equations are never bent to meet each other.
internal fn Elimination.unexplained(self, gaps: [F64]) -> List<F64> {
  proved require gaps.size == @extent.equations

  claim result.size == gaps.size

  mixed = @mixed(gaps)
  var left = List.filled(gaps.size, 0.0)
  for row in @residuals {
    if not is_exact(row) { left[row.id] = mixed[row.id] }
  }

  for mix in reverse @mixes {
    if mix.is_trace { continue }
    left[mix.pivot] -= mix.share * left[mix.other]
    left[mix.other] += mix.multiple * left[mix.pivot]
  }

  left
}

// The rest of each gap, which moving the frames would take up.
internal fn Elimination.explained(self, gaps: [F64]) -> List<F64> {
  proved require gaps.size == @extent.equations

  claim result.size == gaps.size

  var rest = @unexplained(gaps)
  for i, gap in gaps { rest[i] = gap - rest[i] }
  rest
}

// Whether some exact equations disagree by more than rounding.
internal fn Elimination.is_contradicted(self, gaps: [F64]) -> Bool {
  proved require gaps.size == @extent.equations

  mixed = @mixed(gaps)
  @residuals.any(row => is_exact(row) and sigmas_of(row, mixed[row.id]) != 0.0)
}

// The sources of error in six quantities. `effects` has what each unknown adds to them, and
// `magnitudes` has the numbers that each quantity's effects were worked out from.
internal fn Elimination.sources(
  self,
  take effects: List<[F64; 6]>,
  magnitudes: [Magnitudes; 6],
) -> List<[F64; 6]> {
  proved require effects.size >= @extent.unknowns

  var left = take effects, left_magnitudes = magnitudes, sources = List<[F64; 6]>()
  for Pivot { row, columns, at } in @pivots {
    var amounts = [0.0; 6]
    for i, effect in left[columns[at]] {
      if not left_magnitudes[i].is_noise(effect, is_turn(columns[at])) {
        amounts[i] = effect / row.values[at]
      }
    }

    if amounts == [0.0; 6] { continue }
    for i in 0..6 { left_magnitudes[i].include(row.magnitudes, amounts[i]) }
    for k, column in columns {
      for i in 0..6 { left[column][i] -= amounts[i] * row.values[k] }
    }

    // An error that only came from exact equations' stand-ins is given as none.
    var source = scaled(amounts, row.deviation)
    for i in 0..6 {
      if left_magnitudes[i].is_stand_in(source[i].abs()) { source[i] = 0.0 }
    }

    sources.push(source)
  }

  sources
}

// How many sigmas from zero a blunder is, if that's one more unknown of six quantities. `effects`
// has what they add to each equation's gap, and `mixed` has the gaps as `mixed` gives them.
internal fn Elimination.blunder_sigmas(
  self,
  take effects: List<[F64; 6]>,
  mixed: [F64],
  levers: Levers,
) -> F64 {
  proved require effects.size == @extent.equations and mixed.size == @extent.equations

  var felt = take effects
  for mix in @mixes {
    var pivot = felt[mix.pivot], other = felt[mix.other]
    if pivot == [0.0; 6] and other == [0.0; 6] { continue }
    add_multiples(edit pivot, edit other, mix.multiple, mix.share)
    (felt[mix.pivot], felt[mix.other]) = (pivot, other)
  }

  rows = @residuals.map(row => Row { ..row, values: felt[row.id].list() })
  extent = Extent { equations: @extent.equations, unknowns: 6 }
  blunder = Elimination(extent, [Front(extent, [0, 1, 2, 3, 4, 5], rows)], levers)
  gaps = blunder.mixed(mixed)
  var sigmas = 0.0
  for Pivot { row, .. } in blunder.pivots { sigmas = sigmas.hypot(sigmas_of(row, gaps[row.id])) }
  sigmas
}

// Takes out the unknowns that are below `limit`, apart from any that have to wait.
fn Elimination.take_pivots(edit self, edit front: Front, limit: Column, levers: Levers) {
  proved require front.extent == @extent

  claim @extent == old @extent and front.extent == @extent

  while front.take_pivot(limit, levers, edit @mixes) is some((row, at)) {
    decreases front.rows.size

    @pivots.push(Pivot { row, columns: copy front.columns, at })
  }

  // Otherwise, with a fix at each stop of a chain, every fix would be carried to the chain's end.
  if front.rows.size > 2 * front.columns.size { front.condense(levers, edit @mixes) }
}

// Leaves a front for the first of its frames whose columns are at `start` or beyond. If there's
// none, its rows are residuals.
fn Elimination.pass_on(edit self, take front: Front, start: Column, edit waiting: Waiting) {
  proved require front.extent == @extent and all_have(waiting, @extent)

  claim @extent == old @extent and all_have(waiting, @extent)

  (rest, emptied) = front.trimmed()
  @residuals.append(emptied)
  if rest.columns.filter(column => column >= start).min() is some(column) {
    waiting.get_or_insert(column / 6, []).push(rest)
  } else {
    @residuals.append(rest.rows_with([]))
  }
}

fn is_exact(row: Row) -> Bool { row.magnitudes.is_exact(row.deviation) }

fn sigmas_of(row: Row, gap: F64) -> F64 {
  if not is_exact(row) { return gap / row.deviation }
  if row.magnitudes.allows_exact_gap(gap) { 0.0 } else { F64.infinity() }
}
