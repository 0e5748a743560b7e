// A table of how n errors vary together.

import ./problem { Problem }
import ./rounding { spent_variance_share }
import ./sources { condensed }

// How far a caller's table may be from a valid one, as a correlation. It's enough for the rounding
// in a filter that works in F32, and far too little for a mistyped entry.
const input_tolerance = 1e-6

// `rows` is the table. `sources` is its square root: each source is what one independent cause of
// error adds to the n quantities, at one standard deviation. All calculations use the sources,
// since rounding can't turn a sum of their squares negative, as it can an entry of a table.
pub type Covariance<n> {
  pub readonly rows: [[F64; n]; n],
  internal readonly sources: [[F64; n]; n],
}
  claim every i in 0..n {
    every j in 0..n { identical(@rows[i][j], @rows[j][i]) }
  }
  claim every i in 0..n {
    every j in 0..n { @rows[i][j].is_finite() }
  }
  claim every i in 0..n { @rows[i][i] >= 0.0 }

// The covariance of quantities that have no error at all.
pub fn Covariance.exact<n>() -> Covariance<n> {
  Covariance { rows: [[0.0; n]; n], sources: [[0.0; n]; n] }
}

// The covariance of independent errors that have these standard deviations.
pub fn Covariance.from_deviations<n>(deviations: [F64; n]) -> Covariance<n> fails Problem {
  var rows = [[0.0; n]; n]
  for i, deviation in deviations {
    if not deviation.is_finite() { fail :not_finite }
    if deviation < 0.0 { fail :negative_spread(i) }
    rows[i][i] = deviation * deviation
    if not rows[i][i].is_finite() { fail :overflow }
  }

  Covariance(rows)
}

// Takes a whole table. If two mirrored entries differ only by rounding, the one below the diagonal
// is used for both. A variance may be zero, and errors may be perfectly correlated.
pub fn Covariance.new<n>(rows: [[F64; n]; n]) -> Covariance<n> fails Problem {
  claim (fails :not_finite) == not all_finite(rows)
  claim if succeeds {
    every i in 0..n {
      every j in 0..=i { identical(result.rows[i][j], rows[i][j]) }
    }
  }

  if not all_finite(rows) { fail :not_finite }
  for i in 0..n {
    if rows[i][i] < 0.0 { fail :negative_spread(i) }
  }

  for i in 0..n {
    for j in 0..i {
      allowed = input_tolerance * rows[i][i].sqrt() * rows[j][j].sqrt()
      if not rows[i][j].is_near(rows[j][i], allowed) { fail :not_symmetric(i, j) }
    }
  }

  symmetric = mirrored(rows)

  // Rounding can push a singular table just past what's possible. If each of a row's correlations
  // is within the tolerance, widening its variance by all of them together brings it back.
  widening = F64(n - 1) * input_tolerance
  sources = square_root(symmetric, 0.0) else square_root(symmetric, widening)
  Covariance { rows: symmetric, sources: sources else fail :impossible_correlation }
}

// The covariance of any number of independent sources, added together.
internal fn Covariance.from_sources<n>(take all: List<[F64; n]>) -> Covariance<n> fails Problem {
  claim if fails { fails :overflow }

  sources = condensed(all)
  var rows = [[0.0; n]; n]
  for i in 0..n {
    for j in 0..=i { rows[i][j] = entry(sources, i, j) }
  }

  if not all_finite(rows) { fail :overflow }
  Covariance { rows: mirrored(rows), sources }
}

// The standard deviation of each quantity.
pub fn Covariance.deviations<n>(self) -> [F64; n] {
  var deviations = [0.0; n]
  for i in 0..n { deviations[i] = @rows[i][i].sqrt() }
  deviations
}

// How quantities i and j vary together.
fn entry<n>(sources: [[F64; n]; n], i: Int, j: Int) -> F64 {
  require 0 <= i < n, 0 <= j < n

  claim if i == j { not (result < 0.0) }

  var total = 0.0
  for source in sources { total += source[i] * source[j] }
  total
}

fn all_finite<n>(rows: [[F64; n]; n]) -> Bool {
  claim result == every i in 0..n {
    every j in 0..n { rows[i][j].is_finite() }
  }

  rows.all(row => row.all(value => value.is_finite()))
}

// Copies the entries below the diagonal to their places above it.
fn mirrored<n>(rows: [[F64; n]; n]) -> [[F64; n]; n] {
  claim every i in 0..n {
    every j in 0..n { identical(result[i][j], rows[max(i, j)][min(i, j)]) }
  }

  var symmetric = rows
  for i in 0..n {
    for j in 0..n { symmetric[i][j] = rows[max(i, j)][min(i, j)] }
  }

  symmetric
}

// Finds sources for a symmetric table by Cholesky's method, or none if there aren't any. It works
// on correlations, so that units don't matter, and takes the largest pivot first, so that a
// singular table is safe. Each variance first grows by the share `widening`.
fn square_root<n>(rows: [[F64; n]; n], widening: F64) -> [[F64; n]; n]? {
  var unexplained = correlations(rows), sources = [[0.0; n]; n]
  for i in 0..n { unexplained[i][i] *= 1.0 + widening }
  for edit source in sources {
    var pivot = 0
    for i in 0..n {
      if unexplained[i][i] > unexplained[pivot][pivot] { pivot = i }
    }

    if unexplained[pivot][pivot] <= spent_variance_share { break }
    root = unexplained[pivot][pivot].sqrt()
    for i in 0..n { source[i] = unexplained[i][pivot] / root }
    for i in 0..n {
      for j in 0..n { unexplained[i][j] -= source[i] * source[j] }
    }

    for i in 0..n { source[i] *= unit(rows[i][i]) }
  }

  if unexplained.all(row => row.all(value => value.abs() <= input_tolerance)) {
    sources
  } else {
    none
  }
}

fn correlations<n>(rows: [[F64; n]; n]) -> [[F64; n]; n] {
  var scaled = rows
  for i in 0..n {
    for j in 0..n {
      scaled[i][j] = rows[i][j] / unit(rows[i][i]) / unit(rows[j][j])
    }
  }

  scaled
}

// What a quantity's errors are measured against. A tiny variance can underflow to zero while the
// rest of its row doesn't, so it's taken as the least that a float holds in full.
fn unit(variance: F64) -> F64 { max(variance, F64.smallest_normal()).sqrt() }
