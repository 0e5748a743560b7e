// What the tests share. The matrix arithmetic here is the textbook's, and uses none of the
// package's.
import random { Rng }

pub fn product<a, b, c>(left: [[F64; b]; a], right: [[F64; c]; b]) -> [[F64; c]; a] {
  var out = [[0.0; c]; a]
  for i in 0..a {
    for j in 0..c {
      for k in 0..b { out[i][j] += left[i][k] * right[k][j] }
    }
  }

  out
}

pub fn transposed<a, b>(rows: [[F64; b]; a]) -> [[F64; a]; b] {
  var out = [[0.0; a]; b]
  for i in 0..a {
    for j in 0..b { out[j][i] = rows[i][j] }
  }

  out
}

// Whether two covariance tables match, to within a share of the standard deviations of each entry.
pub fn tables_match<n>(found: [[F64; n]; n], expected: [[F64; n]; n], tolerance: F64) -> Bool {
  for i in 0..n {
    for j in 0..n {
      allowed = tolerance * (expected[i][i] * expected[j][j]).sqrt()
      if not found[i][j].is_near(expected[i][j], allowed) { return false }
    }
  }

  true
}

// The covariance table of `rank` independent causes of error, each of about the given size.
pub fn random_table<n>(edit rng: Rng, size: F64, rank: Int) -> [[F64; n]; n] {
  var causes = [[0.0; n]; n]
  for k in 0..rank {
    for i in 0..n {
      causes[k][i] = size * (0.3 * rng.normal() + if i == k { 2.0 } else { 0.0 })
    }
  }

  product(transposed(causes), causes)
}

pub fn sum<n>(a: [[F64; n]; n], b: [[F64; n]; n]) -> [[F64; n]; n] {
  var out = a
  for i in 0..n {
    for j in 0..n { out[i][j] += b[i][j] }
  }

  out
}

pub fn all_near<n>(found: [F64; n], expected: [F64; n], tolerance: F64) -> Bool {
  every i in 0..n { found[i].is_near(expected[i], tolerance) }
}

// The first-order covariance of f's result, when its argument is an error with the given table.
// The derivatives are measured by nudging the argument, so they owe nothing to anyone's algebra.
pub fn propagated<a, b>(rows: [[F64; a]; a], f: fn([F64; a]) -> [F64; b]) -> [[F64; b]; b] {
  step = 1e-5
  var slopes = [[0.0; b]; a]
  for i in 0..a {
    var nudge = [0.0; a]
    nudge[i] = step
    above = f(nudge)
    nudge[i] = -step
    below = f(nudge)
    for j in 0..b { slopes[i][j] = (above[j] - below[j]) / (2.0 * step) }
  }

  product(product(transposed(slopes), rows), slopes)
}

// The inverse of a positive definite table, by Gauss-Jordan elimination.
pub fn inverse<n>(rows: [[F64; n]; n]) -> [[F64; n]; n] {
  var out = rows
  for k in 0..n {
    pivot = replace(edit out[k][k], 1.0)
    for j in 0..n { out[k][j] /= pivot }
    for i in 0..n {
      if i == k { continue }
      factor = replace(edit out[i][k], 0.0)
      for j in 0..n { out[i][j] -= factor * out[k][j] }
    }
  }

  out
}

// The variance of a combination of quantities.
pub fn variance_along<n>(rows: [[F64; n]; n], weights: [F64; n]) -> F64 {
  product(product([weights], rows), transposed([weights]))[0][0]
}

// The largest variance in any direction. Each squaring leaves more of that direction alone.
pub fn largest_variance<n>(rows: [[F64; n]; n]) -> F64 {
  if trace_of(rows) == 0.0 { return 0.0 }
  var weights = rows
  for _ in 0..40 {
    weights = product(weights, weights)
    total = trace_of(weights)
    for edit row in weights {
      for edit value in row { value /= total }
    }
  }

  trace_of(product(rows, weights))
}

fn trace_of<n>(rows: [[F64; n]; n]) -> F64 {
  var total = 0.0
  for i in 0..n { total += rows[i][i] }
  total
}

// Whether an error with the table `swing` goes further than the smallest deviation in `told`.
pub fn swings_too_far<n>(swing: [[F64; n]; n], told: [[F64; n]; n]) -> Bool {
  largest_variance(swing) * largest_variance(inverse(told)) > 1.0
}

// The covariance table of one cause of error, which has these effects times `size`.
pub fn table_of<n>(effects: [F64; n], size: F64) -> [[F64; n]; n] {
  var cause = effects
  for edit effect in cause { effect *= size }
  product(transposed([cause]), [cause])
}
