import random
import ./helpers { product, random_table, tables_match, transposed }

test "a table reads back as it was given" {
  rows = [[0.04, 0.01], [0.01, 0.09]]
  expect Covariance(rows).rows == rows
  expect Covariance(rows).deviations() == [0.2, 0.3]
  expect Covariance.from_deviations([2.0, 0.0]).rows == [[4.0, 0.0], [0.0, 0.0]]
  expect Covariance<2>.exact().rows == [[0.0, 0.0], [0.0, 0.0]]
}

test "a table that is lopsided by rounding becomes exactly symmetric" {
  expect Covariance([[1.0, 0.1 + 0.2], [0.3, 1.0]]).rows == [[1.0, 0.3], [0.3, 1.0]]
}

test "a table that no errors could have is refused" {
  bad = each(F64.nan(), F64.infinity())
  expect Covariance([[1.0, bad], [0.0, 1.0]]) fails :not_finite
  expect Covariance([[1.0, 0.0], [0.0, -1e-30]]) fails :negative_spread(1)
  expect Covariance([[1.0, 0.5], [0.0, 1.0]]) fails :not_symmetric(1, 0)
  expect Covariance([[1.0, 1.001], [1.001, 1.0]]) fails :impossible_correlation
  expect Covariance([[0.0, 1e-9], [1e-9, 1.0]]) fails :impossible_correlation

  // Each pair of these is possible, but not all three at once.
  expect Covariance([
    [1.0, 0.9, 0.9],
    [0.9, 1.0, -0.9],
    [0.9, -0.9, 1.0],
  ]) fails :impossible_correlation
}

test "bad standard deviations are refused" {
  expect Covariance.from_deviations([1.0, F64.nan()]) fails :not_finite
  expect Covariance.from_deviations([1.0, -1.0]) fails :negative_spread(1)
  expect Covariance.from_deviations([1.0, 1e200]) fails :overflow
}

test "whether a table is valid doesn't depend on its units" {
  scale = each(1e-200, 1e-12, 1e12, 1e200)
  _ = Covariance([[scale, 0.999], [0.999, 1.0 / scale]])
  expect Covariance([[scale, 1.001], [1.001, 1.0 / scale]]) fails :impossible_correlation
}

test "the sources of a table of any rank add up to it" (seed: Int) {
  var rng = random.new(seed)
  rank = rng.below(7)
  rows = random_table<6>(edit rng, 0.1, rank)
  sources = Covariance(rows).sources
  expect tables_match(product(transposed(sources), sources), rows, 1e-13)
  expect sources.count(source => source != [0.0; 6]) == rank
}

test "a table whose variance has underflowed is still accepted" {
  rows = Covariance.from_sources([[1e-170, 1.0]]).rows
  expect rows == [[0.0, 1e-170], [1e-170, 1.0]] and Covariance(rows).rows == rows
}

test "mirrored entries may differ by 1e-6 as a correlation, and no more" {
  (first, second) = each((1.0, 1.0), (1e-3, 1e-3), (1e4, 0.1))
  unit = first * second
  (below, sign) = (0.5 * unit, each(1.0, -1.0))
  near = [[first * first, below + sign * 0.99e-6 * unit], [below, second * second]]
  expect Covariance(near).rows == [[first * first, below], [below, second * second]]
  far = [[first * first, below + sign * 1.01e-6 * unit], [below, second * second]]
  expect Covariance(far) fails :not_symmetric(1, 0)
}

// A table in which every pair has the same correlation. It's valid from -1 / (n - 1) to 1.
fn evenly_correlated<n>(correlation: F64) -> [[F64; n]; n] {
  var rows = [[correlation; n]; n]
  for i in 0..n { rows[i][i] = 1.0 }
  rows
}

test "a correlation may be 1e-6 beyond what's possible, but not much more" {
  sign = each(1.0, -1.0)
  expect Covariance(evenly_correlated<2>(sign * (1.0 + 1e-6))) succeeds
  expect Covariance(evenly_correlated<2>(sign * (1.0 + 1.6e-6))) fails :impossible_correlation
  expect Covariance(evenly_correlated<6>(-0.2 - 1e-6)) succeeds
  expect Covariance(evenly_correlated<6>(-0.2 - 1.1e-6)) fails :impossible_correlation
  expect Covariance(evenly_correlated<6>(1.0 + 1e-6)) succeeds
  expect Covariance(evenly_correlated<6>(1.0 + 6e-6)) fails :impossible_correlation
}

test "a table of any rank is accepted with its correlations off by 1e-6" (seed: Int) {
  var rng = random.new(seed), rows = random_table<6>(edit rng, 0.1, rng.below(7))
  for i in 0..6 {
    for j in 0..i {
      rows[i][j] += 1e-6 * (2.0 * rng.float() - 1.0) * (rows[i][i] * rows[j][j]).sqrt()
      rows[j][i] = rows[i][j]
    }
  }

  covariance = Covariance(rows)
  expect covariance.rows == rows
  expect tables_match(product(transposed(covariance.sources), covariance.sources), rows, 6e-6)
}

test "singular tables are accepted from a filter that works in F32" {
  var rng = random.new(1)
  for _ in 0..500 {
    var rows = random_table<6>(edit rng, 0.1, 3)
    for edit row in rows {
      for edit value in row { value = F64(F32(value)) }
    }

    expect Covariance(rows) succeeds
  }
}

test "a source that has overflowed into a NaN is never dropped" {
  expect Covariance.from_sources([[1.0, 0.0], [0.0, F64.nan()]]) fails :overflow
}
