import random
import ./helpers { all_near, random_table, tables_match, variance_along }

data Fused<n> { sigmas: F64, correction: [F64; n], rows: [[F64; n]; n] }

// The first estimate is at the origin, and the second is at `gaps`.
fn fused<n>(first: Covariance<n>, second: Covariance<n>, gaps: [F64; n]) -> Fused<n> {
  var reach = 0.0
  for gap in gaps { reach = max(reach, gap.abs()) }
  fusion = Fusion(first, second, [reach; n])
  weighing = fusion.weigh(gaps)
  Fused {
    sigmas: weighing.sigmas,
    correction: weighing.correction,
    rows: Covariance.from_sources(fusion.sources()).rows,
  }
}

// Errors along one line in the plane, and none across it.
fn along(angle: F64, deviation: F64) -> Covariance<2> {
  Covariance.from_sources([[deviation * angle.cos(), deviation * angle.sin()]])
}

test "an exact estimate wins, and stays exact" {
  rough = Covariance([[4.0, 1.0], [1.0, 1.0]])
  kept = fused(Covariance.exact(), rough, [2.0, 0.5])
  expect kept.sigmas.is_near(1.0, 1e-15)
    and kept.correction == [0.0, 0.0]
    and kept.rows == [[0.0; 2]; 2]
  moved = fused(rough, Covariance.exact(), [2.0, 0.5])
  expect all_near(moved.correction, [2.0, 0.5], 1e-15) and moved.rows == [[0.0; 2]; 2]
}

test "estimates that are exact in the same direction are fused in the others" {
  angle = each(0.0, 1e-10, 0.3, 1.0, 1.5707963267948966, 2.5)
  distance = each(0.0, 1e-6, 10.0)

  // The second line is the same one, but rounded differently.
  found = fused(along(angle, 3.0), along(angle + 6.283185307179586, 4.0), [
    distance * angle.cos(),
    distance * angle.sin(),
  ])
  expect found.sigmas.is_near(distance / 5.0, 1e-12)
  expect all_near(
    found.correction,
    [0.36 * distance * angle.cos(), 0.36 * distance * angle.sin()],
    1e-12,
  )
  expect (found.rows[0][0] + found.rows[1][1]).is_near(2.4 * 2.4, 1e-12)
}

test "estimates that differ where both are exact disagree infinitely" {
  line = along(each(0.0, 0.3), 1.0)
  expect fused(line, line, [0.0, 1e-9]).sigmas == F64.infinity()
}

test "two lines cross at an exact point" {
  found = fused(along(0.0, 1.0), along(0.7853981633974483, 1.0), [3.0, 1.0])
  expect all_near(found.correction, [2.0, 0.0], 1e-14)
  expect found.rows[0][0] + found.rows[1][1] <= 1e-30
}

test "a huge variance means unknown, and spoils nothing else" {
  huge = each(1e12, 1e30, 1e300)
  unknown = Covariance([[huge, 0.0], [0.0, huge]])
  known = Covariance([[4e-6, 1e-6], [1e-6, 1e-6]])
  expect tables_match(fused(unknown, known, [5.0, 7.0]).rows, known.rows, 1e-14)
  expect tables_match(fused(known, unknown, [5.0, 7.0]).rows, known.rows, 1e-14)
  expect all_near(fused(unknown, known, [5.0, 7.0]).correction, [5.0, 7.0], 1e-14)

  flat = Covariance([[2e-6, 0.0], [0.0, huge]])
  expect tables_match(fused(flat, flat, [1e-3, 7.0]).rows, [[1e-6, 0.0], [0.0, huge / 2.0]], 1e-14)
}

test "at any rank and scale, fusing loses no certainty and order doesn't matter" (seed: Int) {
  var rng = random.new(seed)
  first = Covariance(random_table<6>(edit rng, (3.0 * rng.normal()).exp(), rng.below(7)))
  second = Covariance(random_table<6>(edit rng, (3.0 * rng.normal()).exp(), rng.below(7)))

  // The gap is one that the two estimates' errors could really cause.
  var gaps = [0.0; 6], squares = 0.0
  for source in first.sources.list() + second.sources.list() {
    amount = rng.normal()
    squares += amount * amount
    for i in 0..6 { gaps[i] += source[i] * amount }
  }

  forward = fused(first, second, gaps)
  backward = fused(second, first, gaps)
  expect forward.sigmas <= squares.sqrt() + 1e-4 and forward.sigmas.is_near(backward.sigmas, 1e-4)
  size = max(first.deviations().max() else 0.0, second.deviations().max() else 0.0)
  for i in 0..6 {
    expect (forward.correction[i] + backward.correction[i]).is_near(gaps[i], 1e-9 * size)
    expect all_near(forward.rows[i], backward.rows[i], 1e-9 * size * size)
  }

  weights = [rng.normal(), rng.normal(), rng.normal(), rng.normal(), rng.normal(), rng.normal()]
  least = min(variance_along(first.rows, weights), variance_along(second.rows, weights))
  expect variance_along(forward.rows, weights) <= least * (1.0 + 1e-6) + 1e-24 * size * size
}

test "exact estimates that differ by rounding meet halfway" {
  fusion = Fusion(Covariance<2>.exact(), Covariance.exact(), [1.0; 2])
  expect fusion.weigh([8e-13, -4e-13]).correction == [4e-13, -2e-13]
}

test "a huge error along one slanted line stays huge, and spoils nothing across it" {
  angle = each(0.01, 0.3, 1.0, 2.5, 3.5, 4.5, 5.5)
  (cos, sin) = (angle.cos(), angle.sin())
  both = Covariance.from_sources([[1e8 * cos, 1e8 * sin], [-1e-3 * sin, 1e-3 * cos]])
  found = fused(both, both, [-1e-3 * sin, 1e-3 * cos])
  expect all_near(found.correction, [-0.5e-3 * sin, 0.5e-3 * cos], 1e-6)
  expect (found.rows[0][0] + found.rows[1][1]).is_near(0.5e16, 1e4)
}
