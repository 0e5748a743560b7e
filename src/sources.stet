// Arithmetic on sources of error. A source is what one independent cause adds to n quantities, at
// one standard deviation, so a list of them is a square root of a covariance table.

// Removes and returns one source that accounts for all of the error in quantity `index`, leaving
// the others with none in it. Together they have the same covariance as before, since they're only
// mixed by Givens rotations. Those stay accurate when one source is far larger than another.
internal fn extract<n>(edit sources: [[F64; n]], index: Int) -> [F64; n] {
  require 0 <= index < n

  var gathered = [0.0; n]
  for edit source in sources {
    if source[index] == 0.0 { continue }
    length = gathered[index].hypot(source[index])
    rotate(edit gathered, edit source, gathered[index] / length, source[index] / length)
    source[index] = 0.0
  }

  gathered
}

// Returns n sources that have the same covariance as all of the given ones. Each is gathered around
// the largest effect that's left. Otherwise the trace that rounding leaves of a huge error could
// mix it with a small one, which would then be lost.
internal fn condensed<n>(take sources: List<[F64; n]>) -> [[F64; n]; n] {
  var left = take sources, kept = [[0.0; n]; n]
  for edit source in kept {
    (at, index) = largest_effect(left) else break
    left.swap(0, at)
    source = extract(edit left, index)
  }

  kept
}

// Which source has the largest effect, and on which quantity, unless they're all zero.
fn largest_effect<n>(sources: [[F64; n]]) -> (Int, Int)? {
  claim if result is some((at, index)) { 0 <= at < sources.size and 0 <= index < n }

  var best_at = 0, best_index = 0, largest = 0.0
  for at, source in sources {
    for index, value in source {
      // A NaN comes from an overflow, and has to be kept so that the caller sees it.
      if value.is_nan() { return (at, index) }
      if value.abs() > largest { (best_at, best_index, largest) = (at, index, value.abs()) }
    }
  }

  if largest == 0.0 { none } else { (best_at, best_index) }
}

internal fn scaled<n>(source: [F64; n], factor: F64) -> [F64; n] {
  var out = source
  for edit value in out { value *= factor }
  out
}

// Turns each pair (a[i], b[i]) back through the angle that has this cosine and sine.
internal fn rotate<n>(edit a: [F64; n], edit b: [F64; n], cos: F64, sin: F64) {
  for i in 0..n {
    (a[i], b[i]) = (cos * a[i] + sin * b[i], cos * b[i] - sin * a[i])
  }
}
