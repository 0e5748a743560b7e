// Where the package draws its lines between a real number and rounding, and what "exact" means.
//
// A quantity's magnitude is the size of the numbers that it was worked out from: the largest
// coordinate for a length, and 1 for an angle. As a share of its magnitude, a deviation is:
//
//   over 1e-13     a real error
//   up to 1e-13    exact, since it can't be told from rounding      (rounding_share)
//   up to 1e-30    exact, and only made of a network's stand-ins    (max_stand_in_share)
//   just 1e-40     the stand-in that a network gives in place of 0  (stand_in_share)
//
// Whether an equation is exact decides how its gap is judged, by `exact_gap_multiple`. Whether its
// deviation is a stand-in decides how its coefficients are judged, by `stand_in_noise_multiple`.

// An error that's less than this share of its magnitude counts as none. It's about 450 units in the
// last place, which leaves room for a long chain.
internal const rounding_share = 1e-13

// Estimates or equations that are exact may differ by this many times their rounding.
internal const exact_gap_multiple = 10.0

// A network gives an exact direction this share as a deviation, which is far below rounding. Then
// it needs no arithmetic of its own, and exact equations that disagree meet halfway.
internal const stand_in_share = 1e-40

// Mixing equations can magnify a stand-in, so a deviation of up to this share is taken for one.
const max_stand_in_share = 1e-30

// An equation's coefficient that's less than this share of its magnitude is only rounding, or
// noise. Left in an exact equation, it would overrule a real measurement.
const noise_share = 1e-12

// An equation with a stand-in overrules all others, so its coefficients have to be this many times
// clearer of noise.
internal const stand_in_noise_multiple = 100.0

// The next three only say when one calculation has run out of digits. They're finer than
// `rounding_share`, since they leave no room for a chain.

// Once less than this share of a variance is unexplained, the rest is its table's own rounding. As
// a share of a deviation, that's 1e-7.
internal const spent_variance_share = 1e-14

// Errors whose correlation is less than this are independent, but for rounding.
internal const rounding_correlation = 1e-15

// The angle that rounding alone leaves between two rotations.
internal const rounding_angle = 1e-15

// The magnitudes of an equation's coefficients, for shifts and for turns. That of the turns serves
// for its gap and its deviation too.
internal data Magnitudes { shift: F64, turn: F64 }

// Allows for the rounding that comes with adding a multiple of another equation.
internal fn Magnitudes.include(edit self, other: Magnitudes, multiple: F64) {
  @shift = max(@shift, other.shift * multiple.abs())
  @turn = max(@turn, other.turn * multiple.abs())
}

// Whether an equation's deviation can't be told from rounding. Fusion draws the same line.
internal fn Magnitudes.is_exact(self, deviation: F64) -> Bool {
  deviation <= rounding_share * @turn
}

// Whether a deviation owes nothing to a real error, however small. If so, it's exact too.
internal fn Magnitudes.is_stand_in(self, deviation: F64) -> Bool {
  deviation <= max_stand_in_share * @turn
}

// Whether an exact equation may have this gap.
internal fn Magnitudes.allows_exact_gap(self, gap: F64) -> Bool {
  gap.abs() <= exact_gap_multiple * rounding_share * @turn
}

internal fn Magnitudes.is_noise(self, coefficient: F64, is_turn: Bool) -> Bool {
  coefficient.abs() <= noise_share * if is_turn { @turn } else { @shift }
}
