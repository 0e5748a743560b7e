// Angles in the plane, in radians, counterclockwise.

import math { pi, tau }

// A half turn is always pi, and never -pi.
pub type Heading = F64 where -pi < it <= pi

// Takes whole turns off an angle, which adds no rounding error. It's none for a NaN or an infinity.
internal fn to_heading(angle: F64) -> Heading? {
  tested claim (result is none) == not angle.is_finite()

  Heading.of(wrapped(angle % tau))
}

// The smaller of the two angles between two headings.
internal spec fn apart(a: F64, b: F64) -> F64 { min((a - b).abs(), tau - (a - b).abs()) }

// The turn from one heading to another, the short way around. If they're opposite, it's pi.
internal fn turn_between(from: Heading, to: Heading) -> F64 {
  claim -pi < result <= pi
  claim result == to - from or result == to - from - tau or result == to - from + tau

  wrapped(to - from)
}

// The heading that's reached by turning through `turn`, which is up to a half turn and its
// rounding.
internal fn turned(heading: Heading, turn: F64) -> Heading {
  proved require -3.5 <= turn <= 3.5

  wrapped(heading + turn)
}

// The heading that's a `fraction` of the way from one to another, the short way around.
internal fn heading_between(from: Heading, to: Heading, fraction: F64) -> Heading {
  proved require 0.0 <= fraction <= 1.0

  claim (apart(from, result) - apart(from, to) * fraction).abs() <= 1e-13
  claim (apart(result, to) - apart(from, to) * (1.0 - fraction)).abs() <= 1e-13

  turned(from, turn_between(from, to) * fraction)
}

fn wrapped(angle: F64) -> F64 {
  claim if -7.0 <= angle <= 7.0 { -pi < result <= pi }

  if angle > pi { angle - tau } else if angle <= -pi { angle + tau } else { angle }
}
