// A measured move, in the form that a network adjusts. A move in the plane is one in space that has
// no height or tilt, so one adjustment serves both.

import vectors { Vec3 }
import ./components { Component }
import ./parts { joined, split }
import ./rotation { Rotation }
import ./rounding { rounding_angle }

// A twist settles in two or three rounds, unless it's mixed with a tilt of over a radian.
const max_twist_rounds = 64

// A move with no frames and no uncertainty.
internal data Placement { position: Vec3<F64>, rotation: Rotation }

internal fn Placement.identity() -> Placement {
  Placement { position: Vec3.zero(), rotation: Rotation.identity() }
}

internal fn Placement.then(self, next: Placement) -> Placement {
  Placement {
    position: @position + @rotation.apply(next.position),
    rotation: @rotation.then(next.rotation),
  }
}

internal fn Placement.inverse(self) -> Placement {
  rotation = @rotation.inverse()
  Placement { position: -rotation.apply(@position), rotation }
}

// `other`, as it's seen from this placement.
internal fn Placement.move_to(self, other: Placement) -> Placement {
  back = @rotation.inverse()
  Placement {
    position: back.apply(other.position - @position),
    rotation: back.then(other.rotation),
  }
}

// A move that's been worked out, with the sources of its error.
internal data Estimate { placement: Placement, reach: F64, sources: List<[F64; 6]> }

// The amount of each of a move's components. In the plane, the last three are zero.
internal type Amounts = [F64; 6]

internal data Measurement {
  from: Text,
  to: Text,
  placement: Placement,
  reach: F64,  // The largest coordinate that the position was worked out from.
  components: List<Component<6>>,
  has_unknown_angle: Bool,
  tilt: F64,  // The rotation's second largest deviation, which is zero if it has one loose axis.
  // The principal axes of the rotation's errors, each as long as its deviation over the largest.
  loose_axes: [Vec3<F64>; 3],
} where components.size <= 6

// The placement that was measured, with a correction added. As in fusion, it twists about the axis
// that it's unsure of first, so that a tilt's errors don't turn with an unknown heading.
internal fn Measurement.corrected(self, correction: Amounts) -> Placement {
  (shift, turn) = split(@effect(correction))
  twist = @linear_twist(turn)
  Placement {
    position: @placement.position + shift,
    rotation: @placement.rotation.turned(twist).turned(turn - twist),
  }
}

// The correction that gives `placement`, with angles taken the short way around.
internal fn Measurement.correction_to(self, placement: Placement) -> Amounts {
  @amounts(joined(placement.position - @placement.position, @turn_to(placement.rotation)))
}

// The shift and the turn that these amounts add up to.
internal fn Measurement.effect(self, amounts: Amounts) -> [F64; 6] {
  var error = [0.0; 6]
  for k, component in @components {
    for i in 0..6 { error[i] += component.effect[i] * amounts[k] }
  }

  error
}

// The inverse of `effect`.
internal fn Measurement.amounts(self, error: [F64; 6]) -> Amounts {
  var amounts = [0.0; 6]
  for k, component in @components { amounts[k] = component.amount(error) }
  amounts
}

// What the variances of the position add up to, and those of the rotation.
internal fn Measurement.variances(self) -> (F64, F64) {
  var of_shift = 0.0, of_turn = 0.0
  for component in @components {
    (shift, turn) = split(component.effect)
    of_shift += (shift * component.deviation).length_squared()
    of_turn += (turn * component.deviation).length_squared()
  }

  (of_shift, of_turn)
}

// About how far the position moves for a radian of error in the move's own angle, as it does if the
// move was composed of others.
internal fn Measurement.own_lever(self) -> F64 {
  tied = @components.sum(component => {
    (shift, turn) = split(component.effect)
    (shift * component.deviation).length() * (turn * component.deviation).length()
  })

  if tied > 0.0 { tied / @variances().1 } else { 0.0 }
}

// The turn that's made of a twist and then the rest. If no twist fits, it's the direct turn.
fn Measurement.turn_to(self, rotation: Rotation) -> Vec3<F64> {
  direct = @placement.rotation.turn_to(rotation)
  var turn = direct
  for _ in 0..max_twist_rounds {
    twist = @linear_twist(turn)
    next = twist + @placement.rotation.turned(twist).turn_to(rotation)
    if (next - turn).length() <= rounding_angle * (1.0 + turn.length()) { return next }
    turn = next
  }

  direct
}

// The part of a turn that's about the loosest axes. Unlike `Move3.twist`, it's linear in the turn,
// so that a search for the best fit meets no sudden changes.
fn Measurement.linear_twist(self, turn: Vec3<F64>) -> Vec3<F64> {
  var twist = Vec3<F64>.zero()
  for axis in @loose_axes { twist += axis * axis.dot(turn) }
  twist
}
