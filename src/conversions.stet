// Turns a caller's moves into the measurements that a network adjusts, and its estimates back into
// moves.

import vectors { Vec2, Vec3, vec3 }
import ./components { Component, independent_components }
import ./headings { to_heading }
import ./measurements { Estimate, Measurement, Placement }
import ./move2 { Move2 }
import ./move3 { Move3 }
import ./problem { Problem }
import ./rotation { Rotation }
import ./spreads { rotation_spread }
import ./swings {
  check_swing_in_plane, check_swing_in_space, has_unknown_angle, has_unknown_heading,
  turn_variances,
}

internal fn measurement_in_plane(move: Move2) -> Measurement {
  claim result.from == move.from and result.to == move.to
  claim if result.has_unknown_angle { move.covariance.rows[2][2] > 1.0 }

  rotation = Rotation.identity().turned(vec3(0.0, 0.0, move.heading))
  in_plane = independent_components(move.covariance, move2.magnitudes(move.reach))
  components = in_plane.map(component => Component {
    weights: in_space(component.weights),
    effect: in_space(component.effect),
    deviation: component.deviation,
  })

  Measurement {
    from: move.from,
    to: move.to,
    placement: Placement { position: Vec3.of(move.position, 0.0), rotation },
    reach: move.reach,
    components,
    has_unknown_angle: has_unknown_heading(move.covariance),
    tilt: 0.0,
    loose_axes: [Vec3.zero(); 3],  // Turns about one axis commute, so a twist changes nothing.
  }
}

// A move that's read from a network. It's refused if an unknown heading already swings it too far.
internal fn move_in_plane(from: Str, to: Str, estimate: Estimate) -> Move2 fails Problem {
  claim if succeeds { result.from == from and result.to == to }
  claim if fails { fails :unknown_angle or fails :overflow }

  Placement { position, rotation } = estimate.placement
  heading = to_heading(rotation.vector().z) else fail :overflow
  sources = estimate.sources.map(source => [source[0], source[1], source[5]])
  answer = move2.computed(from, to, position.xy(), estimate.reach, heading, sources)
  if has_unknown_heading(answer.covariance) {
    check_swing_in_plane(answer.covariance, Vec2.zero(), answer.end_point())
  }

  answer
}

internal fn measurement_in_space(move: Move3) -> Measurement fails Problem {
  claim if succeeds { result.from == move.from and result.to == move.to } else { fails :overflow }
  claim if succeeds and result.has_unknown_angle { turn_variances(move.covariance) > 1.0 }

  spread = rotation_spread(move.covariance)
  var loose_axes = [Vec3<F64>.zero(); 3]
  for i, radius in spread.radii {
    if radius > 0.0 { loose_axes[i] = spread.axes[i] * (radius / spread.radii[0]) }
  }

  Measurement {
    from: move.from,
    to: move.to,
    placement: Placement { position: move.position, rotation: move.rotation },
    reach: move.reach,
    components: independent_components(move.covariance, move3.magnitudes(move.reach)),
    has_unknown_angle: has_unknown_angle(move.covariance),
    tilt: spread.radii[1],
    loose_axes,
  }
}

// A move that's read from a network. It's refused if an unknown angle already swings it too far.
internal fn move_in_space(from: Str, to: Str, take estimate: Estimate) -> Move3 fails Problem {
  claim if succeeds { result.from == from and result.to == to }
  claim if fails { fails :unknown_angle or fails :overflow }

  Placement { position, rotation } = estimate.placement
  answer = move3.computed(from, to, position, estimate.reach, rotation, estimate.sources)
  if has_unknown_angle(answer.covariance) {
    check_swing_in_space(answer.covariance, Vec3.zero(), answer.end_point())
  }

  answer
}

fn in_space(error: [F64; 3]) -> [F64; 6] { [error[0], error[1], 0.0, 0.0, 0.0, error[2]] }
