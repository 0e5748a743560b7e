import random
import vectors { vec2, vec3 }
import ./conversions { measurement_in_plane, measurement_in_space }
import ./covariance { Covariance }
import ./draws { random_rotation, random_vector }
import ./helpers { all_near, random_table, sum, table_of, tables_match }
import ./model3 { random_move }
import ./move2 { Move2 }
import ./move3 { Move3 }

// How many standard deviations a measurement is from a placement.
fn sigmas_to(measurement: Measurement, placement: Placement) -> F64 {
  var sigmas = 0.0
  amounts = measurement.correction_to(placement)
  for k, component in measurement.components {
    sigmas = sigmas.hypot(amounts[k] / component.deviation)
  }

  sigmas
}

test "a move's components add up to its covariance, at any rank" (seed: Int) {
  var rng = random.new(seed), total = [[0.0; 6]; 6]
  rows = random_table<6>(edit rng, 0.05, each(0..=6))
  move = Move3("a", "b", Vec3.zero(), Rotation.identity(), Covariance(rows))
  for component in measurement_in_space(move).components {
    total = sum(total, table_of(component.effect, component.deviation))
  }

  expect tables_match(total, rows, 1e-5)
}

test "a correction is found again from the placement that it gives" (seed: Int) {
  var rng = random.new(seed), correction = [0.0; 6]
  measurement = measurement_in_space(random_move(edit rng, "a", "b"))
  for edit amount in correction { amount = 0.2 * rng.normal() }
  expect all_near(measurement.correction_to(measurement.corrected(correction)), correction, 1e-12)
}

test "in the plane, a heading is corrected the short way around" {
  covariance = Covariance.from_deviations([0.1, 0.1, (1.0).to_radians()])
  measurement =
    measurement_in_plane(Move2("a", "b", vec2(1.0, 2.0), (179.0).to_radians(), covariance))
  placed = measurement_in_plane(Move2("a", "b", vec2(1.0, 2.0), (-179.0).to_radians(), covariance))
  expect sigmas_to(measurement, placed.placement).is_near(2.0, 1e-12)
}

test "an unknown heading doesn't distort a tilt, however far off it is" {
  covariance = Covariance.from_deviations([1.0, 1.0, 1.0, 0.004, 0.004, each(1e6, 1e150)])
  level = measurement_in_space(Move3("a", "b", Vec3.zero(), Rotation.identity(), covariance))
  facing = Rotation.about(vec3(0.0, 0.0, 1.0), each(0.0, 1.0, -2.5, 3.14159))
  rotation = Rotation.about(vec3(1.0, 1.0, 0.0), 0.01).then(facing)
  expect sigmas_to(level, Placement { position: Vec3.zero(), rotation }).is_near(2.5, 1e-6)
}

test "the move from one placement to another is the first's inverse and then the second" (
  seed: Int,
) {
  var rng = random.new(seed)
  first = Placement { position: random_vector(edit rng), rotation: random_rotation(edit rng) }
  second = Placement { position: random_vector(edit rng), rotation: random_rotation(edit rng) }
  end = first.then(each(first.move_to(second), first.inverse().then(second)))
  expect (end.position - second.position).length() < 1e-13
  expect end.rotation.turn_to(second.rotation).length() < 1e-13
}
