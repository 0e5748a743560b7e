test "in a bowl, a few steps learn the way to the bottom" {
  steepness = [0.05, 1.0, 30.0]
  var curvature = Curvature(3), at: List<F64> = [1.0, 1.0, 1.0]
  for _ in 0..20 {
    step = curvature.step_for(List.filled_by(3, i => steepness[i] * at[i]))
    curvature.learn(step, List.filled_by(3, i => steepness[i] * step[i]))
    at = plus(at, step, 1.0)
  }

  expect dot(at, at) < 1e-20
}

test "on a ridge, steps lead away from the top, and grow" {
  var curvature = Curvature(1)
  curvature.learn([1.0], [-0.001])
  expect curvature.step_for([-0.001])[0].is_near(2.0, 1e-12)
}
