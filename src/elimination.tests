import random
import ./helpers { inverse, product, transposed }
import ./rounding { stand_in_share }

const levers = Levers { shortest: 1.0, longest: 1.0 }
const unit = Magnitudes { shift: 1.0, turn: 1.0 }

// Says that the frame `to` is some way beyond `from`, along one line.
data Step { from: Size, to: Size, deviation: F64 }

// The last frame is held still, so it has no column.
fn eliminated(frames: Size, steps: [Step]) -> Elimination {
  extent = Extent { equations: steps.size, unknowns: 6 * (frames - 1) }
  var equations = List<Front>()
  for id, step in steps {
    var columns = List<Column>(), values = List<F64>()
    for (frame, sign) in [(step.from, -1.0), (step.to, 1.0)] {
      if frame == frames - 1 { continue }
      columns.push(6 * frame)
      values.push(sign)
    }

    row = Row { id, values, deviation: max(step.deviation, stand_in_share), magnitudes: unit }
    equations.push(Front(extent, columns, [row]))
  }

  Elimination(extent, equations, levers)
}

fn variance_between(elimination: Elimination, frames: Size, from: Size, to: Size) -> F64 {
  var effects = List.filled(6 * frames, [0.0; 6])
  effects[6 * from][0] -= 1.0
  effects[6 * to][0] += 1.0
  elimination.sources(effects, [unit; 6]).sum(source => source[0] * source[0])
}

test "residuals and variances are those of the normal equations" (seed: Int) {
  var rng = random.new(seed), steps = List<Step>(), gaps = List<F64>()
  var slopes = [[0.0; 5]; 40], whitened = [[0.0; 1]; 40]
  for id in 0..each(5, 8, 40) {
    from = if id < 5 { id } else { rng.below(5) }
    step = Step { from, to: from + 1 + rng.below(5 - from), deviation: 0.1 + rng.float() }
    slopes[id][step.from] = -1.0 / step.deviation
    if step.to < 5 { slopes[id][step.to] = 1.0 / step.deviation }
    whitened[id][0] = rng.normal()
    gaps.push(whitened[id][0] * step.deviation)
    steps.push(step)
  }

  elimination = eliminated(6, steps)
  rows = inverse(product(transposed(slopes), slopes))
  fitted = product(slopes, product(rows, product(transposed(slopes), whitened)))
  expect elimination.rank() == 5
  for id, left in elimination.unexplained(gaps) {
    expect (left / steps[id].deviation).is_near(whitened[id][0] - fitted[id][0], 1e-10)
  }

  expected = rows[1][1] + rows[3][3] - 2.0 * rows[1][3]
  expect variance_between(elimination, 6, 1, 3).is_near(expected, 1e-10)
}

test "an exact step isn't bent, and a useless one takes the whole gap" {
  steps = [
    Step { from: 0, to: 1, deviation: 0.0 },
    Step { from: 1, to: 2, deviation: 0.003 },
    Step { from: 0, to: 2, deviation: each(1e9, 1e150) },
  ]

  elimination = eliminated(3, steps)
  left = elimination.unexplained([0.0, 0.0, 5.0])
  expect left[0].abs() < 1e-60 and left[1].abs() < 1e-15 and left[2] == 5.0
  expect variance_between(elimination, 3, 0, 1) == 0.0
  expect variance_between(elimination, 3, 0, 2).sqrt().is_near(0.003, 1e-15)
}

test "exact steps that disagree aren't bent to meet" {
  elimination = eliminated(2, [Step { from: 0, to: 1, deviation: 0.0 }; 2])
  expect elimination.unexplained([0.0, 1.0]) == [0.0, 0.0]
}
