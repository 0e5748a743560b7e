// Long chains, and numbers from the far ends of a float's range.
import poses { Covariance, Move2, Move3, Rotation }
import random { Rng }
import vectors { vec2, vec3, vec4 }
import /src/draws { odd_number, one_of }

test "a long straight drive drifts sideways as the cube of its length" {
  steps = 10_000
  flat_step =
    Move2("road", "road", vec2(1.0, 0.0), 0.0, Covariance.from_deviations([0.0, 0.0, 1e-4]))
  wobble = Covariance.from_deviations([0.0, 0.0, 0.0, 0.0, 0.0, 1e-4])
  step = Move3("road", "road", vec3(1.0, 0.0, 0.0), Rotation.identity(), wobble)
  var flat = Move2.identity("road"), solid = Move3.identity("road")
  for _ in 0..steps { (flat, solid) = (flat.then(flat_step), solid.then(step)) }

  // Each step's heading error swings all the steps after it, so this is a sum of squares.
  expected = 1e-8 * F64((steps - 1) * steps * (2 * steps - 1) / 6)
  expect flat.covariance.rows[1][1].is_near(expected, 1e-11 * expected)
  expect solid.covariance.rows[1][1].is_near(expected, 1e-11 * expected)
}

// The last two tests pin their seeds, so a change here would lose the chains that they were for.
const chain_sizes = [0.0, 0.0, 5e-324, 1e-160, 1e-14, 0.01, 1.0, 1.0, 3.0, 1e14, 1e100, 1e153]

fn odd_move(edit rng: Rng) -> Move3 {
  var deviations = [0.0; 6]
  for edit deviation in deviations { deviation = one_of(edit rng, chain_sizes) }
  position = vec3(
    odd_number(edit rng, chain_sizes),
    odd_number(edit rng, chain_sizes),
    odd_number(edit rng, chain_sizes),
  )
  rotation = Rotation.from_yaw_pitch_roll(
    odd_number(edit rng, chain_sizes),
    odd_number(edit rng, chain_sizes),
    odd_number(edit rng, chain_sizes),
  )
  Move3("a", "a", position, rotation, Covariance.from_deviations(deviations))
}

fn expect_sound(move: Move3) {
  turn = move.rotation
  expect vec4(turn.x, turn.y, turn.z, turn.w).length().is_near(1.0, 1e-14)
  for i in 0..6 {
    for j in 0..6 {
      expect move.covariance.rows[i][j].bits() == move.covariance.rows[j][i].bits()
    }
  }

  // Whatever the package returns, it accepts.
  _ = Covariance(move.covariance.rows)
}

fn expect_sound_chain(seed: Int) {
  var rng = random.new(seed), move = odd_move(edit rng)
  for _ in 0..10 {
    other = odd_move(edit rng)
    if (other.position - move.position).is_finite() {
      expect move.disagreement(other) >= 0.0
    } else {
      expect move.disagreement(other) fails :overflow
    }

    {
      move = match rng.below(4) {
        0 => move.then(other)
        1 => move.inverse()
        2 => move.interpolate(other, rng.float(), "a")
        else => move.fuse(other, F64.max_value())
      }

      expect move.end_point().ellipsoid(1.0).axes.all(axis => axis.length().is_near(1.0, 1e-14))
    } catch problem {
      rows = move.covariance.rows
      is_unsure = rows[3][3] + rows[4][4] + rows[5][5] > 1.0
      expect problem is :overflow | :disagreement(..) or (problem is :unknown_angle and is_unsure)
      move = other
    }

    expect_sound(move)
  }
}

test "extreme moves give a sound answer, or else are refused" (seed: Int) {
  expect_sound_chain(seed)
}

test "a top view ends at its end point's top view, however extreme the move" (seed: Int) {
  var rng = random.new(seed)
  (first, second) = (odd_move(edit rng), odd_move(edit rng))

  steep = Rotation.from_yaw_pitch_roll(rng.normal(), (90.0).to_radians() - 2e-9, rng.normal())

  // Composing ties the position's errors to the rotation's.
  move = each(
    first,
    first.then(second) catch _ { second },
    Move3("a", "a", first.position, steep, first.covariance),
  )
  view = move.top_view() catch :overflow {
    expect move.covariance.deviations()[3..].any(deviation => deviation >= 1e144)
    return
  }

  (found, expected) = (view.end_point(), move.end_point().top_view())
  expect found.frame == expected.frame and found.position == expected.position
  [x, y] = expected.covariance.deviations()
  for i, a in [x, y] {
    for j, b in [x, y] {
      allowed = 1e-13 * a * b + F64.smallest_normal()
      expect found.covariance.rows[i][j].is_near(expected.covariance.rows[i][j], allowed)
    }
  }

  _ = Covariance(view.covariance.rows)
}

test "a gap that's too wide for a float is an overflow" { expect_sound_chain(-7172526) }

// Only the second chain's twists overflow now. A change to fusion can call for a new seed.
test "twists that grow without limit aren't an overflow" { expect_sound_chain(each(9581, 3205)) }
