// Adjusts a chain of 1,000 frames with 100 more moves that close loops, and reads every frame from
// the first. That has to take under 10 seconds, in the plane or in space, however the loops lie.
import poses { Covariance, Move2, Move3, Network2, Network3, Rotation }
import random { Rng }
import vectors { Vec3, vec3 }

const frames = 1000
const loops = 100
const deviations = [0.05, 0.02, 0.02, 0.004, 0.004, 0.01]

type Loops = short | from_the_start | tangled
type Failure = too_slow | too_far_from_truth

fn random_turn(edit rng: Rng, sizes: [F64; 3]) -> Rotation {
  axis = vec3(sizes[0] * rng.normal(), sizes[1] * rng.normal(), sizes[2] * rng.normal())
  Rotation.about(axis, axis.length())
}

// The true stops, and honest measurements between them. `lift` is 0 for the plane, and 1 for space.
fn survey(shape: Loops, lift: F64) -> (List<Move3>, List<Move3>) {
  var rng = random.new(1), stops: List<Move3> = [Move3.identity("0")], pairs = List<(Int, Int)>()
  for stop in 1..frames {
    rotation = random_turn(edit rng, [0.3 * lift, 0.3 * lift, 0.3])
    leg = Move3("{stop - 1}", "{stop}", vec3(10.0, 0.0, 0.0), rotation, Covariance.exact())
    stops.push(stops[stop - 1].then(leg))
    pairs.push((stop - 1, stop))
  }

  for index in 0..loops {
    pairs.push(match shape {
      :short => (10 * index + 9, 10 * index)
      :from_the_start => (0, 10 * index + 9)
      :tangled => (rng.below(frames), rng.below(frames))
    })
  }

  [x, y, z, roll, pitch, yaw] = deviations
  var moves = List<Move3>()
  for (from, to) in pairs {
    truth = stops[from].inverse().then(stops[to])
    position = truth.position + vec3(x * rng.normal(), y * rng.normal(), lift * z * rng.normal())
    rotation = random_turn(edit rng, [lift * roll, lift * pitch, yaw]).then(truth.rotation)
    moves.push(
      Move3(truth.from, truth.to, position, rotation, Covariance.from_deviations(deviations))
    )
  }

  (stops, moves)
}

fn flattened(move: Move3) -> Move2 {
  [x, y, _, _, _, yaw] = move.covariance.deviations()
  covariance = Covariance.from_deviations([x, y, yaw])
  Move2(move.from, move.to, move.position.xy(), move.rotation.vector().z, covariance)
}

// How far the furthest coordinate is from the truth, in its own deviations.
fn worst_miss(shape: Loops, is_in_plane: Bool) -> F64 {
  (stops, moves) = survey(shape, if is_in_plane { 0.0 } else { 1.0 })
  var misses = List<F64>()
  if is_in_plane {
    network = Network2(moves.map(flattened), 6.0)
    for stop in stops[1..] {
      found = network.between("0", stop.to)
      misses.push((found.position.x - stop.position.x).abs() / found.covariance.deviations()[0])
    }
  } else {
    network = Network3(moves, 6.0)
    for stop in stops[1..] {
      found = network.between("0", stop.to)
      misses.push((found.position.z - stop.position.z).abs() / found.covariance.deviations()[2])
    }
  }

  misses.max() else 0.0
}

fn main() {
  for shape in Loops.all {
    for is_in_plane in [true, false] {
      start = Clock.monotonic()
      miss = worst_miss(shape, is_in_plane)
      took = Clock.monotonic() - start
      Console.print(
        "{shape.name}, in the plane: {is_in_plane}, in {took}, within {miss.to_fixed(1)} sigmas"
      )
      if took >= 10s { fail Failure.too_slow }
      if not (miss <= 5.0) { fail Failure.too_far_from_truth }
    }
  }
}
