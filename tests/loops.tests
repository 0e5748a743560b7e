// A trip that comes back to its start has the rounding of all the places that it went through.
import math { pi }
import poses { Covariance, Move2 }
import vectors { vec2 }

test "a cart that runs out along a rail and back is where it started" {
  along_rail = Covariance.from_deviations([0.05, 0.0, 0.0])
  out = Move2("depot", "buffer", vec2(10.0, 0.0), pi, along_rail)
  back = Move2("buffer", "depot", vec2(10.0, 0.0), pi, along_rail)
  expect out.then(back).disagreement(Move2.identity("depot")) < 1e-9
}
