// Drawn sites have the right answers, whatever their frames' names, their grid's origin and their
// unit of length.
import poses { Covariance, Move3 }
import random
import vectors { vec3 }
import ./sites { draw_size, draw_stops, each_view, yaw }

test "a step from a station disagrees with its true end by just its errors, in every view" {
  var rng = random.new(each(0..20))
  [start, end] = draw_stops(edit rng, 2, 100.0) else panic("there should be two")
  step = start.inverse().then(end)

  // The station is exact, but for its heading and perhaps its x.
  (shift, turn) = (each(0.0, 0.02), draw_size(edit rng, 1e-5, 0.01))
  (by_shift, by_turn) = (if shift > 0.0 { rng.normal() } else { 0.0 }, rng.normal())
  unsure = Covariance.from_deviations([shift, 0.0, 0.0, 0.0, 0.0, turn])
  station = Move3("grid", "0", start.position, start.rotation, unsure)
  swing = vec3(0.0, 0.0, by_turn * turn).cross(end.position - start.position)
  position = end.position + swing + vec3(by_shift * shift, 0.0, 0.0)
  truth = Move3("grid", "1", position, yaw(by_turn * turn).then(end.rotation), Covariance.exact())

  view = each_view()
  (found, known) = (view.of(station).then(view.of(step)), view.of(truth))
  for (a, b) in [(found, known), (known, found)] {
    expect a.disagreement(b).is_near(by_shift.hypot(by_turn), 1e-6)
    expect a.top_view().disagreement(b.top_view()).is_near(by_shift.hypot(by_turn), 1e-6)
    expect a.fuse(b, 9.0).disagreement(known) == 0.0
  }
}
