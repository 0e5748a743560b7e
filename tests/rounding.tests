// Where fusion draws the line between an error and rounding, for each kind of estimate and each of
// its quantities. The figures are the ones in NOTES.md.
import poses { Covariance, Move2, Move3, Point2, Point3, Rotation }
import vectors { vec2, vec3 }

type Kind = point2 | point3 | move2 | move3
type Quantity = x | y | z | roll | pitch | heading

// A value and a standard deviation for each Quantity. A Kind uses the ones that it has.
data Reading { values: [F64; 6], deviations: [F64; 6] = [0.0; 6] }

const lengths: List<(Kind, Quantity)> = [
  (:point2, :x),
  (:point2, :y),
  (:point3, :x),
  (:point3, :y),
  (:point3, :z),
  (:move2, :x),
  (:move2, :y),
  (:move3, :x),
  (:move3, :y),
  (:move3, :z),
]

const angles: List<(Kind, Quantity)> = [
  (:move2, :heading),
  (:move3, :roll),
  (:move3, :pitch),
  (:move3, :heading),
]

fn Reading.point2(self) -> Point2 {
  covariance = Covariance.from_deviations([@deviations[0], @deviations[1]])
  Point2("grid", vec2(@values[0], @values[1]), covariance)
}

fn Reading.point3(self) -> Point3 {
  covariance = Covariance.from_deviations([@deviations[0], @deviations[1], @deviations[2]])
  Point3("grid", vec3(@values[0], @values[1], @values[2]), covariance)
}

fn Reading.move2(self) -> Move2 {
  covariance = Covariance.from_deviations([@deviations[0], @deviations[1], @deviations[5]])
  Move2("grid", "peg", @point2().position, @values[5], covariance)
}

fn Reading.move3(self) -> Move3 {
  rotation = Rotation.from_yaw_pitch_roll(@values[5], @values[4], @values[3])
  Move3("grid", "peg", @point3().position, rotation, Covariance.from_deviations(@deviations))
}

fn Reading.off_by(self, quantity: Quantity, gap: F64, deviation: F64 = 0.0) -> Reading {
  var reading = self
  reading.values[Int(quantity)] += gap
  reading.deviations[Int(quantity)] = deviation
  reading
}

fn disagreement(kind: Kind, a: Reading, b: Reading) -> F64 {
  (first, second) = each((a, b), (b, a))
  match kind {
    :point2 => first.point2().disagreement(second.point2())
    :point3 => first.point3().disagreement(second.point3())
    :move2 => first.move2().disagreement(second.move2())
    :move3 => first.move3().disagreement(second.move3())
  }
}

// Each exact reading whose largest coordinate has this size.
fn each_peg(kind: Kind, reach: F64) -> Reading {
  var values = [0.5 * reach, 0.5 * reach, 0.5 * reach, 0.0, 0.0, 0.0]
  axes = if kind is :point2 | :move2 { 2 } else { 3 }
  values[each(0..axes)] = each(reach, -reach)
  Reading { values }
}

test "millimeters count at a survey's coordinates, for moves and points" {
  (kind, quantity) = lengths[each(0..lengths.size)]
  peg = each_peg(kind, 9e6)
  (a, b) = (peg.off_by(quantity, 0.0, 0.0003), peg.off_by(quantity, 0.001, 0.0004))
  expect disagreement(kind, a, b).is_near(2.0, 1e-5)
}

test "fractions of an arcsecond count at a survey's coordinates" {
  (kind, quantity) = angles[each(0..angles.size)]
  peg = each_peg(kind, 9e6)
  (a, b) = (peg.off_by(quantity, 0.0, 3e-7), peg.off_by(quantity, 1e-6, 4e-7))
  expect disagreement(kind, a, b).is_near(2.0, 1e-9)
}

// Checks that errors count from `resolution` up, and that exact readings may be ten of it apart.
fn expect_resolution(kind: Kind, peg: Reading, quantity: Quantity, resolution: F64) {
  (gap, deviation, expected) = each(
    (9.5, 0.0, 0.0),
    (-9.5, 0.0, 0.0),
    (10.5, 0.0, F64.infinity()),
    (-10.5, 0.0, F64.infinity()),
    (21.0, 0.95, F64.infinity()),
    (21.0, 1.05, 20.0),
  )

  found = disagreement(kind, peg, peg.off_by(quantity, gap * resolution, deviation * resolution))

  // A gap this small is itself rounded, by up to a part in 10,000.
  expect if expected == 20.0 { found.is_near(expected, 0.002) } else { found == expected }
}

test "a length's rounding is 1e-13 of the largest coordinate" {
  (kind, quantity) = lengths[each(0..lengths.size)]
  reach = each(1e-3, 9e6)
  expect_resolution(kind, each_peg(kind, reach), quantity, 1e-13 * reach)
}

test "an angle's rounding is 1e-13 of a radian, wherever the move ends" {
  (kind, quantity) = angles[each(0..angles.size)]
  expect_resolution(kind, each_peg(kind, each(0.0, 1e-3, 9e6)), quantity, 1e-13)
}

test "the largest coordinate may be either estimate's" {
  kind = each(Kind.all)
  unplaced = Reading { values: [0.0; 6] }.off_by(:x, 0.0, 9e6)
  peg = Reading { values: [9e6, 5e-6, 0.0, 0.0, 0.0, 0.0] }
  expect disagreement(kind, unplaced, peg).is_near(1.0, 1e-12)
}

// An exact step from a station whose heading is unsure, and a known station near its end.
fn step_and_station(x: F64, y: F64) -> (Move3, Move3) {
  unsure = Covariance.from_deviations([0.0, 0.0, 0.0, 0.0, 0.0, 0.001])
  start = Move3("grid", "P", vec3(500000.0, 5000000.0, 0.0), Rotation.identity(), unsure)
  step = Move3("P", "peg", vec3(100.0, 0.0, 0.0), Rotation.identity(), Covariance.exact())
  (start.then(step), Reading { values: [x, y, 0.0, 0.0, 0.0, 0.0005] }.move3())
}

test "an exact step from one known station agrees with another, and fuses to it" {
  (step, station) = step_and_station(500100.0, 5000000.05)
  (a, b) = each((step, station), (station, step))
  expect a.disagreement(b).is_near(0.5, 1e-3) and a.fuse(b, 3.37).disagreement(station) == 0.0
  (flat_a, flat_b) = (a.top_view(), b.top_view())
  expect flat_a.disagreement(flat_b).is_near(0.5, 1e-3)
  expect flat_a.fuse(flat_b, 3.37).disagreement(station.top_view()) == 0.0
}

test "a millimeter between an exact step and a known station still counts" {
  (x, y) = each((500100.0, 5000000.051), (500100.001, 5000000.05))
  (step, station) = step_and_station(x, y)
  (a, b) = each((step, station), (station, step))
  expect a.disagreement(b) == F64.infinity()
  expect a.top_view().disagreement(b.top_view()) == F64.infinity()
}
