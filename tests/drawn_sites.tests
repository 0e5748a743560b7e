// Drawn sites have the right answers, whatever their frames' names, their grid's origin and their
// unit of length.
import poses { Covariance, Move3, Network3, Rotation }
import random { Rng }
import vectors { vec3 }
import /src/draws { random_vector }
import /src/either_network { Setting }
import /src/samples { yaw }
import ./sites {
  View, draw_size, draw_stops, each_view, evenly, exact, expect_same, fixed, measured,
}

test "a step from a station disagrees with its true end by just its errors, in every view" {
  var rng = random.new(each(0..20))
  [start, end] = draw_stops(edit rng, 2, 100.0) else panic("there should be two")
  step = start.inverse().then(end)

  // The station is exact, but for its heading and perhaps its x.
  (shift, turn) = (each(0.0, 0.02), draw_size(edit rng, 1e-5, 0.01))
  (by_shift, by_turn) = (if shift > 0.0 { rng.normal() } else { 0.0 }, rng.normal())
  unsure = Covariance.from_deviations([shift, 0.0, 0.0, 0.0, 0.0, turn])
  station = Move3("grid", "0", start.position, start.rotation, unsure)
  swing = vec3(0.0, 0.0, by_turn * turn).cross(end.position - start.position)
  position = end.position + swing + vec3(by_shift * shift, 0.0, 0.0)
  truth = Move3("grid", "1", position, yaw(by_turn * turn).then(end.rotation), Covariance.exact())

  view = each_view()
  (found, known) = (view.of(station).then(view.of(step)), view.of(truth))
  for (a, b) in [(found, known), (known, found)] {
    expect a.disagreement(b).is_near(by_shift.hypot(by_turn), 1e-6)
    expect a.top_view().disagreement(b.top_view()).is_near(by_shift.hypot(by_turn), 1e-6)
    expect a.fuse(b, 9.0).disagreement(known) == 0.0
  }
}

fn draw_deviations(edit rng: Rng) -> [F64; 6] {
  evenly(draw_size(edit rng, 0.002, 0.1), draw_size(edit rng, 2e-5, 0.01))
}

test "repeating an exact move changes no check but its own, in every view" {
  var rng = random.new(each(0..20))
  stops = draw_stops(edit rng, 2 + rng.below(3), 100.0)
  var moves = [stops[0], stops[stops.size - 1]].list()
  for i in 1..stops.size {
    moves.push(measured(edit rng, stops[i - 1], stops[i], draw_deviations(edit rng)))
  }

  (view, setting, repeated) = (each_view(), each(Setting.all), rng.below(2))
  var expected = View {}.adjust(moves, setting)
  expected.checks[repeated] = 0.0
  expected.checks.push(0.0)
  written = moves.map(move => view.of(move))
  again = written[repeated]
  expect_same(view.answer(written + [again], setting), expected)
}

test "a loop that's closed with no heading has the same answer in every view" {
  var rng = random.new(each(0..20))
  stops = draw_stops(edit rng, 3, draw_size(edit rng, 10.0, 1000.0))
  var moves: List<Move3> = [fixed(edit rng, stops[0], exact)]
  for (from, to) in [(0, 1), (1, 2), (0, 1)] {
    moves.push(measured(edit rng, stops[from], stops[to], draw_deviations(edit rng)))
  }

  moves.push(measured(edit rng, stops[2], stops[0], [0.003, 0.003, 0.003, 0.01, 0.01, 1e6]))
  setting = each(Setting.all)
  expect_same(each_view().adjust(moves, setting), View {}.adjust(moves, setting))
}

// Stops that are 10 apart, and turn by about `wander` each.
fn draw_walk(edit rng: Rng, legs: Size, wander: F64) -> List<Move3> {
  var stops = draw_stops(edit rng, 1, 10.0)
  for i in 0..legs {
    turn = yaw(wander * rng.normal())
    leg = Move3("{i}", "{i + 1}", vec3(10.0, 0.0, 0.0), turn, Covariance.exact())
    stops.push(stops[i].then(leg))
  }

  stops
}

test "a long traverse of overlapping legs has the same answer on a distant grid" {
  set_time_limit(120s)
  var rng = random.new(each(0..2))
  stops = draw_walk(edit rng, 300, each(0.0, 0.2))
  deviations = evenly(draw_size(edit rng, 0.0005, 0.005), draw_size(edit rng, 0.002, 0.01))
  var moves = [stops[0], stops[300]].list()
  for from in 0..300 {
    for to in from + 1..=min(from + 3, 300) {
      moves.push(measured(edit rng, stops[from], stops[to], deviations))
    }
  }

  expect_same(View { north: 5e6 }.adjust(moves, :in_plane), View {}.adjust(moves, :in_plane))
}

const rough_fix = evenly(0.05, 0.01)

// A ring of legs with a few more across it, and fixes at some of its stops.
fn draw_floor(
  edit rng: Rng,
  stops: [Move3],
  legs: [[F64; 6]],
  fix: [F64; 6] = rough_fix,
) -> List<Move3> {
  var moves = List<Move3>()
  for from, stop in stops {
    moves.push(measured(edit rng, stop, stops[(from + 1) % stops.size], legs[0]))
    across = stops[(from + 1 + rng.below(stops.size - 1)) % stops.size]
    if rng.chance(0.5) {
      moves.push(measured(edit rng, stop, across, legs[rng.below(legs.size)]))
    }

    if from < 2 or rng.chance(0.5) { moves.push(fixed(edit rng, stop, fix)) }
  }

  moves
}

test "legs that are far surer in some directions have the same answer on a distant grid" {
  var rng = random.new(each(0..60))
  stops = draw_stops(edit rng, 3 + rng.below(5), 10.0)
  moves = draw_floor(edit rng, stops, [[0.02, 0.02, 1e-6, 1e-6, 1e-6, 0.03]])

  // These heights are only good to twice the rounding of the grid's coordinates.
  expect_same(View { north: 5e6 }.adjust(moves), View {}.adjust(moves), 0.02)
}

test "a chain in space fits as it does in the plane, though its strands drift apart by whole turns" {
  set_time_limit(120s)
  var rng = random.new(0), moves = List<Move3>()
  (stops, strands) = (draw_walk(edit rng, 250, each(0.0, 0.1)), each(2, 3))
  covariance = Covariance.from_deviations(evenly(0.1, 0.05))
  for from in 0..250 {
    bias = yaw(if from % strands == 0 { 0.04 } else { -0.04 })
    for to in from + 1..=min(from + strands, 250) {
      leg = stops[from].inverse().then(stops[to])
      moves.push(Move3(leg.from, leg.to, leg.position, bias.then(leg.rotation), covariance))
    }
  }

  found = View {}.adjust(moves)
  expect found.checks.all(check => check < 3.0)
  expect_same(found, View {}.adjust(moves, :in_plane))
}

const floor_leg = [0.02, 0.02, 0.0, 0.0, 0.0, 0.03]
const leveled_leg = [0.02, 0.02, 0.02, 0.0, 0.0, 0.03]
const headless_leg = [0.02, 0.02, 0.0, 0.0, 0.0, 1e6]

// Stops on a floor that may slope across the grid.
fn each_ramp(edit rng: Rng) -> List<Move3> {
  slope = Rotation.from_yaw_pitch_roll(0.0, each(0.0, 0.1), 0.0)
  ramp = Move3("grid", "grid", vec3(0.0, 0.0, 2.0), slope, Covariance.exact())
  draw_stops(edit rng, 3 + rng.below(3), 10.0).map(stop => ramp.then(stop))
}

// With a tiny error in place of each zero.
fn softened(move: Move3) -> Move3 {
  var rows = move.covariance.rows
  for i in 0..6 { rows[i][i] += 1e-14 }
  Move3(move.from, move.to, move.position, move.rotation, Covariance(rows))
}

test "on a flat floor, a check is a move's disagreement with the network of all the others" {
  var rng = random.new(each(0..10))

  // The two are worked out around different fits, so the errors are small.
  leg = [2e-4, 2e-4, each(0.0, 2e-4), 0.0, 0.0, 3e-4]
  moves = draw_floor(edit rng, each_ramp(edit rng), [leg], evenly(5e-4, 1e-4))
  for index, check in Network3(moves, 1e9).checks() {
    move = moves[index]
    others = Network3(moves[..index] + moves[index + 1..], 1e9).between(move.from, move.to)
    expect check is some(sigmas) and sigmas.is_near(others.disagreement(move), 0.01)
  }
}

test "a flat floor has the answer of one that's all but flat, in every view" {
  set_time_limit(120s)
  var rng = random.new(each(0..4))
  stops = each_ramp(edit rng)
  var moves = draw_floor(edit rng, stops, [floor_leg, leveled_leg, headless_leg])
  fix = fixed(edit rng, stops[2], rough_fix)
  blunder = vec3(if rng.chance(0.3) { 3.0 } else { 0.0 }, 0.0, 0.0)
  moves.push(Move3(fix.from, fix.to, fix.position + blunder, fix.rotation, fix.covariance))
  expect_same(each_view().adjust(moves), View {}.adjust(moves.map(softened)))
}

test "a floor stays flat though its legs have no headings" {
  var rng = random.new(each(0..10))
  stops = each_ramp(edit rng)
  var moves = draw_floor(edit rng, stops, [headless_leg])
  for stop in stops { moves.push(fixed(edit rng, stop, rough_fix)) }
  expect_same(View {}.adjust(moves), View {}.adjust(moves.map(softened)))
}

test "a long floor whose heading drifts by whole turns is held by its fixes" {
  var rng = random.new(each(0..2))
  stops = draw_walk(edit rng, 200, 0.3)
  var moves = stops.map(stop => fixed(edit rng, stop, rough_fix))
  for i in 1..stops.size {
    leg = measured(edit rng, stops[i - 1], stops[i], [0.02, 0.02, 0.0, 0.0, 0.0, 0.1])
    moves.push(Move3(leg.from, leg.to, leg.position, yaw(0.1).then(leg.rotation), leg.covariance))
  }

  expect View {}.adjust(moves).checks.all(check => check < 6.0)
}

test "a thin loop of long, stiff legs passes its checks, and its names don't choose its fit" {
  var rng = random.new(each(0..200))
  stops = draw_walk(edit rng, 3, 0.03)
  moves =
    List.filled_by(4, i => measured(edit rng, stops[i], stops[(i + 1) % 4], evenly(0.0002, 0.025)))
  answer = View {}.adjust(moves, :in_plane)
  expect answer.checks.all(check => check < 5.0)
  expect_same(View { unit: 1e3, is_renamed: true }.adjust(moves, :in_plane), answer)
}

test "a composed move that's partly exact is checked as it's compared, in every view" {
  var rng = random.new(each(0..20))
  unsure = Covariance.from_deviations([0.0, 0.0, 0.1, 1e-5, 1e-5, 1e-5])
  lever = random_vector(edit rng) * 20.0
  turn = random_vector(edit rng) * 1e-5
  end = lever + turn.cross(lever) + vec3(0.0, 0.0, 0.1 * rng.normal())
  truth = Move3("grid", "1", end, Rotation.about(turn, turn.length()), Covariance.exact())

  view = each_view()
  station = view.of(Move3("grid", "0", vec3(0.0, 0.0, 0.0), yaw(0.0), unsure))
  found = station.then(view.of(Move3("0", "1", lever, yaw(0.0), Covariance.exact())))
  for check in Network3([found, view.of(truth)], 9.0).checks() {
    expect check is some(sigmas) and sigmas.is_near(found.disagreement(view.of(truth)), 1e-4)
  }
}
