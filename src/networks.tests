// Drawn networks, with exact, slanted and unknown directions, against what their answers have to
// mean. A network in the plane is drawn on a flat floor in space, so that each test serves both.
import math { pi }
import random { Rng }
import vectors { Vec3, vec2, vec3 }
import ./conversions { measurement_in_space }
import ./covariance { Covariance }
import ./draws { random_rotation, random_vector }
import ./either_network { Network, Setting, on_flat_floor }
import ./helpers { all_near, sum, table_of }
import ./model3 { error, pose }
import ./network_model { measured, number, traverse, walk }
import ./parts { joined, split }
import ./rotation { Rotation }
import ./sources { scaled }

const frames = 6

// The seeds are fixed. Now and then a square network has exact or unknown directions that are
// nearly the same, so that first order says little about it, as README.md warns.
const seeds = 10

data Style {
  setting: Setting,
  exact_chance: F64 = 0.0,
  huge_chance: F64 = 0.0,
  huge: F64 = 1e6,
  noise: F64 = 1.0,         // As a share of the deviations. A huge error is drawn as one of 0.3.
  offset: F64 = 0.0,        // How far frame 0 is from the rest.
  is_square: Bool = false,  // Whether the frames are on a grid, where many directions are the same.
}

fn Style.is_in_plane(self) -> Bool { @setting is :in_plane }

fn adjusted(style: Style, moves: [Move3]) -> Network { Network(style.setting, moves, flattened) }

// The inverse of `on_flat_floor`.
fn flattened(move: Move3) -> Move2 {
  covariance = Covariance.from_sources(move.covariance.sources.map(s => [s[0], s[1], s[5]]))
  Move2(move.from, move.to, move.position.xy(), move.rotation.vector().z, covariance)
}

// The reading of `move` that has this error, so that it takes the opposite correction.
fn shifted(move: Move3, error: [F64; 6]) -> Move3 {
  still = measurement_in_space(
    Move3(move.from, move.to, Vec3.zero(), Rotation.identity(), move.covariance)
  )
  correction = still.corrected(still.amounts(scaled(error, -1.0)))
  rotation = correction.rotation.inverse().then(move.rotation)
  Move3(move.from, move.to, move.position - correction.position, rotation, move.covariance)
}

fn draw_rotation(edit rng: Rng, style: Style) -> Rotation {
  if not (style.is_in_plane() or style.is_square) { return random_rotation(edit rng) }
  var angles = [0.0; 3]
  for edit angle in angles[..if style.is_in_plane() { 1 } else { 3 }] {
    angle = pi / 2.0 * if style.is_square { F64(rng.below(4)) } else { 4.0 * rng.float() }
  }

  Rotation.from_yaw_pitch_roll(angles[0], angles[1], angles[2])
}

// Returns a covariance, and an error that it could cause. Only an extra move has an unknown angle.
// In space, this leaves out the exact directions that README.md warns of, which a second-order bend
// can contradict: one that rests on some of several loose angles, and two that are nearly the same.
fn draw_errors(edit rng: Rng, style: Style, is_extra: Bool) -> (Covariance<6>, [F64; 6]) {
  axes = if rng.chance(0.5) { draw_rotation(edit rng, style) } else { Rotation.identity() }
  is_exact = rng.chance(style.exact_chance / 2.0)
  is_level = style.is_in_plane() or (not style.is_square and rng.chance(style.exact_chance))
  var sources = List<[F64; 6]>(), drawn = [0.0; 6]
  for i in 0..6 {
    is_huge = rng.chance(style.huge_chance) and (i < 3 or (is_extra and i == 5))
    may_be_exact = style.is_in_plane() or (i < 3 and not style.is_square)
    if is_exact or (may_be_exact and rng.chance(style.exact_chance)) { continue }
    if (is_level and i is 3 | 4) or (style.is_in_plane() and i == 2) { continue }

    var effect = [0.0; 6]
    effect[i] = 1.0
    may_be_tied = i >= 3 and not is_huge and (is_level or style.exact_chance == 0.0)
    if may_be_tied and rng.chance(0.3) { effect[rng.below(2)] = 5.0 * rng.normal() }
    (shift, turn) = split(effect)
    slanted = joined(axes.apply(shift), axes.apply(turn))
    size = (0.5 + rng.float()) * if i < 3 { 0.02 } else { 0.002 }
    sources.push(scaled(slanted, if is_huge { style.huge } else { size }))
    amount = style.noise * rng.normal() * if is_huge { 0.3 } else { size }
    for k in 0..6 { drawn[k] += amount * slanted[k] }
  }

  (Covariance.from_sources(sources), drawn)
}

// A tree of honest moves and a few more, which may be repeats or go from a frame to itself.
fn draw_moves(seed: Int, style: Style, extras: Size = 4) -> List<Move3> {
  var rng = random.new(seed), stops = List<Move3>(), moves = List<Move3>()
  for frame in 0..frames {
    var position = random_vector(edit rng) * 10.0
    if style.is_square {
      position = position.map(value => 10.0 * (value / 10.0).round())
    }

    if frame == 0 { position += vec3(0.1, 1.0, 0.0) * style.offset }
    if style.is_in_plane() { position.z = 0.0 }
    rotation = draw_rotation(edit rng, style)
    stops.push(Move3("world", "{frame}", position, rotation, Covariance.exact()))
  }

  for index in 1..frames + extras {
    is_extra = index >= frames
    pair = if is_extra { (rng.below(frames), rng.below(frames)) } else { (index, rng.below(index)) }

    // A move's errors are at its end, so one that's far from a grid's origin has to start there.
    is_from_grid = style.offset > 0.0 and min(pair.0, pair.1) == 0
    is_reversed = if is_from_grid { pair.1 == 0 } else { rng.chance(0.5) }
    (from, to) = if is_reversed { (pair.1, pair.0) } else { pair }
    truth = stops[from].inverse().then(stops[to])
    (covariance, drawn) = draw_errors(edit rng, style, is_extra)
    moves.push(
      shifted(Move3(truth.from, truth.to, truth.position, truth.rotation, covariance), drawn)
    )
  }

  moves
}

// Whether two tables match to within a share of their deviations, or else within `floor` of exact.
fn is_near_table(found: [[F64; 6]; 6], expected: [[F64; 6]; 6], share: F64, floor: F64) -> Bool {
  every i in 0..6 {
    every j in 0..6 {
      found[i][j].is_near(
        expected[i][j],
        share * (expected[i][i].sqrt() + floor) * (expected[j][j].sqrt() + floor),
      )
    }
  }
}

// A direction that's unknown may differ by a tiny share of its huge deviation as well.
fn expect_near(found: Move3, expected: Move3, allowed: F64) {
  for i, gap in error(pose(found), pose(expected)) {
    expect gap.abs() <= allowed + 1e-7 * expected.covariance.deviations()[i]
  }
}

fn each_style() -> Style {
  Style { setting: each(Setting.all), exact_chance: each(0.0, 0.3), is_square: each(false, true) }
}

test "the uncertainty between two frames is what the errors cause" {
  seed = each(0..seeds)
  style = Style { ..each_style(), noise: 0.0 }
  moves = draw_moves(seed, style)
  told = adjusted(style, moves).between("1", "5")
  var caused = [[0.0; 6]; 6]
  for index, move in moves {
    for source in move.covariance.sources {
      if source == [0.0; 6] { continue }
      var nudged = copy moves
      nudged[index] = shifted(move, scaled(source, 1e-4))
      found = adjusted(style, nudged).between("1", "5")
      caused = sum(caused, table_of(error(pose(found), pose(told)), 1e4))
    }
  }

  expect is_near_table(told.covariance.rows, caused, 1e-4, 1e-3)
}

test "a check is a move's disagreement with the network of all the others" {
  seed = each(0..seeds)

  // The two are worked out around different fits, so the errors are small, and so is what's huge.
  style = Style { ..each_style(), huge_chance: each(0.0, 0.2), huge: 10.0, noise: 1e-4 }
  moves = draw_moves(seed, style)
  for index, check in adjusted(style, moves).checks() {
    move = moves[index]
    others =
      moves[..index] + moves[index + 1..] + [Move3.identity(move.from), Move3.identity(move.to)]
    rest = adjusted(style, others) catch problem {
      expect if check is none { problem is :not_joined(..) } else { problem is :unknown_angle }
      continue
    }

    expected = rest.between(move.from, move.to).disagreement(move)
    expect check is some(sigmas) and sigmas.is_near(expected, 1e-2 * style.noise)
  }
}

test "adjusted moves close every loop, and keep each exact direction" {
  seed = each(0..seeds)
  style = Style { ..each_style(), huge_chance: each(0.0, 0.2), offset: each(0.0, 5e6) }
  moves = draw_moves(seed, style)
  network = adjusted(style, moves)
  allowed = 1e-13 * (100.0 + style.offset)
  for middle in 0..frames {
    joined_up = network.between("2", "{middle}").then(network.between("{middle}", "4"))
    expect all_near(error(pose(joined_up), pose(network.between("2", "4"))), [0.0; 6], allowed)
  }

  for move in moves {
    found = network.between(move.from, move.to)
    gaps = error(pose(found), pose(move))
    for i, deviation in move.covariance.deviations()[..3] {
      if deviation == 0.0 { expect gaps[i].abs() <= allowed }
    }

    for i, deviation in move.covariance.deviations() {
      expect found.covariance.deviations()[i] <= deviation * (1.0 + 1e-6) + allowed
    }
  }
}

test "neither the list's order nor the frames' names change the answer" {
  seed = each(0..seeds)
  style = Style { ..each_style(), huge_chance: each(0.0, 0.2) }
  moves = draw_moves(seed, style)
  network = adjusted(style, moves)
  prefixes = each(["", "", "", "", "", ""], ["f", "b", "e", "a", "d", "c"])
  other = adjusted(style, moves.reversed().map(move => {
    (from, to) = (prefixes[number(move.from)] + move.from, prefixes[number(move.to)] + move.to)
    Move3(from, to, move.position, move.rotation, move.covariance)
  }))

  (found, expected) =
    (other.between(prefixes[1] + "1", prefixes[5] + "5"), network.between("1", "5"))
  expect_near(found, expected, 1e-8)
  expect is_near_table(found.covariance.rows, expected.covariance.rows, 1e-6, 1e-6)

  // What a huge variance adds to the other equations is near the line between errors and rounding.
  allowed = if style.huge_chance > 0.0 { 1e-4 } else { 1e-6 }
  for index, check in other.checks().reversed() {
    expect (check else -1.0).is_near(network.checks()[index] else -1.0, allowed)
  }
}

test "a huge variance spoils nothing, however huge it is" {
  seed = each(0..seeds)
  style = Style { ..each_style(), huge_chance: 0.2, huge: 1e8 }
  network = adjusted(style, draw_moves(seed, style))
  other = adjusted(style, draw_moves(seed, Style { ..style, huge: each(1e12, 1e19, 1e150) }))

  // Unknown directions that are nearly the same magnify their rounding.
  allowed = if style.is_square { 0.02 } else { 1e-4 }
  for index, check in other.checks() {
    expect (check else -1.0).is_near(network.checks()[index] else -1.0, allowed)
  }

  (found, expected) = (other.between("1", "5"), network.between("1", "5"))
  for i, deviation in expected.covariance.deviations() {
    if deviation < 1.0 {
      expect found.covariance.deviations()[i].is_near(deviation, 1e-6)
    }
  }
}

test "with no loops, a move is what composing gives" {
  seed = each(0..seeds)
  style = Style { ..each_style(), huge_chance: each(0.0, 0.2), offset: each(0.0, 5e6) }
  moves = draw_moves(seed, style, 0)
  network = adjusted(style, moves)
  var chain = Move3.identity("5")
  while chain.to != "0" {
    step = moves[number(chain.to) - 1]
    chain = chain.then(if step.from == chain.to { step } else { step.inverse() })
    found = network.between("5", chain.to)
    allowed = 1e-14 * (100.0 + chain.position.length())
    expect all_near(error(pose(found), pose(chain)), [0.0; 6], allowed)
    expect is_near_table(found.covariance.rows, chain.covariance.rows, 1e-6, 1e-3)
  }

  expect network.checks().all(check => check is none)
}

test "two moves between the same frames give what fusing gives" {
  seed = each(0..seeds)
  style = Style { ..each_style(), huge_chance: each(0.0, 0.2) }
  var rng = random.new(seed), pair = List<Move3>()
  truth = draw_moves(seed, Style { ..style, offset: each(0.0, 5e6) }, 0)[0]
  for is_extra in [false, true] {
    (covariance, drawn) = draw_errors(edit rng, style, is_extra)
    pair.push(shifted(Move3("a", "b", truth.position, truth.rotation, covariance), drawn))
  }

  network = adjusted(style, pair)
  (found, expected) = (network.between("a", "b"), pair[0].fuse(pair[1], 1e9))

  // In space, they may differ by the square of the corrections.
  allowed = if style.is_in_plane() { 1e-8 } else { 1e-4 }
  expect_near(found, expected, allowed)
  expect is_near_table(found.covariance.rows, expected.covariance.rows, 1e-6, 1e-3)
  for check in network.checks() {
    expect check is some(sigmas) and sigmas.is_near(pair[0].disagreement(pair[1]), 200.0 * allowed)
  }
}

test "a flat network that's tilted in space, and exact across its plane, gives the plane's answer" {
  var rng = random.new(each(0..3))
  stops = walk(edit rng, 60, each(0.0, 0.5))
  var moves = traverse(edit rng, stops, [0.05, 0.02, 0.01])
  for _ in 0..12 {
    moves.push(measured(edit rng, stops, rng.below(60), rng.below(60), moves[0].covariance))
  }

  // Every frame's axes are tilted the same way, so no direction is exactly along one of them.
  tilt = random_rotation(edit rng)
  network = Network3(moves.map(move => tilted(on_flat_floor(move), tilt)), 6.0)
  flat = Network2(moves, 6.0)
  (found, expected) =
    (network.between("7", "40"), tilted(on_flat_floor(flat.between("7", "40")), tilt))
  expect_near(found, expected, 1e-9)
  expect is_near_table(found.covariance.rows, expected.covariance.rows, 1e-9, 0.0)
  for index, check in network.checks() {
    expect (check else -1.0).is_near(flat.checks()[index] else -1.0, 1e-7)
  }
}

fn tilted(move: Move3, tilt: Rotation) -> Move3 {
  before = Move3(move.from, move.from, Vec3.zero(), tilt, Covariance.exact())
  after = Move3(move.to, move.to, Vec3.zero(), tilt.inverse(), Covariance.exact())
  before.then(move).then(after)
}

test "shuffling the list changes not one bit" (seed: Int) {
  style = Style { setting: each(Setting.all), huge_chance: 0.2 }
  var rng = random.new(seed), order = List.filled_by(frames + 3, index => index)
  rng.shuffle(edit order)
  moves = draw_moves(rng.below(seeds), style)
  (network, other) =
    (adjusted(style, moves), adjusted(style, order.map(index => copy moves[index])))
  expect other.between("1", "5") == network.between("1", "5")
  expect other.checks() == order.map(index => network.checks()[index])
}
