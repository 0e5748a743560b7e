// A network's measurements, and the linear equations that they give around a placing of its frames.
//
// Each component of each move is one equation, numbered 6 * move + component. A frame's unknowns
// are a shift and a small turn about its anchor, along the axes of frame 0.

import math { pi }
import vectors { Vec3, vec3 }
import ./components { Component }
import ./elimination { Elimination }
import ./fronts { Column, Extent, Front, Levers, Row, rows_fit }
import ./graph { Graph, Link }
import ./measurements { Amounts, Measurement, Placement }
import ./ordering { elimination_places }
import ./parts { joined, split }
import ./problem { Problem }
import ./rounding { Magnitudes, rounding_share, stand_in_share }
import ./tree { Tree }

// Keeps an exact equation's deviation above zero where every frame is at the origin.
const least_reach = 1e-100

// `tree` places the frames, and takes level moves first. The exact equations around a loop on a
// flat floor only repeat each other while it's flat. If its frames could tilt apart, however
// slightly, those would pin their places on the floor as well.
internal type Survey {
  internal readonly moves: List<Measurement>,
  internal readonly graph: Graph,
  internal readonly tree: Tree,
  internal readonly deviations: List<F64>,  // For each equation. None is zero.
  places: List<Size>,                       // The frame that has the last place is held still.
  anchors: List<Size>,                      // For each frame, the one whose origin it turns about.
  levers: Levers,
  middle_lever: F64,
  internal readonly extent: Extent,
}
  claim @graph.links.size == @moves.size and @tree.fits(@graph)
  claim @deviations.size == 6 * @moves.size and @extent.equations == @deviations.size
  claim @places.size == @graph.frames.size and @extent.unknowns <= 6 * @places.size
  claim @anchors.size == @places.size and every anchor in @anchors { anchor < @places.size }

// One placing of the frames.
internal data Layout {
  moves: List<Placement>,
  frames: List<Placement>,
  reach: F64,       // The largest coordinate that they were worked out from.
  gaps: List<F64>,  // For each equation, how far the frames are from what was measured.
  elimination: Elimination,
}

// How far a move is shifted, and how far it's turned.
internal data Motion { shift: F64, turn: F64 }

internal spec fn Layout.fits(self, survey: Survey) -> Bool {
  @moves.size == survey.moves.size
    and @frames.size >= survey.graph.frames.size
    and @gaps.size == survey.extent.equations
    and @elimination.extent == survey.extent
}

// It's none if the moves don't join all of the frames.
internal fn Survey.new(take moves: List<Measurement>) -> Survey? {
  claim if result is some(survey) { survey.moves.size == moves.size }

  graph = Graph(moves)
  tree = try Tree(graph, moves, :level)
  var longest = least_reach
  for move in moves { longest = max(longest, move.reach) }
  var shortest = longest, deviations = List.filled(6 * moves.size, 1.0)
  for index, move in moves {
    lever = move.placement.position.max_abs_component()
    if lever > rounding_share * longest { shortest = min(shortest, lever) }
    for k, component in move.components {
      least = stand_in_share * gap_magnitude(component, longest)
      deviations[6 * index + k] = max(component.deviation, least)
    }
  }

  places = elimination_places(graph.frames.size, graph.links, tree.arrivals)
  levers = Levers { shortest, longest }
  anchors = anchors_of(graph)
  middle_lever = middle_lever_of(moves, graph, tree, anchors, longest)
  extent = Extent { equations: deviations.size, unknowns: 6 * max(places.size - 1, 0) }
  Survey { moves, graph, tree, deviations, places, anchors, levers, middle_lever, extent }
}

// A frame turns about its own origin, unless no move ends there. A grid's origin is far from all
// that's measured, and the rounding in levers that long would hide which exact equations are alike.
fn anchors_of(graph: Graph) -> List<Size> {
  claim result.size == graph.frames.size and every anchor in result { anchor < graph.frames.size }

  var anchors = List<Size>.filled_by(graph.frames.size, frame => frame)
  links = graph.links.filter(link => link.from != link.to)
  for link in links { anchors[link.from] = link.to }
  for link in links { anchors[link.to] = link.to }
  anchors
}

// A length by which to compare turns with shifts, whatever the unit is and wherever a grid's origin
// lies. It's the geometric mean of the levers in the equations.
fn middle_lever_of(
  moves: [Measurement],
  graph: Graph,
  tree: Tree,
  anchors: [Size],
  reach: F64,
) -> F64 {
  proved require graph.links.size == moves.size and tree.fits(graph)
  proved require anchors.size == graph.frames.size
  proved require every anchor in anchors { anchor < graph.frames.size }

  frames = tree.place(moves.map(move => move.placement))
  var levers = List<F64>()
  for index, link in graph.links {
    arm = frames[link.to].position - frames[anchors[link.from]].position
    lever = max(arm.max_abs_component(), moves[index].own_lever())
    if lever > rounding_share * reach { levers.push(lever) }
  }

  if levers.is_empty() { reach } else { (levers.sum(lever => lever.ln()) / F64(levers.size)).exp() }
}

// How many equations each move gives: three in the plane, and six in space.
internal fn Survey.freedoms(self) -> Size {
  claim result <= 6

  if @moves.is_empty() { 0 } else { @moves[0].components.size }
}

// A number for each equation, all zero.
internal fn Survey.no_corrections(self) -> List<F64> {
  claim result.size == @extent.equations

  List.filled(@deviations.size, 0.0)
}

// Places the frames by the tree's moves, with these corrections, which are one for each equation.
// It's none if rounding has swamped the equations, so that they no longer settle every unknown.
internal fn Survey.lay_out(self, corrections: [F64]) -> Layout? fails Problem {
  proved require corrections.size == @extent.equations

  claim if succeeds { result is not some(layout) or layout.fits(self) } else { fails :overflow }

  var moves = List<Placement>(), reach = @levers.longest
  for index, move in @moves { moves.push(move.corrected(amounts_at(corrections, index))) }
  frames = @tree.place(moves)
  for frame in frames {
    if not frame.position.is_finite() { fail :overflow }
    reach = max(reach, frame.position.max_abs_component())
  }

  var gaps = copy corrections, equations = List<Front>()
  for index, link in @graph.links {
    equations.push(@equations(index, frames, reach))
    if @tree.is_member[index] { continue }
    moves[index] = frames[link.from].move_to(frames[link.to])
    for k, gap in @moves[index].correction_to(moves[index]) {
      if not gap.is_finite() { fail :overflow }
      gaps[6 * index + k] = gap
    }
  }

  elimination = Elimination(@extent, equations, Levers { ..@levers, longest: reach })
  if elimination.rank() != @extent.unknowns / 6 * @freedoms() { return none }
  Layout { moves, frames, reach, gaps, elimination }
}

// The furthest that a change in the corrections shifts one of the tree's moves, and turns one.
internal fn Survey.largest_change(self, change: [F64]) -> Motion {
  proved require change.size == @extent.equations

  var largest = Motion { shift: 0.0, turn: 0.0 }
  for index, move in @moves {
    if not @tree.is_member[index] { continue }
    (shift, turn) = split(move.effect(amounts_at(change, index)))
    largest.shift = max(largest.shift, shift.max_abs_component())
    largest.turn = max(largest.turn, turn.max_abs_component())
  }

  largest
}

// Takes any of the tree's corrections that has passed a half turn the short way around instead.
internal fn Survey.shorten_turns(self, edit corrections: [F64]) {
  proved require corrections.size == @extent.equations

  for index, move in @moves {
    amounts = amounts_at(corrections, index)
    if not @tree.is_member[index] or split(move.effect(amounts)).1.length() <= pi { continue }
    for k, amount in move.correction_to(move.corrected(amounts)) {
      corrections[6 * index + k] = amount
    }
  }
}

internal fn Survey.in_sigmas(self, amounts: [F64]) -> List<F64> {
  proved require amounts.size == @extent.equations

  claim result.size == amounts.size

  List.filled_by(amounts.size, i => amounts[i] / @deviations[i])
}

internal fn Survey.from_sigmas(self, sigmas: [F64]) -> List<F64> {
  proved require sigmas.size == @extent.equations

  claim result.size == sigmas.size

  List.filled_by(sigmas.size, i => sigmas[i] * @deviations[i])
}

// The sources of error in the move between two frames, at the best fit.
internal fn Survey.sources(self, layout: Layout, link: Link) -> List<[F64; 6]> {
  proved require layout.fits(self) and link.is_among(@graph.frames.size)

  var effects = List.filled(6 * @places.size, [0.0; 6])
  for (column, slope) in @slopes(link, layout.frames) { effects[column] = slope }
  (shift, turn) =
    (Magnitudes { shift: 1.0, turn: layout.reach }, Magnitudes { shift: 0.0, turn: 1.0 })
  layout.elimination.sources(effects, [shift, shift, shift, turn, turn, turn])
}

// A move's check is the size of the blunder in it that would best explain the residuals.
internal fn Survey.check(self, layout: Layout, index: Size, mixed: [F64]) -> F64 {
  proved require layout.fits(self) and index < @moves.size and mixed.size == @extent.equations

  var effects = List.filled(mixed.size, [0.0; 6])
  for k, component in @moves[index].components { effects[6 * index + k] = component.weights }
  layout.elimination.blunder_sigmas(effects, mixed, Levers { ..@levers, longest: layout.reach })
}

fn Survey.equations(self, index: Size, frames: [Placement], reach: F64) -> Front {
  proved require index < @moves.size and frames.size >= @graph.frames.size

  claim result.extent == @extent

  slopes = @slopes(@graph.links[index], frames)
  var rows = List<Row>()
  for k, component in @moves[index].components {
    invariant rows_fit(rows, slopes.size, @extent.equations)

    id = 6 * index + k
    values = slopes.map(((_, slope)) => component.amount(slope))
    rows.push(Row {
      id,
      values,
      deviation: @deviations[id],
      magnitudes: @magnitudes_of(component, reach),
    })
  }

  Front(@extent, slopes.map(((column, _)) => column), rows)
}

// What a unit of each unknown does to the move between two frames, in that move's own axes.
fn Survey.slopes(self, link: Link, frames: [Placement]) -> List<(Column, [F64; 6])> {
  proved require link.is_among(@graph.frames.size) and frames.size >= @graph.frames.size

  claim every slope in result { 0 <= slope.0 < @extent.unknowns }

  if link.from == link.to { return [] }
  back = frames[link.from].rotation.inverse()
  end = frames[link.to].position
  from_lever = back.apply(end - frames[@anchors[link.from]].position)
  to_lever = back.apply(end - frames[@anchors[link.to]].position)
  (from, to) = (6 * @places[link.from], 6 * @places[link.to])
  var slopes = List<(Column, [F64; 6])>()
  for i, world_axis in [vec3(1.0, 0.0, 0.0), vec3(0.0, 1.0, 0.0), vec3(0.0, 0.0, 1.0)] {
    axis = back.apply(world_axis)
    slopes.push((from + i, joined(-axis, Vec3.zero())))
    slopes.push((from + 3 + i, joined(from_lever.cross(axis), -axis)))
    slopes.push((to + i, joined(axis, Vec3.zero())))
    slopes.push((to + 3 + i, joined(axis.cross(to_lever), axis)))
  }

  slopes.retain(((column, _)) => column < @extent.unknowns)
  slopes
}

// One move's part of a list that has a number for each equation.
fn amounts_at(values: [F64], move: Size) -> Amounts {
  proved require 6 * move + 6 <= values.size

  var amounts = [0.0; 6]
  for k in 0..6 { amounts[k] = values[6 * move + k] }
  amounts
}

// A lever has the rounding of the coordinates that it's the difference of, as a gap does. And it
// can turn the rounding in an angle's coefficients into some in the shifts'.
fn Survey.magnitudes_of(self, component: Component<6>, reach: F64) -> Magnitudes {
  (shift, turn) = split(component.weights)
  Magnitudes {
    shift: max(shift.max_abs_component(), turn.max_abs_component() / @middle_lever),
    turn: gap_magnitude(component, reach),
  }
}

// The size of the numbers that a component's gap is worked out from.
internal fn gap_magnitude(component: Component<6>, reach: F64) -> F64 {
  (shift, turn) = split(component.weights)
  max(shift.max_abs_component() * reach, turn.max_abs_component())
}
