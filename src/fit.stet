// Searches for the placing of a network's frames that fits its measurements best.
//
// The search moves a list of corrections, one for each equation, and keeps the loops closed as it
// goes. So its misfit is just the sum of their squares, in sigmas, and an exact direction is never
// weighed against the rest. Solving the linear equations over and over wouldn't do. A long traverse
// bends like a beam, which they don't see, and they can swing it from side to side for ever.

import random { Rng }
import ./curvature { Curvature, dot, length, plus, times }
import ./rounding { rounding_share }
import ./start { first_start, loosest_turn, other_start, random_sigmas }
import ./survey { Layout, Motion, Survey, gap_magnitude }

// An honest network needs about 10 to 100 layouts, and one with a gross blunder up to a few
// hundred.
const max_layouts = 1000

// How many layouts may go into closing the loops, at the start and after a step.
const first_closings = 100
const later_closings = 8

const max_halvings = 10

// No step turns a move further than this, since the linear equations say little about more.
const max_turn = 0.5

// The loops are closed well enough for a step once what's left is this share of the slope.
const closed_share = 0.01

// A long chain in space can magnify what's left into most of the slope. So a wary search goes on
// closing until a round changes the slope by less than this share.
const steady_share = 0.1

// Once the turns have settled, a slope this small is none, however far it would shift a position.
const settled_sigmas = 1e-6

// How far a search is pushed aside at its start, as a share of the corrections.
const nudge_share = 0.01

// The count of other starts is limited, and so is that count times the network's moves, so that
// they never cost more than one search of a network of that many.
const max_restarts = 20
const restarted_moves = 400

// A fit is poor if it's this many sigmas beyond what honest errors leave. Long, stiff legs can hold
// a search in one, though no move has turned far.
const poor_sigmas = 3.0

// Fits that are closer than this tie, and the earlier one is kept.
const tie_share = 1e-6

type Progress =
  | open     // The loops need more closing.
  | closed   // They're closed well enough to take a step.
  | settled  // They're closed but for rounding, and no slope is left, so the search is over.

// Corrections that a round of closing has left. The slope is the part of them that the loops don't
// call for, in sigmas, so it's zero at the best fit.
type Trial { layout: Layout, corrections: List<F64>, slope: List<F64>, progress: Progress }

// Where a search settled. It's contradicted if some exact directions still disagree.
type Fit { layout: Layout, sigmas: F64, is_contradicted: Bool }

// A search is wary once one of its steps has made the fit worse.
type Search { survey: read Survey, layouts_left: Size = max_layouts, is_wary: Bool = false }

spec fn Trial.fits(self, survey: Survey) -> Bool {
  @layout.fits(survey)
    and @corrections.size == @layout.gaps.size
    and @slope.size == @layout.gaps.size
}

// It's none if no search settles. Where a better fit could be far from the first start, a small
// network is also searched from other starts.
internal fn best_fit(survey: Survey) -> Layout? {
  claim if result is some(layout) { layout.fits(survey) }

  var rng = random.new(0)
  var best = descend(survey, try first_start(survey), edit rng)
  loosest = loosest_turn(survey)
  poor = honest_sigmas(survey) + poor_sigmas
  for _ in 0..min(max_restarts, restarted_moves / max(survey.moves.size, 1)) {
    sigmas = if best is some(fit) and not fit.is_contradicted { fit.sigmas } else { F64.infinity() }

    // A fit that may have turned a move far could have a rival that turns it the other way.
    may_turn_far = sigmas * loosest > max_turn

    // A poor fit may be stuck, but other starts can only free it if some angle can turn.
    may_be_stuck = sigmas > poor and loosest > 0.0
    if not may_turn_far and not may_be_stuck { break }

    start = other_start(survey, sigmas, loosest, edit rng)
    found = descend(survey, start, edit rng)
    if found is some(fit) and (best is not some(other) or fit.beats(other)) { best = found }
  }

  best.map(fit => fit.layout)
}

// About the sigmas that honest errors leave in a fit.
fn honest_sigmas(survey: Survey) -> F64 {
  loops = survey.tree.is_member.count(is_member => not is_member)
  F64(loops * survey.freedoms()).sqrt()
}

fn descend(survey: Survey, take start: List<F64>, edit rng: Rng) -> Fit? {
  proved require start.size == survey.extent.equations

  claim if result is some(fit) { fit.layout.fits(survey) }

  var search = Search { survey }, curvature = Curvature(start.size)
  var trial = try search.close(start, first_closings)

  // The slope is zero on a ridge too, where a symmetric network could otherwise stay balanced.
  size = nudge_share * search.sigmas(trial) / F64(trial.slope.size).sqrt()
  nudge = search.free_step(trial, random_sigmas(survey, edit rng, size))
  if search.close(plus(trial.corrections, nudge, 1.0), later_closings) is some(next) {
    trial = next
  }

  while trial.progress is not :settled {
    decreases search.layouts_left

    // If no step helps, the loops were too loosely closed to judge one, or the lessons were wrong.
    trial = search.improve(trial, edit curvature) else {
      curvature = Curvature(curvature.size)
      try search.close(trial.corrections, first_closings)
    }
  }

  last_step = survey.from_sigmas(trial.slope)
  trial = try search.close(plus(trial.corrections, last_step, -1.0), first_closings)
  layout = try search.lay_out(trial.corrections)
  is_contradicted = layout.elimination.is_contradicted(layout.gaps)
  Fit { layout, sigmas: search.sigmas(trial), is_contradicted }
}

fn Fit.beats(self, other: Fit) -> Bool {
  if @is_contradicted != other.is_contradicted { return other.is_contradicted }
  @sigmas < (1.0 - tie_share) * other.sigmas
}

// Takes the step that should reach the best fit, or as much of it as makes the fit better.
fn Search.improve(edit self, trial: Trial, edit curvature: Curvature) -> Trial? {
  proved require trial.fits(@survey) and curvature.size == @survey.extent.equations

  claim identical(@survey, old @survey) and curvature.size == old curvature.size
  claim if result is some(next) { next.fits(@survey) }
  claim @layouts_left + (if result is none { 0 } else { 1 }) <= old @layouts_left

  var step = @free_step(trial, curvature.step_for(trial.slope))
  for _ in 0..max_halvings {
    if @close(plus(trial.corrections, step, 1.0), later_closings) is some(next) {
      sigmas = @survey.in_sigmas(step)
      if @is_better(trial, next, sigmas) {
        curvature.learn(sigmas, plus(next.slope, trial.slope, -1.0))
        return next
      }

      @is_wary = true
    }

    step = times(step, 0.5)
  }

  none
}

// The slopes decide a rise that's too small to trust. It may be rounding, and in space the slope is
// only right to within the turns in the corrections, so it doesn't lead quite to the least misfit.
fn Search.is_better(self, trial: Trial, next: Trial, step: [F64]) -> Bool {
  proved require trial.fits(@survey) and next.fits(@survey) and step.size == trial.slope.size

  rise = @sigmas(next) - @sigmas(trial)
  doubt = tie_share * (1.0 + @sigmas(trial))
    + length(step) * @survey.largest_change(trial.corrections).turn
  rise <= 0.0 or (rise <= doubt and dot(plus(trial.slope, next.slope, 1.0), step) <= 0.0)
}

// Closes the loops a round at a time, until a step can be taken or none is needed.
fn Search.close(edit self, take start: List<F64>, max_rounds: Size) -> Trial? {
  proved require start.size == @survey.extent.equations

  claim identical(@survey, old @survey)
  claim if result is some(trial) { trial.fits(@survey) }
  claim @layouts_left + (if result is none { 0 } else { 1 }) <= old @layouts_left

  var corrections = take start, last_slope = @survey.no_corrections()
  for round in 1..=max_rounds {
    trial = try @close_once(corrections)
    is_ready = match trial.progress {
      :open => false
      :closed => round == max_rounds or @trusts(trial.slope, last_slope)
      :settled => true
    }

    if is_ready { return trial }
    (corrections, last_slope) = (take trial.corrections, take trial.slope)
  }

  none
}

// Adds the least that should close the loops, which is one round of Newton's method.
fn Search.close_once(edit self, take start: List<F64>) -> Trial? {
  proved require start.size == @survey.extent.equations

  claim identical(@survey, old @survey)
  claim if result is some(trial) { trial.fits(@survey) }
  claim @layouts_left + (if result is none { 0 } else { 1 }) <= old @layouts_left

  var corrections = take start
  @survey.shorten_turns(edit corrections)
  layout = try @lay_out(corrections)
  closing = layout.elimination.unexplained(plus(layout.gaps, corrections, -1.0))
  spare = layout.elimination.explained(corrections)
  slope = @survey.in_sigmas(spare)
  progress = @progress(layout, closing, spare, length(slope))
  share = allowed_share(@survey.largest_change(closing).turn)
  Trial { layout, corrections: plus(corrections, closing, share), slope, progress }
}

// Judges a round by the `closing` that the loops still called for, and by the `spare` corrections
// that they didn't. `steepness` is the length of the slope.
fn Search.progress(self, layout: Layout, closing: [F64], spare: [F64], steepness: F64) -> Progress {
  proved require layout.fits(@survey)
  proved require closing.size == layout.gaps.size and spare.size == layout.gaps.size

  noise = @noise(layout)
  needed = @survey.largest_change(closing)
  if needed.shift <= noise.shift and needed.turn <= noise.turn {
    // A position that's barely known has a slope that's mostly rounding. The last step is exact for
    // it anyway, since only turns make the equations nonlinear.
    Motion { shift, turn } = @survey.largest_change(spare)
    has_no_slope = turn <= noise.turn and (shift <= noise.shift or steepness <= settled_sigmas)
    return if has_no_slope { :settled } else { :closed }
  }

  is_small = length(@survey.in_sigmas(closing)) <= closed_share * steepness
  if is_small and allowed_share(needed.turn) == 1.0 { :closed } else { :open }
}

// A wary search only trusts a slope that the last round of closing barely changed.
fn Search.trusts(self, slope: [F64], last_slope: [F64]) -> Bool {
  proved require last_slope.size == slope.size

  not @is_wary or length(plus(slope, last_slope, -1.0)) <= steady_share * length(slope)
}

// A search that strays until it overflows says nothing about the size of the answer.
fn Search.lay_out(edit self, corrections: [F64]) -> Layout? {
  proved require corrections.size == @survey.extent.equations

  claim identical(@survey, old @survey)
  claim if result is some(layout) { layout.fits(@survey) }
  claim @layouts_left + (if result is none { 0 } else { 1 }) <= old @layouts_left

  @layouts_left = try Size.of(@layouts_left - 1)
  @survey.lay_out(corrections) catch _ { none }
}

// The part of a step, given in sigmas, that leaves the loops closed and turns no move too far.
fn Search.free_step(self, trial: Trial, sigmas: [F64]) -> List<F64> {
  proved require trial.fits(@survey) and sigmas.size == trial.slope.size

  claim result.size == sigmas.size

  step = trial.layout.elimination.explained(@survey.from_sigmas(sigmas))
  times(step, allowed_share(@survey.largest_change(step).turn))
}

// How much of a step may be taken, if the whole of it would turn some move this far.
fn allowed_share(turn: F64) -> F64 {
  if turn > max_turn { max_turn / turn } else { 1.0 }
}

// The square root of the misfit.
fn Search.sigmas(self, trial: Trial) -> F64 {
  proved require trial.fits(@survey)

  length(@survey.in_sigmas(trial.corrections))
}

// How far the rounding in the loops' gaps could move the fit. No search can settle any closer.
fn Search.noise(self, layout: Layout) -> Motion {
  proved require layout.fits(@survey)

  // Each layout draws afresh, since one draw can all but cancel.
  var rng = random.new(@layouts_left), gaps = @survey.no_corrections()
  for index, move in @survey.moves {
    for k, component in move.components {
      gaps[6 * index + k] = rounding_share * gap_magnitude(component, layout.reach) * rng.normal()
    }
  }

  Motion { shift, turn } = @survey.largest_change(layout.elimination.unexplained(gaps))
  Motion { shift: shift + rounding_share * layout.reach, turn: turn + rounding_share }
}
