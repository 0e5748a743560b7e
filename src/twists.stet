// Compares and fuses two Move3s that may be turned far apart. Each first twists about the axis that
// it's unsure of, so that an unknown heading doesn't distort their tilts.

part of move3

// Each round of fusion about squares the angle that's left, so even a half turn needs only a few.
const max_fusion_rounds = 16

// Most gaps settle in two or three rounds, but one can take dozens if both headings are loose and
// their errors vary with the tilts'.
const max_settling_rounds = 64

// A gap is settled once another round would change it by less than this many standard deviations,
// and less than this angle. If each estimate knows what the other doesn't, no change is many
// deviations wide, and yet their fusion is precise.
const settled_sigmas = 1e-4
const settled_angle = 1e-7

// Rotations that are this many times their combined deviation apart disagree by at least half as
// many sigmas however they twist, so no time is spent on settling their gap.
const hopeless_deviations = 40.0

// An estimate has a free axis if its rotation's variances add up to over a square radian, and this
// share of that is about the one axis. That only chooses where settling starts, and refuses
// nothing. An unknown angle, in swings.stet, has to be over a radian by itself, and a move can have
// three.
const free_variance = 1.0
const free_share = 0.9

// Each round shrinks the error in a free axis by the ratio of the other variances to its own.
const axis_rounds = 3

// The difference between the two estimates' errors. The direct turn from one to the other is only
// that to first order: across a half turn of heading, it swings their tilts around and stretches
// them by half. So each estimate makes the twist that its share of the gap calls for, and the rest
// is measured from there. That changes the shares, so it's repeated until they settle.
fn Move3.gaps(self, other: Move3, fusion: Fusion<6>) -> [F64; 6] {
  claim succeeds

  shift = other.position - @position
  direct = @rotation.turn_to(other.rotation)
  deviation = (rotation_variance(@covariance) + rotation_variance(other.covariance)).sqrt()
  if direct.length() > hopeless_deviations * deviation { return joined(shift, direct) }

  start = @closest_gap(other) else direct

  // Twists that never settle don't bring the two together, so they may not excuse their gap. Some
  // even grow until they overflow.
  settled = @settle(other, fusion, start) catch :overflow { none }
  joined(shift, settled else start)
}

fn Move3.settle(self, other: Move3, fusion: Fusion<6>, start: Vec3<F64>) -> Vec3<F64>?
    fails Problem {
  claim if fails { fails :overflow }

  var gap = start
  for _ in 0..max_settling_rounds {
    (_, turn) = split(fusion.weigh(joined(other.position - @position, gap)).correction)
    next = @gap_by_twists(other, @twist(turn), other.twist(turn - gap))
    is_settled = (next - gap).length() <= settled_angle
      and fusion.weigh(joined(Vec3.zero(), next - gap)).sigmas <= settled_sigmas
    if is_settled { return gap }
    gap = next
  }

  none
}

// If each estimate has a free axis, this is their gap by way of the twists that bring them
// closest. The direct turn won't do for those: to first order, opposite twists about two nearly
// equal axes add up to a tilt of any size, but real ones come back around.
fn Move3.closest_gap(self, other: Move3) -> Vec3<F64>? {
  (own_axis, other_axis) = (try @free_axis(), try other.free_axis())
  (first, second) = @rotation.closest_twists(own_axis, other.rotation, other_axis)
  @gap_by_twists(other, first, second)
}

// The gap that's made of a twist of each estimate, and the direct turn that's left between them.
fn Move3.gap_by_twists(self, other: Move3, first: Vec3<F64>, second: Vec3<F64>) -> Vec3<F64> {
  first - second + @rotation.turned(first).turn_to(other.rotation.turned(second))
}

// The one axis about which this estimate could be turned almost any way, if there is one.
fn Move3.free_axis(self) -> Vec3<F64>? {
  variance = rotation_variance(@covariance)
  if variance <= free_variance { return none }
  errors = @covariance.sources.map(source => split(source).1)
  var axis = direction(try errors.max_by(error => error.max_abs_component()))
  for _ in 0..axis_rounds { axis = direction(@twist(axis)) }
  if errors.sum(error => error.dot(axis).powi(2)) > free_share * variance { axis } else { none }
}

// The part of a turn that's about the axis this estimate is unsure of, such as an unknown heading.
// That axis is the turn times the covariance, so if all axes are alike, it's the whole turn.
fn Move3.twist(self, turn: Vec3<F64>) -> Vec3<F64> {
  along = direction(turn)
  var pull = Vec3<F64>.zero()
  for source in @covariance.sources {
    (_, error) = split(source)
    pull += error * error.dot(along)
  }

  axis = direction(pull)
  axis * axis.dot(turn)
}

// This estimate's rotation after a turn that's made in two parts: the twist first, and then the
// rest.
fn Move3.rotation_after(self, turn: Vec3<F64>) -> Rotation {
  twist = @twist(turn)
  @rotation.turned(twist).turned(turn - twist)
}

// Moves each estimate toward the other by its share of the gap. Turns don't commute, so the
// rotations miss each other slightly, and what's left is shared out in the same way until it stops
// shrinking. So each only ever turns as its own covariance allows: a good tilt survives a useless
// heading.
fn Move3.meet(
  self,
  other: Move3,
  fusion: Fusion<6>,
  gaps: [F64; 6],
  correction: [F64; 6],
) -> (Vec3<F64>, Rotation) fails Problem {
  claim if fails { fails :overflow }

  (_, gap) = split(gaps)
  (own_shift, own_turn) = split(correction)
  var position = @position + own_shift
  var first = @rotation_after(own_turn), second = other.rotation_after(own_turn - gap)
  var turn_left = first.turn_to(second)
  for _ in 0..max_fusion_rounds {
    if turn_left.length() <= rounding_angle { break }
    (shift, turn) = split(fusion.weigh(joined(Vec3.zero(), turn_left)).correction)
    position += shift
    first = first.turned(turn)
    second = second.turned(turn - turn_left)
    angle_before = turn_left.length()
    turn_left = first.turn_to(second)
    if turn_left.length() >= angle_before { break }
  }

  (position, first.turned(turn_left / 2.0))
}

// A unit vector, or zero if there's none. Scaling first keeps a huge variance from overflowing.
fn direction(vector: Vec3<F64>) -> Vec3<F64> {
  largest = vector.max_abs_component()
  if largest == 0.0 { Vec3.zero() } else { (vector / largest).normalize_or_zero() }
}
