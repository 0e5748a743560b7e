# poses

Positions and headings, in two or three dimensions, that carry their covariance through composition, inversion, interpolation and fusion, with a test of whether two estimates can describe the same thing. A whole network of moves can be adjusted at once.

Add it to your project with `stet add PATH_TO_THIS_FOLDER local/poses`. demo/main.stet is a longer example than this one.

```stet
import local/poses { Covariance, Move2, Point2 }
import vectors { vec2 }

fn main() {
  // Each leg is good to 5 cm forward, 2 cm sideways and 0.01 radians.
  odometry = Covariance.from_deviations([0.05, 0.02, 0.01])
  first = Move2("dock", "door", vec2(10.0, 0.0), 0.0, odometry)
  second = Move2("door", "robot", vec2(100.0, 0.0), 0.0, odometry)
  robot = first.then(second)

  // The first leg's heading error has become a meter of sideways error.
  Console.print(robot.covariance.deviations()[1].to_fixed(2))  // 1.00

  // This threshold lets through 99% of estimates that really are of the same thing.
  fix = Move2("dock", "robot", vec2(110.0, 0.8), 0.0, Covariance.from_deviations([0.2, 0.2, 0.05]))
  fused = robot.fuse(fix, poses.sigmas_for(0.99, 3)) catch :disagreement(..) {
    Console.print("the fix doesn't match the odometry")
    return
  }

  crate = Point2("robot", vec2(2.0, 0.0), Covariance.exact())
  ellipse = fused.transform(crate).ellipse(poses.sigmas_for(0.95, 2))
  Console.print("{ellipse.center.y.to_fixed(2)} +/- {ellipse.major_radius.to_fixed(2)}")  // 0.78 +/- 0.49
}
```

## The calls
`Move2` and `Move3` have the same methods, and so do `Network2` and `Network3`, and `Point2` and `Point3`, apart from their ellipses and top views. A call that's refused fails with a `Problem`.

| Call | What it gives |
|-|-|
| `Covariance(rows)`, `.from_deviations(…)`, `.exact()` | A covariance. Read it with `rows` and `deviations()`. |
| `Move2(from, to, position, heading, covariance)` | Where the frame `to` is, as seen from the frame `from`. |
| `Move3(from, to, position, rotation, covariance)` | The same in space. |
| `Rotation.about(axis, angle)`, `.from_yaw_pitch_roll(…)`, `.from_quaternion(w, x, y, z)` | A rotation. Read it with `w`, `x`, `y` and `z`, `vector()` or `apply(v)`. |
| `Move2.identity(frame)` | No move at all, to start a chain with. |
| `a.then(b)` | One move and then the other. `a.to` has to be `b.from`. See also "Unknown angles", below. |
| `move.inverse()` | The move back. |
| `a.interpolate(b, fraction, to)` | A move that ends between the ends of two others, in a straight line. |
| `move.partway(fraction, to)` | The first part of one move, with that fraction of its error. |
| `Point2(frame, position, covariance)` | A position with no heading. |
| `move.transform(point)`, `move.end_point()` | A point in `move.to`, or that frame's origin, as seen from `move.from`. |
| `move3.top_view()` | The move as a Move2, seen down its starting frame's z axis. See "A move from above", below. |
| `a.disagreement(b)`, `a.agrees_with(b, max_sigmas)` | How many sigmas apart two estimates of a move or a point are, and whether that's close enough. |
| `a.fuse(b, max_sigmas)` | The two combined. It fails with `:disagreement` if they're further apart than that. |
| `point2.ellipse(sigmas)`, `point3.ellipsoid(sigmas)` | The region where the point probably is. `point3.top_view()` gives a Point2. |
| `Network2(moves, max_sigmas)` | Measured moves, adjusted to their best fit. See "Adjusting a network", below. |
| `network.between(from, to)` | The adjusted move from any frame to any other. |
| `network.checks()`, `network.frames()` | Each move's check, in the list's order, and the frames' names, sorted. |
| `sigmas_for(probability, dimensions)` | The sigmas that hold an error with that probability. |

## What the numbers mean
- **Angles are in radians,** counterclockwise. Lengths are in any one unit.
- **A move's errors are in its starting frame.** A Move2's covariance is of (x, y, heading). A Move3's is of (x, y, z) and then small turns about those three fixed axes. A variance may be zero, for what's exact, or huge, for what's unknown. Keep a huge deviation within 1e12 times the smallest one that matters, since a chain that adds or cancels two huge errors leaves their rounding in the rest.
- **Sigmas are a Mahalanobis distance,** and not its square. An ellipse of 2 sigmas holds only 86% of errors, so use `sigmas_for`.
- **The two sides of a call have to have independent errors,** and the package can't tell if they don't. Fusing an estimate with one that it helped to make gives false confidence. To find a place between two stops of one chain, write `stop.then(step.partway(0.5, "halfway"))`, and don't `interpolate` between the stops.
- **Uncertainty is carried to first order.** As a heading's error grows to several degrees, the true region bends into a banana, and the ellipse holds less of it than it says. An estimate that's exact in some direction can be contradicted by such a bend, so give it a small error there. Beyond a radian, the angle is unknown, and the rule below applies.
- **A Move3 may have an unknown heading,** or an unknown angle about any other one axis. Give that a huge variance, and its tilt is compared and fused correctly however far off its heading is. Its tilt errors stay about the starting frame's axes, so give both the same deviation.
- **A compass may have an unknown roll and pitch,** as long as the tilt that it gives is within about 90° of the truth. Far beyond that, its comparison and fusion can be wrong.
- **Two Move3s that are both unsure by tens of degrees are harder.** If their unsure axes are within a degree or so, but not the same, don't trust the fused angle about that axis: it can claim more than is known, and depend on order. That includes the inverses of two tilt readings, so fuse those before you invert them. And `disagreement` can be too high or too low if a gap in tilt could swing both headings, as for about one pair in 700 whose tilt and heading errors are strongly tied.

## Unknown angles
A step after an unknown angle could end anywhere on a circle, which no covariance describes. So `then`, `transform` and `inverse` fail with `:unknown_angle` by this rule:
- Look at the move that the call is made on. A Move2's heading is **unknown** if its deviation is over 1 radian. A Move3 has an unknown angle about each principal axis of its rotation's covariance whose deviation is over 1 radian. That may have been given, or have grown along a chain.
- The **swing** is the furthest that the answer's position moves, to first order, for one radian of error in the unknown angles. It counts the steps that were already added, so short steps don't escape it. A swing that's only rounding counts as none.
- The call is refused if the swing is more than the smallest deviation, in any direction, of the answer's position.
- A step or a point at its frame's origin is never refused for this, and neither is `end_point`. An unknown angle in the second move of `then` swings nothing.
- `:wrong_frame` comes first.

If a chain has several uncertain turns about one axis, they make one angle, and each step counts by the share of that angle's variance that came before it. A move keeps no history, so a second unknown turn can hide the swing of the steps before it.

Find the angle first, by fusing. With an off-center GNSS antenna, carry your estimate out to the antenna, fuse it with the fix there, and then step back:

```stet
import local/poses { Covariance, Move2 }
import math { pi }
import vectors { vec2 }

fn main() {
  robot = Move2("map", "robot", vec2(0.0, 0.0), pi / 2.0, Covariance.from_deviations([1.0, 1.0, 0.01]))
  back = Move2("antenna", "robot", vec2(-1.0, 0.0), 0.0, Covariance.exact())

  // The fix has no heading, so fix.then(back) would fail with :unknown_angle.
  fix = Move2("map", "antenna", vec2(0.0, 1.0), 0.0, Covariance.from_deviations([0.02, 0.02, 1e6]))
  found = robot.then(back.inverse()).fuse(fix, 3.37).then(back)

  [x, y, heading] = found.covariance.deviations()
  Console.print("{found.position.length().to_fixed(4)} from the origin")  // 0.0000 from the origin
  Console.print("{x.to_fixed(4)} {y.to_fixed(4)} {heading.to_fixed(4)}")  // 0.0224 0.0200 0.0100
}
```

## A move from above
`move3.top_view()` gives a Move2 with the same frames, x and y. Its heading is where the ending frame's x axis points, seen from above, which is the yaw if the pitch is less than 90° either way. If that axis is within 1e-9 radians of straight up or down, the call fails with `:no_heading`. Its only other failure is `:overflow`, and an unknown heading stays unknown.

**Compose in space first,** since top views compose as their moves do only if the frame between them is level. Even then, they'd miss how that frame's tilt errors swing a change in height.

```stet
import local/poses { Covariance, Move2, Move3, Rotation }
import vectors { vec2, vec3 }

fn main() {
  tracking = Covariance.from_deviations([0.05, 0.02, 0.1, 0.003, 0.004, 0.01])
  first = Move3("map", "door", vec3(10.0, 0.0, 1.0), Rotation.identity(), tracking)
  second = Move3("door", "scanner", vec3(100.0, 0.0, 2.0), Rotation.identity(), tracking)
  view = first.then(second).top_view()

  fix = Move2("map", "scanner", vec2(110.0, 0.8), 0.0, Covariance.from_deviations([0.2, 0.2, 0.05]))
  Console.print(view.fuse(fix, 3.37).position.y.to_fixed(2))  // 0.77
}
```

- **The covariance is the table's part for x, y and the turn about z,** with their correlations. If the move has no pitch, or no tilt errors, then height, roll and pitch are all left out.
- **A pitched move's tilt errors count toward its heading,** since a tilt swings a sloping x axis sideways, by the tangent of the pitch. At 60°, with 0.02 radians of error in each tilt and 0.01 about z, the heading is good to 0.036. So the heading may be unknown if the axis is nearly vertical, or if it slopes and the tilts are unknown.
- **That's to first order.** If a tilt error could bring the x axis near the vertical, the heading can be further off than it says, even for a level move. The heading's rounding grows near the vertical too, so within 0.1° of it, give an exact heading a small error.

## Adjusting a network
Give a list of measured moves with independent errors. They may form chains, branches, loops, and repeats in either direction. The frames are placed where the squares of the moves' disagreements add up to least, and exact directions are kept, so control stations can be exact moves from a grid.

```stet
import local/poses { Covariance, Move2, Network2 }
import vectors { vec2 }

fn leg(from: Str, to: Str, x: F64, y: F64, degrees: F64) -> Move2 {
  Move2(from, to, vec2(x, y), degrees.to_radians(), Covariance.from_deviations([0.05, 0.02, 0.01]))
}

fn main() {
  legs = [
    leg("A", "B", 40.0, 0.0, 90.0),
    leg("B", "C", 25.0, 0.0, 90.0),
    leg("C", "D", 40.0, 0.0, 90.0),
    leg("D", "A", 25.3, 0.2, 91.0),
  ]

  // This threshold accepts at least 99% of honest surveys.
  threshold = poses.sigmas_for(1.0 - 0.01 / F64(legs.size), 3)
  traverse = Network2(legs, threshold) catch :failed_checks(suspects, _) {
    Console.print("measure {suspects[0].from} to {suspects[0].to} again")
    return
  }

  corner = traverse.between("A", "C")
  [x, y, _] = corner.covariance.deviations()
  Console.print("{corner.position.x.to_fixed(3)} +/- {x.to_fixed(3)}")  // 40.105 +/- 0.133
  Console.print("{corner.position.y.to_fixed(3)} +/- {y.to_fixed(3)}")  // 24.999 +/- 0.053
  if traverse.checks()[0] is some(check) { Console.print(check.to_fixed(2)) }  // 0.88
}
```

`between` counts shared errors once, so two stops of one chain are as well known as the legs between them. The moves that it gives share errors with each other, so read the one that you need, and don't compose or fuse them. It fails with `:wrong_frame` for a name that isn't in the network. It fails with `:unknown_angle` if the move has an unknown angle, and the swing already in its position is over its smallest deviation.

A move's **check** is how many sigmas it lies from what all the other moves say of it. It's `none` for a move on no loop, which is **unchecked**: a blunder there goes unseen. A move from a frame to itself is checked against staying put. Moves that lie on just the same loops have the same check, so a single loop shows that something is wrong, but not where.

Adjusting fails with the first of these that applies, and either call may fail with `:overflow`.

| Problem | When |
|-|-|
| `:bad_sigmas` | The threshold is negative, NaN or infinite. |
| `:not_joined(first, second)` | No path joins those two frames. |
| `:unknown_angle` | Some frames are only joined through moves that have an unknown angle. Otherwise such a move counts for what it does know. |
| `:no_best_fit` | The search didn't settle, as when exact lengths can't meet. |
| `:failed_checks(suspects, max_sigmas)` | Some checks are over the threshold. Each `Suspect` has its `index` in the list, counting from 0, its `from` and `to`, and its check as `sigmas`. The worst comes first. Exact moves that contradict each other have infinite checks. |

Nothing is dropped for you. One blunder raises its neighbors' checks too, so take out or measure again just the worst move, and then adjust again.

**Choosing a threshold.** Every check has to pass, so a threshold that suits one fusion refuses too many large networks: at 3.37, one honest check in 100 is over it. To accept at least 99% of honest networks of n moves, use `sigmas_for(1.0 - 0.01 / F64(n), 3)`, with 6 for 3 in space.

| Moves | In the plane | In space |
|-|-|-|
| 1 | 3.37 | 4.10 |
| 10 | 4.03 | 4.74 |
| 100 | 4.59 | 5.28 |
| 1,000 | 5.09 | 5.75 |

### Its limits
- **Time.** Adjusting a chain of 1,000 frames with 100 more moves that close loops, and reading every frame, takes up to about 0.5 seconds in the plane and 2 in space, in an optimized build. Loops that cross each other cost the most: in space, 200 between random frames took 11 seconds, and a mesh of 1,000 took 34. A fix at each of 1,000 stops took 4. A read takes time in proportion to the frames. A search that doesn't settle can take 50 times as long as one that does.
- **The search starts from what was measured,** and can settle on a fit that isn't the best if a loop's angles are unsure by a radian or so in all, or if long legs with very sure lengths lie nearly along one line. The checks are then usually too high. A network of up to 400 moves with loose angles or a poor fit is searched from other starts as well, which makes that rare.
- **Checks and covariances are to first order.** After a gross blunder, the fit bends, and the worst check may not be the blunder's. A long straight traverse whose heading drifts by tens of degrees can get checks that are too high.
- **Exact directions are safe if they're whole moves, or if they stay the same as the frames turn,** like the height and tilt of a flat floor. Others can be contradicted by a second-order bend, as in fusion, and give infinite checks or `:no_best_fit`. The checks may also be finite but far too high: an honest network with exact headings and loose tilts gave 750. Give a small error to exact lengths along a straight line, to exact directions that are nearly but not quite the same, and in space to an exact angle between two loose ones. A fix's height is one of those if its tilt isn't exact too: four such fixes on a flat floor can give a wrong fit, and checks that are too low.
- **Rounding goes by the largest coordinate in the whole network.** Keep a huge deviation within 1e12 times the smallest one that matters, or unknown directions that are nearly the same can raise a check. A deviation that's close to the rounding, as 1e-6 is at 5,000,000, can leave checks off by a hundredth or so.
- **An angle's rounding is 1e-13 radians, wherever the move ends.** At a survey's coordinates, 39 of 89 headings that a network found from exact positions contradicted the true one, given exactly. Give such a heading a small error.
- **Measure from a distant grid, and not to it.** A move's errors are at its end, and across thousands of kilometers a small error in angle is far beyond first order.

## What's proved
The proofs cover frames, refusals and the form of an answer. Its numbers are only tested, except where a line below says otherwise, and REVIEWS.md has cases in which they're wrong. The proofs also let any calculation fail with `:overflow`, so it's only tested that ordinary numbers don't.

- **Frames.** `then` and `transform` fail with `:wrong_frame` just when the move doesn't end in the frame of what follows it. Interpolation needs one starting frame, and `disagreement`, `agrees_with` and `fuse` need all frames to match. Every move or point that's returned names the right frames.
- **Unknown angles.** `then`, `transform` and `inverse` fail with `:unknown_angle` only if the move's rotation has variances that add up to more than 1, and adjusting a network only if some move's has. `end_point` never fails that way, and nor does a step or a point at its frame's origin. That a swing which is too large does get refused is only tested.
- **New moves and points** keep the position and covariance that they're given, and a Move3 keeps its rotation. That a Move2 keeps its heading is only tested.
- **Covariances** are exactly symmetric, bit for bit, and have no negative variance. A table of 2, 3 or 6 rows that's accepted reads back as it was given, on and below its diagonal. But calculations use a square root of the table, and it's only tested that the two match, and that valid tables are accepted.
- **Fusion.** Two estimates are fused only if their `disagreement` is within the threshold, and are refused for disagreeing only if it isn't. `agrees_with` draws the same line. With matching frames and a valid threshold, neither call is refused for any other reason. That `disagreement` is the right distance is only tested.
- **Headings in the plane go the short way.** An interpolated heading is its fraction of the way along the shorter arc, to within 1e-13 radians, and fusion measures the gap between two headings as the size of that arc. What fusion does with that gap is only tested, and so is the short way in space.
- **A move's top view** keeps its x and y. It's refused, with `:no_heading`, just when the ending frame's x axis is within 1e-9 of the vertical. Working out where that axis points is only tested, like the view's heading and covariance.
- **An ellipse or an ellipsoid** is centered on its point, and has its longest radius first. Its size and direction are only tested.
- **`sigmas_for`** gives a valid threshold for every probability above 0 and below 1, and refuses all others. That it's the right one is only tested.
- **Adjusting a network** fails with `:bad_sigmas` just when the threshold isn't valid. An accepted network has an entry in `checks()` for each move, and none is over the threshold. That doesn't prove that a blunder is caught, since which moves get a check, and how large it is, are only tested.
- **A refusal for checks** lists at least one move, worst first. Each has a check over the threshold, and the frames of the move at its `index`. That it leaves no such move out is only tested, and so are a network's other refusals and their order.
- **`between`** fails with `:wrong_frame` just when a name isn't among the network's frames. That those are the frames of its moves is only tested.
- **No call panics,** as long as covariances have 2, 3 or 6 rows, and the `dimensions` that `sigmas_for` is given are from 1 to 6, as their type requires.

## What's checked on every call
No position or covariance holds a NaN or an infinity. One that's passed in is refused, and an answer that's too large fails with `:overflow`. A table that isn't symmetric and positive semidefinite, to within the tolerance in NOTES.md, is refused.

## What's only tested
The rest of the arithmetic is only tested:
- Composition, inversion, interpolation, transformed points and a move's top view are compared with plain models, whose derivatives are measured numerically.
- A move's top view ends at the top view of its end point, with the same position errors, and keeps its move's rounding. Over thousands of noisy, steep moves, its 90% threshold is right about 90% of the time.
- Calls are refused for an unknown angle just when those models' swing is over their smallest deviation. Walks that start with unknown angles, in exact steps of any length, are never swung further than the error that they're told. A Move3 whose angles are each within a radian isn't refused, whatever they add up to.
- Fusion is compared with the textbook's formulas. It loses no certainty and doesn't depend on order, even with exact or unknown directions.
- Over thousands of noisy trips, 90% ellipses and thresholds are right about 90% of the time. So are thresholds and fusion for Move3s that are turned far apart, with one or both headings unknown, and an unknown heading never excuses a wrong tilt.
- Readings of any two directions disagree by the error in the angle between them, and faultless readings are fused into the truth, whichever angles each one lacks.
- Partly known points are compared, fused and drawn the same in every frame.
- A closed loop agrees with staying put, even where it's exact.
- At a survey's coordinates, millimeters count for every kind of move and point, and fractions of an arcsecond for moves.
- The figures in NOTES.md, for a table's tolerance and for what fusion and a swing take as rounding, are tried from both sides.
- Any finite heading is accepted, and has its whole turns taken off.
- Chains of 10,000 moves, and numbers at the ends of a float's range, give sound answers.
- A network's covariances are compared with the effect of nudging each error and adjusting again, and its checks with leaving each move out. Drawn networks, with exact, slanted and unknown directions, close their loops and keep exact positions. They give what composing and fusing give, and shuffling their lists changes no bit.
- Drawn sites have the same fits, checks and disagreements when their frames are renamed, at a survey's coordinates, and in units from kilometers to nanometers. Repeating an exact move changes no check but its own.
- On drawn flat floors and ramps, checks are compared with leaving each move out, and with tiny errors in place of the exact ones. Long chains whose loops overlap fit in space as they do in the plane.
- In the plane, a network's fit is compared with a plain sum of squares, for long traverses, gross blunders and loose angles. Over thousands of noisy surveys, its 90% thresholds are right about 90% of the time.
- test/large_networks.sh times 1,000 frames with 100 loops against a limit of 10 seconds.
