# poses

Positions and headings, in two or three dimensions, that carry their covariance through composition, inversion, interpolation and fusion, with a test of whether two estimates can describe the same thing.

Add it to your project with `stet add PATH_TO_THIS_FOLDER local/poses`. demo/main.stet is a longer example than this one.

```stet
import local/poses { Covariance, Move2, Point2 }
import vectors { vec2 }

fn main() {
  // Each leg is good to 5 cm forward, 2 cm sideways and 0.01 radians.
  odometry = Covariance.from_deviations([0.05, 0.02, 0.01])
  first = Move2("dock", "door", vec2(10.0, 0.0), 0.0, odometry)
  second = Move2("door", "robot", vec2(100.0, 0.0), 0.0, odometry)
  robot = first.then(second)

  // The first leg's heading error has become a meter of sideways error.
  Console.print(robot.covariance.deviations()[1].to_fixed(2))  // 1.00

  // This threshold lets through 99% of estimates that really are of the same thing.
  fix = Move2("dock", "robot", vec2(110.0, 0.8), 0.0, Covariance.from_deviations([0.2, 0.2, 0.05]))
  fused = robot.fuse(fix, poses.sigmas_for(0.99, 3)) catch :disagreement(..) {
    Console.print("the fix doesn't match the odometry")
    return
  }

  crate = Point2("robot", vec2(2.0, 0.0), Covariance.exact())
  ellipse = fused.transform(crate).ellipse(poses.sigmas_for(0.95, 2))
  Console.print("{ellipse.center.y.to_fixed(2)} +/- {ellipse.major_radius.to_fixed(2)}")  // 0.78 +/- 0.49
}
```

## The calls
`Move2` and `Move3` have the same methods, and so do `Point2` and `Point3`, apart from their ellipses. A call that's refused fails with a `Problem`.

| Call | What it gives |
|-|-|
| `Covariance(rows)`, `.from_deviations(…)`, `.exact()` | A covariance. Read it with `rows` and `deviations()`. |
| `Move2(from, to, position, heading, covariance)` | Where the frame `to` is, as seen from the frame `from`. |
| `Move3(from, to, position, rotation, covariance)` | The same in space. |
| `Rotation.about(axis, angle)`, `.from_yaw_pitch_roll(…)`, `.from_quaternion(w, x, y, z)` | A rotation. Read it with `w`, `x`, `y` and `z`, `vector()` or `apply(v)`. |
| `Move2.identity(frame)` | No move at all, to start a chain with. |
| `a.then(b)` | One move and then the other. `a.to` has to be `b.from`. See also "Unknown angles", below. |
| `move.inverse()` | The move back. |
| `a.interpolate(b, fraction, to)` | A move that ends between the ends of two others, in a straight line. |
| `move.partway(fraction, to)` | The first part of one move, with that fraction of its error. |
| `Point2(frame, position, covariance)` | A position with no heading. |
| `move.transform(point)`, `move.end_point()` | A point in `move.to`, or that frame's origin, as seen from `move.from`. |
| `a.disagreement(b)`, `a.agrees_with(b, max_sigmas)` | How many sigmas apart two estimates of a move or a point are, and whether that's close enough. |
| `a.fuse(b, max_sigmas)` | The two combined. It fails with `:disagreement` if they're further apart than that. |
| `point2.ellipse(sigmas)`, `point3.ellipsoid(sigmas)` | The region where the point probably is. `point3.top_view()` gives a Point2. |
| `sigmas_for(probability, dimensions)` | The sigmas that hold an error with that probability. |

## What the numbers mean
- **Angles are in radians,** counterclockwise. Lengths are in any one unit.
- **A move's errors are in its starting frame.** A Move2's covariance is of (x, y, heading). A Move3's is of (x, y, z) and then small turns about those three fixed axes. A variance may be zero, for what's exact, or huge, for what's unknown. Keep a huge deviation within 1e12 times the smallest one that matters, since a chain that adds or cancels two huge errors leaves their rounding in the rest.
- **Sigmas are a Mahalanobis distance,** and not its square. An ellipse of 2 sigmas holds only 86% of errors, so use `sigmas_for`.
- **The two sides of a call have to have independent errors,** and the package can't tell if they don't. Fusing an estimate with one that it helped to make gives false confidence. To find a place between two stops of one chain, write `stop.then(step.partway(0.5, "halfway"))`, and don't `interpolate` between the stops.
- **Uncertainty is carried to first order.** As a heading's error grows to several degrees, the true region bends into a banana, and the ellipse holds less of it than it says. An estimate that's exact in some direction can be contradicted by such a bend, so give it a small error there. Beyond a radian, the angle is unknown, and the rule below applies.
- **A Move3 may have an unknown heading,** or an unknown angle about any other one axis. Give that a huge variance, and its tilt is compared and fused correctly however far off its heading is. Its tilt errors stay about the starting frame's axes, so give both the same deviation.
- **A compass may have an unknown roll and pitch,** as long as the tilt that it gives is within about 90° of the truth. Far beyond that, its comparison and fusion can be wrong.
- **Two Move3s that are both unsure by tens of degrees are harder.** If their unsure axes are within a degree or so, but not the same, don't trust the fused angle about that axis: it can claim more than is known, and depend on order. That includes the inverses of two tilt readings, so fuse those before you invert them. And `disagreement` can be too high or too low if a gap in tilt could swing both headings, as for about one pair in 700 whose tilt and heading errors are strongly tied.

## Unknown angles
A step after an unknown angle could end anywhere on a circle, which no covariance describes. So `then`, `transform` and `inverse` fail with `:unknown_angle` by this rule:
- Look at the move that the call is made on. A Move2's heading is **unknown** if its deviation is over 1 radian. A Move3 has an unknown angle about each principal axis of its rotation's covariance whose deviation is over 1 radian. That may have been given, or have grown along a chain.
- The **swing** is the furthest that the answer's position moves, to first order, for one radian of error in the unknown angles. It counts the steps that were already added, so short steps don't escape it. A swing that's only rounding counts as none.
- The call is refused if the swing is more than the smallest deviation, in any direction, of the answer's position.
- A step or a point at its frame's origin is never refused for this, and neither is `end_point`. An unknown angle in the second move of `then` swings nothing.
- `:wrong_frame` comes first.

If a chain has several uncertain turns about one axis, they make one angle, and each step counts by the share of that angle's variance that came before it. So a second unknown turn can hide the swing of the steps before it.

Find the angle first, by fusing. With an off-center GNSS antenna, carry your estimate out to the antenna, fuse it with the fix there, and then step back:

```stet
import local/poses { Covariance, Move2 }
import math { pi }
import vectors { vec2 }

fn main() {
  robot = Move2("map", "robot", vec2(0.0, 0.0), pi / 2.0, Covariance.from_deviations([1.0, 1.0, 0.01]))
  back = Move2("antenna", "robot", vec2(-1.0, 0.0), 0.0, Covariance.exact())

  // The fix has no heading, so fix.then(back) would fail with :unknown_angle.
  fix = Move2("map", "antenna", vec2(0.0, 1.0), 0.0, Covariance.from_deviations([0.02, 0.02, 1e6]))
  found = robot.then(back.inverse()).fuse(fix, 3.37).then(back)

  [x, y, heading] = found.covariance.deviations()
  Console.print("{found.position.length().to_fixed(4)} from the origin")  // 0.0000 from the origin
  Console.print("{x.to_fixed(4)} {y.to_fixed(4)} {heading.to_fixed(4)}")  // 0.0224 0.0200 0.0100
}
```

## What's proved
- Two moves compose only if the first ends in the frame where the second starts, and they're refused for their frames only if it doesn't. The same goes for transforming a point. Interpolation needs one starting frame, and `disagreement`, `agrees_with` and `fuse` need all frames to match. Every call that returns a move or a point names the right frames.
- `then`, `transform` and `inverse` fail with `:unknown_angle` only if the move's rotation has variances that add up to more than 1. A step or a point at its frame's origin never does, and nor does `end_point`. Which of the other calls are refused is only tested.
- A new move or point keeps the position and covariance that it's given, and a Move3 its rotation. That a Move2 keeps its heading is only tested.
- Every covariance of a move or a point is exactly symmetric, bit for bit, and has no negative variance. A table of 2, 3 or 6 rows that's accepted reads back as it was given, on and below its diagonal. That valid tables are accepted is only tested.
- Two estimates are fused only if their `disagreement` is within the threshold, and are refused for disagreeing only if it isn't. `agrees_with` draws the same line. With matching frames and a valid threshold, nothing else but `:overflow` stops either. That `disagreement` is the right distance is only tested.
- In the plane, an interpolated heading is its fraction of the way along the shorter arc, to within 1e-13 radians, and the gap that's measured for fusion is the size of that arc. What fusion does with that gap is only tested, and so is the short way in space.
- An ellipse or an ellipsoid is centered on its point, and has its longest radius first. Its size and direction are only tested.
- `sigmas_for` gives a valid threshold for every probability above 0 and below 1, and refuses all others. That it's the right one is only tested.
- No call panics, as long as covariances have 2, 3 or 6 rows, and the `dimensions` that `sigmas_for` is given are from 1 to 6, as their type requires.

## What's checked on every call
No position or covariance holds a NaN or an infinity. One that's passed in is refused, and an answer that's too large fails with `:overflow`. The proofs allow that failure on any calculation, so it's only tested that ordinary numbers don't meet it. A table that isn't symmetric and positive semidefinite, to within the tolerance in NOTES.md, is refused.

## What's only tested
The rest of the arithmetic is only tested:
- Composition, inversion, interpolation and transformed points are compared with plain models, whose derivatives are measured numerically.
- Calls are refused for an unknown angle just when those models' swing is over their smallest deviation. Walks that start with unknown angles, in exact steps of any length, are never swung further than the error that they're told. A Move3 whose angles are each within a radian isn't refused, whatever they add up to.
- Fusion is compared with the textbook's formulas. It loses no certainty and doesn't depend on order, even with exact or unknown directions.
- Over thousands of noisy trips, 90% ellipses and thresholds are right about 90% of the time. So are thresholds and fusion for Move3s that are turned far apart, with one or both headings unknown, and an unknown heading never excuses a wrong tilt.
- Readings of any two directions disagree by the error in the angle between them, and faultless readings are fused into the truth, whichever angles each one lacks.
- Partly known points are compared, fused and drawn the same in every frame.
- A closed loop agrees with staying put, even where it's exact.
- At a survey's coordinates, millimeters count for every kind of move and point, and fractions of an arcsecond for moves.
- The figures in NOTES.md, for a table's tolerance and for what fusion and a swing take as rounding, are tried from both sides.
- Any finite heading is accepted, and has its whole turns taken off.
- Chains of 10,000 moves, and numbers at the ends of a float's range, give sound answers.
