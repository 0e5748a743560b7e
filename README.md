# poses

A robot, a scanner or a survey crew chains many imprecise moves, and a small heading error becomes a large sideways one. This package tells you where such a chain ends and how sure you can be of that, in the plane or in space. It can also test whether two estimates agree, fuse them, and adjust a whole network of moves to its best fit.

A **frame** is a named place with its own axes, such as "dock". A **move** says where one frame is, as seen from another. It carries a **covariance**, which is a table of how its errors vary together.

## Getting started
Add the package to your project with `stet add PATH_TO_THIS_FOLDER local/poses`. Save this as src/main.stet, and run it with `stet run`. Each example's comments show what it prints, and demo/main.stet is a longer one.

```stet
import local/poses { Covariance, Move2, Point2 }
import vectors { vec2 }

fn main() {
  // Each leg is good to 5 cm forward, 2 cm sideways and 0.01 radians.
  odometry = Covariance.from_deviations([0.05, 0.02, 0.01])
  first = Move2("dock", "door", vec2(10.0, 0.0), 0.0, odometry)
  second = Move2("door", "robot", vec2(100.0, 0.0), 0.0, odometry)
  robot = first.then(second)

  // The first leg's heading error has become a meter of sideways error.
  Console.print(robot.covariance.deviations()[1].to_fixed(2))  // 1.00

  // This threshold lets through 99% of estimates that really are of the same thing.
  fix = Move2("dock", "robot", vec2(110.0, 0.8), 0.0, Covariance.from_deviations([0.2, 0.2, 0.05]))
  fused = robot.fuse(fix, poses.sigmas_for(0.99, 3)) catch :disagreement(..) {
    Console.print("the fix doesn't match the odometry")
    return
  }

  crate = Point2("robot", vec2(2.0, 0.0), Covariance.exact())
  ellipse = fused.transform(crate).ellipse(poses.sigmas_for(0.95, 2))
  Console.print("{ellipse.center.y.to_fixed(2)} +/- {ellipse.major_radius.to_fixed(2)}")  // 0.78 +/- 0.49
}
```

Read [Limits](#limits) before you rely on exact or unknown directions, or on a large network.

### What the numbers mean
- **Angles are in radians,** counterclockwise. Lengths are in any one unit.
- **A move's errors are in its starting frame.** A Move2's covariance is of (x, y, heading). A Move3's is of (x, y, z) and then small turns about those three fixed axes.
- **A deviation may be zero for what's exact, or huge, such as 1e6, for what's unknown.** If a Move3 has one unknown angle, such as its heading, its other angles are compared and fused correctly however far off that one is.
- **Thresholds and ellipses are in sigmas,** which are a Mahalanobis distance and not its square. A chi-square gate of 11.34 is 3.37 sigmas. An ellipse of 2 sigmas holds only 86% of errors, so use `sigmas_for`.

### The calls
`Move2` and `Move3` have the same methods, and so do `Network2` and `Network3`, and `Point2` and `Point3`, apart from their ellipses and top views. A call that's refused fails with a `Problem`.

| Call | What it gives |
|-|-|
| `Covariance(rows)`, `.from_deviations(…)`, `.exact()` | A covariance. Read it with `rows` and `deviations()`. |
| `Move2(from, to, position, heading, covariance)` | Where the frame `to` is, as seen from the frame `from`. |
| `Move3(from, to, position, rotation, covariance)` | The same in space. |
| `Rotation.about(axis, angle)`, `.from_yaw_pitch_roll(…)`, `.from_quaternion(w, x, y, z)` | A rotation. Read it with `w`, `x`, `y` and `z`, `vector()` or `apply(v)`. |
| `Move2.identity(frame)` | No move at all, to start a chain with. |
| `a.then(b)` | One move and then the other. `a.to` has to be `b.from`. |
| `move.inverse()` | The move back. |
| `a.interpolate(b, fraction, to)` | A move that ends between the ends of two others, in a straight line with a steady turn. |
| `move.partway(fraction, to)` | The first part of one move, with that fraction of its error. |
| `Point2(frame, position, covariance)` | A position with no heading. |
| `move.transform(point)`, `move.end_point()` | A point in `move.to`, or that frame's origin, as seen from `move.from`. |
| `move3.top_view()` | The move as a Move2, seen down its starting frame's z axis. |
| `a.disagreement(b)`, `a.agrees_with(b, max_sigmas)` | How many sigmas apart two estimates of a move or a point are, and whether that's close enough. |
| `a.fuse(b, max_sigmas)` | The two combined. It fails with `:disagreement` if they're further apart than that. |
| `point2.ellipse(sigmas)`, `point3.ellipsoid(sigmas)` | The region where the point probably is. `point3.top_view()` gives a Point2. |
| `Network2(moves, max_sigmas)` | Measured moves, adjusted to their best fit. |
| `network.between(from, to)` | The adjusted move from any frame to any other. |
| `network.checks()`, `network.frames()` | Each move's check, in the list's order, and the frames' names, sorted. |
| `sigmas_for(probability, dimensions)` | The sigmas that hold an error with that probability. |

## Adjusting a network
Your moves may form chains, branches, loops, and repeats in either direction. The frames are placed where the squares of the moves' disagreements add up to least. Exact directions are kept, so control stations can be exact moves from a grid.

```stet
import local/poses { Covariance, Move2, Network2 }
import vectors { vec2 }

fn leg(from: Str, to: Str, x: F64, y: F64, degrees: F64) -> Move2 {
  Move2(from, to, vec2(x, y), degrees.to_radians(), Covariance.from_deviations([0.05, 0.02, 0.01]))
}

fn main() {
  legs = [
    leg("A", "B", 40.0, 0.0, 90.0),
    leg("B", "C", 25.0, 0.0, 90.0),
    leg("C", "D", 40.0, 0.0, 90.0),
    leg("D", "A", 25.3, 0.2, 91.0),
  ]

  // This threshold accepts at least 99% of honest surveys.
  threshold = poses.sigmas_for(1.0 - 0.01 / F64(legs.size), 3)
  traverse = Network2(legs, threshold) catch :failed_checks(suspects, _) {
    Console.print("measure {suspects[0].from} to {suspects[0].to} again")
    return
  }

  corner = traverse.between("A", "C")
  [x, y, _] = corner.covariance.deviations()
  Console.print("{corner.position.x.to_fixed(3)} +/- {x.to_fixed(3)}")  // 40.105 +/- 0.133
  Console.print("{corner.position.y.to_fixed(3)} +/- {y.to_fixed(3)}")  // 24.999 +/- 0.053
  if traverse.checks()[0] is some(check) { Console.print(check.to_fixed(2)) }  // 0.88
}
```

`between` counts shared errors once, so two stops of one chain are as well known as the legs between them. It fails with `:wrong_frame` for a name that isn't in the network.

A move's **check** is how many sigmas it lies from what all the other moves say of it. It's `none` for a move on no loop, which is **unchecked**: a blunder there goes unseen. A move from a frame to itself is checked against staying put. Moves that lie on just the same loops have the same check, so a single loop shows that something is wrong, but not where.

Adjusting fails with the first of these that applies, and either call may fail with `:overflow`.

| Problem | When |
|-|-|
| `:bad_sigmas` | The threshold is negative, NaN or infinite. |
| `:not_joined(first, second)` | No path joins those two frames. |
| `:unknown_angle` | Some frames are only joined through moves that have an unknown angle. Otherwise such a move counts for what it does know. |
| `:no_best_fit` | The search didn't settle, as when exact lengths can't meet. |
| `:failed_checks(suspects, max_sigmas)` | Some checks are over the threshold. Each `Suspect` has its `index` in the list, counting from 0, its `from` and `to`, and its check as `sigmas`. The worst comes first. Exact moves that contradict each other have infinite checks. |

Nothing is dropped for you. One blunder raises its neighbors' checks too, so take out or measure again just the worst move, and then adjust again.

**Choosing a threshold.** Every check has to pass, so a threshold that suits one fusion refuses too many large networks: at 3.37, one honest check in 100 is over it. To accept at least 99% of honest networks of n moves, use `sigmas_for(1.0 - 0.01 / F64(n), 3)`, with 6 for 3 in space.

| Moves | In the plane | In space |
|-|-|-|
| 1 | 3.37 | 4.10 |
| 10 | 4.03 | 4.74 |
| 100 | 4.59 | 5.28 |
| 1,000 | 5.09 | 5.75 |

## Unknown angles
A step after an unknown angle could end anywhere on a circle, which no covariance describes. So `then`, `transform` and `inverse` follow the **swing rule**, once they've checked their frames:
- An angle of the move that the call is made on is **unknown** if its deviation is over 1 radian, whether that was given or grew along a chain. A Move3's angles are about the principal axes of its rotation's covariance. An unknown angle in the second move of `then` swings nothing.
- The **swing** is the furthest that the answer's position moves, to first order, for one radian of error in the unknown angles. It counts the steps that were already added.
- The call fails with `:unknown_angle` if the swing is more than the smallest deviation, in any direction, of the answer's position. So does `between`, for the swing that's already in the move that it reads.
- A step or a point at its frame's origin is never refused for this, and neither is `end_point`.

Find the angle first, by fusing. A GNSS fix has no heading, so with an off-center antenna, carry your estimate out to the antenna, fuse it there, and then step back: `robot.then(mount).fuse(fix, 3.37).then(mount.inverse())`, where `mount` is exact.

## A move from above
`move3.top_view()` gives a Move2 with the same frames, x and y. Its heading is where the ending frame's x axis points, seen from above, which is the yaw if the pitch is less than 90° either way. If that axis is within 1e-9 radians of straight up or down, the call fails with `:no_heading`. Its only other failure is `:overflow`, and an unknown heading stays unknown.

Its covariance is the table's part for x, y and the turn about z. A pitched move's tilt errors count toward its heading too, by the tangent of the pitch. So the heading may be unknown if the x axis is nearly vertical, or if it slopes and the tilts are unknown.

## What's proved
The proofs cover frames, refusals and the form of an answer. Its numbers are only tested, except where a line below says otherwise, and [Limits](#limits) has cases in which they're wrong. The proofs also let any calculation fail with `:overflow`, so it's only tested that ordinary numbers don't.

- **Frames have to match.** `then` and `transform` fail with `:wrong_frame` just when the move doesn't end in the frame of what follows it. Interpolation needs one starting frame, and comparing or fusing needs all frames to match. Every move or point that's returned names the right frames.
- **Covariances are exactly symmetric,** and have no negative variance. An accepted table of 2, 3 or 6 rows reads back as it was given, on and below its diagonal. It's only tested that calculations use the same errors, and that valid tables are accepted.
- **Estimates are fused only if their `disagreement` is within the threshold,** and `agrees_with` draws the same line. With matching frames and a valid threshold, they aren't refused for any other reason. That `disagreement` is the right distance is only tested.
- **Headings in the plane go the short way,** to within 1e-13 radians, when they're interpolated and when fusion measures their gap. What fusion does with that gap is only tested, and so is the short way in space.
- **`then`, `transform` and `inverse` fail with `:unknown_angle` only if their move's angle variances add up to more than 1,** and adjusting only if some move's do. `end_point` never fails that way, and nor does a step or a point at its frame's origin. That too large a swing does get refused is only tested.
- **An accepted network has an entry in `checks()` for each move, and none is over the threshold.** That doesn't prove that a blunder is caught, since which moves get a check, and how large it is, are only tested.
- **A refusal for checks lists moves that are over the threshold,** at least one and worst first, each with the frames of the move at its `index`. That it leaves none out is only tested.
- **Adjusting fails with `:bad_sigmas` just when the threshold isn't valid,** and `between` with `:wrong_frame` just when a name isn't among the network's frames. That those are its moves' frames is only tested, like the other refusals and their order.
- **New moves and points keep their position and covariance,** and a Move3 keeps its rotation.
- **A move's top view keeps its x and y,** and fails with `:no_heading` just when the x axis is within 1e-9 of the vertical. Working out where that axis points is only tested.
- **An ellipse or an ellipsoid is centered on its point,** with its longest radius first.
- **`sigmas_for` gives a valid threshold** for every probability above 0 and below 1, and refuses all others.
- **No call panics,** as long as covariances have 2, 3 or 6 rows, and `sigmas_for` is given from 1 to 6 dimensions.

## What's checked on every call
No position or covariance holds a NaN or an infinity. One that's passed in is refused, and an answer that's too large fails with `:overflow`. A table that isn't symmetric and positive semidefinite, to within the tolerance in NOTES.md, is refused.

## What's only tested
- Composition, inversion, interpolation, points, top views and the swing rule are compared with plain models. Fusion is compared with the textbook's formulas, loses no certainty and doesn't depend on order.
- Over thousands of noisy trips and surveys, 90% ellipses and thresholds are right about 90% of the time.
- A network's covariances are compared with nudging each error and adjusting again, its checks with leaving each move out, and its fit in the plane with a plain sum of squares. Drawn networks close their loops, keep exact positions, and give what composing and fusing give.
- Drawn sites, including flat floors and ramps, have the same answers under other names, at a survey's coordinates, and in units from kilometers to nanometers. Shuffling a network's moves changes no bit.
- The tests include exact and unknown directions, Move3s that are turned far apart, chains of 10,000 moves, and the ends of a float's range. The figures in NOTES.md for a table's tolerance, and for rounding in fusion and swings, are tried from both sides.
- test/large_networks.sh times 1,000 frames with 100 loops against a limit of 10 seconds.

## Limits
Each of these says what can go wrong, and then what to do.

### In any call
- **Errors have to be independent,** and the package can't tell if they aren't. Don't fuse an estimate with one that it helped to make. Between two stops of one chain, write `stop.then(step.partway(0.5, "halfway"))` and don't `interpolate`. A network's adjusted moves share errors too, so read the one that you need, and don't compose or fuse them with each other.
- **Uncertainty is carried to first order.** Once a heading's error is several degrees, the true region bends into a banana, and the ellipse holds less than it says. Fuse in a heading before then. Such a bend can also contradict an exact direction, so give that a small error.
- **Huge errors leave their rounding in small ones,** which can also raise a network's checks. Keep a huge deviation within 1e12 times the smallest one that matters.
- **A slanted table can't hold that ratio.** With 1e6 along a wall and 0.02 across it, the small error can become exact, also when `rows` are saved and loaded. Keep such a table's deviations within a ratio of 1e6, or give them along the wall's own axes and turn them by an exact move.
- **A table's exact row has no tolerance for rounding,** so a table that you turned in your own floats may be refused. Set that row and its column to zero.
- **An angle's rounding is 1e-13 radians, wherever the move ends.** At a survey's coordinates, 39 of 89 headings that a network found from exact positions contradicted the true one, given exactly. Give the true one a small error, such as 1e-9.

### With loose or unknown angles
- **Ten fused headings of deviation π count as known.** Give an unknown heading a deviation such as 1e6.
- **An unknown heading doesn't turn a long error.** A point at the origin that's unsure along x stays so, though its error could lie any way. Give it its larger deviation in every direction.
- **`partway` has no rule for an unknown heading,** so its answer can be far off. Find the heading first.
- **A step just within the swing rule can mislead a later fusion,** which may move it the wrong way or refuse the truth. Fuse in the heading before you take the step.
- **A second unknown turn can hide the swing of the steps before it.** Turns about one axis make one angle, and each step counts by the share of that angle's variance that came before it. Find each angle before you add the next.
- **Tilt errors don't turn with an unknown heading.** They stay about the starting frame's axes when fusion finds it, so give both tilts the larger deviation.
- **A tilted compass's heading isn't the yaw, and its top view loses the heading.** With an unknown roll and pitch, it only knows the turn about the starting frame's z axis. Give it the best tilt that you have, and fuse it with a tilt reading before you take a top view. If its tilt is far beyond 90° from the truth, even its comparison and fusion can be wrong.
- **Two Move3s that are both unsure by tens of degrees are hard to fuse.** If their unsure axes are within a degree or so, but not the same, the fused angle about that axis can claim too much, and depend on order. So fuse two tilt readings before you invert them. `disagreement` can also be wrong if a gap in tilt could swing both headings, as for about one pair in 700 whose tilt and heading errors are strongly tied. Find one heading first.

### In top views
- **Top views compose as their moves do only if the frame between them is level.** Even then, they miss how its tilt errors swing a change in height. Compose in space first.
- **Near the vertical, a heading can be further off than it says,** even for a level move whose tilt errors could take it there. Keep such a move in space. Rounding grows there too, so within 0.1° of the vertical, give an exact heading a small error.

### In networks
- **On a flat floor, fixes with an exact height and a loose tilt can let a blunder pass, or make an honest network fail.** Give one fix an exact tilt, after which none that we tried went wrong, or give the heights a small error.
- **Exact directions are only safe if they're whole moves, or stay the same as the frames turn,** like the height and tilt of a flat floor's legs. Others can give `:no_best_fit`, or checks that are far too high or infinite. Give a small error to exact lengths along a straight line, to exact directions that are nearly the same, and in space to an exact angle between two loose ones.
- **An honest straight traverse between exact stations can fail once its heading drifts by 6°.** Give one station an error along the line, or add a fix every few legs.
- **Two GNSS fixes need a rough heading.** With just a leg between them, they fail with `:unknown_angle`. Give one a guessed heading, with a deviation of under a radian.
- **Checks are to first order,** so after a gross blunder the worst check may not be the blunder's. If the worst move proves sound, try the next.
- **The search can settle on a fit that isn't the best,** and its checks are then usually too high. That can happen if a loop's angles are unsure by a radian or so in all, or if long legs with very sure lengths lie nearly along one line. It's rare in networks of up to 400 moves, which are searched from other starts too. Brace such a loop with more moves.
- **A move to a distant grid is far beyond first order,** since its errors are at its end. Measure from the grid instead.
- **Rounding goes by the largest coordinate in the whole network.** A deviation of 1e-6 at 5,000,000 can leave checks off by a hundredth or so. Use a nearer origin if that matters.

### In time
In an optimized build, adjusting a chain of 1,000 frames with 100 loops, and reading every frame, takes up to about 0.5 seconds in the plane and 2 in space. Each read takes time in proportion to the frames. The times below are in space.
- **Time grows about as the square for repeats, and for chains of short loops.** 10,000 repeats of one move took 2 minutes, and 5,000 frames that were each matched with the next three took 4. Fuse repeats first, and adjust a long chain in sections.
- **Loops that cross each other are costly.** 200 between random frames took 11 seconds, and a mesh of 1,000 frames took 34. A fix at each of 1,000 stops took 4. Leave out the loops that you don't need.
- **A search that doesn't settle can take 50 times as long.** To find the cause, adjust a part of the network at a time.
