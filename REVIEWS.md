# Reviews

## 2027-01-08, at febe175
I called the package from another project. I compared over 60,000 small networks with a separate least-squares solver that works to 150 digits: in the plane and in space, in meters, millimeters and kilometers, on and off a survey grid, and with exact, unknown and repeated moves. I also tried routes of 1,000 legs with fixes or a compass, long chains, stars and repeats, 8,000 pairs of Move3s with full tables (fusion, order, round trips and top views), and the gaps below. Networks' covariances, top views and ordinary fusion showed no bug, and nothing panicked.

A move in the plane is (x, y, heading). Lists are standard deviations, with angles in radians. The threshold is 3.37.

### Bugs, worst first
**1. A network accepts a gross blunder, with a check of zero, if a control station is listed twice.**
- Input: `Network2` of these four moves.
  - "Grid" to P is (500000, 5000000, 180°), exact.
  - "Grid" to R is (500030, 5000130, 90°), exact.
  - P to R is (-30, -130, -80°) with [0.05, 0.05, 0.0001].
  - The first move again.
- Right: `:failed_checks`. The stations fix P to R's heading at -90°, so it's 10° wrong, which is 1,745 sigmas. README.md allows repeats. That's also the answer without the repeat, or with "grid" in place of "Grid".
- Seen: it's accepted, with checks of 0, 3e-13, 3e-13 and 0. `Network3` does the same. Of 2,500 drawn traverses between two such stations, one of them listed twice, 571 had wrong checks.

**2. A table's small error is dropped, so the estimate becomes exact.**
- Input: a point that's unknown (1e6) along a wall at 30°, and good to 0.02 across it. Its table is `[[750000000000.0001, 433012701892.21915], [433012701892.21915, 250000000000.0003]]`. Take a Point2 with it at (0, 0), and another at (-0.005, 0.00866), which is 0.01 across the wall.
- Right: `ellipse(1.0)` has a minor radius of about 0.02, and the two disagree by about 0.36 and are fused (rules 3 and 7). The floats do hold that error: in exact arithmetic, the table's smaller deviation is 0.0196. The ratio is 5e7, and README.md allows 1e12.
- Seen: the minor radius is 0, and `fuse` refuses them as infinitely far apart. Deviations of 1e5 and 0.004 do the same.
- Saving and loading meets this too. Make such a point by `transform`, and its minor radius is 0.02. Rebuild it with `Covariance(point.covariance.rows)`, and it's 0. Fused with a fix of [0.02, 0.02], it's then still exact across the wall, where the original gives 0.014.

**3. A network's checks depend on its unit of length.**
- Input: `Network2` of these four moves, in millimeters. None is exact.
  - A to B is (300000, -300000, 0°) with [20, 20, 0.00002].
  - B to C is (-1000200, 1000200, -90°) with [100, 100, 0.01].
  - A to B is (300000, -299700, 0°) with [100, 100, 0.001].
  - C to A is (700000, 700000, 0°) with [3, 3, 1e6].
- Right: it's accepted, with checks of 2.13, 2.85, 3.02 and 2.85. The separate solver says so, and so does the package in meters. README.md allows any one unit, and these deviations are within its ratio of 1e12.
- Seen: `:failed_checks`, blaming B to C and C to A at 4.10. About one in ten drawn networks of this shape, with a blunder in the repeat, had different checks in the two units. One sound move went from 0.30 to 6.84.

**4. Many repeats of one move take minutes.**
- Input: `Network3` of 10,000 honest readings from "a" to "b", near (10, 0, 0), each with [0.05, 0.05, 0.05, 0.01, 0.01, 0.01], and a threshold that passes them. A sensor at 100 Hz gives that in 100 seconds.
- Right: seconds. There are two frames, fusing the readings in turn takes half a second, and README.md's limits on time don't name repeats.
- Seen: 114 seconds, in an optimized build. 1,000 took 0.9, and 4,000 took 15.

### For the owner to decide
These follow the rules as they're written, but could hurt a user.
- **A compass's heading isn't the yaw, or the top view's heading, once it's tilted.** Give a compass a yaw of 40° and no tilt, with angle deviations of [1e6, 1e6, 0.01]. Fuse it with a reading of yaw 40°, pitch 20° and roll 60°, with [0.01, 0.01, 1e6]. Both said 40°, and the answer's yaw is 51.6°, with 0.6° of error about z. README.md calls tilts of up to 90° safe.
- **An error that's longer one way isn't turned by an unknown heading.** A move with [0.02, 0.02, 1e6] transforms a point at its origin with [5, 0.01] into one with [5, 0.022], though the 5 could lie in any direction. The inverse of a move at its origin does the same.
- **A step that's just within the swing rule can mislead.** A fix at (0, 0, 0°) with [3, 3, 1e6], and then an exact step of (2.9, 0, 0°), is answered. Fused with a compass that says 179°, it's at (2.9, 9.06) with [3, 3], and the truth is (-2.9, 0.05). An estimate that's right at the truth is refused, at 3.59.
- **`partway` has no rule for an unknown angle.** Take half of a Move3 with a pitch of 10°, tilts good to 0.01 and an unknown heading that's given as 0. If the heading is really 170°, the true half is 10.8 sigmas away.
- **Two GNSS fixes and a leg between them are refused** with `:unknown_angle`, though they settle the heading. The problem's text says to fuse first, and a rough guess of a heading is what helps.
- **A compass loses its heading in a top view, at any real pitch.** With angle deviations of [1e6, 1e6, 0.01], the heading is good to 0.01 at no pitch, and to 17,455 at 1°. That comes of the open question in NOTES.md.

Two limits that you've already accepted are easy to meet. Of 200 honest triangles in space, with exact headings and tilts good to 0.02, 148 were refused at a threshold of 4.5, and 138 of those with `:no_best_fit`. And if each step adds a wider unknown turn, twelve exact steps of 1.4 follow a fix of [3, 3, 2] with no refusal, and x is still said to be good to 3.
