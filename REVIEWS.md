# Reviews

Bugs 1, 3, 5, 6 and 7 below are fixed. Bugs 2, 4 and 8 are open.

## 2027-01-08, at febe175
I called the package from another project. I compared over 60,000 small networks with a separate least-squares solver that works to 150 digits: in the plane and in space, in meters, millimeters and kilometers, on and off a survey grid, and with exact, unknown and repeated moves. I also tried routes of 1,000 legs with fixes or a compass, long chains, stars and repeats, 8,000 pairs of Move3s with full tables (fusion, order, round trips and top views), and the gaps below. Networks' covariances, top views and ordinary fusion showed no bug, and nothing panicked.

A move in the plane is (x, y, heading). Lists are standard deviations, with angles in radians. The threshold is 3.37.

### Bugs, worst first
**1. A network accepts a gross blunder, with a check of zero, if a control station is listed twice.**
- Input: `Network2` of these four moves.
  - "Grid" to P is (500000, 5000000, 180°), exact.
  - "Grid" to R is (500030, 5000130, 90°), exact.
  - P to R is (-30, -130, -80°) with [0.05, 0.05, 0.0001].
  - The first move again.
- Right: `:failed_checks`. The stations fix P to R's heading at -90°, so it's 10° wrong, which is 1,745 sigmas. README.md allows repeats. That's also the answer without the repeat, or with "grid" in place of "Grid".
- Seen: it's accepted, with checks of 0, 3e-13, 3e-13 and 0. `Network3` does the same. Of 2,500 drawn traverses between two such stations, one of them listed twice, 571 had wrong checks.

**2. A table's small error is dropped, so the estimate becomes exact.**
- Input: a point that's unknown (1e6) along a wall at 30°, and good to 0.02 across it. Its table is `[[750000000000.0001, 433012701892.21915], [433012701892.21915, 250000000000.0003]]`. Take a Point2 with it at (0, 0), and another at (-0.005, 0.00866), which is 0.01 across the wall.
- Right: `ellipse(1.0)` has a minor radius of about 0.02, and the two disagree by about 0.36 and are fused (rules 3 and 7). The floats do hold that error: in exact arithmetic, the table's smaller deviation is 0.0196. The ratio is 5e7, and README.md allows 1e12.
- Seen: the minor radius is 0, and `fuse` refuses them as infinitely far apart. Deviations of 1e5 and 0.004 do the same.
- Saving and loading meets this too. Make such a point by `transform`, and its minor radius is 0.02. Rebuild it with `Covariance(point.covariance.rows)`, and it's 0. Fused with a fix of [0.02, 0.02], it's then still exact across the wall, where the original gives 0.014.

**3. A network's checks depend on its unit of length.**
- Input: `Network2` of these four moves, in millimeters. None is exact.
  - A to B is (300000, -300000, 0°) with [20, 20, 0.00002].
  - B to C is (-1000200, 1000200, -90°) with [100, 100, 0.01].
  - A to B is (300000, -299700, 0°) with [100, 100, 0.001].
  - C to A is (700000, 700000, 0°) with [3, 3, 1e6].
- Right: it's accepted, with checks of 2.13, 2.85, 3.02 and 2.85. The separate solver says so, and so does the package in meters. README.md allows any one unit, and these deviations are within its ratio of 1e12.
- Seen: `:failed_checks`, blaming B to C and C to A at 4.10. About one in ten drawn networks of this shape, with a blunder in the repeat, had different checks in the two units. One sound move went from 0.30 to 6.84.

**4. Many repeats of one move take minutes.**
- Input: `Network3` of 10,000 honest readings from "a" to "b", near (10, 0, 0), each with [0.05, 0.05, 0.05, 0.01, 0.01, 0.01], and a threshold that passes them. A sensor at 100 Hz gives that in 100 seconds.
- Right: seconds. There are two frames, fusing the readings in turn takes half a second, and README.md's limits on time don't name repeats.
- Seen: 114 seconds, in an optimized build. 1,000 took 0.9, and 4,000 took 15.

### For the owner to decide
These follow the rules as they're written, but could hurt a user.
- **A compass's heading isn't the yaw, or the top view's heading, once it's tilted.** Give a compass a yaw of 40° and no tilt, with angle deviations of [1e6, 1e6, 0.01]. Fuse it with a reading of yaw 40°, pitch 20° and roll 60°, with [0.01, 0.01, 1e6]. Both said 40°, and the answer's yaw is 51.6°, with 0.6° of error about z. README.md calls tilts of up to 90° safe.
- **An error that's longer one way isn't turned by an unknown heading.** A move with [0.02, 0.02, 1e6] transforms a point at its origin with [5, 0.01] into one with [5, 0.022], though the 5 could lie in any direction. The inverse of a move at its origin does the same.
- **A step that's just within the swing rule can mislead.** A fix at (0, 0, 0°) with [3, 3, 1e6], and then an exact step of (2.9, 0, 0°), is answered. Fused with a compass that says 179°, it's at (2.9, 9.06) with [3, 3], and the truth is (-2.9, 0.05). An estimate that's right at the truth is refused, at 3.59.
- **`partway` has no rule for an unknown angle.** Take half of a Move3 with a pitch of 10°, tilts good to 0.01 and an unknown heading that's given as 0. If the heading is really 170°, the true half is 10.8 sigmas away.
- **Two GNSS fixes and a leg between them are refused** with `:unknown_angle`, though they settle the heading. The problem's text says to fuse first, and a rough guess of a heading is what helps.
- **A compass loses its heading in a top view, at any real pitch.** With angle deviations of [1e6, 1e6, 0.01], the heading is good to 0.01 at no pitch, and to 17,455 at 1°. That comes of the open question in NOTES.md.

Two limits that you've already accepted are easy to meet. Of 200 honest triangles in space, with exact headings and tilts good to 0.02, 148 were refused at a threshold of 4.5, and 138 of those with `:no_best_fit`. And if each step adds a wider unknown turn, twelve exact steps of 1.4 follow a fix of [3, 3, 2] with no refusal, and x is still said to be good to 3.

## 2027-01-08, again, at ce4ac4c
I looked where the review above didn't, again from another project, and its notation holds here. I drew about 17,000 honest networks from a known truth: flat floors, rigs with exact mounts, and landmarks, with fixes, GNSS or control stations. I also tried meshes, laps and chains whose loops overlap, of hundreds to thousands of frames. Outside networks, I tried every order of three sensors' readings, filters of 5,000 steps on a ramp, 10,000 fusions along a wall, interpolation from either end, ellipsoids, reloaded singular tables and `sigmas_for`. Only networks showed a bug, and nothing panicked.

A move in space is (x, y, z, yaw), with no pitch or roll.

### Bugs, worst first
**5. A network on a flat floor accepts a fix that's 3 m wrong, with a check of zero.**
- Input: `Network3` of these five moves. The two fixes have [0.05, 0.05, 0.05, 0.01, 0.01, 0.01], and the three legs have [0.02, 0.02, 0, 0, 0, 0.03].
  - "map" to A is (0, 0, 0, 0°).
  - "map" to B is (13, 0, 0, 90°).
  - A to B is (10, 0, 0, 90°).
  - B to C is (10, 0, 0, 90°).
  - C to A is (10, 10, 0, 180°).
- Right: `:failed_checks`, with both fixes at 40.9. They're 13 apart, and the legs say 10. That's the package's answer with 1e-9 in place of the legs' zeros, and a separate least-squares solver finds a misfit of 40.9 sigmas too. README.md calls the exact height and tilt of a flat floor safe.
- Seen: it's accepted, with checks of 1e-7 for the fixes and 0.03 for the legs. A is put at x = 1.39 and B at 11.61, each good to 0.036. With "Atlas" in place of "map" it's refused, at 39.2.
- Honest data goes wrong too. Of 500 drawn triangles with those deviations and a fix at each corner, 56 were refused at a threshold of 5.28, and 8 more were accepted with a corner over 5 deviations from the truth. With only the tilts exact, as for a leveled scanner, those counts were 22 and 8. Both were 0 with 1e-6 in place of the zeros, or with 0.01 in place of the 0.03.

**6. A sound traverse gets infinite checks, but only at a survey's coordinates.**
- Input: `Network2` of the frames "0" to "400". For each i, and each k from 1 to 3 that stays within them, i to i + k is (10k, 0), with a heading of 0.01 × sin((3i + k)²) radians and [0.002, 0.002, 0.01]. Exact moves from "grid" put "0" at (500000, 5000000, 0°) and "400" at (504000, 5000000, 0°).
- Right: it's accepted, with a worst check of 1.76, as it is with the stations at (0, 0) and (4000, 0). Every move is within one deviation of a straight line, and the two exact moves can't contradict each other.
- Seen: `:failed_checks`. Both stations' checks are infinite, and "195" to "198" is at 1,603.

**7. A sound chain in space has no best fit, though nothing in it is exact.**
- Input: `Network3` of the frames "0" to "400", as from a scanner that matches each scan with the next two. For each i, and k of 1 and 2, i to i + k is (10k, 0, 0), with a yaw of 0.5° if i is even and -0.5° if it's odd. All six deviations are 0.01.
- Right: it's accepted, with a worst check of 1.23, and "0" to "400" is (3999.9996, 1.6852, 0, 0.0262°). `Network2` says so of the same moves, and the separate solver finds that fit in space. The heading is good to 2.3° from end to end, so README.md's limits on loose angles don't apply.
- Seen: `:no_best_fit`. It's accepted if the names are padded, as "0000" to "0400". Chains of 800 and 1,000 legs fail with either kind of name. Some winding chains of 200 frames fail too, with drawn errors of 0.005 in position and 0.01 in angle.

**8. A long chain of short loops takes minutes.**
- Input: `Network3` of the frames "0" to "5000". For each i, and k from 1 to 3, i to i + k is (10k, 0, 0, 0°) with [0.02, 0.02, 0.02, 0.002, 0.002, 0.002]. The only error is a y of 0.02 from "2500" to "2501".
- Right: well under a minute. No move spans more than three legs, so five times the frames should take about five times as long, and 1,000 take 7 seconds.
- Seen: 235 seconds, in an optimized build. Unlike in bug 4, no move is repeated.

### For the owner to decide
- **A straight traverse meets README.md's limit well before "tens of degrees".** Take honest legs of 10 m, good to 0.002 and 0.01 radians, in a line between two exact stations. In space, 200 legs drift by 8°, and all 20 that I drew had a worst check of 6.8 to 9. In the plane, 400 legs drift by 11°, and 19 of 20 failed with `:no_best_fit`, whose text says to look for a move that's far wrong. Winding traverses passed.
- **Unknown headings can add up to a known one.** A heading with a deviation of π is unknown, by README.md's rule. Fuse ten fixes that each give a made-up 0 that way, and the heading is 0, good to 0.99, so a step after it is no longer refused. README.md could say not to use π for this.
- **A table has no tolerance in a row that's exact.** Turn the table of [0.05, 0] through an angle and back, in your own floats. For 44 of the whole degrees from 1 to 89, `Covariance` refuses the result, for a negative variance or a lack of symmetry that's only rounding.
