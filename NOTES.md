# Notes

## Rules that must always hold
1. Two moves compose only when the first ends in the frame where the second starts.
2. Every covariance that I'm given is exactly symmetric, with no NaN, infinity or negative variance.
3. `fuse` never combines estimates that disagree by more than my threshold, and those within it aren't refused for disagreeing. In a network, my threshold applies to the checks, and not to pairs of moves.
4. Headings are compared the short way around: 179° and -179° are 2° apart.
5. The uncertainty that I'm told is what my errors really cause, to first order. That's so for every call, and between any two frames of a network. An error ellipse holds the true point as often as it says.
6. Fusing never leaves me less sure than either estimate.
7. The order of two estimates doesn't matter to their fusion. The order of a network's moves changes nothing beyond rounding, unless two fits tie.
8. Renaming my frames, moving my grid's origin or changing my unit of length changes no fit, check or disagreement beyond rounding, within README.md's limits, unless two fits tie.
9. No step lets an unknown angle swing my position further than the error that I'm told, however I cut up the steps, and a call is never refused for an unknown angle if its move has none. A move keeps no history, so several unknown turns about one axis are one angle, and the swing is how far the position moves with the whole of it.
10. A move's top view names the same two frames as the move. It ends at the top view of the move's end point, with the same position errors, to within rounding.
11. Adjusted moves close every loop: A to B and then B to C ends where A to C does, to within rounding.
12. A move's check is how far it lies from what all the other moves say of it, to first order. That's so on a flat floor, and when an exact move is repeated.

## Other rules
Neither SPEC.md nor README.md gives these.

### Inputs
- Frame names match only if they're exactly equal, including case.
- A table is accepted if it's within 1e-6 of a valid one, measured as a correlation. To make one of n rows valid, calculations may take its variances as larger by up to n parts in a million, and it's refused if that isn't enough. Where mirrored entries differ by less than 1e-6, the one below the diagonal is kept, and where they differ by more it's refused.
- An axis or a quaternion of any length but zero is accepted, and normalized.
- Interpolation refuses a fraction outside 0 to 1, so it never extrapolates.
- A threshold has to be finite, so estimates that contradict each other exactly are never fused.
- `sigmas_for` meets its probability to within about 1e-16, so a smaller one gives a threshold of nearly zero.

### Angles
- A heading is reported in (-π, π]. Between opposite headings, the turn from the first to the second is counterclockwise. In space, either way may be taken. So for that tie, the order of two estimates does change their fusion.
- An answer that's too large for a float fails with `:overflow`, even if the swing rule would refuse it too.
- Only a step or a point that's exactly at its origin is let off the swing rule. The inverse of a move at its origin isn't, though it only has a swing if its position varies with the unknown angle.
- Two Move3s are compared after each has twisted about the axis that it's unsure of, so an unknown heading doesn't distort their tilts. If no twists are found that bring them together, or their rotations are over 40 times their combined deviation apart, they're compared by the direct turn between them. But if each has a free axis, they're compared by the twists that bring them closest. An estimate has a free axis if its rotation's deviation is over a radian, with 90% of that variance about that axis.

### Rounding
- In fusion, an error of less than 1e-13 of the largest coordinate, or of a radian, counts as none. That's the largest that either estimate was worked out from, so a closed loop keeps the rounding of its furthest stop. Where both estimates are exact they may differ by ten times that, and beyond it their disagreement is infinite.
- In fusion, the part of an error that varies with another that's over 1e13 times as large counts as that one's rounding, and is left out of the comparison. Between a length and an angle, that has to hold both as they're given and with the length as a share of the largest coordinate.
- In a network, rounding is as in fusion, but goes by the largest coordinate of any move or frame. A move that's read keeps that rounding if its path meets a loop. An error's effect counts as none if it's under 1e-12 of those that it was worked out from, or under 1e-10 in an exact direction.
- The swing rule allows for rounding twice. A variance has to be over 1 by more than 1e-11 to be unknown. A swing has to be over the smallest deviation by more than 1e-13 of the largest coordinate that the answer was worked out from.
- A top view keeps its move's rounding, which goes by the largest coordinate that the move was worked out from, even if that's a height. A pitch of up to 1e-13 radians is rounding, and counts as none.

### Networks
- In space, a network's fit is the best to within second order in the corrections, but no second-order gap in an exact direction is excused.
- If two fits tie, the one that's given depends on the moves' numbers, and never on the list's order. The frames' names only matter where two moves have the same numbers.
- If there's no best fit but exact moves contradict each other, the refusal is for checks, and they're worked out around the moves as they were measured. Exact lengths that can't meet may count as such a contradiction, if they lie along one line.
- Where exact moves contradict each other, the other moves are checked against a compromise between them.
- For a name that isn't in a network, `:wrong_frame` has "any in the network" as the frame that it expected.
- Names are sorted by their bytes, so "10" comes before "2", and "B" before "a". `:not_joined` names the first starting frame in that order, and then the first starting frame that isn't joined to it.
