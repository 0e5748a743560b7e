# Notes

## Open questions
- **What does the caller's threshold measure?** SPEC.md doesn't say. It's the Mahalanobis distance, in standard deviations, and not its square. A chi-square gate of 11.34 is a threshold of 3.37.
- **Which frame are a move's errors in?** SPEC.md doesn't say. They're along and about the axes of its starting frame, like its position. They aren't a twist in its ending frame.
- **What path does interpolation follow?** SPEC.md doesn't say. It's a straight line with a steady turn, and not an arc.
- **Do an estimate's tilt errors turn with its unknown heading?** SPEC.md doesn't say, and a covariance can't. They stay about the axes of the starting frame when fusion finds the heading. That only matters if they differ from one axis to the other: a sensor that's better at roll than at pitch, and has no heading, should give the larger deviation for both.
- **Should a call be refused when an unknown angle takes it far beyond first order?** SPEC.md only asks for first order, so today it's answered, and README.md warns. A 1 m step after an unknown heading can put an honest fix 40 sigmas away. Fusing the inverses of two tilt readings can report a heading that's good to a radian, though neither had one. The alternative is a new refusal, which would also stop callers who never use that part of the answer.

## Rules that must always hold
1. Two moves compose only when the first ends in the frame where the second starts.
2. Every covariance that I'm given is exactly symmetric, with no NaN, infinity or negative variance.
3. Estimates that disagree by more than my threshold are never fused, and those within it aren't refused for disagreeing.
4. Headings are compared the short way around: 179° and -179° are 2° apart.
5. The uncertainty that I'm told is what my errors really cause, to first order.
6. Fusing never leaves me less sure than either estimate, and their order doesn't matter.
7. An error ellipse holds the true point as often as it says.

## Other rules
- A heading is reported in (-π, π]. Between opposite headings, the turn from the first to the second is counterclockwise. In space, either way may be taken. So for that tie, the order of two estimates does change their fusion.
- In fusion, an error of less than 1e-13 of the largest coordinate, or of a radian, counts as none. That's the largest that either estimate was worked out from, so a closed loop keeps the rounding of its furthest stop. Where both estimates are exact they may differ by ten times that, and beyond it their disagreement is infinite.
- In fusion, the part of an error that varies with another that's over 1e13 times as large counts as that one's rounding, and is left out of the comparison.
- Two Move3s are compared after each has twisted about the axis that it's unsure of, so an unknown heading doesn't distort their tilts. If no twists are found that bring them together, or their rotations are over 40 times their combined deviation apart, they're compared by the direct turn between them. But if each has one unknown angle, they're compared by the twists that bring them closest. An angle is unknown if its rotation's deviation is over a radian, with 90% of that variance about one axis.
- A threshold has to be finite, so estimates that contradict each other exactly are never fused.
- `sigmas_for` meets its probability to within about 1e-16, so a smaller one gives a threshold of nearly zero.
- Frame names match only if they're exactly equal, including case.
- A table is accepted if it's within 1e-6 of a valid one, measured as a correlation. To make one of n rows valid, calculations may take its variances as larger by up to n parts in a million, and it's refused if that isn't enough. Where mirrored entries differ by less than 1e-6, the one below the diagonal is kept, and where they differ by more it's refused.
- Interpolation refuses a fraction outside 0 to 1, so it never extrapolates.
- An axis or a quaternion of any length but zero is accepted, and normalized.
