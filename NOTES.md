# Notes

## Open questions about the spec
None.

## Rules that must always hold
1. The curves are the Allan and Hadamard deviations of my readings, whatever their unit or offset.
2. No difference spans a missing reading.
3. Each scale reports exactly how many differences it used.
4. A constant stream has zero deviation.
5. Steady drift doesn't change the second-difference curve.
6. A best averaging time is named only when well-supported scales on both sides of it are worse.
7. I can feed it forever, and its memory doesn't grow.
8. A budget is given only when every point that it used matches it.
9. Apart from rounding, steady drift changes no noise estimate and moves the drift rate by just its own rate, and a jump during a gap changes nothing in a budget.
10. Adding a reading or a time error allocates nothing.
11. I get exactly the results of the readings that my time errors make.
12. An analyzer takes one kind of input for its whole life.
13. I get no budget when a second difference stands out, as README.md defines it.
14. However wild a value is, no deviation is off by more than a few times its resolution.
15. A constant run never raises a resolution.

## Other rules
- The worse scales on each side of a best time needn't be its next neighbors.
- Each doubling gets the noise whose slope is nearest. A slope below -1.5 is too steep, and is `unclear`. So is one above +1.5 on the Allan curve, or above +2.5 on the second-difference curve.
- One or two doublings whose slope is between a lower one before and a higher one after are `mixed`. So a flicker floor in a valley has to last three doublings to be named. Several such bends in a row make one longer `mixed` stretch. A doubling that's `unclear` only for being too steep counts as the lower or the higher side.
- A change of noise is `unclear` while the slope is within 4.5 / sqrt(differences) of the last noise that was named. Before the first point, the noise is presumed to be white.
- If scales tie for lowest, the shortest is the best.
- A deviation no larger than its point's `resolution` is reported as computed, but counts as no noise. The resolution is 2^-52 times the largest |reading| + |reading - its run's first reading| among each run's readings up to its last difference at that scale, and at least 2^-1074. A run that's constant that far is left out. In the rare run whose averages' rounding builds up to more than that, it's raised to match.
- A budget's longest time may be infinite, which sets no limit. An infinite shortest time leaves too few scales.
- A budget is too large even if it's only the range of an unseen term that overflows.
- A budget's result that's too small to represent rounds to zero, and the points are matched against that. So a noise that's lost this way gives a mismatch.
- In a budget, a scale that counts as no noise is still used. It says only that the noise there is no more than about its resolution.
- The drift rate uses every reading, whatever times the caller gives. Its range allows for noise that could be hiding as well as noise that's seen, and for rounding.
- The deviation at a time, and the largest term there, go by all five estimates, seen or not.
- When the Allan curve doesn't match a budget, that's the reason given for every time, even one that's out of range or not a number.
- When a time error and the reading that it would make are both out of range, the refusal blames the time error.
