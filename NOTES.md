# Notes

## Open questions about the spec
None.

## Rules that must always hold
1. The curves are the Allan and Hadamard deviations of my readings, whatever their unit or offset. However wild a value is, no deviation is off by more than a few times its resolution.
2. No difference spans a missing reading, and each scale reports exactly how many it used. Apart from rounding, a jump during a gap changes nothing in a budget.
3. A constant stream has zero deviation, and a constant run never raises a resolution.
4. Apart from rounding, steady drift changes neither the Hadamard curve nor any noise estimate, and moves the drift rate by just its own rate.
5. A best averaging time is named only when well-supported scales on both sides of it are worse.
6. I get a budget only when every point that it used matches it, and no second difference stands out, as README.md defines those.
7. I can feed it forever, and adding a reading or a time error allocates nothing, so its memory doesn't grow.
8. An analyzer takes one kind of input for its whole life. From time errors, I get exactly the results of the readings that they make.

## Other rules
- Each doubling gets the noise whose slope is nearest. A slope below -1.5 is too steep, and is `unclear`. So is one above +1.5 on the Allan curve.
- One or two doublings whose slope is between a lower one before and a higher one after are `mixed`. So a flicker floor in a valley has to last three doublings to be named. Several such bends in a row make one longer `mixed` stretch.
- A change of noise is `unclear` while the slope is within 4.5 / sqrt(differences) of the last noise that was named. Before the first point, the noise is presumed to be white.
- A resolution is 2^-52 times the largest |reading| + |reading - its run's first reading| among each run's readings up to its last difference at that scale, and at least 2^-1074. A run that's constant that far is left out. In the rare run whose averages' rounding builds up to more than that, it's raised to match.
- A budget still uses a scale that counts as no noise, which says only that the noise there is no more than about its resolution.
- When the curve is further from a budget's fit than chance explains, each scale is allowed up to 10% more error. That widens the ranges, though they can still miss.
- A budget's longest time may be infinite, which sets no limit. An infinite shortest time leaves too few scales.
- A budget's result that's too small to represent rounds to zero, and the points are matched against that. So a noise that's lost this way gives a mismatch.
- The drift rate's range allows for noise that could be hiding as well as noise that's seen, and for rounding.
- Terms that aren't seen count like the others: in the deviation at a time, in the largest term there, and in whether a budget is too large.
