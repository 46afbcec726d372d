# Notes

## Open questions about the spec
- **What is "well supported"?** A scale with at least 30 differences. The caller can choose another number.
- **What is "worse"?** Higher by more than the two scales' error bars, so that chance alone seldom names a best time. The worse scales needn't be the best one's next neighbors, since many curves have a flat bottom.
- **Do averages overlap?** No. This is the classic estimator, whose memory doesn't grow with the stream. The overlapping one has tighter error bars, but has to keep the readings.
- **Where do averages start after a gap?** At the next reading, and not on the grid from before the gap. That uses as many readings as possible, and the gap's length doesn't matter.
- **Is a deviation below the readings' own rounding real?** It's reported, but counts as no noise. Near 1e7, that's under 2.2e-9. Real noise can average down that far, but the rounding of a smooth signal looks the same, and doesn't reliably shrink with averaging. That can cost the best time, as with 0.2 Hz of noise on a 429 THz clock. The largest readings that varied set the limit for the whole stream, however few they were. A caller who needs those scales can subtract the nominal value first. The alternative is to take readings as exact, and sometimes name a noise that's only their rounding.
- **Should a bend be named before its far side is well supported?** It is, by its slope, so white noise giving way to drift is often called a random walk until the stream is longer. The alternative is `unclear`, which would delay naming a real random walk too.
- **What is a reading?** A value that makes sense to average, such as a frequency, a rate or a voltage. A clock's time errors have to be turned into frequencies first.

## Rules that must always hold
1. The curves are the Allan and Hadamard deviations of my readings, whatever their unit or offset.
2. No difference spans a missing reading.
3. Each scale reports exactly how many differences it used.
4. A constant stream has zero deviation.
5. Steady drift doesn't change the second-difference curve.
6. A best averaging time is named only when well-supported scales on both sides of it are worse.
7. I can feed it forever, and its memory doesn't grow.

## Other rules
- Each doubling gets the noise whose slope is nearest. A slope beyond ±1.5 is `unclear`.
- One or two doublings whose slope is between a lower one before and a higher one after are `mixed`. So a flicker floor in a valley has to last three doublings to be named. Several such bends in a row make one longer `mixed` stretch.
- A change of noise is `unclear` while the slope is within 4.5 / sqrt(differences) of the last noise that was named. Before the first point, the noise is presumed to be white.
- If scales tie for lowest, the shortest is the best.
- A deviation no larger than its point's `resolution` is reported as computed, but counts as no noise. The resolution is 2^-52 times the largest |reading| + |reading - its run's first reading| among each run's readings up to its last nonzero difference at that scale, and at least 2^-1074. So a constant run never raises it.
