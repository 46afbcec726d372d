# Reviews

## 2027-01-08, of beddcdf
Two bugs were found. Each result here came from a separate program that imports the package.

### Bugs
**1. A large step gets a budget, and is reported as a noise that's seen.** README.md says, under "The method's limits", that a step "is refused if it's large". So each of these should fail with `:mismatch`. All are a second apart, with the default `budget()`.

| Input | What the program did |
|-|-|
| Readings: 500 of 0, then 500 of 1000 | K is seen, at 30.65 (17.09 to 44.57) |
| Readings: 2,048 of 0, then 2,048 of 1000 | K is seen, at 22.12 (20.51 to 22.94) |
| 1,000 readings of unit white noise, with a step of 1e6 at a random place | 82 streams in 100 got a budget, each with just K seen. With 10,000 readings, 2 did |
| Time errors: 500 of 0, then 500 of 1 | N is seen, at 0.03163 (0.01879 to 0.03425) |
| README.md's pulse (2 ns a second, 5 ns of jitter) for 10,000 s, stepped by 1 ms at 5,000 s | N is seen, at 1.000e-5 (9.446e-6 to 1.024e-5), though there's no white noise. Q isn't seen |

The last is a clock that's corrected while it's being logged. With the step at a random place, it got a budget in all 240 streams of 1,000 to 100,000 time errors, and `deviation_at` answered too. Nothing warns the caller.

**2. A huge second time error in a run erases that run's noise from the longer scales, and the resolution doesn't show it.** This breaks rule 1 of NOTES.md. It takes a value some 1e16 times the noise, such as the 9.91e37 that many instruments log for a failed measurement. That's within the limits, so it's accepted.
- **Input:** the time errors 0, 9.91e37, 0, 0, 2, 2, 0, 0, 2, a second apart.
- **Right answer:** the readings are 9.91e37, -9.91e37, 0, 2, 0, -2, 0, 2, so the 2 s averages are 0, 1, -1, 1. The Allan deviation at 2 s is 1.22474, and the Hadamard one is 1.44338. Failing that, the resolution should cover the loss.
- **What it did:** both are 0, with a resolution of 5e-324.

Beside a good run, the wrong answer looks right. Take two runs of 10,000 of README.md's pulse, with 9.91e37 as the first run's second time error. The Allan deviation at 2 s was 3.079e-9 with a resolution of 1.3e-23, and should be 4.358e-9. `budget(shortest: 2.0)` saw Q at 3.550e-9 (3.459e-9 to 3.642e-9), and the truth is 5e-9. With 9.91e37 as the fourth time error, the deviation at 2 s was right, and had a resolution of 4.4e22.

### For the owner to decide
README.md or NOTES.md names each of these gaps, and each could mislead a user.
- **Should the time errors' own rounding count as noise?** The 1,000 noiseless time errors 0.25 + π × 1e-9 × t get a budget with N seen, at 7.0e-18. With 1e-21 × t² added, 100,000 of them get a best time of 128 s. Timestamps near 1.8e9 with 100 ns of jitter give a Q of 116 ns (115.3 to 117.0). With 5 ns, every noise's range ends below 2e-323.
- **Should a budget warn of an outlier?** One reading that's 1000 too high, among 10,000 of unit white noise, gives an N of 10.05 (9.49 to 10.29). The truth is 1.
- **Should a budget warn of a sensor's own filter?** Take 1,000 readings, each of which is white noise plus 0.3, 0.5 or 0.7 of the reading before. All 150 such streams got a budget, and 149 saw a flicker floor or a random walk that isn't there.
- **Should a budget warn of a warm-up?** Unit white noise plus 1000 × exp(-t / 20,000), for 30,000 s, gives a seen K of 0.011, and an R of -0.0250 within 1%. The real rate goes from -0.050 to -0.011.

### What was tried, and held
- README.md's three examples print what it shows. The ticket's cases 1, 2 and 5, its refusal of 1e299, and the messages are right. A caller can't add to `clock.frequencies` or replace it.
- 1,500 generated streams of readings or time errors were compared with exact fractions. They had gaps, refusals, ties, steps, cycles, sizes from 1e-300 to 1e300 and intervals from 5e-324 to 1e280. None panicked or was slow, and the counts, run lengths and drift rates were right. No deviation was off by more than rounding at the size of the stream's largest reading, though some lost more than their resolution, as in bug 2.
- 41 kinds of simulated stream got 300 budgets each, with gaps, offsets, extreme units, and other times and supports. None was refused, and each range held at least 97 times in 100. The exception was flicker that lacks its highest frequencies, which acts as a filter. With true flicker that's averaged over each interval, the ranges held.
- 2.2 billion time errors took a minute, and gave the right count, Q and N.
