# Reviews
Bugs 1 to 3 below have since been fixed, and an outlier is now refused. For bug 4, README.md was corrected. The owner has settled the other questions, with no change in behavior.

## 2027-01-08, of beddcdf
Two bugs were found. Each result here came from a separate program that imports the package.

### Bugs
**1. A large step gets a budget, and is reported as a noise that's seen.** README.md says, under "The method's limits", that a step "is refused if it's large". So each of these should fail with `:mismatch`. All are a second apart, with the default `budget()`.

| Input | What the program did |
|-|-|
| Readings: 500 of 0, then 500 of 1000 | K is seen, at 30.65 (17.09 to 44.57) |
| Readings: 2,048 of 0, then 2,048 of 1000 | K is seen, at 22.12 (20.51 to 22.94) |
| 1,000 readings of unit white noise, with a step of 1e6 at a random place | 82 streams in 100 got a budget, each with just K seen. With 10,000 readings, 2 did |
| Time errors: 500 of 0, then 500 of 1 | N is seen, at 0.03163 (0.01879 to 0.03425) |
| README.md's pulse (2 ns a second, 5 ns of jitter) for 10,000 s, stepped by 1 ms at 5,000 s | N is seen, at 1.000e-5 (9.446e-6 to 1.024e-5), though there's no white noise. Q isn't seen |

The last is a clock that's corrected while it's being logged. With the step at a random place, it got a budget in all 240 streams of 1,000 to 100,000 time errors, and `deviation_at` answered too. Nothing warns the caller.

**2. A huge second time error in a run erases that run's noise from the longer scales, and the resolution doesn't show it.** This breaks rule 1 of NOTES.md. It takes a value some 1e16 times the noise, such as the 9.91e37 that many instruments log for a failed measurement. That's within the limits, so it's accepted.
- **Input:** the time errors 0, 9.91e37, 0, 0, 2, 2, 0, 0, 2, a second apart.
- **Right answer:** the readings are 9.91e37, -9.91e37, 0, 2, 0, -2, 0, 2, so the 2 s averages are 0, 1, -1, 1. The Allan deviation at 2 s is 1.22474, and the Hadamard one is 1.44338. Failing that, the resolution should cover the loss.
- **What it did:** both are 0, with a resolution of 5e-324.

Beside a good run, the wrong answer looks right. Take two runs of 10,000 of README.md's pulse, with 9.91e37 as the first run's second time error. The Allan deviation at 2 s was 3.079e-9 with a resolution of 1.3e-23, and should be 4.358e-9. `budget(shortest: 2.0)` saw Q at 3.550e-9 (3.459e-9 to 3.642e-9), and the truth is 5e-9. With 9.91e37 as the fourth time error, the deviation at 2 s was right, and had a resolution of 4.4e22.

### For the owner to decide
README.md or NOTES.md names each of these gaps, and each could mislead a user.
- **Should the time errors' own rounding count as noise?** The 1,000 noiseless time errors 0.25 + π × 1e-9 × t get a budget with N seen, at 7.0e-18. With 1e-21 × t² added, 100,000 of them get a best time of 128 s. Timestamps near 1.8e9 with 100 ns of jitter give a Q of 116 ns (115.3 to 117.0). With 5 ns, every noise's range ends below 2e-323.
- **Should a budget warn of an outlier?** One reading that's 1000 too high, among 10,000 of unit white noise, gives an N of 10.05 (9.49 to 10.29). The truth is 1.
- **Should a budget warn of a sensor's own filter?** Take 1,000 readings, each of which is white noise plus 0.3, 0.5 or 0.7 of the reading before. All 150 such streams got a budget, and 149 saw a flicker floor or a random walk that isn't there.
- **Should a budget warn of a warm-up?** Unit white noise plus 1000 × exp(-t / 20,000), for 30,000 s, gives a seen K of 0.011, and an R of -0.0250 within 1%. The real rate goes from -0.050 to -0.011.

### What was tried, and held
- README.md's three examples print what it shows. The ticket's cases 1, 2 and 5, its refusal of 1e299, and the messages are right. A caller can't add to `clock.frequencies` or replace it.
- 1,500 generated streams of readings or time errors were compared with exact fractions. They had gaps, refusals, ties, steps, cycles, sizes from 1e-300 to 1e300 and intervals from 5e-324 to 1e280. None panicked or was slow, and the counts, run lengths and drift rates were right. No deviation was off by more than rounding at the size of the stream's largest reading, though some lost more than their resolution, as in bug 2.
- 41 kinds of simulated stream got 300 budgets each, with gaps, offsets, extreme units, and other times and supports. None was refused, and each range held at least 97 times in 100. The exception was flicker that lacks its highest frequencies, which acts as a filter. With true flicker that's averaged over each interval, the ranges held.
- 2.2 billion time errors took a minute, and gave the right count, Q and N.

## 2027-01-08, a second review, of ec79a51
Two more bugs were found, both smaller than those above. The code hasn't changed since, so those are still open. This review looked at the noise names, best times, cycles, the fit and the printed tables, again from a separate program that imports the package.

### Bugs
**3. A valley with a steep side is named as a random walk or a flicker floor that isn't there.** NOTES.md says that one or two doublings between a lower slope before and a higher one after are `mixed`, so that a flicker floor in a valley has to last three doublings. That fails when the next slope is over 1.5. Drift whose rate changes steadily, as in an aging oscillator, has a slope of 2 on the Hadamard curve.
- **Input:** with `rng = random.new(1)`, the readings `rng.normal() + 1e-5 * t * t` for t in `0..100_000`, a second apart. Then `hadamard()`.
- **Right answer:** 64 s to 128 s is `:mixed`. From 32 s the slopes are -0.47, +0.32, +1.75 and +1.99, and the curve is well supported up to 2,048 s. So this isn't README.md's curve that ends partway through a bend, and it isn't chance.
- **What it did:** 64 s to 128 s is `:random_walk`, and everything after it is `:unclear`. Nothing is named `:drift`, which README.md gives as the name for drift whose rate changes.

Of 200 such streams of 50,000 readings, with factors from 1e-6 to 1e-4, 78 named a random walk and 51 a flicker floor. With an exponential warm-up instead, 91 of 200 named one or the other, and with a cycle of 1,440 readings, 108 did. The test "a bend needs a lower slope before it and a higher one after it" expects flicker for the slopes -0.5, 0 and 2, so it and NOTES.md disagree.

**4. A large cycle of about three readings gets a budget, and `deviation_at` is then far off.** The sentence of README.md that bug 1 breaks also says that a cycle "is refused if it's large".
- **Input:** 50 Hz hum, read 150 times a second. With `rng = random.new(1)`, the readings are `rng.normal() + 1000 * sin(2π * 50 * t / 150)` for t in `0..100_000`.
- **Right answer:** `:mismatch`, by README.md. The stream has no phase noise. At 0.02 s, which is one whole cycle, the hum averages out and the Allan deviation is 0.577.
- **What it did:** Q is seen, at 3.162 (3.139 to 3.186), and `deviation_at(0.02)` is 273.9. Likewise, 999 readings that repeat -1000, 0, 1000 a second apart give 316 at 3 s, where the truth is 0.

It takes a cycle near a third of the reading rate. With 1,000 readings, 24 of 500 random frequencies got a budget, all from 0.326 to 0.343 of that rate. With 10,000 readings, hum from 49.95 to 50.1 Hz did. With 100,000, 49.98 and 50.02 Hz were refused.

### For the owner to decide
README.md's "The method's limits" covers each of these, and each could mislead a user.
- **Should the drift rate's range allow for hum that `shortest` leaves out?** Take 10,000 readings at 400 a second, of sin(2π × 50 × seconds + 0.3) plus white noise of 1e-5. `budget(shortest: 0.02)` saw a drift in 100 streams of 100, such as -6.25e-5 within 1.5%. There is none. README.md warns only of a slow cycle that `longest` leaves out.
- **Should a budget warn of a stuck sensor?** 5,000 readings of unit white noise and then 15,000 of 0 got a budget in 100 streams of 100, with an N such as 0.499 (0.480 to 0.511). So a sensor that has died looks twice as good.
- **Should Q cover flicker phase noise, as the curve's `:phase` does?** Time errors with that noise alone were refused in 98 streams of 100 at a length of 4,096. At 1,000 all got a budget, and 89 saw a white noise that isn't there.
- **Should a counter that's coarser than the jitter get a budget?** 10,000 time errors with 0.2 ns of jitter, rounded to 1 ns, were refused in 63 streams of 100. Another 6 saw a white noise that isn't there.

### What was tried, and held
- The noise names and best times of 12 mixes of the five terms, in 8,400 streams of 300 to 16,384 readings. The wrong names were chance ones or unfinished bends, as README.md warns. Pure flicker got a best time by chance in 9 Allan curves of 400, and 26 Hadamard ones.
- 1,200 random mixes kept their names and budgets under another unit and interval, and under jumps during gaps. Every number in their printed tables was rounded correctly, and none was refused as a mismatch. A separate maximum-likelihood search beat just one fit, by a negligible amount and with a support of 1.
- A random walk was swept from hidden to plain, alone and with `shortest`, `longest`, gaps or a support of 1. In all 40 settings, each range held at least 294 times in 300.
- 3,000 streams mixed cycles, sawtooths, staircases, rare spikes and constant runs, in units from 1e-320 to 1e290. None panicked, each estimate was within its range, and no budget took over 6 ms.
- Copies of one analyzer, fed in four tasks, gave the same answers as separate ones and left the original alone. `stet prove deps` passes in a project that imports the package.
