# stability
How long is it worth averaging a clock or a sensor? Averaging reduces noise only until drift takes over, and this Stet package finds out where that is. It takes an endless stream of evenly spaced readings, such as frequencies, rates or voltages, and computes their Allan deviation, which says how much one average differs from the next. It does so for averages of 1, 2, 4, 8… readings, names the likely noise along that curve, and gives the best averaging time if there is one. It can also estimate the size of each noise, and the drift rate.

An analyzer holds about 8 KB however long it runs. A reading takes about 10 ns, and a noise budget about 1 ms.

## Getting started
Make a program, and add this package to it.

```sh
stet new gyro tool empty
cd gyro
stet add PATH/TO/THIS/FOLDER lab/stability
```

Put this in src/main.stet, and run it with `stet run`. It prints the table below it.

```stet
import lab/stability { Analyzer }
import random

fn main() {
  var analyzer = Analyzer.new(0.5), rng = random.new(1)  // A reading every 0.5 seconds.
  for at in 0..2000 {
    if at == 700 {
      analyzer.mark_gap()  // This reading was lost.
    } else {
      analyzer.add(rng.normal() + 0.04 * F64(at))  // White noise and drift.
    }
  }

  curve = analyzer.allan()
  Console.print("{curve}")
  if curve.best is :found(best) { Console.print("So average {best.window} readings.") }
}
```
```text
tau (s)  deviation  differences  up to the next row
    0.5   9.958e-1         1997  white noise
      1   6.821e-1          997  white noise
      2   4.782e-1          497  one noise giving way to another
      4   4.348e-1          247  one noise giving way to another
      8   5.089e-1          122  drift
     16   9.242e-1           59  unclear
     32    1.818e0           28  unclear
     64    3.630e0           13  unclear
    128    7.254e0            5  unclear
    256    1.450e1            1
The best averaging time is 4 s.
So average 8 readings.
```

Here the deviation falls until 4 s and then rises, so averaging for longer does harm. demo/main.stet is a longer example.

| Call | What it does |
|-|-|
| `Analyzer.new(interval)` | Starts a stream. It fails unless the interval, in seconds, is above 0 and at most 1e280. |
| `add(reading)` | Adds the next reading. One that's NaN, infinite or beyond ±1e300 fails, and also counts as missing. |
| `mark_gap()` | Says that one or more readings are missing. Averaging starts afresh after it. |
| `run_length()` | Says how many readings there have been since the last gap. The readings between gaps are called a *run*. |
| `allan()` | Returns the Allan curve so far. |
| `hadamard()` | Returns the Hadamard curve so far. It uses second differences, so it ignores steady drift. |
| `budget()` | Returns the noise budget so far, or fails with the reason that there's none. |

You can go on adding readings after any of these calls.

## Reading a curve
A curve has one of its **`points`** for each averaging time, or *scale*. A point has a `window` in readings, a `tau` in seconds, a `deviation` in the readings' unit, and a count of `differences`. Averages don't overlap. Its `error()` is a rough error bar, which is deviation / √differences plus its [resolution](#rounding-and-the-resolution).

A scale is *well supported* once it has 30 differences, and no conclusion is drawn from the others. To choose another number, write `allan(min_differences: 100)`.

**`best`** is `:found(point)` for the lowest well-supported scale, or the shortest of those that tie. Some shorter and some longer well-supported scale must both be higher by more than the error bars. Otherwise it's the first of these reasons that applies.

| Reason | Meaning |
|-|-|
| `:too_little_data` | Fewer than three scales are well supported. |
| `:no_gain` | The curve doesn't clearly fall before its lowest scale, so averaging doesn't clearly help. |
| `:no_rise_yet` | It doesn't clearly rise after that scale, so averaging may go on helping. |
| `:uncertain_bottom` | It does both, but the lowest scale's error bar is too wide. More readings will narrow it. |

**`stretches`** splits the curve into ranges, each with a `from_tau`, a `to_tau` and a likely `noise`.

| Noise | Slope on a log-log plot | Meaning |
|-|-|-|
| `:phase` | -1 | This is white or flicker phase noise, or quantization. |
| `:white` | -½ | The errors are independent, so averaging reduces them. |
| `:flicker` | 0 | This is a floor, also called bias instability. |
| `:random_walk` | +½ | The value wanders. |
| `:drift` | +1 | The value moves steadily. On the Hadamard curve, it's drift whose rate changes, and takes in slopes up to +2.5. |
| `:mixed` | | One noise gives way to another in a short bend. Either side may be too steep to name. |
| `:quiet` | | Both ends count as no noise, since rounding could explain them. |
| `:unclear` | | There are too few differences to tell, or the slope fits none of these. |

The names go by slope alone, and can be wrong by chance. A daily temperature cycle can look like drift on its way up and phase noise on its way down. If the well-supported scales end partway through a bend, it gets its slope's name, so the start of drift is often called a random walk. A pure random walk starts out flatter than +½, so its first doubling may be `:mixed`.

## A noise budget
A data sheet or a Kalman filter needs each noise's size. This program finds a gyroscope's.

```stet
import lab/stability { Analyzer }
import random

fn main() {
  // A gyroscope in degrees a second, read 100 times a second, with N = 0.005 and K = 0.0003.
  var analyzer = Analyzer.new(0.01), rng = random.new(1), bias = 0.8
  for _ in 0..2_000_000 {
    bias += 0.000_03 * rng.normal()
    analyzer.add(bias + 0.05 * rng.normal())
  }

  budget = analyzer.budget()
  Console.print("{budget}")
  if budget.white.is_seen() {
    Console.print("Angle random walk: {(budget.white.value * 60.0).to_fixed(2)} °/√h")
  }
}
```
```text
term                            estimate  99% range              unit
phase or quantization noise, Q  not seen  0.000e0 to 3.261e-5    u·s
white noise, N                  4.990e-3  4.973e-3 to 5.006e-3   u·√s
flicker floor, B                not seen  0.000e0 to 6.424e-4    u
random walk, K                  2.926e-4  2.505e-4 to 3.375e-4   u/√s
drift rate, R                   not seen  -4.423e-7 to 1.216e-5  u/s
The scales used are 0.01 s to 327.68 s, and u is the readings' unit.
Angle random walk: 0.30 °/√h
```

The five terms are those of IEEE 952, for readings in a unit u. Their squares add up.

| Field | Term | Unit | Allan deviation at t seconds | From °/s to a data sheet |
|-|-|-|-|-|
| `phase` | Phase or quantization noise, Q | u·s | √3 Q / t | × 3600, in arcseconds |
| `white` | White noise, N | u·√s | N / √t | × 60, in °/√h |
| `flicker` | Flicker floor, B | u | √(2 ln 2 / π) B | × 3600, in °/h |
| `random_walk` | Random walk, K | u/√s | K √(t / 3) | × 216,000, in °/h/√h |
| `drift` | Drift rate, R | u/s | abs(R) t / √2 | × 3600², in °/h² |

Each has a `value`, and a range from `low` to `high` that's meant to hold the truth about 99 times in 100. `estimate(term)` picks one by its `Term`. Only R can be negative. A term `is_seen()` when its range excludes zero. **Don't quote the value of one that isn't,** since its range only says how much could be hiding. Where either of two noises would explain the curve, neither is seen.

The four noises are fitted together to the well-supported scales of the Hadamard curve, by maximum likelihood. `points` has the ones that were used, which run from `shortest()` to `longest()` seconds. To leave out a sensor's own filter or a daily cycle, write `budget(shortest: 0.1, longest: 2000.0)`. Both are inclusive and optional, and `min_differences` is as for a curve. Whatever those are, the drift rate is the least-squares slope of every reading, with a separate offset for each run. Its range allows for the slope that the noise has by chance.

**`deviation_at(seconds)`** gives the Allan `deviation` that the five estimates imply, and the `largest` term there. That's the earlier in the table on a tie, and none if all are zero. It fails with `:mismatch`, whatever the time, if the measured Allan curve doesn't match the estimates at each used scale, as when the runs drift at different rates. Otherwise it fails with `:out_of_range` unless the time is from `shortest()` to `longest()`, inclusive.

### When there's no budget
`budget` fails with the first of these that applies. The curves are still given.

| Reason | Meaning |
|-|-|
| `:bad_times` | A time is negative or NaN, or the shortest exceeds the longest. |
| `:too_few_scales` | Fewer than four scales can be used. By default, four take 256 readings. |
| `:too_large` | An estimate or an end of its range is beyond an F64. |
| `:stands_out(tau)` | A second difference stands out, and this is the shortest such time. Look for a step or an outlier, and mark a gap in its place. |
| `:mismatch(tau)` | A used point doesn't match the four noises, and this is the shortest such time. |

A second difference *stands out* when its square is more than 64 times the mean of the squares at its scale, and also more than 2% of their sum. Both include itself and every run. Each scale up to the longest that's used is checked, even below `shortest`, unless it counts as no noise.

A point *matches* an expected deviation E when they differ by at most E × (0.1 + 4 / √differences) plus its resolution. That's loose, from 10% with many differences to 83% with 30.

### When a budget can mislead
- It knows only these five terms, so **even a large cycle, filter or drift whose rate changes can get a budget.** It's then taken for the nearest noises, and their ranges may miss. For example, 50 Hz hum that's read 150 times a second is seen as Q. If its amplitude is 1000, `deviation_at(0.02)` gives 274, though the hum averages to 0 over that time.
- Flicker phase noise isn't one of the five, and can give a seen N that isn't there.
- The ranges assume Gaussian noise whose size doesn't change. **A sensor that sticks partway through makes the noise look smaller, and usually gets a budget.**
- Small or frequent steps and outliers may not stand out. They're then taken for noise, and make the ranges too narrow. Nothing stands out among 64 differences or fewer, and a step usually needs more than 128. On the other hand, a coarse sensor that seldom changes may be refused, since each change looks like a step.
- The drift rate's range knows only the noise at the used scales. So hum that `shortest` leaves out can give a seen drift that isn't there. Nor does the range allow for a slow cycle that `longest` leaves out.
- Telling noises apart takes many scales. Plain white noise is seldom seen in 256 readings, and nearly always in 1,024. Frequent gaps remove the long scales, and can hide a random walk. The ranges of noises that aren't seen, and of the drift rate then, tend to hold more often than 99 times in 100.
- The table's formulas are for readings that each average their interval. A random walk that steps once a reading also adds white noise of K × interval / √6, which is in N's estimate, though N's range allows for it. Flicker that's sampled rather than averaged can likewise add a little N or Q, and that can be seen.

## Measuring a clock from its time errors
A time-interval counter logs how far a clock is ahead of its reference, in seconds. A `TimeErrorAnalyzer` takes that log as it is, and has the same calls and limits as an `Analyzer`.

```stet
import lab/stability { TimeErrorAnalyzer }
import random

fn main() {
  // A receiver's pulse, timed once a second. It gains 2 ns a second, and has 5 ns of jitter.
  var clock = TimeErrorAnalyzer.new(1.0), rng = random.new(1)
  for second in 0..100_000 { clock.add(2e-9 * F64(second) + 5e-9 * rng.normal()) }

  Console.print("Readings: {clock.run_length()}")
  Console.print("At 1 s: {(clock.allan().points[0].deviation * 1e9).to_fixed(2)} ns/s")
  Console.print("Jitter: {(clock.budget().phase.value * 1e9).to_fixed(2)} ns")
}
```
```text
Readings: 99999
At 1 s: 8.67 ns/s
Jitter: 5.00 ns
```

Each time error after the first makes one reading, which is its difference from the one before, divided by the interval. The results are exactly those of these readings, and `clock.frequencies` is the `Analyzer` that holds them. **So the results are in seconds per second,** and a deviation of 1e-9 is a nanosecond a second. In a budget, Q is in seconds, N in √s, B has no unit, K is in 1/√s and R in 1/s.

`add` fails with a `BadTimeError`, which has the `time_error` that you gave and a `fault`. That's `:time_error` if it's NaN, infinite or beyond ±1e300, and otherwise `:reading` if the reading that it would make is beyond ±1e300. Either way it counts as missing. The first time error after a refusal or a gap makes no reading, so a clock can be reset during a gap.

## Rounding and the resolution
A point's `resolution` is about how much F64 rounding can add to its deviation or erase from it, in the readings themselves and in their averages. It's usually 2 to 7 parts in 1e16 of the largest reading that the point used, leaving out runs that are constant.

A deviation that's no larger than its resolution is reported, but *counts as no noise*. If every scale in a budget does, its four noises are zero. Noise that's near the resolution gets a wide range, however many readings there are.

- If your noise may be that small, give each reading as its difference from a nominal value.
- **Mark a gap in place of a wild value,** such as the 9.91e37 that many instruments log for a failed measurement. It can raise the resolution far above your noise. A run's first reading is subtracted from the rest, so one that's some 1e16 times the noise can erase that run's noise.
- **Log how far off a clock is, and not a timestamp** such as the seconds since 1970. Time errors are rounded by about 1e-16 of their size, which the resolution leaves out. If the jitter is no larger, that rounding can look like noise, or make a budget a `:mismatch`.
- The resolution doesn't cover an instrument's rounding, or that of your own arithmetic on larger numbers, either. With subnormal readings, under 2.2e-308, a scale that has few differences can be off by about twice as many resolutions as usual.

## What's proved
The proofs are about F64 arithmetic. They take the resolutions, the sums of squares and their roots as given, since those are only tested. They cover calls that return. A call panics if a deviation or a resolution is negative or NaN, or if an index or a count is out of range, but no input is known to do that apart from a negative `min_differences`.

These hold on both curves, for any readings and gaps.
- Each deviation is made of exactly the first or second differences of neighboring averages, each used once, as definition.stet sets out. The sum of their squares is divided by 2 or 6 times their count.
- The windows are 1, 2, 4… with none skipped, and each `tau` is its window times the interval. Each count is exact, and every scale that has a difference is on the curve.
- No difference spans a gap or a refused reading, so a jump during one never enters a deviation. A constant stream has zero deviation.
- A best time is named only when it's the lowest well-supported scale, and one on each side is clearly higher. When none is named, the reason that's given is true.
- The stretches run without a break from the first point to the last. A step that ends at a poorly supported scale is `:unclear`. A noise is named only where neither end counts as no noise, and `:quiet` only where both do.
- Adding a reading, a time error or a gap allocates no memory. The compiler checks that in this package's native build, and not again in yours.

These hold of an `Analyzer`'s budget. None of them says that its estimates or ranges are right.
- Its `points` are exactly the well-supported Hadamard points within the given times. It fails with `:bad_times` or `:too_few_scales` exactly when the table of reasons says.
- It's given only when each of those points matches its four noises, and its estimates and ranges are finite. That's checked on every call.
- There's no budget, and no `:mismatch`, when the largest second difference stands out at a scale that's to be checked. With `:stands_out`, it does so at that time, and at no shorter one that has noise.
- `deviation_at` fails with `:mismatch` exactly when one of the Allan points that it checks doesn't match. Otherwise it answers exactly when the time is in range, with the deviation that the five formulas give and the term that's largest there.

These hold for any time errors and gaps.
- The run length, and the counts and deviations on both curves, are exactly those of the readings that the time errors make, and no reading spans a gap or a refusal. A constant time error has zero deviation, however far the clock is reset during gaps.
- An interval or a time error is refused exactly when this page says. A time error's refusal carries what was given, and the right fault.

## What's only tested
To run the proofs and the tests, use `stet prove` and `stet test --scripts` in this folder.

- The sums of squares and their roots are compared with exact integers. The deviations are compared with NIST's published ones and with the textbook definition. Other tests use extreme units, large offsets and 67 million readings.
- The resolution is an estimate. On generated runs with wild values, and on readings that are built to round the same way at every scale, each deviation is within three resolutions of the exact one. Noiseless ramps count as no noise on the Hadamard curve, and the value of a constant run changes no result.
- Steady drift doesn't change the Hadamard curve by more than its resolutions, unless the noise is rounded out of the readings altogether. Apart from rounding, it changes no noise estimate and moves the drift rate by its own rate, and a jump during a gap changes no budget.
- Whether a noise is named, and which one, is tested on simulated noise of each kind. The default support and the tie for best are only tested too.
- That a budget is ever given, and how good it is, is tested on eight kinds of simulated stream, each of which is right at least 90 times in 100. The fit is also tried on exact curves, and the slope is compared with the textbook formula.
- A large step or outlier stands out wherever it is, and the refusal agrees with the rule in exact integers.
- Scales with no noise give estimates of zero, each estimate is within its range, and no noise is negative. Tests also cover when a budget is `:too_large`, which time a `:mismatch` names, and which Allan points `deviation_at` checks.
- Time errors give the same budget, resolutions, noise names and best times as adding their readings by hand.
- The printed tables and messages are compared with examples.
