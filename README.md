# stability
How long is it worth averaging a clock or a sensor? This Stet package takes an endless stream of evenly spaced readings, or a clock's time errors, and computes the Allan deviation at averaging times of 1, 2, 4, 8… readings. It also names the likely noise along that curve, and the best averaging time if there is one. Its noise budget gives the size of each noise, and the drift rate.

An analyzer holds about 8 KB however long it runs, a reading takes about 10 ns, and a budget about 1 ms.

## Using it
In your project, run `stet add PATH/TO/THIS/FOLDER lab/stability`. Then:

```stet
import lab/stability { Analyzer }
import random

fn main() {
  var analyzer = Analyzer.new(0.5), rng = random.new(1)  // A reading every 0.5 seconds.
  for at in 0..2000 {
    if at == 700 {
      analyzer.mark_gap()  // This reading was lost.
    } else {
      analyzer.add(rng.normal() + 0.04 * F64(at))  // White noise and drift.
    }
  }

  curve = analyzer.allan()
  Console.print("{curve}")
  if curve.best is :found(best) { Console.print("So average {best.window} readings.") }
}
```
```text
tau (s)  deviation  differences  up to the next row
    0.5   9.958e-1         1997  white noise
      1   6.821e-1          997  white noise
      2   4.782e-1          497  one noise giving way to another
      4   4.348e-1          247  one noise giving way to another
      8   5.089e-1          122  drift
     16   9.242e-1           59  unclear
     32    1.818e0           28  unclear
     64    3.630e0           13  unclear
    128    7.254e0            5  unclear
    256    1.450e1            1
The best averaging time is 4 s.
So average 8 readings.
```
demo/main.stet is a longer example, with a simulated gyroscope.

| Call | What it does |
|-|-|
| `Analyzer.new(interval)` | Starts a stream. It fails unless the interval, in seconds, is above 0 and at most 1e280. |
| `add(reading)` | Adds the next reading. One that's NaN, infinite or beyond ±1e300 fails, and also counts as missing. |
| `mark_gap()` | Says that one or more readings are missing. Averaging starts afresh after it. |
| `run_length()` | Says how many readings there have been since the last gap. |
| `allan()` | Returns the Allan curve so far. You can go on adding readings. |
| `hadamard()` | Returns the second-difference (Hadamard) curve, which ignores steady drift. |
| `budget()` | Returns the noise budget so far, or fails with the reason that there's none. You can go on adding readings. |

Readings are the values that you'd average, such as frequencies, rates or voltages.

## Measuring a clock from its time errors
A time-interval counter logs how far a clock is ahead of its reference, in seconds. A `TimeErrorAnalyzer` takes that log as it is:

```stet
import lab/stability { TimeErrorAnalyzer }
import random

fn main() {
  // A receiver's pulse, timed once a second. It gains 2 ns a second, and has 5 ns of jitter.
  var clock = TimeErrorAnalyzer.new(1.0), rng = random.new(1)
  for second in 0..100_000 { clock.add(2e-9 * F64(second) + 5e-9 * rng.normal()) }

  Console.print("Readings: {clock.run_length()}")
  Console.print("At 1 s: {(clock.allan().points[0].deviation * 1e9).to_fixed(2)} ns/s")
  Console.print("Jitter: {(clock.budget().phase.value * 1e9).to_fixed(2)} ns")
}
```
```text
Readings: 99999
At 1 s: 8.67 ns/s
Jitter: 5.00 ns
```

Each time error after the first makes one reading: that time error minus the one before it, divided by the interval. The calls and the limits on the interval are an `Analyzer`'s, and the run length, curves and budget are exactly those of these readings. For code that reads an `Analyzer`, `clock.frequencies` is the one that holds them.

**The results are in seconds per second,** which is fractional frequency and has no dimension. A deviation of 1e-9 is a nanosecond a second. That's also a budget's unit u, so Q is in seconds, N in √s, B has no unit, K is in 1/√s and R in 1/s.

`add` fails with a `BadTimeError`, which has the `time_error` that you gave and the first `fault` that applies.

| Fault | Meaning |
|-|-|
| `:time_error` | It's NaN, infinite or beyond ±1e300 |
| `:reading` | The reading that it would make is beyond ±1e300 |

Either way it counts as missing. The first time error after a refusal or `mark_gap()` makes no reading, so a clock can be reset during a gap.

A point's `resolution` covers the readings' rounding, but not that of the time errors, which is about 1e-16 of their size. If your clock's jitter is no larger, that rounding can look like noise, or make a budget a `:mismatch`. So log how far off the clock is, and not a timestamp such as the seconds since 1970.

## Reading a curve
**`points`** has each scale's `window` in readings, `tau` in seconds, `deviation` in the readings' unit, and count of `differences`. Averages don't overlap. A point's `error()` is a rough error bar, which is deviation / √differences plus its `resolution`.

The resolution is about how much F64 rounding can add or erase, in the readings themselves and in their averages. It's usually 2 to 7 parts in 1e16 of the largest reading that the point used, leaving out runs that are constant. A deviation that's no larger is reported, but counts as no noise. If yours may be that small, give each reading as its difference from a nominal value. One wild value, such as the 9.91e37 that many instruments log for a failed measurement, can raise the resolution far above your noise, so mark a gap in its place.

A scale is *well supported* once it has 30 differences, and no conclusion is drawn from the others. To choose another number, write `allan(min_differences: 100)`.

**`best`** is `:found(point)` for the lowest well-supported scale, if a shorter and a longer well-supported scale are both higher by more than the error bars. Otherwise it gives the first of these reasons that applies.

| Reason | Meaning |
|-|-|
| `:too_little_data` | Fewer than three scales are well supported |
| `:no_gain` | The curve doesn't clearly fall before its lowest scale, so averaging doesn't clearly help |
| `:no_rise_yet` | It doesn't clearly rise after that scale, so averaging may go on helping |
| `:uncertain_bottom` | It does both, but the lowest scale's error bar is too wide. More readings will narrow it |

**`stretches`** splits the curve into ranges, each with a `from_tau`, a `to_tau` and a likely `noise`.

| Noise | Slope on a log-log plot | Meaning |
|-|-|-|
| `:phase` | -1 | White or flicker phase noise, or quantization |
| `:white` | -½ | Independent errors, which averaging reduces |
| `:flicker` | 0 | A floor, also called bias instability |
| `:random_walk` | +½ | The value wanders |
| `:drift` | +1 | The value moves steadily. On the Hadamard curve, it's drift whose rate changes, and takes in slopes up to +2.5 |
| `:mixed` | | A short bend, where one noise gives way to another. Either side may be too steep to name |
| `:quiet` | | No more variation than rounding could cause |
| `:unclear` | | Too few differences to tell, or a slope that fits none of these |

The names go by slope alone, so a periodic disturbance, such as a daily temperature cycle, can look like drift on its way up and phase noise on its way down. If the well-supported scales end partway through a bend, it gets its slope's name, so the start of drift is often called a random walk. And a pure random walk starts out flatter than +½, so its first doubling may be `:mixed`.

## A noise budget
A data sheet or a Kalman filter needs each noise's size. This gives a gyroscope's, in data-sheet units:

```stet
import lab/stability { Analyzer }
import random

fn main() {
  // A gyroscope in degrees a second, read 100 times a second, with N = 0.005 and K = 0.0003.
  var analyzer = Analyzer.new(0.01), rng = random.new(1), bias = 0.8
  for _ in 0..2_000_000 {
    bias += 0.000_03 * rng.normal()
    analyzer.add(bias + 0.05 * rng.normal())
  }

  budget = analyzer.budget()
  Console.print("{budget}\n")

  sheet = [
    ("Angle random walk", budget.white, 60.0, "°/√h"),
    ("Bias instability", budget.flicker, 3600.0, "°/h"),
    ("Rate random walk", budget.random_walk, 3600.0 * 60.0, "°/h/√h"),
  ]

  for (name, estimate, factor, unit) in sheet {
    if estimate.is_seen() {
      Console.print("{name}: {(estimate.value * factor).to_fixed(2)} {unit}")
    } else {
      Console.print("{name}: not seen, at most {(estimate.high * factor).to_fixed(2)} {unit}")
    }
  }

  Console.print("At 10 s: {(budget.deviation_at(10.0).deviation * 3600.0).to_fixed(2)} °/h")
}
```
```text
term                            estimate  99% range              unit
phase or quantization noise, Q  not seen  0.000e0 to 3.261e-5    u·s
white noise, N                  4.990e-3  4.973e-3 to 5.006e-3   u·√s
flicker floor, B                not seen  0.000e0 to 6.424e-4    u
random walk, K                  2.926e-4  2.505e-4 to 3.375e-4   u/√s
drift rate, R                   not seen  -4.423e-7 to 1.216e-5  u/s
The scales used are 0.01 s to 327.68 s, and u is the readings' unit.

Angle random walk: 0.30 °/√h
Bias instability: not seen, at most 2.31 °/h
Rate random walk: 63.20 °/h/√h
At 10 s: 6.00 °/h
```

The five terms are those of IEEE 952, for readings in a unit u. Their squares add up.

| Field | Term | Unit | Allan deviation at t seconds | From °/s to a data sheet |
|-|-|-|-|-|
| `phase` | Phase or quantization noise, Q | u·s | √3 Q / t | × 3600, in arcseconds |
| `white` | White noise, N | u·√s | N / √t | × 60, in °/√h |
| `flicker` | Flicker floor, B | u | √(2 ln 2 / π) B | × 3600, in °/h |
| `random_walk` | Random walk, K | u/√s | K √(t / 3) | × 216,000, in °/h/√h |
| `drift` | Drift rate, R | u/s | abs(R) t / √2 | × 3600², in °/h² |

Each has a `value`, and a range from `low` to `high` that's meant to hold the truth about 99 times in 100. `estimate(term)` picks one by its `Term`. Only R can be negative. A term `is_seen()` when its range excludes zero. **Don't quote the value of one that isn't:** its range says how much could be hiding. Where either of two noises would explain the curve, neither is seen.

The four noises are fitted together to the well-supported scales of the Hadamard curve, by maximum likelihood. `points` has the ones that were used, which run from `shortest()` to `longest()` seconds. If they all count as no noise, the four estimates are zero. To leave out a sensor's own filter or a daily cycle, write `budget(shortest: 0.1, longest: 2000.0)`. Both are inclusive and optional, and `min_differences` is as for a curve.

The drift rate is the least-squares slope of all the readings, with a separate offset for each run between gaps. Its range allows for the slope that the noise has by chance.

A point *matches* an expected deviation E when they differ by at most E × (0.1 + 4 / √differences) plus its resolution. `budget` fails with the first of these that applies.

| Reason | Meaning |
|-|-|
| `:bad_times` | A time is negative or NaN, or the shortest exceeds the longest |
| `:too_few_scales` | Fewer than four scales can be used. By default, that takes 256 readings |
| `:too_large` | An estimate or an end of its range is beyond an F64 |
| `:stands_out(tau)` | A second difference stands out, and this is the shortest such time. Look for a step or an outlier, and mark a gap in its place |
| `:mismatch(tau)` | A used point doesn't match the four noises, and this is the shortest such time |

A second difference *stands out* when its square is more than 64 times the mean of the squares at its scale, and also more than 2% of their sum. Both include itself and every run. Each scale up to the longest that's used is checked, unless it counts as no noise. That includes those below `shortest`, since the drift rate uses every reading. The curves are still given, with the step or the outlier in them.

**`deviation_at(seconds)`** gives the Allan `deviation` that the five estimates imply, and the `largest` term there. That's the earlier in the table on a tie, and none if all are zero. It fails with `:out_of_range` unless the time is from the shortest scale to the longest, inclusive. It fails with `:mismatch` at every time if the measured Allan curve doesn't match the estimates at each used scale, as when the runs drift at different rates.

### The method's limits
- A step or an outlier is refused when it stands out. Small or frequent ones can pass, and are then taken for noise. So can any in a very short stream: nothing stands out among 64 differences or fewer, and a step usually needs more than 128. A coarse sensor that seldom changes may be refused, since each change looks like a step.
- It knows only these five terms. Anything else is a `:mismatch` only if its curve is unlike theirs, so **even a large cycle, filter or drift whose rate changes can get a budget.** It's then taken for the nearest noises, and their ranges may miss. When the curve is further from the fit than chance explains, each scale is allowed up to 10% more error, which widens the ranges but doesn't always prevent that.
- For example, 50 Hz hum that's read 150 times a second looks just like phase noise at doubling times, so Q is seen. If its amplitude is 1000, `deviation_at(0.02)` gives 274, though the hum averages to 0 over that time.
- The ranges assume Gaussian noise whose size doesn't change. Outliers that don't stand out make them too narrow. Those of noises that aren't seen, and of the drift rate then, tend to hold more often than 99 in 100.
- Telling noises apart takes many scales. Plain white noise is seldom seen in 256 readings, and nearly always in 1,024. Frequent gaps remove the long scales, and can hide a random walk.
- The drift rate uses every reading, but its range knows only the noise at the used scales. It doesn't allow for a slow cycle that `longest` left out.
- The table's formulas are for readings that each average their interval. A random walk that steps once a reading also adds white noise of K × interval / √6, which is in N's estimate, though N's range allows for it. Flicker that's sampled rather than averaged can likewise add a little N or Q, and that can be seen.
- Noise that's near the resolution gets a wide range, however many readings there are.

## What's proved
Several of these rules use a point's `resolution`, in an error bar, a noise name or a match. They take it as given, since its size is only tested.

These hold on both curves, for any readings and gaps.
- Each deviation is made of exactly the right differences: the first or second differences of neighboring averages, each used once. The sum of their squares is divided by 2 or 6 times their count. Working out that sum and its root is only tested.
- Each average is the mean of its two halves in F64 arithmetic, after its run's first reading is subtracted. A *run* is the readings between gaps. How much that rounds away isn't proved, and a first reading some 1e16 times the noise can erase the run's noise. That the resolution covers the loss is only tested. definition.stet has the formulas.
- The windows are 1, 2, 4… with none skipped, and each `tau` is its window times the interval.
- Each scale's count is exactly the number of differences that fit between the gaps, and every scale that has a difference is on the curve.
- No difference spans a gap or a refused reading. Both erase every earlier average, so a jump during one never enters a deviation.
- A constant stream has zero deviation, whatever its value and wherever its gaps are.
- A best time is named only when it's well supported, and a well-supported scale on each side is higher by more than both error bars. No well-supported scale is lower.
- When no best time is named, the reason that's given is true. With `:no_gain`, no well-supported scale clearly beats the shortest of them, and with `:no_rise_yet`, none clearly beats the longest.
- The stretches run without a break from the first point to the last. The step from one point to the next is `:unclear` if it ends at a poorly supported scale. A noise is named only where both ends are above their `resolution`, and `:quiet` only where neither is.
- Adding a reading or a gap allocates no memory. The compiler checks that in this package's native build, and not again in yours.

These hold of an `Analyzer`'s budget. None of them says that its estimates or ranges are right.
- Its `points` are exactly the well-supported Hadamard points within the given times.
- It's given only when each of those points matches its four noises, and its estimates and ranges are finite. That's checked on every call. A match is loose, from 10% with many differences to 83% with 30, and a stream that isn't these noises can still match.
- It fails with `:bad_times` or `:too_few_scales` exactly when the table of reasons says.
- There's no budget, and no `:mismatch`, when the largest second difference stands out at a scale that's to be checked. With `:stands_out`, it does so at that time, and at no shorter one that has noise. The squares are compared in F64 arithmetic, and their sum is only tested.
- `deviation_at` fails with `:mismatch` exactly when one of the Allan points that it checks doesn't match. That it checks the right ones is only tested. Otherwise it answers exactly when the time is in range.
- Its answer is the deviation that the five terms' formulas give, in F64 arithmetic, and the term that's largest there.

These hold for any time errors and gaps.
- The run length and both curves are exactly those of the readings that the time errors make, in F64 arithmetic. So is the budget, but that's only tested.
- No reading or difference spans a gap or a refused time error.
- An interval or a time error is refused exactly when this page says. A time error's refusal carries what was given, and the right fault.
- A clock whose time error is constant has zero deviation, however far it's reset during gaps.
- Adding a time error or a gap allocates no memory, by the same check as for readings.

## What's only tested
- The sum of squares and its root, and how little rounding changes a deviation. The sum is compared with exact integers. The deviations are compared with NIST's published ones for the NBS test data, and with the textbook definition on generated streams with gaps. Other tests use extreme units, large offsets and 67 million readings.
- That steady drift doesn't change the Hadamard curve, on generated streams with gaps and offsets. Where nothing is rounded, the deviations are the same to the last bit. Otherwise they agree to within their resolutions, unless the noise is so small that it's rounded out of the readings altogether.
- The `resolution`, which is an estimate and not a proved bound. On generated runs with wild values of any size, and on readings that are built to round the same way at every scale, each deviation is within three resolutions of the exact one. Noiseless ramps, with offsets and rates across the range of F64, stay within it on the Hadamard curve. With subnormal readings, under 2.2e-308, a scale that has few differences can be off by about twice as much. It doesn't cover rounding in your own arithmetic on larger numbers, or an instrument's.
- That the value of a constant run changes no resolution, noise name or best time.
- That the default support is 30 differences, and that the shortest scale wins a tie for best.
- That a noise is named at all, and which one, on simulated noise of each kind. The names are estimates, and can be wrong by chance.
- That a budget is ever given, and how good its estimates and ranges are. Eight kinds of simulated stream are each right at least 90 times in 100. The fit is also tried on exact curves, and the slope is compared with the textbook formula.
- That apart from rounding, steady drift changes no noise estimate and moves the drift rate by its own rate, and a jump during a gap changes no budget. That's on generated streams with gaps.
- That a large step or outlier stands out, wherever it is and in any unit, and that the refusal agrees with the rule in exact integers. That's on generated streams.
- That scales with no noise give estimates of zero, that each estimate is within its range, and that no noise is negative.
- When a budget is `:too_large`, which time a `:mismatch` names, and that `deviation_at` checks the right Allan points.
- That time errors give the same resolutions, noise names, best times and budget as adding their readings by hand. That's on generated logs with gaps and refusals.
- The printed tables and messages.

## What's checked at run time
The proofs are about calls that return. A call panics if a deviation or a resolution is negative or NaN, or if an index or a count is out of range. No input is known to do that, apart from a negative `min_differences`.
