# stability
How long is it worth averaging a clock or a sensor? This Stet package takes an endless stream of evenly spaced readings, and computes the Allan deviation at averaging times of 1, 2, 4, 8… readings. It also names the likely noise along that curve, and the best averaging time if there is one.

An analyzer holds under 7 KB however long it runs, and a reading takes about 10 ns.

## Using it
In your project, run `stet add PATH/TO/THIS/FOLDER lab/stability`. Then:

```stet
import lab/stability { Analyzer }
import random

fn main() {
  var analyzer = Analyzer.new(0.5), rng = random.new(1)  // A reading every 0.5 seconds.
  for at in 0..2000 {
    if at == 700 {
      analyzer.mark_gap()  // This reading was lost.
    } else {
      analyzer.add(rng.normal() + 0.04 * F64(at))  // White noise and drift.
    }
  }

  curve = analyzer.allan()
  Console.print("{curve}")
  if curve.best is :found(best) { Console.print("So average {best.window} readings.") }
}
```
```text
tau (s)  deviation  differences  up to the next row
    0.5   9.958e-1         1997  white noise
      1   6.821e-1          997  white noise
      2   4.782e-1          497  one noise giving way to another
      4   4.348e-1          247  one noise giving way to another
      8   5.089e-1          122  drift
     16   9.242e-1           59  unclear
     32    1.818e0           28  unclear
     64    3.630e0           13  unclear
    128    7.254e0            5  unclear
    256    1.450e1            1
The best averaging time is 4 s.
So average 8 readings.
```
demo/main.stet is a longer example, with a simulated gyroscope.

| Call | What it does |
|-|-|
| `Analyzer.new(interval)` | Starts a stream. It fails unless the interval, in seconds, is above 0 and at most 1e280. |
| `add(reading)` | Adds the next reading. One that's NaN, infinite or beyond ±1e300 fails, and also counts as missing. |
| `mark_gap()` | Says that one or more readings are missing. Averaging starts afresh after it. |
| `run_length()` | Says how many readings there have been since the last gap. |
| `allan()` | Returns the Allan curve so far. You can go on adding readings. |
| `hadamard()` | Returns the second-difference (Hadamard) curve, which ignores steady drift. |

Readings are the values that you'd average, such as frequencies, rates or voltages. If you have a clock's time errors, add `(error - previous_error) / interval`.

## Reading a curve
**`points`** has each scale's `window` in readings, `tau` in seconds, `deviation` in the readings' unit, and count of `differences`. Averages don't overlap. A point's `error()` is a rough error bar, which is deviation / √differences plus its `resolution`.

The resolution is about how much F64 rounding can add, in the readings themselves and in their averages. It's 2 to 7 parts in 1e16 of the largest reading that the point used, leaving out any after a run's last nonzero difference. A deviation that's no larger is reported, but counts as no noise. If yours may be that small, give each reading as its difference from a nominal value.

A scale is *well supported* once it has 30 differences, and no conclusion is drawn from the others. To choose another number, write `allan(min_differences: 100)`.

**`best`** is `:found(point)` for the lowest well-supported scale, if a shorter and a longer well-supported scale are both higher by more than the error bars. Otherwise it gives the first of these reasons that applies.

| Reason | Meaning |
|-|-|
| `:too_little_data` | Fewer than three scales are well supported |
| `:no_gain` | The curve doesn't clearly fall before its lowest scale, so averaging doesn't clearly help |
| `:no_rise_yet` | It doesn't clearly rise after that scale, so averaging may go on helping |
| `:uncertain_bottom` | It does both, but the lowest scale's error bar is too wide. More readings will narrow it |

**`stretches`** splits the curve into ranges, each with a `from_tau`, a `to_tau` and a likely `noise`.

| Noise | Slope on a log-log plot | Meaning |
|-|-|-|
| `:phase` | -1 | White or flicker phase noise, or quantization |
| `:white` | -½ | Independent errors, which averaging reduces |
| `:flicker` | 0 | A floor, also called bias instability |
| `:random_walk` | +½ | The value wanders |
| `:drift` | +1 | The value moves steadily. On the Hadamard curve, it's drift whose rate changes |
| `:mixed` | | A short bend, where one noise gives way to another |
| `:quiet` | | No more variation than rounding could cause |
| `:unclear` | | Too few differences to tell, or a slope that fits none of these |

The names go by slope alone, so a periodic disturbance, such as a daily temperature cycle, can look like drift on its way up and phase noise on its way down. If the well-supported scales end partway through a bend, it gets its slope's name, so the start of drift is often called a random walk. And a pure random walk starts out flatter than +½, so its first doubling may be `:mixed`.

## What's proved
These hold on both curves, for any readings and gaps.
- Each deviation is made of exactly the right terms. An average is the mean of its two halves, measured from the first reading since the last gap. The terms are the first or second differences of neighboring averages, each used once, and the divisor is 2 or 6 times their count. definition.stet spells that out, in F64 arithmetic. The proof stops at the routine that squares the terms, adds them up and takes the root.
- The windows are 1, 2, 4… with none skipped, and each `tau` is its window times the interval.
- Each scale's count is exactly the number of differences that fit between the gaps, and every scale that has a difference is on the curve.
- No difference spans a gap or a refused reading. Both erase every earlier average, so a jump during one never enters a deviation.
- A constant stream has zero deviation, whatever its value and wherever its gaps are.
- A best time is named only when it's well supported, and a well-supported scale on each side is higher by more than both error bars. No well-supported scale is lower. When none is named, the reason that's given is true, as the table above defines it. With `:no_gain`, no well-supported scale clearly beats the shortest of them, and with `:no_rise_yet`, none clearly beats the longest.
- The stretches run without a break from the first point to the last. A doubling that ends at a poorly supported scale is `:unclear`. A noise is named only where both ends are above their `resolution`, and `:quiet` only where neither is.
- Adding a reading or a gap allocates no memory. The compiler checks that in this package's native build, and not again in yours.

## What's only tested
- That routine for the sum of squares, and how little rounding changes a deviation. The sum is compared with exact integers. The deviations are compared with NIST's published ones for the NBS test data, and with the textbook definition on generated streams with gaps. Other tests use extreme units, large offsets and 67 million readings.
- That steady drift doesn't change the Hadamard curve, on generated streams with gaps and offsets. Where nothing is rounded, the deviations are the same to the last bit. Otherwise they agree to within their resolutions, unless the noise is so small that it's rounded out of the readings altogether.
- The `resolution`, which is an estimate and not a proved bound. Noiseless ramps, with offsets and rates across the range of F64, stay within it on the Hadamard curve. With subnormal readings, under 2.2e-308, a scale that has few differences can be off by about twice as much. It doesn't cover rounding in your own arithmetic on larger numbers, or an instrument's.
- That the value of a constant run changes no resolution, noise name or best time.
- That the default support is 30 differences, and that the shortest scale wins a tie for best.
- That a noise is named at all, and which one, on simulated noise of each kind. The names are estimates, and can be wrong by chance.
- The printed table and messages.

## What's checked at run time
The proofs are about calls that return. A call panics if a deviation or a resolution is negative or NaN, or if an index or a count is out of range. No input is known to do that, apart from a negative `min_differences`.
