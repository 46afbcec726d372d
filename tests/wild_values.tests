// However wild a value is, a deviation's resolution covers what rounding has done to it.
import big { Integer }
import random { Rng }
import stability { NoBudget, Point }
import ./streams { analyze_clock, analyze_clock_with_gap, analyze_runs, pulse }

// Many instruments log this for a failed measurement.
const failed = 9.91e37

test "a wild time error doesn't silently erase its run's noise" {
  clock = analyze_clock([0.0, failed, 0.0, 0.0, 2.0, 2.0, 0.0, 0.0, 2.0])
  (point, exact) = each(
    (clock.allan().points[1], 1.22474),
    (clock.hadamard().points[1], 1.44338),
    (clock.allan().points[2], 0.35355),
  )

  expect point.deviation.is_near(exact, max(point.resolution, 5e-6))
}

// Every F64 is a whole number of 53 bits, times a power of two that's no less than 2^-1126.
const fraction_bits = 1126

fn to_fixed_point(reading: F64) -> Integer {
  (fraction, exponent) = reading.frexp()
  digits = Integer.from_float(fraction.ldexp(53)) else panic("a reading is finite")
  digits.shl(exponent - 53 + fraction_bits)
}

// The textbook definition, where nothing is rounded until a difference is complete.
fn exact_deviation(runs: [List<F64>], window: Int, coefficients: [Int]) -> F64 {
  divisor = Integer.from_int(window).shl(fraction_bits)
  var root = 0.0, count = 0
  for run in runs {
    for start in 0..=run.size - coefficients.size * window by window {
      var sum = Integer.from_int(0)
      for at, reading in run[start..start + coefficients.size * window] {
        sum = sum.add(to_fixed_point(reading).mul_int(coefficients[at / window]))
      }

      root = root.hypot(sum.divide_to_float(divisor) else panic("a difference is finite"))
      count += 1
    }
  }

  root / F64(count * coefficients.sum(each => each * each)).sqrt()
}

// Noise or a constant, with wild values of any size. Those may be alone, repeat or cancel, and are
// often first, since the first reading is subtracted from the rest.
fn wild_run(edit rng: Rng, noise: F64) -> List<F64> {
  is_noisy = rng.chance(0.8)
  var run =
    List.filled_by(1 + rng.below(40), _ => if is_noisy { noise * rng.normal() } else { noise })
  for _ in 0..rng.below(3) {
    wild = (noise * rng.normal()).ldexp(rng.below(70 << rng.below(6))).clamp(-1e300, 1e300)
    start = if rng.chance(0.5) { 0 } else { rng.below(run.size) }
    cancels = rng.chance(0.7)
    for at in start..min(start + (1 << rng.below(4)), run.size) {
      run[at] = if cancels and at % 2 == 1 { -wild } else { wild }
    }
  }

  run
}

fn expect_near_exact(points: [Point], runs: [List<F64>], coefficients: [Int]) {
  for point in points {
    exact = exact_deviation(runs, point.window, coefficients)
    expect point.deviation.is_near(exact, 3.0 * point.resolution)
  }
}

test "no deviation is off by more than a few times its resolution" (seed: u32) {
  var rng = random.new(seed)
  noise = F64(1).ldexp(each(-1074 + rng.below(60), rng.below(1980) - 1000))
  runs = List.filled_by(1 + rng.below(3), _ => wild_run(edit rng, noise))
  analyzer = analyze_runs(runs)
  expect_near_exact(analyzer.allan().points, runs, [1, -1])
  expect_near_exact(analyzer.hadamard().points, runs, [1, -2, 1])
}

test "a good run doesn't hide the loss of another's noise" {
  var logs: List<List<F64>> = [pulse(0, 10_000), pulse(1, 10_000)]
  logs[0][1] = failed
  clock = analyze_clock_with_gap(logs[0], logs[1])

  runs = logs.map(log => List.filled_by(log.size - 1, at => log[at + 1] - log[at]))
  exact = exact_deviation(runs, 2, [1, -1])
  expect exact.is_near(4.3e-9, 1e-10)
  point = clock.allan().points[1]
  expect point.deviation.is_near(exact, point.resolution)

  reason = NoBudget.stands_out(1.0)
  expect clock.budget(shortest: 2.0) fails reason
}

// Returns 2^level whole numbers whose mean comes out as `mean`, if each pair's is rounded to a
// whole number. As many pairs as can be are ties, and their true means all lie in this direction.
fn rounded_one_way(mean: Int, level: Int, direction: Int) -> List<Int> {
  if level == 0 { return [mean] }
  halves = if mean % 2 == 0 { [mean, mean + direction] } else { [mean - 1, mean + 1] }
  halves.flat_map(half => rounded_one_way(half, level - 1, direction))
}

test "the resolution covers rounding that builds up from scale to scale" {
  // Once the first reading is subtracted, the F64s near the rest are one unit apart.
  (first, unit) = each((-F64(1 << 52), 1.0), (0.0, 5e-324))
  level = each(0..=12)
  wholes = [1, -1, 1].flat_map(direction => rounded_one_way(100, level, direction))
  runs = [[first] + wholes[1..].map(whole => F64(whole) * unit)]
  analyzer = analyze_runs(runs)
  expect_near_exact(analyzer.allan().points[level..], runs, [1, -1])
  expect_near_exact(analyzer.hadamard().points[level..], runs, [1, -2, 1])
}
