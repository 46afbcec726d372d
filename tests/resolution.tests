// A point's resolution covers what F64 rounding has done to it, however wild a value is, and
// nothing is concluded from variation that's within it.
import big { Integer }
import random { Rng }
import stability { Curve, NoBudget, Point }
import ./streams {
  analyze, analyze_clock, analyze_clock_with_gap, analyze_runs, pulse, ramp, white_noise,
  with_drift,
}

// Each point's resolution, in units of 2^-52.
fn resolutions(curve: Curve) -> List<F64> { curve.points.map(point => point.resolution.ldexp(52)) }

test "a run's first reading counts toward the resolution" {
  // In F64 arithmetic, 0.2 + |0.2 - 0.9| is just under 0.9.
  curve = analyze([0.9, 0.2]).allan()
  expect resolutions(curve) == [0.9]
  expect curve.points[0].deviation.is_near(0.49497, 5e-6)
}

test "a scale's resolution goes by the readings up to its last difference, even one of zero" {
  analyzer = analyze(ramp(0.0, 1.0, 10))
  expect analyzer.hadamard().points.map(point => point.deviation) == [0.0, 0.0]
  expect resolutions(analyzer.hadamard()) == [18.0, 18.0]
  expect resolutions(analyzer.allan()) == [18.0, 18.0, 14.0]
}

test "a scale that has used only a run's constant start has the least resolution" {
  curve = analyze(List.filled(8, 5.0) + [6.0]).allan()
  expect curve.points.map(point => (point.deviation, point.resolution))
    == [(0.25, F64(7).ldexp(-52)), (0.0, 5e-324), (0.0, 5e-324)]
}

fn expect_no_conclusion(curve: Curve) {
  expect curve.points.filter(point => not point.is_quiet()) == []
  expect curve.best == :no_gain
  expect curve.stretches.map(stretch => stretch.noise) == [:quiet, :unclear]
}

test "nothing is concluded from the rounding errors of pure drift" {
  rate = each(0.1, 0.37, -3.3, 1e-12)
  curve = analyze(ramp(0.0, rate, 100_000)).hadamard()
  expect curve.best == :no_gain
  expect curve.stretches.map(stretch => stretch.noise) == [:quiet, :unclear]
}

test "nothing is concluded from the rounding of readings that drift from an offset" {
  (start, rate) = each((1e7, 0.001), (-1e7, 0.37), (1e7, 1e-12), (-5e3, 0.1), (1e299, 1e285))
  expect_no_conclusion(analyze(ramp(start, rate, 100_000)).hadamard())
}

test "nothing is concluded from the rounding of subnormal readings" {
  readings = ramp(0.0, 0.037 * F64(each(1..50)), 200).map(reading => reading * 5e-324)
  expect_no_conclusion(analyze(readings).hadamard())
}

test "nothing is concluded from any ramp" (seed: u32) {
  var rng = random.new(seed)
  for _ in 0..10 {
    start = rng.normal().ldexp(rng.below(2000) - 1040)
    rate = start * rng.normal().ldexp(4 - rng.below(66))
    expect_no_conclusion(analyze(ramp(start, rate, 600)).hadamard())
  }
}

test "noise is named until it averages down to the readings' rounding" {
  // F64s near 1e7 are 1.9e-9 apart. This noise averages down to 1.25e-9 at 256 readings.
  curve = analyze(white_noise(0, 16384).map(noise => 1e7 + 2e-8 * noise)).allan()
  expect curve.stretches.map(stretch => (stretch.noise, stretch.to_tau))
    == [(:white, 64.0), (:unclear, 128.0), (:quiet, 512.0), (:unclear, 8192.0)]
}

test "an offset changes no conclusion while the noise is well above its rounding" {
  readings = with_drift(white_noise(each(0..4), 8192), 1.0 / 64.0)
  shifted = analyze(readings.map(reading => 1e7 + 1e-6 * reading)).allan()
  expect shifted.stretches == analyze(readings).allan().stretches
  expect shifted.best is :found(best) and best.window == 16
}

test "the rounding of earlier readings is remembered when later ones are small" {
  var analyzer = analyze(ramp(each(0.0, 1e7), 0.37, 10_000))
  analyzer.mark_gap()
  for _ in 0..10_000 { analyzer.add(0.0) }
  expect_no_conclusion(analyzer.hadamard())
}

// Many instruments log this for a failed measurement.
const failed = 9.91e37

test "a wild time error doesn't silently erase its run's noise" {
  clock = analyze_clock([0.0, failed, 0.0, 0.0, 2.0, 2.0, 0.0, 0.0, 2.0])
  (point, exact) = each(
    (clock.allan().points[1], 1.22474),
    (clock.hadamard().points[1], 1.44338),
    (clock.allan().points[2], 0.35355),
  )

  expect point.deviation.is_near(exact, max(point.resolution, 5e-6))
}

// Every F64 is a whole number of 53 bits, times a power of two that's no less than 2^-1126.
const fraction_bits = 1126

fn to_fixed_point(reading: F64) -> Integer {
  (fraction, exponent) = reading.frexp()
  digits = Integer.from_float(fraction.ldexp(53)) else panic("a reading is finite")
  digits.shl(exponent - 53 + fraction_bits)
}

// The textbook definition, where nothing is rounded until a difference is complete.
fn exact_deviation(runs: [List<F64>], window: Int, coefficients: [Int]) -> F64 {
  divisor = Integer.from_int(window).shl(fraction_bits)
  var root = 0.0, count = 0
  for run in runs {
    for start in 0..=run.size - coefficients.size * window by window {
      var sum = Integer.from_int(0)
      for at, reading in run[start..start + coefficients.size * window] {
        sum = sum.add(to_fixed_point(reading).mul_int(coefficients[at / window]))
      }

      root = root.hypot(sum.divide_to_float(divisor) else panic("a difference is finite"))
      count += 1
    }
  }

  root / F64(count * coefficients.sum(each => each * each)).sqrt()
}

// Noise or a constant, with wild values of any size. Those may be alone, repeat or cancel, and are
// often first, since the first reading is subtracted from the rest.
fn wild_run(edit rng: Rng, noise: F64) -> List<F64> {
  is_noisy = rng.chance(0.8)
  var run =
    List.filled_by(1 + rng.below(40), _ => if is_noisy { noise * rng.normal() } else { noise })
  for _ in 0..rng.below(3) {
    wild = (noise * rng.normal()).ldexp(rng.below(70 << rng.below(6))).clamp(-1e300, 1e300)
    start = if rng.chance(0.5) { 0 } else { rng.below(run.size) }
    cancels = rng.chance(0.7)
    for at in start..min(start + (1 << rng.below(4)), run.size) {
      run[at] = if cancels and at % 2 == 1 { -wild } else { wild }
    }
  }

  run
}

fn expect_near_exact(points: [Point], runs: [List<F64>], coefficients: [Int]) {
  for point in points {
    exact = exact_deviation(runs, point.window, coefficients)
    expect point.deviation.is_near(exact, 3.0 * point.resolution)
  }
}

test "no deviation is off by more than a few times its resolution" (seed: u32) {
  var rng = random.new(seed)
  noise = F64(1).ldexp(each(-1074 + rng.below(60), rng.below(1980) - 1000))
  runs = List.filled_by(1 + rng.below(3), _ => wild_run(edit rng, noise))
  analyzer = analyze_runs(runs)
  expect_near_exact(analyzer.allan().points, runs, [1, -1])
  expect_near_exact(analyzer.hadamard().points, runs, [1, -2, 1])
}

test "a good run doesn't hide the loss of another's noise" {
  var logs: List<List<F64>> = [pulse(0, 10_000), pulse(1, 10_000)]
  logs[0][1] = failed
  clock = analyze_clock_with_gap(logs[0], logs[1])

  runs = logs.map(log => List.filled_by(log.size - 1, at => log[at + 1] - log[at]))
  exact = exact_deviation(runs, 2, [1, -1])
  expect exact.is_near(4.3e-9, 1e-10)
  point = clock.allan().points[1]
  expect point.deviation.is_near(exact, point.resolution)

  reason = NoBudget.stands_out(1.0)
  expect clock.budget(shortest: 2.0) fails reason
}

// Returns 2^level whole numbers whose mean comes out as `mean`, if each pair's is rounded to a
// whole number. As many pairs as can be are ties, and their true means all lie in this direction.
fn rounded_one_way(mean: Int, level: Int, direction: Int) -> List<Int> {
  if level == 0 { return [mean] }
  halves = if mean % 2 == 0 { [mean, mean + direction] } else { [mean - 1, mean + 1] }
  halves.flat_map(half => rounded_one_way(half, level - 1, direction))
}

test "the resolution covers rounding that builds up from scale to scale" {
  // Once the first reading is subtracted, the F64s near the rest are one unit apart.
  (first, unit) = each((-F64(1 << 52), 1.0), (0.0, 5e-324))
  level = each(0..=12)
  wholes = [1, -1, 1].flat_map(direction => rounded_one_way(100, level, direction))
  runs = [[first] + wholes[1..].map(whole => F64(whole) * unit)]
  analyzer = analyze_runs(runs)
  expect_near_exact(analyzer.allan().points[level..], runs, [1, -1])
  expect_near_exact(analyzer.hadamard().points[level..], runs, [1, -2, 1])
}
