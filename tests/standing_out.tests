// A step or an outlier isn't reported as noise.
import random { Rng }
import stability { Analyzer }
import ./streams { analyze, analyze_runs, measure, pulse, white_noise, with_drift }

fn step(before: Size, after: Size, height: F64) -> List<F64> {
  List.filled(before, 0.0) + List.filled(after, height)
}

test "a step is refused" { expect analyze(step(500, 500, 1000.0)).budget() fails _ }

test "a clock that's corrected while it's logged is refused" {
  var time_errors = pulse(0, 10_000)
  for edit time_error in time_errors[5000..] { time_error += 1e-3 }
  expect measure(time_errors).budget() fails _
}

test "one outlier is refused, even below the shortest time" {
  var readings = white_noise(0, 10_000)
  readings[5000] += 1000.0
  expect analyze(readings).budget(shortest: each(0.0, 4.0)) fails _
}

// The time that's given, if the budget is refused because a second difference stands out.
fn refused_at(
  analyzer: Analyzer,
  support: Size = 30,
  shortest: F64 = 0.0,
  longest: F64 = F64.infinity(),
) -> F64? {
  _ = analyzer.budget(support, shortest, longest) catch reason {
    if reason is :stands_out(tau) { return tau }
  }

  none
}

test "no large step or outlier gets a budget, wherever it is and in any unit" (seed: u32) {
  var rng = random.new(seed)
  var readings = with_drift(white_noise(seed, 512 + rng.below(1000)), 100.0 * rng.normal())
  start = 1 + rng.below(readings.size - 1)
  height = F64(each(-100, 100)).ldexp(rng.below(100))
  for edit reading in readings[start..each(start + 1, readings.size)] { reading += height }

  power = rng.below(1700) - 900
  analyzer = analyze(readings.map(reading => reading.ldexp(power)), 0.25)
  expect refused_at(analyzer, shortest: each(0.0, 0.5)) == 0.25
}

// Whole-numbered noise with a few outliers and steps. A gradual step stands out only at longer
// scales.
fn disturbed_run(edit rng: Rng) -> List<Int> {
  size = F64(rng.below(10))
  var run = List.filled_by(1 + rng.below(1500), _ => (size * rng.normal()).to_int_clamped())
  for _ in 0..rng.below(3) {
    start = rng.below(run.size)
    height = rng.below(301) - 150
    if rng.chance(0.3) {
      run[start] += height
    } else {
      duration = 1 << rng.below(6)
      for at in start..run.size { run[at] += height * min(at - start + 1, duration) / duration }
    }
  }

  run
}

// The rule in exact integers. Sums stand in for the averages, since only ratios matter.
fn one_stands_out(runs: [List<Int>], window: Int) -> Bool {
  var squares = List<Int>()
  for run in runs {
    sums = List.filled_by(run.size / window, at => run[at * window..(at + 1) * window].sum())
    for at in 2..sums.size {
      squares.push((sums[at] - 2 * sums[at - 1] + sums[at - 2]).pow(2))
    }
  }

  sum = squares.sum()
  squares.any(square => square * squares.size > 64 * sum and 50 * square > sum)
}

test "the refusal and its time agree with the rule in exact integers" (seed: u32) {
  var rng = random.new(seed)
  runs = List.filled_by(1 + rng.below(3), _ => disturbed_run(edit rng))
  support = rng.below(150)
  shortest = F64(rng.below(4))
  longest = F64(8 << rng.below(4))

  // With the offset the readings are still exact, but some scales count as no noise.
  offset = each(0, 1 << 52)
  analyzer = analyze_runs(runs.map(run => run.map(reading => F64(reading + offset))))
  points = analyzer.hadamard().points
  used = points.filter(point => point.differences >= support and shortest <= point.tau <= longest)
  expected = points.first_where(point => {
    used.size >= 4
      and used.any(other => other.tau >= point.tau)
      and not point.is_quiet()
      and one_stands_out(runs, point.window)
  })

  expect refused_at(analyzer, support, shortest, longest) == expected?.tau
}
