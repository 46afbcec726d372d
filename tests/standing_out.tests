// A step or an outlier isn't reported as noise.
import random { Rng }
import ./streams {
  analyze, analyze_clock, analyze_runs, corrected_pulse, noise_with_outlier, refusal, sizes,
  white_noise, with_drift,
}

fn step(before: Size, after: Size, height: F64) -> List<F64> {
  List.filled(before, 0.0) + List.filled(after, height)
}

test "a step is refused, with or without drift" {
  expect refusal(analyze(with_drift(step(500, 500, 1000.0), each(0.0, 4096.0)))) == :stands_out(1.0)
  expect refusal(analyze_clock(step(500, 500, 1.0)).frequencies) == :stands_out(1.0)
}

test "a gap in the step's place gives a budget" {
  budget = analyze_runs([List.filled(500, 0.0), List.filled(500, 1000.0)]).budget()
  expect sizes(budget) == [0.0; 5]
}

test "a clock that's corrected while it's logged is refused" {
  expect refusal(analyze_clock(corrected_pulse(0)).frequencies) == :stands_out(1.0)
}

test "one outlier is refused, even below the shortest time" {
  expect refusal(analyze(noise_with_outlier(0, 1000.0)), shortest: each(0.0, 4.0))
    == :stands_out(1.0)
}

test "a square has to be more than 64 times the mean" {
  // It's 64.5, 64 and 63.5 times.
  (after, is_refused) = each((67, true), (66, false), (65, false))
  analyzer = analyze(step(64, after, 1000.0))
  expect refusal(analyzer, support: 10) == if is_refused { :stands_out(1.0) } else { none }
  expect analyzer.budget() fails :too_few_scales
}

test "a square has to be more than 2% of the sum" {
  // It's 4/198, 4/200 and 4/204 of it, since a spike adds 6 and one at either end adds 1.
  (spikes, ends, is_refused) = each((33, 0.0, true), (33, 1.0, false), (34, 0.0, false))
  var readings = [ends] + List.filled(9998, 0.0) + [ends]
  for spike in 0..spikes { readings[128 + 256 * spike] = 1.0 }
  expect refusal(analyze(readings), longest: 8.0)
    == if is_refused { :stands_out(1.0) } else { none }
}

test "a gradual step is refused only if its scale is no longer than those that are used" {
  var readings = white_noise(0, 8192)
  for at in 4080..8192 { readings[at] += 0.5 * F64(min(at - 4080, 32)) }
  analyzer = analyze(readings)
  expect refusal(analyzer, longest: each(32.0, F64.infinity())) == :stands_out(32.0)
  expect refusal(analyzer, longest: 31.0) is none
  expect refusal(analyzer, support: 254) == :stands_out(32.0)
  expect refusal(analyzer, support: 255) is none
}

test "a step that rounding could have made counts as no noise" {
  readings = step(500, 500, F64.epsilon()).map(rise => 1.0 + rise)
  expect sizes(analyze(readings).budget())[..4] == [0.0; 4]
}

test "a result that's too large is refused first" {
  expect refusal(analyze(step(500, 500, 1e300))) == :stands_out(1.0)
  expect analyze(step(500, 500, 1e300), 1e-20).budget() fails :too_large
}

test "an outlier is refused before a mismatch" {
  var readings = List.filled_by(1000, at => F64(at % 2))
  expect analyze(readings).budget() fails :mismatch(_)
  readings[500] = 20.0
  expect refusal(analyze(readings)) == :stands_out(1.0)
}

test "no large step or outlier gets a budget, wherever it is and in any unit" (seed: u32) {
  var rng = random.new(seed)
  var readings = with_drift(white_noise(seed, 512 + rng.below(1000)), 100.0 * rng.normal())
  start = 1 + rng.below(readings.size - 1)
  height = F64(each(-100, 100)).ldexp(rng.below(100))
  for edit reading in readings[start..each(start + 1, readings.size)] { reading += height }

  power = rng.below(1700) - 900
  analyzer = analyze(readings.map(reading => reading.ldexp(power)), 0.25)
  expect refusal(analyzer, shortest: each(0.0, 0.5)) == :stands_out(0.25)
}

// Whole-numbered noise with a few outliers and steps. A gradual step stands out only at longer
// scales.
fn disturbed_run(edit rng: Rng) -> List<Int> {
  size = F64(rng.below(10))
  var run = List.filled_by(1 + rng.below(1500), _ => (size * rng.normal()).to_int_clamped())
  for _ in 0..rng.below(3) {
    start = rng.below(run.size)
    height = rng.below(301) - 150
    if rng.chance(0.3) {
      run[start] += height
    } else {
      duration = 1 << rng.below(6)
      for at in start..run.size { run[at] += height * min(at - start + 1, duration) / duration }
    }
  }

  run
}

// The rule in exact integers. Sums stand in for the averages, since only ratios matter.
fn one_stands_out(runs: [List<Int>], window: Int) -> Bool {
  var squares = List<Int>()
  for run in runs {
    sums = List.filled_by(run.size / window, at => run[at * window..(at + 1) * window].sum())
    for at in 2..sums.size {
      squares.push((sums[at] - 2 * sums[at - 1] + sums[at - 2]).pow(2))
    }
  }

  sum = squares.sum()
  squares.any(square => square * squares.size > 64 * sum and 50 * square > sum)
}

test "the refusal and its time agree with the rule in exact integers" (seed: u32) {
  var rng = random.new(seed)
  runs = List.filled_by(1 + rng.below(3), _ => disturbed_run(edit rng))
  support = rng.below(150)
  shortest = F64(rng.below(4))
  longest = F64(8 << rng.below(4))

  // With the offset the readings are still exact, but some scales count as no noise.
  offset = each(0, 1 << 52)
  analyzer = analyze_runs(runs.map(run => run.map(reading => F64(reading + offset))))
  points = analyzer.hadamard().points
  used = points.filter(point => point.differences >= support and shortest <= point.tau <= longest)
  expected = points.first_where(point => {
    used.size >= 4
      and used.any(other => other.tau >= point.tau)
      and not point.is_quiet()
      and one_stands_out(runs, point.window)
  })

  reason = refusal(analyzer, support, shortest, longest)
  if expected is some(point) {
    expect reason == :stands_out(point.tau)
  } else {
    expect reason is not some(:stands_out(_))
  }
}
