import math { pi }
import random
import stability { Analyzer, NoBudget, Prediction }
import ./streams {
  analyze, analyze_clock, analyze_runs, flicker_noise, ramp, refusal, seen_terms, sizes,
  white_noise, with_drift,
}

fn times_used(analyzer: Analyzer, shortest: F64, longest: F64) -> List<F64> {
  analyzer.budget(shortest: shortest, longest: longest).points.map(point => point.tau)
}

test "a ramp is all drift" {
  budget = analyze(ramp(7.0, 0.25, 256), 0.5).budget()
  expect budget.points.map(point => point.tau) == [0.5, 1.0, 2.0, 4.0]
  expect sizes(budget) == [0.0, 0.0, 0.0, 0.0, 0.5]
  expect seen_terms(budget) == [:drift]
}

test "a constant stream has nothing in its budget" {
  budget = analyze(List.filled(1000, 9.9e37)).budget()
  expect sizes(budget) == [0.0, 0.0, 0.0, 0.0, 0.0]
  expect seen_terms(budget) == []
}

test "the runs have one slope, and their own offsets" {
  (step, rate) = each((1.0, 1.0), (-1.0, 0.0))
  budget = analyze_runs([ramp(0.0, 1.0, 1000), ramp(5000.0, step, 1000)]).budget()
  expect sizes(budget) == [0.0, 0.0, 0.0, 0.0, rate]
}

test "a ramp's deviation is given from its shortest scale to its longest" {
  budget = analyze(ramp(7.0, 0.25, 256), 0.5).budget()
  expect budget.deviation_at(3.0).deviation.is_near(1.06066, 1e-5)
  expect budget.deviation_at(3.0).largest == :drift
  expect budget.deviation_at(each(0.5, 4.0)) succeeds
  expect budget.deviation_at(each(4.1, 0.4, -1.0, F64.nan(), F64.infinity())) fails :out_of_range
}

test "a constant stream has no deviation, and no largest term" {
  budget = analyze(List.filled(1000, 9.9e37)).budget()
  expect budget.deviation_at(10.0) == Prediction { deviation: 0.0, largest: none }
}

test "runs that drift at different rates have no deviation at any time" {
  budget = analyze_runs([ramp(0.0, 1.0, 1000), ramp(5000.0, -1.0, 1000)]).budget()
  expect budget.deviation_at(each(1.0, 10.0, 1e9, F64.nan())) fails :mismatch
}

test "one used scale of the Allan curve is enough to refuse every time" {
  // At 64 s, this drift is 1.5 times the noise. At 32 s it's only half of it.
  runs = [with_drift(white_noise(0, 8192), 0.004), with_drift(white_noise(1, 8192), -0.004)]
  expect analyze_runs(runs).budget(longest: 32.0).deviation_at(1.0) succeeds
  expect analyze_runs(runs).budget(longest: 64.0).deviation_at(1.0) fails :mismatch
}

test "a falling stream has a negative rate, which is seen" {
  budget = analyze(with_drift(white_noise(0, 1024), -0.04)).budget()
  expect budget.drift.low < -0.04 < budget.drift.high < 0.0
  expect seen_terms(budget) == [:white, :drift]
}

test "four scales have to be well supported, by the caller's number" {
  analyzer = analyze(ramp(7.0, 0.25, 255), 0.5)
  expect analyzer.budget() fails :too_few_scales
  expect analyzer.budget(min_differences: 29).points.size == 4
  expect analyze([]).budget(min_differences: 0) fails :too_few_scales
}

test "the shortest and longest times are inclusive" {
  analyzer = analyze(white_noise(0, 4096), 0.01)
  expect times_used(analyzer, 0.02, 0.32) == [0.02, 0.04, 0.08, 0.16, 0.32]
  expect times_used(analyzer, 0.021, 0.63) == [0.04, 0.08, 0.16, 0.32]
  expect times_used(analyzer, 0.16, F64.infinity()) == [0.16, 0.32, 0.64, 1.28]
  expect times_used(analyzer, 0.021, 0.31) fails :too_few_scales
  expect times_used(analyzer, 0.0, 0.0) fails :too_few_scales
  expect analyzer.budget(shortest: F64.infinity()) fails :too_few_scales
}

test "bad times are refused first, even on an empty stream" {
  analyzer = analyze(ramp(7.0, 0.25, each(0, 256)), 0.5)
  bad = each(-1.0, -F64.infinity(), F64.nan())
  expect analyzer.budget(shortest: 2.0, longest: 1.0) fails :bad_times
  expect analyzer.budget(shortest: bad) fails :bad_times
  expect analyzer.budget(longest: bad) fails :bad_times
}

test "a result that's too large is refused, before a mismatch" {
  alternating = List.filled_by(256, at => 1e300 * F64(at % 2))
  expect refusal(analyze(alternating)) == :mismatch(2.0)
  expect analyze(alternating, 1e280).budget() fails :too_large
  expect analyze(ramp(0.0, 1e290, 256), 1e-20).budget() fails :too_large
}

test "a noise that's too small to represent doesn't give a budget of zeros" {
  readings = white_noise(0, 256).map(reading => reading * 1e-300)
  expect refusal(analyze(readings, 1e-300)) == :mismatch(1e-300)
}

test "a sensor's own filter is a mismatch, until the shortest time leaves it out" {
  var readings = white_noise(0, 65536)
  for at in 1..readings.size { readings[at] = 0.7 * readings[at - 1] + 0.3 * readings[at] }
  analyzer = analyze(readings)
  expect analyzer.budget() fails :mismatch(_)
  expect analyzer.budget(shortest: 64.0).white.value.is_near(1.0, 0.1)

  // The Allan curve only has to match at the scales that were used.
  expect analyzer.budget(shortest: 64.0).deviation_at(100.0).deviation.is_near(0.1, 0.01)
  expect analyzer.budget(shortest: 64.0).deviation_at(63.0) fails :out_of_range
}

test "a large cycle of three readings is taken for phase noise, as README.md warns" {
  cycle = analyze(List.filled_by(999, at => 1000.0 * F64(at % 3 - 1))).budget()
  expect seen_terms(cycle) == [:phase] and cycle.phase.value.is_near(547.0, 0.5)
  expect cycle.deviation_at(3.0).deviation.is_near(316.0, 0.5)

  readings = List.filled_by(10_000, at => 1000.0 * (2.0 * pi * 50.0 * F64(at) / 150.0).sin())
  hum = analyze(readings, 1.0 / 150.0).budget()
  expect seen_terms(hum) == [:phase]
  expect hum.deviation_at(0.02).deviation.is_near(274.0, 0.5)
}

test "flicker phase noise is taken partly for white noise, as README.md warns" {
  var rng = random.new(0)
  clock = analyze_clock(flicker_noise(edit rng, 1000, 1e-9, octaves: 14))
  expect seen_terms(clock.budget()) == [:phase, :white]
}

test "asking for a budget changes nothing that comes after" {
  readings = with_drift(white_noise(0, 600), 0.01)
  var analyzer = analyze(readings[..301])
  expect analyzer.budget() succeeds
  for reading in readings[301..] { analyzer.add(reading) }
  expect analyzer.budget() == analyze(readings).budget()
}

fn message(reason: NoBudget) -> Text { "{reason}" }

test message {
  :bad_times       => "no budget: the times have to be 0 or more, and the shortest can't exceed the longest"
  :too_few_scales  => "no budget: fewer than 4 scales are well supported and within the times"
  :too_large       => "no budget: a result is too large to represent"
  :stands_out(0.5) => "no budget: a second difference stands out at 0.5 s, so look for a step or an outlier, and mark a gap in its place"
  :mismatch(0.5)   => "no budget: the four noises don't match the second-difference curve at 0.5 s"
}
