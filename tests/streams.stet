// Streams and helpers that several tests share. This isn't a .tests file, so that the scripts in
// test/ can import it too.
import math { pi }
import random { Rng }
import stability { Analyzer, Budget, Curve, NoBudget, Point, Term, TimeErrorAnalyzer }

// The NBS test data. The deviations that it should give are published in NIST SP 1065, section 12.
pub const nbs_readings = [892.0, 809.0, 823.0, 798.0, 671.0, 644.0, 883.0, 903.0, 677.0]

pub fn white_noise(seed: Int, count: Size) -> List<F64> {
  var rng = random.new(seed)
  List.filled_by(count, _ => rng.normal())
}

// Adds up equally strong sources that forget at doubling rates, which gives a 1/f spectrum over
// this many octaves. `size` is a budget's B.
pub fn flicker_noise(edit rng: Rng, count: Size, size: F64, octaves: Size) -> List<F64> {
  var readings = List.filled(count, 0.0)
  if size == 0.0 { return readings }

  strength = size * (F64(2).ln() / pi).sqrt()
  for octave in 0..octaves {
    memory = (-F64(-octave).exp2()).exp()
    kick = (1.0 - memory * memory).sqrt()
    var source = rng.normal()
    for edit reading in readings {
      source = memory * source + kick * rng.normal()
      reading += strength * source
    }
  }

  readings
}

pub fn with_drift(readings: [F64], rate: F64) -> List<F64> {
  List.filled_by(readings.size, at => readings[at] + rate * F64(at))
}

pub fn ramp(start: F64, rate: F64, count: Size) -> List<F64> {
  with_drift(List.filled(count, start), rate)
}

// White noise, and a drift whose rate grows steadily.
pub fn aging(seed: Int, count: Size, factor: F64) -> List<F64> {
  noise = white_noise(seed, count)
  List.filled_by(count, at => noise[at] + factor * F64(at * at))
}

// The time errors of README.md's pulse, which gains 2 ns a second and has 5 ns of jitter.
pub fn pulse(seed: Int, count: Size) -> List<F64> {
  with_drift(white_noise(seed, count).map(noise => 5e-9 * noise), 2e-9)
}

// That pulse for 10,000 s, with its clock corrected by 1 ms at 5,000 s.
pub fn corrected_pulse(seed: Int) -> List<F64> {
  var time_errors = pulse(seed, 10_000)
  for edit time_error in time_errors[5000..] { time_error += 1e-3 }
  time_errors
}

// 10,000 readings of white noise, with an outlier halfway.
pub fn noise_with_outlier(seed: Int, height: F64) -> List<F64> {
  var readings = white_noise(seed, 10_000)
  readings[5000] += height
  readings
}

pub fn analyze(readings: [F64], interval: F64 = 1.0) -> Analyzer {
  var analyzer = Analyzer.new(interval)
  for reading in readings { analyzer.add(reading) }
  analyzer
}

// Marks a gap after each run.
pub fn analyze_runs(runs: [List<F64>]) -> Analyzer {
  var analyzer = Analyzer.new(1.0)
  for run in runs {
    for reading in run { analyzer.add(reading) }
    analyzer.mark_gap()
  }

  analyzer
}

pub fn analyze_clock(time_errors: [F64], interval: F64 = 1.0) -> TimeErrorAnalyzer {
  var clock = TimeErrorAnalyzer.new(interval)
  for time_error in time_errors { clock.add(time_error) }
  clock
}

// Marks a gap between two runs of time errors.
pub fn analyze_clock_with_gap(before: [F64], after: [F64]) -> TimeErrorAnalyzer {
  var clock = analyze_clock(before)
  clock.mark_gap()
  for time_error in after { clock.add(time_error) }
  clock
}

// A curve's points without their resolutions, which depend on the size of the readings.
pub fn without_resolutions(curve: Curve) -> List<Point> {
  curve.points.map(point => Point { ..point, resolution: 0.0 })
}

// Each point's time, deviation and count of differences.
pub fn rows(curve: Curve) -> List<(F64, Text, Int)> {
  curve.points.map(point => (point.tau, point.deviation.to_fixed(5), point.differences))
}

// Why there's no budget, or none if there is one.
pub fn refusal(
  analyzer: Analyzer,
  support: Size = 30,
  shortest: F64 = 0.0,
  longest: F64 = F64.infinity(),
) -> NoBudget? {
  _ = analyzer.budget(support, shortest, longest) catch reason { return reason }
  none
}

pub fn seen_terms(budget: Budget) -> List<Term> {
  Term.all.filter(term => budget.estimate(term).is_seen())
}

// Q, N, B, K and R.
pub fn sizes(budget: Budget) -> List<F64> { Term.all.map(term => budget.estimate(term).value) }
