// Streams and helpers that several tests share.
import random
import stability { Analyzer, Budget, Curve, Point, Term, TimeErrorAnalyzer }

// The NBS test data. The deviations that it should give are published in NIST SP 1065, section 12.
pub const nbs_readings = [892.0, 809.0, 823.0, 798.0, 671.0, 644.0, 883.0, 903.0, 677.0]

pub fn analyze(readings: [F64], interval: F64 = 1.0) -> Analyzer {
  var analyzer = Analyzer.new(interval)
  for reading in readings { analyzer.add(reading) }
  analyzer
}

pub fn analyze_runs(runs: [List<F64>]) -> Analyzer {
  var analyzer = Analyzer.new(1.0)
  for run in runs {
    for reading in run { analyzer.add(reading) }
    analyzer.mark_gap()
  }

  analyzer
}

pub fn measure(time_errors: [F64], interval: F64 = 1.0) -> TimeErrorAnalyzer {
  var clock = TimeErrorAnalyzer.new(interval)
  for time_error in time_errors { clock.add(time_error) }
  clock
}

// A curve's points without their resolution, which depends on the size of the readings.
pub fn measured(curve: Curve) -> List<Point> {
  curve.points.map(point => Point { ..point, resolution: 0.0 })
}

// Each point's time, deviation and count of differences.
pub fn rows(curve: Curve) -> List<(F64, Text, Int)> {
  curve.points.map(point => (point.tau, point.deviation.to_fixed(5), point.differences))
}

pub fn white_noise(seed: Int, count: Size) -> List<F64> {
  var rng = random.new(seed)
  List.filled_by(count, _ => rng.normal())
}

pub fn with_drift(readings: [F64], rate: F64) -> List<F64> {
  List.filled_by(readings.size, at => readings[at] + rate * F64(at))
}

// The time errors of README.md's pulse, which gains 2 ns a second and has 5 ns of jitter.
pub fn pulse(seed: Int, count: Size) -> List<F64> {
  with_drift(white_noise(seed, count).map(noise => 5e-9 * noise), 2e-9)
}

pub fn seen_terms(budget: Budget) -> List<Term> {
  Term.all.filter(term => budget.estimate(term).is_seen())
}

// Q, N, B, K and R.
pub fn sizes(budget: Budget) -> List<F64> { Term.all.map(term => budget.estimate(term).value) }
