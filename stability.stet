// Computes Allan deviation at doubling averaging times from an endless stream of evenly spaced
// readings, in a fixed amount of memory.

pub module

part proofs/stability

import ./best
import ./budget
import ./curve
import ./definition {
  allan_deviation, allan_differences, averages, hadamard_deviation, hadamard_differences,
  pair_means, steps,
}
import ./noise
import ./point
import ./resolution { Resolution }
import ./scale { Scale }
import ./squares { one_stands_out }
import ./statistic { Statistic }
import ./term
import ./time_errors
import ./trend { Trend }

pub type BadTimeError = time_errors.BadTimeError
pub type Best = best.Best
pub type Budget = budget.Budget
pub type Curve = curve.Curve
pub type Estimate = budget.Estimate
pub type Fault = time_errors.Fault
pub type NoBudget = budget.NoBudget
pub type NoPrediction = budget.NoPrediction
pub type Noise = noise.Noise
pub type Point = point.Point
pub type Prediction = budget.Prediction
pub type Stretch = noise.Stretch
pub type Term = term.Term
pub type TimeErrorAnalyzer = time_errors.TimeErrorAnalyzer

// A scale is well supported once it has this many differences. At 30, its error bar is 18%.
pub const default_min_differences = 30

// Scale k averages 2^k readings, so these cover as many readings as an Int can count.
const scale_count = 63

// Beyond these, a difference between readings or an averaging time could overflow an F64.
pub const max_reading = 1e300
pub const max_interval = 1e280

pub data BadInterval { seconds: F64 }

BadInterval is Shown {
  fn text(self) -> Text {
    "the interval is {@seconds} seconds, but has to be above 0 and at most {max_interval}"
  }
}

pub data BadReading { reading: F64 }

BadReading is Shown {
  fn text(self) -> Text {
    "the reading {@reading} isn't a number within ±{max_reading}"
  }
}

pub type Analyzer {
  // The seconds from one reading to the next.
  pub readonly interval: F64,

  // The first reading since the last gap, which is subtracted from every reading. Otherwise a large
  // offset, such as an oscillator's 10 MHz, would round away the differences between long averages.
  origin: F64 = 0.0,

  // Covers the rounding since the last gap.
  resolution: Resolution = Resolution.new(),
  scales: [Scale; scale_count],
  trend: Trend = Trend.new(),

  // A run is a series of readings with none missing. These are the runs that have ended, and the
  // current one.
  past_runs: ProofOnly<List<List<F64>>> = proof_only([]),
  run: ProofOnly<List<F64>> = proof_only([]),
}
  claim @run.size == 0 or identical(@origin, @run[0])
  claim every level, scale in @scales { scale.follows(level, @past_runs, @run) }
  claim every method { identical(@interval, old @interval) }

// Starts a stream whose readings are `interval` seconds apart.
pub fn Analyzer.new(interval: F64) -> Analyzer fails BadInterval {
  claim succeeds == (0.0 < interval <= max_interval)
  claim if succeeds {
    identical(result.readings(), [[]]) and result.interval == interval
  }

  claim if succeeds {
    every value: F64 { result.is_constant_at(value) }
  }

  if not (0.0 < interval <= max_interval) { fail BadInterval { seconds: interval } }
  Analyzer { interval, scales: [Scale.new(); scale_count] }
}

// Adds the next reading. It fails for one that's NaN, infinite or beyond `max_reading`. Such a
// reading also counts as missing, so that a caller who carries on doesn't join its two neighbors.
pub fn Analyzer.add(edit self, reading: F64) fails BadReading {
  spec stays_constant = (old self).is_constant_at(reading)

  claim never allocates
  claim succeeds == (reading.abs() <= max_reading)
  claim if stays_constant { @is_constant_at(reading) }
  claim if fails { @has_only_totals_of(old self) }

  // The reading makes the current run longer, or else ends it.
  claim if succeeds {
    identical(@readings(), old @past_runs + [old @run + [reading]])
  } else {
    identical(@readings(), (old self).readings() + [[]])
  }

  if not (reading.abs() <= max_reading) {
    @mark_gap()
    fail BadReading { reading }
  }

  if @run_length() == 0 { @origin = reading }

  var average = @resolution.average_of(reading, @origin)
  @trend.add(average.value, @run_length())
  spec earlier = @run
  @run = proof_only(earlier + [reading])
  for level in 0..scale_count {
    // The shorter scales have taken in the reading, and the rest haven't yet.
    invariant every at in level..scale_count { @scales[at].follows(at, @past_runs, earlier) }
    invariant every at in 0..level { @scales[at].follows(at, @past_runs, @run) }

    // `average` is the one that the reading has completed at this scale.
    invariant identical(averages(@run, level), averages(earlier, level) + [average.value])
    invariant if stays_constant { average.value == 0.0 and @is_flat() }

    spec before = @scales[level]
    mean = @scales[level].add(average, level, edit @resolution)
    proof passes_on_the_mean(
      before,
      @scales[level],
      level,
      @past_runs,
      earlier,
      @run,
      average.value,
    )
    average = mean else return
  }
}

// Says that one or more readings are missing here. Averaging starts afresh with the next reading.
pub fn Analyzer.mark_gap(edit self) {
  claim never allocates
  claim identical(@readings(), (old self).readings() + [[]])
  claim if (old self).is_flat() { @is_flat() and @run_length() == 0 }
  claim @has_only_totals_of(old self)

  @trend.end_run(@run_length())
  @past_runs = proof_only(@past_runs + [@run])
  @run = proof_only([])
  @origin = 0.0
  @resolution = Resolution.new()
  for edit scale in @scales { scale.restart() }
}

// How many readings have been added since the last gap.
pub fn Analyzer.run_length(self) -> Int {
  claim result == @run.size

  @scales[0].averages
}

// Returns the Allan deviation so far. Scales with fewer than `min_differences` are on the curve,
// but no conclusion is drawn from them.
pub fn Analyzer.allan(self, min_differences: Size = default_min_differences) -> Curve {
  claim has_doubling_times(result.points, @interval)
  claim reports_exact_counts(result.points, @runs(), Statistic.allan.order)
  claim every level, point in result.points {
    identical(point.deviation, allan_deviation(@readings(), level))
  }

  claim if @is_flat() { result.points.all(point => point.deviation == 0.0) }
  claim if result.best is :found(found) { best.is_bracketed(found, result.points, min_differences) }
  claim if result.best is :found(found) { best.is_unbeaten(found, result.points, min_differences) }
  claim best.has_right_reason(result.best, result.points, min_differences)
  claim best.denies_no_trend(result.best, result.points, min_differences)
  claim noise.covers(result.stretches, result.points)
  claim noise.has_evidence(result.stretches, result.points, min_differences)

  curve.interpret(@points(:allan), :allan, min_differences)
}

// Returns the Hadamard deviation so far. It uses second differences, so it ignores steady drift.
pub fn Analyzer.hadamard(self, min_differences: Size = default_min_differences) -> Curve {
  claim has_doubling_times(result.points, @interval)
  claim reports_exact_counts(result.points, @runs(), Statistic.hadamard.order)
  claim every level, point in result.points {
    identical(point.deviation, hadamard_deviation(@readings(), level))
  }

  claim if @is_flat() { result.points.all(point => point.deviation == 0.0) }
  claim if result.best is :found(found) { best.is_bracketed(found, result.points, min_differences) }
  claim if result.best is :found(found) { best.is_unbeaten(found, result.points, min_differences) }
  claim best.has_right_reason(result.best, result.points, min_differences)
  claim best.denies_no_trend(result.best, result.points, min_differences)
  claim noise.covers(result.stretches, result.points)
  claim noise.has_evidence(result.stretches, result.points, min_differences)

  curve.interpret(@points(:hadamard), :hadamard, min_differences)
}

// Returns how much of each noise there is so far, and the drift rate. The noises are fitted to the
// well-supported Hadamard scales from `shortest` to `longest` seconds, inclusive.
pub fn Analyzer.budget(
  self,
  min_differences: Size = default_min_differences,
  shortest: F64 = 0.0,
  longest: F64 = F64.infinity(),
) -> Budget fails NoBudget {
  spec has_bad_times =
    shortest.is_nan() or longest.is_nan() or shortest < 0.0 or longest < 0.0 or shortest > longest
  spec hadamard = @points(:hadamard)
  spec expected = budget.within(hadamard, min_differences, shortest, longest)

  claim (fails :bad_times) == has_bad_times
  claim (fails :too_few_scales) == (not has_bad_times and expected.size < 4)
  claim if succeeds { identical(result.points, expected) }
  claim if succeeds { result.is_representable() and result.matches_its_points() }

  // A second difference that stands out is refused at any scale up to the longest that's used. That
  // comes before a mismatch, and the shortest such scale is named.
  claim if succeeds or fails :mismatch(_) {
    every level, point in hadamard {
      if @stands_out_at(level, point) { point.window > expected[expected.size - 1].window }
    }
  }

  claim if fails :stands_out(tau) {
    any level, point in hadamard {
      identical(tau, point.tau)
        and point.window <= expected[expected.size - 1].window
        and @stands_out_at(level, point)
        and every shorter in 0..level { not @stands_out_at(shorter, hadamard[shorter]) }
    }
  }

  if not (0.0 <= shortest <= longest) { fail :bad_times }

  points = @points(:hadamard).filter(point => {
    point.differences >= min_differences and shortest <= point.tau <= longest
  })

  if points.size < budget.min_scales { fail :too_few_scales }

  last_window = points[points.size - 1].window
  draft = budget.draw_up(points, @points(:allan), @trend.slope(@run_length()))
  if not draft.is_finite() { fail :too_large }
  if @first_standout(last_window) is some(point) { fail :stands_out(point.tau) }
  if draft.first_mismatch() is some(point) { fail :mismatch(point.tau) }
  draft
}

// Returns the shortest Hadamard point, up to `last_window`, at which a second difference stands
// out. That may be shorter than any that a budget uses, since the drift rate uses every reading. A
// point that counts as no noise is passed over, since what stands out there could be rounding.
fn Analyzer.first_standout(self, last_window: Int) -> Point? {
  spec hadamard = @points(:hadamard)

  claim if result is some(found) {
    any level, point in hadamard {
      identical(found, point)
        and point.window <= last_window
        and @stands_out_at(level, point)
        and every shorter in 0..level { not @stands_out_at(shorter, hadamard[shorter]) }
    }
  } else {
    every level, point in hadamard {
      if @stands_out_at(level, point) { point.window > last_window }
    }
  }

  for level, point in @points(:hadamard) {
    invariant every shorter in 0..level { not @stands_out_at(shorter, hadamard[shorter]) }

    if point.window > last_window { break }
    if not point.is_quiet() and @scales[level].hadamard.squares.has_standout() { return point }
  }

  none
}

fn Analyzer.points(self, statistic: Statistic) -> List<Point> {
  spec order = statistic.order

  claim has_doubling_times(result, @interval)
  claim reports_exact_counts(result, @runs(), order)
  claim has_deviations_of(result, @readings(), statistic)
  claim if @is_flat() { result.all(point => point.deviation == 0.0) }

  var points = List<Point>()
  for level, scale in @scales {
    invariant has_doubling_times(points, @interval)
    invariant has_deviations_of(points, @readings(), statistic)
    invariant points.size <= level
    invariant points.size == level or differences_within(@runs(), 1 << level, order) == 0
    invariant every point in points {
      point.differences == differences_within(@runs(), point.window, order)
    }

    invariant every done in 0..level {
      differences_within(@runs(), 1 << done, order) == 0
        or any point in points { point.window == 1 << done }
    }

    proof longer_windows_fit_less(@runs(), 1 << level, order)
    proof differences_fill_the_runs(@readings(), level)
    tally = scale.tally(statistic)
    prove tally.squares.count == differences_within(@runs(), 1 << level, order)
    if tally.squares.count == 0 { continue }
    window = 1 << level
    points.push(Point {
      window,
      tau: F64(window) * @interval,
      deviation: tally.squares.root_mean(statistic.weight),
      differences: tally.squares.count,
      resolution: tally.resolution.size(),
    })
  }

  points
}

// The rest of this file is only for the claims above, and is never compiled.

// Each run so far, ending with the current one.
pub spec fn Analyzer.readings(self) -> [List<F64>] { @past_runs + [@run] }

// The length of each of those.
pub spec fn Analyzer.runs(self) -> [Int] { @readings().map(run => run.size) }

// Whether nothing is kept of the earlier readings but the totals, so that no later difference can
// use them.
pub spec fn Analyzer.has_only_totals_of(self, earlier: Analyzer) -> Bool {
  @origin == 0.0
    and identical(@resolution, Resolution.new())
    and @trend.has_only_totals()
    and every level, scale in @scales { scale.has_only_totals_of(earlier.scales[level]) }
}

// Whether no run so far has varied.
pub spec fn Analyzer.is_flat(self) -> Bool {
  every scale in @scales { scale.is_zero() }
}

// Whether that would still be so if `value` came next.
pub spec fn Analyzer.is_constant_at(self, value: F64) -> Bool {
  @is_flat() and (@run_length() == 0 or @origin == value)
}

// Whether a second difference stands out at this scale, unless its point counts as no noise.
pub spec fn Analyzer.stands_out_at(self, level: Int, point: Point) -> Bool {
  point.deviation > point.resolution and one_stands_out(hadamard_differences(@readings(), level))
}

// How many differences fit inside these runs. An Allan difference, of order 1, needs two whole
// windows in a row, and a Hadamard difference, of order 2, needs three.
pub spec fn differences_within(runs: [Int], window: Int, order: Int) -> Int {
  if window < 1 { 0 } else { runs.sum(length => max(0, length / window - order)) }
}

// Whether the windows are 1, 2, 4 and so on, and each averaging time is its window's.
pub spec fn has_doubling_times(points: [Point], interval: F64) -> Bool {
  every level, point in points {
    point.window == 1 << level and identical(point.tau, F64(point.window) * interval)
  }
}

// Whether each point has the right count, and each scale that has a difference has a point.
pub spec fn reports_exact_counts(points: [Point], runs: [Int], order: Int) -> Bool {
  (every point in points {
    point.differences == differences_within(runs, point.window, order)
  })
    and every level in 0..scale_count {
      differences_within(runs, 1 << level, order) == 0
        or any point in points { point.window == 1 << level }
    }
}

spec fn has_deviations_of(points: [Point], runs: [List<F64>], statistic: Statistic) -> Bool {
  every level, point in points {
    match statistic {
      :allan => identical(point.deviation, allan_deviation(runs, level))
      :hadamard => identical(point.deviation, hadamard_deviation(runs, level))
    }
  }
}
