// Computes Allan deviation at doubling averaging times from an endless stream of evenly spaced
// readings, in a fixed amount of memory.

pub module

import ./best
import ./curve
import ./noise
import ./point
import ./scale { Scale, Statistic }

pub type Best = best.Best
pub type Curve = curve.Curve
pub type Noise = noise.Noise
pub type Point = point.Point
pub type Stretch = noise.Stretch

// A scale is well supported once it has this many differences. At 30, its error bar is 18%.
pub const default_min_differences = 30

// Scale k averages 2^k readings, so these cover as many readings as an Int can count.
const scale_count = 63

// Beyond these, a difference between readings or an averaging time could overflow an F64.
pub const max_reading = 1e300
pub const max_interval = 1e280

pub data BadInterval { seconds: F64 }

BadInterval is Shown {
  fn text(self) -> Text {
    "the interval is {@seconds} seconds, but has to be above 0 and at most {max_interval}"
  }
}

pub data BadReading { reading: F64 }

BadReading is Shown {
  fn text(self) -> Text {
    "the reading {@reading} isn't a number within ±{max_reading}"
  }
}

pub type Analyzer {
  // The seconds from one reading to the next.
  pub readonly interval: F64,

  // The first reading since the last gap, which is subtracted from every reading. Otherwise a large
  // offset, such as an oscillator's 10 MHz, would round away the differences between long averages.
  origin: F64 = 0.0,

  // The largest |reading| + |reading - origin| since the last gap. A reading was rounded in
  // proportion to the first before it got here, and its averages are in proportion to the second.
  peak: F64 = 0.0,
  scales: [Scale; scale_count],

  // A run is a series of readings with none missing. These are the lengths of those that have
  // ended.
  past_runs: ProofOnly<List<Int>> = proof_only([]),
}
  claim halves_at_each_level(@scales)
  claim every level, scale in @scales { has_exact_counts(scale, 1 << level, @past_runs) }
  claim every method { identical(@interval, old @interval) }

// Starts a stream whose readings are `interval` seconds apart.
pub fn Analyzer.new(interval: F64) -> Analyzer fails BadInterval {
  claim succeeds == (0.0 < interval <= max_interval)
  claim if succeeds { result.runs() == [0] and result.interval == interval }
  claim if succeeds {
    every value: F64 { result.is_constant_at(value) }
  }

  if not (0.0 < interval <= max_interval) { fail BadInterval { seconds: interval } }
  Analyzer { interval, scales: [Scale.new(); scale_count] }
}

// Adds the next reading. It fails for one that's NaN, infinite or beyond `max_reading`. Such a
// reading also counts as missing, so that a caller who carries on doesn't join its two neighbors.
pub fn Analyzer.add(edit self, reading: F64) fails BadReading {
  spec stays_constant = (old self).is_constant_at(reading)

  claim never allocates
  claim succeeds == (reading.abs() <= max_reading)
  claim if stays_constant { @is_constant_at(reading) }
  claim if fails { @has_only_totals_of(old self) }

  // The reading makes the current run longer, or else ends it.
  claim if succeeds {
    @runs() == old @past_runs + [(old self).run_length() + 1]
  } else {
    @runs() == (old self).runs() + [0]
  }

  if not (reading.abs() <= max_reading) {
    @mark_gap()
    fail BadReading { reading }
  }

  if @run_length() == 0 { @origin = reading }

  var average = reading - @origin
  @peak = max(@peak, reading.abs() + average.abs())
  for level in 0..scale_count {
    invariant every at in 0..level { @scales[at].averages % 2 == 0 }
    invariant if stays_constant { average == 0.0 and @is_flat() }

    average = @scales[level].add(average, @peak) else return
  }
}

// Says that one or more readings are missing here. Averaging starts afresh with the next reading.
pub fn Analyzer.mark_gap(edit self) {
  claim never allocates
  claim @runs() == (old self).runs() + [0]
  claim if (old self).is_flat() { @is_flat() and @run_length() == 0 }
  claim @has_only_totals_of(old self)

  proof averages_fill_the_run(@scales, scale_count - 1)
  @past_runs = proof_only(@runs())
  @origin = 0.0
  @peak = 0.0
  for edit scale in @scales { scale.restart() }
}

// How many readings have been added since the last gap.
pub fn Analyzer.run_length(self) -> Int { @scales[0].averages }

// Returns the Allan deviation so far. Scales with fewer than `min_differences` are on the curve,
// but no conclusion is drawn from them.
pub fn Analyzer.allan(self, min_differences: Size = default_min_differences) -> Curve {
  claim has_doubling_times(result.points, @interval)
  claim reports_exact_counts(result.points, @runs(), 1)
  claim if @is_flat() { result.points.all(point => point.deviation == 0.0) }
  claim if result.best is :found(found) { best.is_bracketed(found, result.points, min_differences) }
  claim if result.best is :found(found) { best.is_unbeaten(found, result.points, min_differences) }

  curve.interpret(@points(:allan), min_differences)
}

// Returns the Hadamard deviation so far. It uses second differences, so it ignores steady drift.
pub fn Analyzer.hadamard(self, min_differences: Size = default_min_differences) -> Curve {
  claim has_doubling_times(result.points, @interval)
  claim reports_exact_counts(result.points, @runs(), 2)
  claim if @is_flat() { result.points.all(point => point.deviation == 0.0) }
  claim if result.best is :found(found) { best.is_bracketed(found, result.points, min_differences) }
  claim if result.best is :found(found) { best.is_unbeaten(found, result.points, min_differences) }

  curve.interpret(@points(:hadamard), min_differences)
}

fn Analyzer.points(self, statistic: Statistic) -> List<Point> {
  spec order = if statistic == :allan { 1 } else { 2 }

  claim has_doubling_times(result, @interval)
  claim reports_exact_counts(result, @runs(), order)
  claim if @is_flat() { result.all(point => point.deviation == 0.0) }

  proof averages_fill_the_run(@scales, scale_count - 1)
  var points = List<Point>()
  for level, scale in @scales {
    invariant has_doubling_times(points, @interval)
    invariant points.size <= level
    invariant points.size == level or differences_within(@runs(), 1 << level, order) == 0
    invariant every point in points {
      point.differences == differences_within(@runs(), point.window, order)
    }

    invariant every done in 0..level {
      differences_within(@runs(), 1 << done, order) == 0
        or any point in points { point.window == 1 << done }
    }

    proof longer_windows_fit_less(@runs(), 1 << level, order)
    squares = scale.squares(statistic)
    if squares.count == 0 { continue }
    window = 1 << level
    points.push(Point {
      window,
      tau: F64(window) * @interval,
      deviation: squares.root_mean(statistic.weight),
      differences: squares.count,
      resolution: scale.resolution(statistic),
    })
  }

  points
}

// The rest of this file is only for the claims above, and is never compiled.

// The length of each run so far, ending with the current one.
pub spec fn Analyzer.runs(self) -> [Int] { @past_runs + [@run_length()] }

// Whether nothing is kept of the earlier readings but the totals, so that no later difference can
// use them.
pub spec fn Analyzer.has_only_totals_of(self, earlier: Analyzer) -> Bool {
  @origin == 0.0
    and @peak == 0.0
    and every level, scale in @scales { scale.has_only_totals_of(earlier.scales[level]) }
}

// Whether no run so far has varied.
pub spec fn Analyzer.is_flat(self) -> Bool {
  every scale in @scales { scale.is_zero() }
}

// Whether that would still be so if `value` came next.
pub spec fn Analyzer.is_constant_at(self, value: F64) -> Bool {
  @is_flat() and (@run_length() == 0 or @origin == value)
}

// How many differences fit inside these runs. A first difference, of order 1, needs two whole
// windows in a row, and a second difference needs three.
pub spec fn differences_within(runs: [Int], window: Int, order: Int) -> Int {
  if window < 1 { 0 } else { runs.sum(length => max(0, length / window - order)) }
}

// Whether the windows are 1, 2, 4 and so on, and each averaging time is its window's.
pub spec fn has_doubling_times(points: [Point], interval: F64) -> Bool {
  every level, point in points {
    point.window == 1 << level and identical(point.tau, F64(point.window) * interval)
  }
}

// Whether each point has the right count, and each scale that has a difference has a point.
pub spec fn reports_exact_counts(points: [Point], runs: [Int], order: Int) -> Bool {
  (every point in points {
    point.differences == differences_within(runs, point.window, order)
  })
    and every level in 0..scale_count {
      differences_within(runs, 1 << level, order) == 0
        or any point in points { point.window == 1 << level }
    }
}

spec fn has_exact_counts(scale: Scale, window: Int, past_runs: [Int]) -> Bool {
  scale.first.count == differences_within(past_runs, window, 1) + max(0, scale.averages - 1)
    and scale.second.count == differences_within(past_runs, window, 2) + max(0, scale.averages - 2)
}

spec fn halves_at_each_level(scales: [Scale]) -> Bool {
  every level in 1..scales.size { scales[level].averages == scales[level - 1].averages / 2 }
}

proof fn averages_fill_the_run(scales: [Scale], top: Int) {
  require halves_at_each_level(scales), 0 <= top < scales.size <= scale_count

  claim every level in 0..=top { scales[level].averages == scales[0].averages / (1 << level) }

  if top > 0 { averages_fill_the_run(scales, top - 1) }
}

proof fn longer_windows_fit_less(runs: [Int], window: Int, order: Int) {
  require window >= 1, order >= 0

  claim 0 <= differences_within(runs, 2 * window, order) <= differences_within(runs, window, order)
}
