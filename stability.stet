// Computes Allan deviation at doubling averaging times from an endless stream of evenly spaced
// readings, in a fixed amount of memory.

pub module

import ./best
import ./curve
import ./noise
import ./point
import ./scale { Scale, Statistic }

pub type Best = best.Best
pub type Curve = curve.Curve
pub type Noise = noise.Noise
pub type Point = point.Point
pub type Stretch = noise.Stretch

// A scale is well supported once it has this many differences. At 30, its error bar is 18%.
pub const default_min_differences = 30

// Scale k averages 2^k readings, so these cover as many readings as an Int can count.
const scale_count = 63

// Beyond these, a difference between readings or an averaging time could overflow an F64.
pub const max_reading = 1e300
pub const max_interval = 1e280

pub data BadInterval { seconds: F64 }

BadInterval is Shown {
  fn text(self) -> Text {
    "the interval is {@seconds} seconds, but has to be above 0 and at most {max_interval}"
  }
}

pub data BadReading { reading: F64 }

BadReading is Shown {
  fn text(self) -> Text {
    "the reading {@reading} isn't a number within ±{max_reading}"
  }
}

pub type Analyzer {
  // The seconds from one reading to the next.
  pub readonly interval: F64,

  // The first reading since the last gap, which is subtracted from every reading. Otherwise a large
  // offset, such as an oscillator's 10 MHz, would round away the differences between long averages.
  origin: F64 = 0.0,
  scales: [Scale; scale_count],
}

// Starts a stream whose readings are `interval` seconds apart.
pub fn Analyzer.new(interval: F64) -> Analyzer fails BadInterval {
  if not (0.0 < interval <= max_interval) { fail BadInterval { seconds: interval } }
  Analyzer { interval, scales: [Scale.new(); scale_count] }
}

// Adds the next reading. It fails for one that's NaN, infinite or beyond `max_reading`. Such a
// reading also counts as missing, so that a caller who carries on doesn't join its two neighbors.
pub fn Analyzer.add(edit self, reading: F64) fails BadReading {
  if not (reading.abs() <= max_reading) {
    @mark_gap()
    fail BadReading { reading }
  }

  if @scales[0].averages == 0 { @origin = reading }

  var average = reading - @origin
  for edit scale in @scales { average = scale.add(average) else return }
}

// Says that one or more readings are missing here. Averaging starts afresh with the next reading.
pub fn Analyzer.mark_gap(edit self) {
  @origin = 0.0
  for edit scale in @scales { scale.restart() }
}

// Returns the Allan deviation so far. Scales with fewer than `min_differences` are on the curve,
// but no conclusion is drawn from them.
pub fn Analyzer.allan(self, min_differences: Size = default_min_differences) -> Curve {
  curve.interpret(@points(:allan), min_differences)
}

// Returns the Hadamard deviation so far. It uses second differences, so it ignores steady drift.
pub fn Analyzer.hadamard(self, min_differences: Size = default_min_differences) -> Curve {
  curve.interpret(@points(:hadamard), min_differences)
}

fn Analyzer.points(self, statistic: Statistic) -> List<Point> {
  var points = List<Point>()
  for level, scale in @scales {
    squares = scale.squares(statistic)
    if squares.count == 0 { continue }
    window = 1 << level
    points.push(Point {
      window,
      tau: F64(window) * @interval,
      deviation: squares.root_mean(statistic.weight),
      differences: squares.count,
    })
  }

  points
}
