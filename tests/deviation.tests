import stability { Analyzer, BadInterval, BadReading, Point, max_interval, max_reading }
import ./streams { analyze, analyze_runs, nbs_readings, white_noise, without_resolutions }

test "the Allan deviations of the NBS data are the published ones" {
  points = analyze(nbs_readings, 0.5).allan().points
  expect points.map(point => (point.window, point.tau, point.differences))
    == [(1, 0.5, 8), (2, 1.0, 3), (4, 2.0, 1)]
  expect points[0].deviation.is_near(91.22945, 1e-5)
  expect points[1].deviation.is_near(115.8082, 1e-4)
}

test "the Hadamard deviations of the NBS data are the published ones" {
  points = analyze(nbs_readings).hadamard().points
  expect points.map(point => (point.window, point.differences)) == [(1, 7), (2, 2)]
  expect points[0].deviation.is_near(70.80608, 1e-5)
  expect points[1].deviation.is_near(116.7980, 1e-4)
}

// The textbook definition, which keeps every reading.
fn plain_curve(runs: [List<F64>], coefficients: [F64]) -> List<Point> {
  var points = List<Point>(), window = 1
  loop {
    var differences = List<F64>(), peak = 0.0
    for run in runs {
      averages = List.filled_by(run.size / window, at => {
        run[at * window..(at + 1) * window].sum() / F64(window)
      })

      for start in 0..=averages.size - coefficients.size {
        var difference = 0.0
        for at, coefficient in coefficients { difference += coefficient * averages[start + at] }
        differences.push(difference)
        for reading in run[start * window..(start + coefficients.size) * window] {
          peak = max(peak, reading.abs() + (reading - run[0]).abs())
        }
      }
    }

    if differences.is_empty() { return points }
    mean_square = differences.sum(each => each * each) / F64(differences.size)
    deviation = (mean_square / coefficients.sum(each => each * each)).sqrt()
    points.push(Point {
      window,
      tau: F64(window),
      deviation,
      differences: differences.size,
      resolution: peak.ldexp(-52),
    })

    window *= 2
  }
}

fn expect_same(points: [Point], plain: [Point]) {
  expect points.size == plain.size
  for at, point in points {
    expect point.window == plain[at].window and point.tau == plain[at].tau
    expect point.differences == plain[at].differences
    expect point.resolution == plain[at].resolution
    expect point.deviation.is_near(plain[at].deviation, 1e-11)
  }
}

test "both curves match their definitions" (lengths: List<u8>, seed: u32) {
  runs = List.filled_by(lengths.size, at => {
    white_noise(Int(seed) + at, lengths[at]).map(noise => noise + F64(at))
  })

  analyzer = analyze_runs(runs)
  expect_same(analyzer.allan().points, plain_curve(runs, [1.0, -1.0]))
  expect_same(analyzer.hadamard().points, plain_curve(runs, [1.0, -2.0, 1.0]))
}

test "both curves match their definitions after each reading, with no gap at the end" {
  readings = white_noise(4, 130)
  var analyzer = Analyzer.new(1.0)
  for at, reading in readings {
    analyzer.add(reading)
    runs = [copy readings[..at + 1]]
    expect_same(analyzer.allan().points, plain_curve(runs, [1.0, -1.0]))
    expect_same(analyzer.hadamard().points, plain_curve(runs, [1.0, -2.0, 1.0]))
  }
}

test "there's no curve until there are two readings" {
  expect analyze([]).allan().points.is_empty()
  expect analyze([5.0]).allan().points.is_empty()
  expect analyze([5.0, 6.0]).allan().points.size == 1
}

test "a constant stream has zero deviation" {
  value = each(0.0, 0.1, -1e7 / 3.0, 5e-324, max_reading, -max_reading)
  analyzer = analyze(List.filled(100, value))
  expect analyzer.allan().points.map(point => point.deviation) == List.filled(6, 0.0)
  expect analyzer.hadamard().points.map(point => point.deviation) == List.filled(6, 0.0)
}

test "the readings' unit only scales the curve" {
  unit = each(1e-290, 1e-12, 1e290)
  readings = white_noise(1, 256)
  plain = analyze(readings).allan().points
  scaled = analyze(readings.map(reading => reading * unit)).allan().points
  for at, point in plain {
    expect (scaled[at].deviation / unit).is_near(point.deviation, 1e-13)
  }
}

test "a large offset costs no accuracy" {
  // Floats near 2^52 are whole numbers, so the readings are exact, but their averages wouldn't be.
  readings = white_noise(2, 1024).map(reading => reading.round())
  shifted = readings.map(reading => reading + F64(3 << 51))
  expect without_resolutions(analyze(shifted).allan())
    == without_resolutions(analyze(readings).allan())
  expect without_resolutions(analyze(shifted).hadamard())
    == without_resolutions(analyze(readings).hadamard())

  // There, noise of this size could be the readings' own rounding.
  expect analyze(shifted).allan().points.all(point => point.is_quiet())
}

test "the largest readings and interval don't overflow" {
  analyzer = analyze([max_reading, -max_reading, max_reading, -max_reading], max_interval)
  expect (analyzer.hadamard().points[0].deviation / max_reading).is_near(4.0 / F64(6).sqrt(), 1e-15)

  points = analyzer.allan().points
  expect (points[0].deviation / max_reading).is_near(F64(2).sqrt(), 1e-15)
  expect points[1].deviation == 0.0
  expect (max_interval * F64(Int.max_value())).is_finite()
}

test "an interval has to be a positive number" {
  interval = each(0.0, -1.0, F64.nan(), F64.infinity(), 1e281)
  expect Analyzer.new(interval) fails BadInterval { .. }
}

test "a reading that would spoil the sums is refused" {
  var analyzer = analyze(nbs_readings)
  reading = each(F64.nan(), F64.infinity(), -F64.infinity(), F64.max_value(), -2e300)
  expect analyzer.add(reading) fails BadReading { .. }
  expect analyzer.allan() == analyze(nbs_readings).allan()
}

fn message(interval: F64, reading: F64) -> Text {
  _ = analyze([reading], interval) catch problem { return "{problem}" }
  ""
}

test "a refusal says what was given and what's allowed" {
  expect message(-1.0, 0.0)
    == "the interval is -1 seconds, but has to be above 0 and at most 1e+280"
  expect message(1.0, -2e300) == "the reading -2e+300 isn't a number within ±1e+300"
}
