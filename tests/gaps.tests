import stability { Analyzer, BadReading, Point, max_reading }
import ./streams { analyze, analyze_runs, rows, white_noise }

test "a jump during a gap isn't seen" {
  analyzer = analyze_runs([List.filled(13, 0.1), [], List.filled(1, 7.0), List.filled(8, -1e9)])
  expect analyzer.allan().points.map(point => (point.differences, point.deviation))
    == [(12 + 7, 0.0), (5 + 3, 0.0), (2 + 1, 0.0)]
  expect analyzer.hadamard().points.map(point => (point.differences, point.deviation))
    == [(11 + 6, 0.0), (4 + 2, 0.0), (1, 0.0)]
}

test "the value at which a run is stuck changes nothing" (value: F64, lengths: [u8; 3], seed: u32) {
  stuck = if value.abs() <= max_reading { value } else { max_reading }
  before = white_noise(seed, lengths[0])
  after = white_noise(Int(seed) + 1, lengths[2])
  analyzer = analyze_runs([before, List.filled(lengths[1], stuck), after])
  at_zero = analyze_runs([before, List.filled(lengths[1], 0.0), after])
  expect analyzer.allan() == at_zero.allan()
  expect analyzer.hadamard() == at_zero.hadamard()
}

test "a refused reading counts as missing" {
  var analyzer = analyze([1.0, 2.0, 4.0])
  expect analyzer.add(F64.nan()) fails BadReading { .. }
  for reading in [100.0, 103.0] { analyzer.add(reading) }
  expect analyzer.allan() == analyze_runs([[1.0, 2.0, 4.0], [100.0, 103.0]]).allan()
}

test "readings that are all isolated give no curve" {
  expect analyze_runs([[1.0], [2.0], [3.0], [4.0]]).allan().points.is_empty()
}

test "a gap in a copy of an analyzer leaves the original's run alone" {
  var original = analyze([1.0, 2.0, 4.0])
  var duplicate = copy original
  original.add(8.0)
  duplicate.mark_gap()
  for reading in [10.0, 13.0] { duplicate.add(reading) }
  expect rows(original.allan()) == [(1.0, "1.87083", 3), (2.0, "3.18198", 1)]
  expect rows(duplicate.allan()) == [(1.0, "1.52753", 3)]
}

// The textbook definition, which keeps every reading.
fn plain_curve(runs: [List<F64>], coefficients: [F64]) -> List<Point> {
  var points = List<Point>(), window = 1
  loop {
    var differences = List<F64>(), peak = 0.0
    for run in runs {
      averages = List.filled_by(run.size / window, at => {
        run[at * window..(at + 1) * window].sum() / F64(window)
      })

      for start in 0..=averages.size - coefficients.size {
        var difference = 0.0
        for at, coefficient in coefficients { difference += coefficient * averages[start + at] }
        differences.push(difference)
        for reading in run[start * window..(start + coefficients.size) * window] {
          peak = max(peak, reading.abs() + (reading - run[0]).abs())
        }
      }
    }

    if differences.is_empty() { return points }
    mean_square = differences.sum(each => each * each) / F64(differences.size)
    deviation = (mean_square / coefficients.sum(each => each * each)).sqrt()
    points.push(Point {
      window,
      tau: F64(window),
      deviation,
      differences: differences.size,
      resolution: peak.ldexp(-52),
    })

    window *= 2
  }
}

fn expect_same(points: [Point], plain: [Point]) {
  expect points.size == plain.size
  for at, point in points {
    expect point.window == plain[at].window and point.tau == plain[at].tau
    expect point.differences == plain[at].differences
    expect point.resolution == plain[at].resolution
    expect point.deviation.is_near(plain[at].deviation, 1e-11)
  }
}

test "both curves match their definitions" (lengths: List<u8>, seed: u32) {
  runs = List.filled_by(lengths.size, at => {
    white_noise(Int(seed) + at, lengths[at]).map(noise => noise + F64(at))
  })

  analyzer = analyze_runs(runs)
  expect_same(analyzer.allan().points, plain_curve(runs, [1.0, -1.0]))
  expect_same(analyzer.hadamard().points, plain_curve(runs, [1.0, -2.0, 1.0]))
}

test "both curves match their definitions after each reading, with no gap at the end" {
  readings = white_noise(4, 130)
  var analyzer = Analyzer.new(1.0)
  for at, reading in readings {
    analyzer.add(reading)
    runs = [copy readings[..at + 1]]
    expect_same(analyzer.allan().points, plain_curve(runs, [1.0, -1.0]))
    expect_same(analyzer.hadamard().points, plain_curve(runs, [1.0, -2.0, 1.0]))
  }
}
