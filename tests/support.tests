// How many differences a scale needs before anything is concluded from it.
import stability { Curve, Point, Stretch }
import ./streams { analyze, nbs_readings, white_noise, with_drift }

// Returns a constant stream's two curves, where the third scale has this many differences.
fn curves_with(differences: Size) -> List<Curve> {
  [
    analyze(List.filled(4 * (differences + 1), 0.1)).allan(),
    analyze(List.filled(4 * (differences + 2), 0.1)).hadamard(),
  ]
}

test "by default, 30 differences are enough" {
  for curve in curves_with(30) {
    expect curve.points[2].differences == 30
    expect curve.best == :no_gain
    expect curve.stretches[0] == Stretch { from_tau: 1.0, to_tau: 4.0, noise: :quiet }
  }
}

test "by default, 29 differences are too few" {
  for curve in curves_with(29) {
    expect curve.points[2].differences == 29
    expect curve.best == :too_little_data
    expect curve.stretches[0] == Stretch { from_tau: 1.0, to_tau: 2.0, noise: :quiet }
  }
}

test "the caller's number decides how far a noise is named" {
  (enough, last_tau) = each((10, 64.0), (100, 8.0))
  analyzer = analyze(List.filled_by(1024, at => F64(at)))
  expect analyzer.allan(enough).stretches == [
    Stretch { from_tau: 1.0, to_tau: last_tau, noise: :drift },
    Stretch { from_tau: last_tau, to_tau: 512.0, noise: :unclear },
  ]

  expect analyzer.hadamard(enough).stretches == [
    Stretch { from_tau: 1.0, to_tau: last_tau, noise: :quiet },
    Stretch { from_tau: last_tau, to_tau: 256.0, noise: :unclear },
  ]
}

test "the caller can choose how many differences are enough" {
  analyzer = analyze(with_drift(white_noise(0, 1024), 1.0 / 64.0))
  expect analyzer.allan(min_differences: 60).best == :no_rise_yet
  expect analyzer.allan(min_differences: 10).best is :found(Point { window: 16, .. })
  expect analyzer.hadamard(min_differences: 500).best == :too_little_data
}

test "a support of 0 is the same as 1, and a higher one can leave too little data" {
  analyzer = analyze(nbs_readings)
  expect analyzer.allan(0) == analyzer.allan(1)
  expect analyzer.hadamard(0) == analyzer.hadamard(1)
  expect analyzer.allan(each(0, 1)).best == :no_gain
  expect analyzer.allan(2).best == :too_little_data
}
