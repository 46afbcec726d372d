import random

// The curve of 2^20 readings with these noises, and no chance error. Its variances are the Allan
// ones of IEEE 952, times the Hadamard ratios of NIST SP 1065.
fn curve_of(q: F64, n: F64, b: F64, k: F64) -> List<Point> {
  List.filled_by(15, level => {
    t = F64(1 << level)
    variance = 3.0 * q * q / (t * t) * 10.0 / 9.0
      + n * n / t
      + 0.441_271_2 * b * b * 0.811_278_1
      + k * k * t / 3.0 / 2.0
    differences = (1 << (20 - level)) - 2
    Point { window: 1 << level, tau: t, deviation: variance.sqrt(), differences }
  })
}

fn Fit.sizes(self, noises: Vector) -> Vector { vector_of(at => @size(noises[at])) }

test "any mix of the noises is recovered from its exact curve, in any unit" {
  truth = [each(0.0, 3.0), each(1e-3, 1.0), each(0.0, 0.2), each(0.0, 0.01)]
  unit = each(1e-290, 1.0, 1e290)
  exact = curve_of(truth[0], truth[1], truth[2], truth[3])
  fit = Fit.new(exact.map(point => Point { ..point, deviation: point.deviation * unit }))
  for at, size in fit.sizes(fit.best) { expect (size / unit).is_near(truth[at], 1e-6) }
}

test "points that count as no noise give none" {
  points = curve_of(0.0, 1.0, 0.0, 0.0).map(point => Point { ..point, resolution: 1.0 })
  expect Fit.new(points).best == [0.0; 4]
}

test "rounding at the long scales isn't taken for a floor" {
  points = curve_of(1.0, 0.0, 0.0, 0.0).map(point => {
    Point { ..point, deviation: point.deviation.hypot(0.005), resolution: 0.02 }
  })

  fit = Fit.new(points)
  sizes = fit.sizes(fit.best)
  expect sizes[0].is_near(1.0, 0.01) and sizes[2] < 0.002
}

test "no nearby noises are likelier than the fitted ones" (seed: u32) {
  var rng = random.new(seed)
  exact = curve_of(rng.float(), rng.float(), 0.2 * rng.float(), 0.01 * rng.float())
  fit = Fit.new(exact.map(point => {
    Point { ..point, deviation: point.deviation + point.error() * (2.0 * rng.float() - 1.0) }
  }))

  for at in 0..4 {
    for other in [fit.best[at] * 0.999, fit.best[at] * 1.001 + 1e-12] {
      var nearby = copy fit.best
      nearby[at] = other
      expect deviance(fit.rows, nearby) > deviance(fit.rows, fit.best) - 1e-10
    }
  }
}

test "each range holds the truth, and excludes zero just for the noises that are there" {
  truth = [each(0.0, 3.0), each(0.0, 1.0), each(0.0, 0.3), 0.01]
  fit = Fit.new(curve_of(truth[0], truth[1], truth[2], truth[3]))
  lows = fit.sizes(fit.lows())
  highs = fit.sizes(fit.highs())
  for at, size in truth {
    expect lows[at] <= size < highs[at]
    expect if size == 0.0 {
      lows[at] == 0.0
    } else {
      lows[at] > 0.8 * size and highs[at] < 1.2 * size
    }
  }
}

test "where either of two noises would explain the curve, neither is ruled in" {
  // The longest scales are clearly above the white noise, which flicker or a walk could do.
  points = curve_of(0.0, 1.0, 0.013, 0.000_066)
  fit = Fit.new(points)
  expect deviance(fit.rows, [0.0, fit.best[1], 0.0, 0.0]) > 15.0
  expect fit.lows().map(low => low > 0.0) == [false, true, false, false]
}

test "a walk that steps once a reading doesn't rule in white noise" {
  fit = Fit.new(curve_of(0.0, F64(1.0 / 6.0).sqrt(), 0.0, 1.0))
  expect fit.lows().map(low => low > 0.0) == [false, false, false, true]
}

test "about as much as the resolution could be hiding in points that count as no noise" {
  fit = Fit.new(curve_of(0.0, 0.0, 0.0, 0.0).map(point => Point { ..point, resolution: 1e-9 }))
  expect fit.lows() == [0.0; 4]
  expect 1e-9 < fit.sizes(fit.highs())[2] < 1e-8
}

test "a curve that sags a little at its shortest scales doesn't rule in a walk" {
  var points = curve_of(0.0, 0.0, 1.0, 0.0)
  points[0].deviation *= 0.9
  points[1].deviation *= 0.97
  fit = Fit.new(points)
  expect fit.lows().map(low => low > 0.0) == [false, false, true, false]
  expect fit.sizes(fit.lows())[2] < 1.0 < fit.sizes(fit.highs())[2]
  expect Fit.with_slack(points, 0.0).lows()[3] > 0.0
}
