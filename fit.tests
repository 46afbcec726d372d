import random
import ./noise_terms { PerNoise }

const noises: [NoiseTerm; 4] = [:phase, :white, :flicker, :random_walk]
const no_noise: Variances = per_noise(_ => 0.0)

// The curve of 2^20 readings with these noises, and no chance error. Its variances are the Allan
// ones of IEEE 952, times the Hadamard ratios of NIST SP 1065.
fn curve_of(q: F64, n: F64, b: F64, k: F64) -> List<Point> {
  List.filled_by(15, level => {
    t = F64(1 << level)
    variance = 3.0 * q * q / (t * t) * 10.0 / 9.0
      + n * n / t
      + 0.441_271_2 * b * b * 0.811_278_1
      + k * k * t / 3.0 / 2.0
    differences = (1 << (20 - level)) - 2
    Point { window: 1 << level, tau: t, deviation: variance.sqrt(), differences }
  })
}

fn Fit.sizes(self, amounts: Variances) -> PerNoise<F64> {
  per_noise(noise => @size(amounts.of(noise)))
}

// The noises whose range excludes zero.
fn Fit.ruled_in(self) -> List<NoiseTerm> {
  lows = @ranges().lows
  noises.filter(noise => lows.of(noise) > 0.0)
}

test "any mix of the noises is recovered from its exact curve, in any unit" {
  truth = PerNoise {
    phase: each(0.0, 3.0),
    white: each(1e-3, 1.0),
    flicker: each(0.0, 0.2),
    random_walk: each(0.0, 0.01),
  }

  unit = each(1e-290, 1.0, 1e290)
  exact = curve_of(truth.phase, truth.white, truth.flicker, truth.random_walk)
  fit = Fit.new(exact.map(point => Point { ..point, deviation: point.deviation * unit }))
  sizes = fit.sizes(fit.best)
  for noise in noises {
    expect (sizes.of(noise) / unit).is_near(truth.of(noise), 1e-6)
  }
}

test "points that count as no noise give none" {
  points = curve_of(0.0, 1.0, 0.0, 0.0).map(point => Point { ..point, resolution: 1.0 })
  expect Fit.new(points).best == no_noise
}

test "rounding at the long scales isn't taken for a floor" {
  points = curve_of(1.0, 0.0, 0.0, 0.0).map(point => {
    Point { ..point, deviation: point.deviation.hypot(0.005), resolution: 0.02 }
  })

  fit = Fit.new(points)
  sizes = fit.sizes(fit.best)
  expect sizes.phase.is_near(1.0, 0.01) and sizes.flicker < 0.002
}

test "no nearby noises are likelier than the fitted ones" (seed: u32) {
  var rng = random.new(seed)
  exact = curve_of(rng.float(), rng.float(), 0.2 * rng.float(), 0.01 * rng.float())
  fit = Fit.new(exact.map(point => {
    Point { ..point, deviation: point.deviation + point.error() * (2.0 * rng.float() - 1.0) }
  }))

  for noise in noises {
    for other in [fit.best.of(noise) * 0.999, fit.best.of(noise) * 1.001 + 1e-12] {
      var nearby = copy fit.best
      nearby.of(noise) = other
      expect deviance(fit.rows, nearby) > deviance(fit.rows, fit.best) - 1e-10
    }
  }
}

test "each range holds the truth, and excludes zero just for the noises that are there" {
  truth = PerNoise {
    phase: each(0.0, 3.0),
    white: each(0.0, 1.0),
    flicker: each(0.0, 0.3),
    random_walk: 0.01,
  }

  fit = Fit.new(curve_of(truth.phase, truth.white, truth.flicker, truth.random_walk))
  lows = fit.sizes(fit.ranges().lows)
  highs = fit.sizes(fit.ranges().highs)
  for noise in noises {
    size = truth.of(noise)
    expect lows.of(noise) <= size < highs.of(noise)
    expect if size == 0.0 {
      lows.of(noise) == 0.0
    } else {
      lows.of(noise) > 0.8 * size and highs.of(noise) < 1.2 * size
    }
  }
}

test "where either of two noises would explain the curve, neither is ruled in" {
  // The longest scales are clearly above the white noise, which flicker or a walk could do.
  points = curve_of(0.0, 1.0, 0.013, 0.000_066)
  fit = Fit.new(points)
  expect deviance(fit.rows, PerNoise { ..no_noise, white: fit.best.white }) > 15.0
  expect fit.ruled_in() == [:white]
}

test "a walk that steps once a reading doesn't rule in white noise" {
  fit = Fit.new(curve_of(0.0, F64(1.0 / 6.0).sqrt(), 0.0, 1.0))
  expect fit.ruled_in() == [:random_walk]
}

test "about as much as the resolution could be hiding in points that count as no noise" {
  fit = Fit.new(curve_of(0.0, 0.0, 0.0, 0.0).map(point => Point { ..point, resolution: 1e-9 }))
  expect fit.ranges().lows == no_noise
  expect 1e-9 < fit.sizes(fit.ranges().highs).flicker < 1e-8
}

test "a curve that sags a little at its shortest scales doesn't rule in a walk" {
  var points = curve_of(0.0, 0.0, 1.0, 0.0)
  points[0].deviation *= 0.9
  points[1].deviation *= 0.97
  fit = Fit.new(points)
  expect fit.ruled_in() == [:flicker]
  expect fit.sizes(fit.ranges().lows).flicker < 1.0 < fit.sizes(fit.ranges().highs).flicker
  expect Fit.with_slack(points, 0.0).ranges().lows.random_walk > 0.0
}
