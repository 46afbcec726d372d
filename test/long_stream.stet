// Feeds the built package a long stream from a simulated 10 MHz oscillator, and checks that the
// counts are exact and the curve and the budget are still accurate at the end.
import random
import stability { Analyzer }
import ../tests/streams { seen_terms }

const length = 1 << 26

// In hertz. That's only about ten times the spacing of F64s near 10 MHz.
const jitter = 2e-8

fn main() {
  var analyzer = Analyzer.new(1.0), rng = random.new(1)
  start = Clock.monotonic()
  for _ in 0..length { analyzer.add(1e7 + jitter * rng.normal()) }
  Console.print("{length} readings in {Clock.monotonic() - start}")

  for (curve, order) in [(analyzer.allan(), 1), (analyzer.hadamard(), 2)] {
    if curve.points.size != 27 - order { panic("a scale is missing:\n{curve}") }
    if curve.best != :no_rise_yet { panic("white noise has no best time:\n{curve}") }
    for point in curve.points {
      if point.differences != length / point.window - order { panic("wrong count: {point}") }

      // Rounding the readings to F64s adds 0.04% to their jitter.
      tolerance = 0.0005 + 4.0 / F64(point.differences).sqrt()
      expected = jitter / point.tau.sqrt()
      if not (point.deviation / expected).is_near(1.0, tolerance) { panic("inaccurate: {point}") }
    }
  }

  // All but the seven shortest scales count as no noise, which takes a little off the estimate.
  budget = analyzer.budget()
  if not (budget.white.value / jitter).is_near(1.0, 0.01) { panic("inaccurate:\n{budget}") }
  if seen_terms(budget) != [:white] { panic("only white noise is there:\n{budget}") }
}
