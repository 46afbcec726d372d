// Nothing is concluded from variation that F64 rounding could have caused.
import random
import stability { Curve }
import ./streams { analyze, ramp, white_noise, with_drift }

fn expect_no_conclusion(curve: Curve) {
  expect curve.points.filter(point => not point.is_quiet()) == []
  expect curve.best == :no_gain
  expect curve.stretches.map(stretch => stretch.noise) == [:quiet, :unclear]
}

// Each point's resolution, in units of 2^-52.
fn resolutions(curve: Curve) -> List<F64> { curve.points.map(point => point.resolution.ldexp(52)) }

test "a run's first reading counts toward the resolution" {
  // In F64 arithmetic, 0.2 + |0.2 - 0.9| is just under 0.9.
  curve = analyze([0.9, 0.2]).allan()
  expect resolutions(curve) == [0.9]
  expect curve.points[0].deviation.is_near(0.49497, 5e-6)
}

test "a scale's resolution goes by the readings up to its last difference, even one of zero" {
  analyzer = analyze(ramp(0.0, 1.0, 10))
  expect analyzer.hadamard().points.map(point => point.deviation) == [0.0, 0.0]
  expect resolutions(analyzer.hadamard()) == [18.0, 18.0]
  expect resolutions(analyzer.allan()) == [18.0, 18.0, 14.0]
}

test "a scale that has used only a run's constant start has the least resolution" {
  curve = analyze(List.filled(8, 5.0) + [6.0]).allan()
  expect curve.points.map(point => (point.deviation, point.resolution))
    == [(0.25, F64(7).ldexp(-52)), (0.0, 5e-324), (0.0, 5e-324)]
}

test "nothing is concluded from the rounding of readings that drift from an offset" {
  (start, rate) = each((1e7, 0.001), (-1e7, 0.37), (1e7, 1e-12), (-5e3, 0.1), (1e299, 1e285))
  expect_no_conclusion(analyze(ramp(start, rate, 100_000)).hadamard())
}

test "nothing is concluded from the rounding of subnormal readings" {
  readings = ramp(0.0, 0.037 * F64(each(1..50)), 200).map(reading => reading * 5e-324)
  expect_no_conclusion(analyze(readings).hadamard())
}

test "nothing is concluded from any ramp" (seed: u32) {
  var rng = random.new(seed)
  for _ in 0..10 {
    start = rng.normal().ldexp(rng.below(2000) - 1040)
    rate = start * rng.normal().ldexp(4 - rng.below(66))
    expect_no_conclusion(analyze(ramp(start, rate, 600)).hadamard())
  }
}

test "noise is named until it averages down to the readings' rounding" {
  // F64s near 1e7 are 1.9e-9 apart. This noise averages down to 1.25e-9 at 256 readings.
  curve = analyze(white_noise(0, 16384).map(noise => 1e7 + 2e-8 * noise)).allan()
  expect curve.stretches.map(stretch => (stretch.noise, stretch.to_tau))
    == [(:white, 64.0), (:unclear, 128.0), (:quiet, 512.0), (:unclear, 8192.0)]
}

test "an offset changes no conclusion while the noise is well above its rounding" {
  readings = with_drift(white_noise(each(0..4), 8192), 1.0 / 64.0)
  shifted = analyze(readings.map(reading => 1e7 + 1e-6 * reading)).allan()
  expect shifted.stretches == analyze(readings).allan().stretches
  expect shifted.best is :found(best) and best.window == 16
}

test "the rounding of earlier readings is remembered when later ones are small" {
  var analyzer = analyze(ramp(each(0.0, 1e7), 0.37, 10_000))
  analyzer.mark_gap()
  for _ in 0..10_000 { analyzer.add(0.0) }
  expect_no_conclusion(analyzer.hadamard())
}

test "huge readings don't hide the noise at scales that never use them" {
  var analyzer = analyze(List.filled(each(1, 2), 9.9e37))
  analyzer.mark_gap()
  noise = white_noise(0, 1000)
  for reading in noise { analyzer.add(reading) }
  expect analyzer.allan().points[1..] == analyze(noise).allan().points[1..]
  expect analyzer.hadamard() == analyze(noise).hadamard()
}

test "an instrument that was stuck on its overload value doesn't hide the noise afterward" {
  var analyzer = analyze(List.filled(100, 9.9e37))
  analyzer.mark_gap()
  for reading in with_drift(white_noise(0, 8192), 1.0 / 64.0) { analyzer.add(reading) }
  expect analyzer.allan().stretches[0].noise == :white
  expect analyzer.hadamard().stretches[0].noise == :white
  expect analyzer.allan().best is :found(best) and best.window == 16
}
