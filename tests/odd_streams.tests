import math { pi }
import stability { Analyzer, Budget, Curve, Point, Term }
import ./streams { sizes, white_noise }

type Step = read(F64) | repeat(F64, u8) | alternate(F64, F64, u8) | noise(F64, u8) | gap

fn offer(edit analyzer: Analyzer, reading: F64) {
  analyzer.add(reading) catch _ {}  // A refused reading is part of the test.
}

fn expect_well_formed(curve: Curve) {
  for level, point in curve.points {
    expect point.window == 1 << level
    expect point.deviation.is_finite()
  }

  var reached = curve.points.first()?.tau
  for stretch in curve.stretches {
    expect stretch.from_tau == reached and stretch.to_tau > stretch.from_tau
    reached = stretch.to_tau
  }

  expect reached == curve.points.last()?.tau
}

fn analyze_steps(steps: [Step]) -> Analyzer {
  var analyzer = Analyzer.new(0.1)
  for step in steps {
    match step {
      :read(reading) => offer(edit analyzer, reading)
      :repeat(reading, count) => for _ in 0..count { offer(edit analyzer, reading) }
      :alternate(even, odd, count) => for at in 0..count {
        offer(edit analyzer, if at % 2 == 0 { even } else { odd })
      }
      :noise(size, count) => for noise in white_noise(count, count) {
        offer(edit analyzer, size * noise)
      }
      :gap => analyzer.mark_gap()
    }
  }

  analyzer
}

test "any floats give a finite curve that its stretches cover" (steps: List<Step>, support: u8) {
  analyzer = analyze_steps(steps)
  expect_well_formed(analyzer.allan(support))
  expect_well_formed(analyzer.hadamard(support))
}

// The Hadamard deviation of the four noises, from the published formulas.
fn plain_hadamard(budget: Budget, t: F64) -> F64 {
  [q, n, b, k, _] = sizes(budget) else panic("there are five terms")
  (F64(10.0 / 3.0).sqrt() * q / t)
    .hypot(n / t.sqrt())
    .hypot(((8.0 * F64(2).ln() - 3.0 * F64(3).ln()) / (2.0 * pi)).sqrt() * b)
    .hypot(k * (t / 6.0).sqrt())
}

// The Allan deviation of the five terms, from the standard's table.
fn plain_allan(budget: Budget, t: F64) -> F64 {
  [q, n, b, k, r] = sizes(budget) else panic("there are five terms")
  (F64(3).sqrt() * q / t)
    .hypot(n / t.sqrt())
    .hypot((2.0 * F64(2).ln() / pi).sqrt() * b)
    .hypot(k * (t / 3.0).sqrt())
    .hypot(r * t / F64(2).sqrt())
}

fn matches(point: Point, expected: F64) -> Bool {
  tolerance = expected * (0.1 + 4.0 / F64(point.differences).sqrt()) + point.resolution
  point.deviation.is_near(expected, tolerance)
}

test "any floats give a sound budget, or a true reason for none" (steps: List<Step>, support: u8) {
  analyzer = analyze_steps(steps)
  usable = analyzer.hadamard().points.filter(point => point.differences >= support)
  budget = analyzer.budget(support) catch reason {
    expect match reason {
      :bad_times => false
      :too_few_scales => usable.size < 4
      // Readings ten times a second give results that are well within an F64.
      :too_large => false
      :stands_out(tau) => usable.any(point => point.tau == tau and not point.is_quiet())
      :mismatch(tau) => usable.any(point => point.tau == tau)
    }

    return
  }

  expect budget.points == usable
  for term in Term.all {
    estimate = budget.estimate(term)
    expect estimate.low <= estimate.value <= estimate.high
    expect term == :drift or estimate.low >= 0.0
  }

  expect usable.all(point => matches(point, plain_hadamard(budget, point.tau)))
  if analyzer.allan().points[..usable.size]
      .all(point => matches(point, plain_allan(budget, point.tau))) {
    expect budget.deviation_at(0.3).deviation.is_finite()
  } else {
    expect budget.deviation_at(0.3) fails :mismatch
  }
}
