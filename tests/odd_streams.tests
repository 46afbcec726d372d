import stability { Analyzer, Curve }

type Step = read(F64) | repeat(F64, u8) | alternate(F64, F64, u8) | gap

fn offer(edit analyzer: Analyzer, reading: F64) {
  analyzer.add(reading) catch _ {}  // A refused reading is part of the test.
}

fn expect_well_formed(curve: Curve) {
  for level, point in curve.points {
    expect point.window == 1 << level
    expect point.deviation.is_finite()
  }

  var reached = curve.points.first()?.tau
  for stretch in curve.stretches {
    expect stretch.from_tau == reached and stretch.to_tau > stretch.from_tau
    reached = stretch.to_tau
  }

  expect reached == curve.points.last()?.tau
}

test "any floats give a finite curve that its stretches cover" (steps: List<Step>, support: u8) {
  var analyzer = Analyzer.new(0.1)
  for step in steps {
    match step {
      :read(reading) => offer(edit analyzer, reading)
      :repeat(reading, count) => for _ in 0..count { offer(edit analyzer, reading) }
      :alternate(even, odd, count) => for at in 0..count {
        offer(edit analyzer, if at % 2 == 0 { even } else { odd })
      }
      :gap => analyzer.mark_gap()
    }
  }

  expect_well_formed(analyzer.allan(support))
  expect_well_formed(analyzer.hadamard(support))
}
