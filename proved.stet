// Laws about whole streams. This file is only here for its proofs, and users can't import it.
// The limits are written out as the README gives them, so that they don't move with the code's.
import ./stability { Analyzer, Curve }

// A constant stream has zero deviation, whatever its value and wherever readings are missing.
pub fn constant_stream(interval: F64, value: F64, is_missing: [Bool]) -> (Curve, Curve) {
  claim if 0.0 < interval <= 1e280 and value.abs() <= 1e300 { succeeds }
  claim if succeeds { result.0.points.all(point => point.deviation == 0.0) }
  claim if succeeds { result.1.points.all(point => point.deviation == 0.0) }

  var analyzer = Analyzer.new(interval)
  for missing in is_missing {
    invariant analyzer.is_constant_at(value)

    if missing { analyzer.mark_gap() } else { analyzer.add(value) }
  }

  (analyzer.allan(), analyzer.hadamard())
}

// However far the value jumps while readings are missing, neither curve sees it. Each run has a
// value and a length, and is ended by a gap or by a reading that's refused.
pub fn jumps_in_gaps(interval: F64, runs: [(F64, Size)], is_refused: Bool) -> (Curve, Curve) {
  claim if 0.0 < interval <= 1e280 and runs.all(run => run.0.abs() <= 1e300) { succeeds }
  claim if succeeds { result.0.points.all(point => point.deviation == 0.0) }
  claim if succeeds { result.1.points.all(point => point.deviation == 0.0) }

  var analyzer = Analyzer.new(interval)
  for (value, length) in runs {
    invariant analyzer.is_flat() and analyzer.run_length() == 0

    for _ in 0..length {
      invariant analyzer.is_constant_at(value)

      analyzer.add(value)
    }

    if is_refused {
      analyzer.add(F64.nan()) catch _ {}
    } else {
      analyzer.mark_gap()
    }
  }

  (analyzer.allan(), analyzer.hadamard())
}
