// Laws about whole streams. This file is only here for its proofs, and users can't import it.
import ./stability { Analyzer, Curve }

// A constant stream has zero deviation, whatever its value and wherever readings are missing.
pub fn constant_stream(interval: F64, value: F64, is_missing: [Bool]) -> (Curve, Curve) {
  claim if succeeds { result.0.points.all(point => point.deviation == 0.0) }
  claim if succeeds { result.1.points.all(point => point.deviation == 0.0) }

  var analyzer = Analyzer.new(interval)
  for missing in is_missing {
    invariant analyzer.is_constant_at(value)

    if missing { analyzer.mark_gap() } else { analyzer.add(value) }
  }

  (analyzer.allan(), analyzer.hadamard())
}
