// Laws about whole streams. This file is only here for its proofs, and users can't import it.
// The limits are written out as the README gives them, so that they don't move with the code's.
import ./stability { Analyzer, Curve, TimeErrorAnalyzer }

// A constant stream has zero deviation, whatever its value and wherever readings are missing.
pub fn constant_stream(interval: F64, value: F64, is_missing: [Bool]) -> (Curve, Curve) {
  claim if 0.0 < interval <= 1e280 and value.abs() <= 1e300 { succeeds }
  claim if succeeds { result.0.points.all(point => point.deviation == 0.0) }
  claim if succeeds { result.1.points.all(point => point.deviation == 0.0) }

  var analyzer = Analyzer.new(interval)
  for missing in is_missing {
    invariant analyzer.is_constant_at(value)

    if missing { analyzer.mark_gap() } else { analyzer.add(value) }
  }

  (analyzer.allan(), analyzer.hadamard())
}

// However far the value jumps while readings are missing, neither curve sees it. Each run has a
// value and a length, and is ended by a gap or by a reading that's refused.
pub fn jumps_in_gaps(interval: F64, runs: [(F64, Size)], is_refused: Bool) -> (Curve, Curve) {
  claim if 0.0 < interval <= 1e280 and runs.all(run => run.0.abs() <= 1e300) { succeeds }
  claim if succeeds { result.0.points.all(point => point.deviation == 0.0) }
  claim if succeeds { result.1.points.all(point => point.deviation == 0.0) }

  var analyzer = Analyzer.new(interval)
  for (value, length) in runs {
    invariant analyzer.is_flat() and analyzer.run_length() == 0

    for _ in 0..length {
      invariant analyzer.is_constant_at(value)

      analyzer.add(value)
    }

    if is_refused {
      analyzer.add(F64.nan()) catch _ {}
    } else {
      analyzer.mark_gap()
    }
  }

  (analyzer.allan(), analyzer.hadamard())
}

// A clock that keeps perfect time has zero deviation, however far it's reset while time errors are
// missing. Each run has a time error and a length, and is ended by a gap or by a refusal.
pub fn resets_in_gaps(interval: F64, runs: [(F64, Size)], is_refused: Bool) -> (Curve, Curve) {
  claim if 0.0 < interval <= 1e280 and runs.all(run => run.0.abs() <= 1e300) { succeeds }
  claim if succeeds { result.0.points.all(point => point.deviation == 0.0) }
  claim if succeeds { result.1.points.all(point => point.deviation == 0.0) }

  var clock = TimeErrorAnalyzer.new(interval)
  for (time_error, length) in runs {
    invariant clock.frequencies.is_flat() and clock.current_run().size == 0

    for _ in 0..length {
      invariant clock.frequencies.interval == interval
      invariant clock.frequencies.is_constant_at(0.0)
      invariant clock.current_run().all(earlier => earlier == time_error)

      proof no_change_is_a_reading_of_zero(
        clock.current_run().last() else time_error,
        time_error,
        interval,
      )
      clock.add(time_error)
    }

    if is_refused {
      clock.add(F64.nan()) catch _ {}
    } else {
      clock.mark_gap()
    }
  }

  (clock.allan(), clock.hadamard())
}

proof fn no_change_is_a_reading_of_zero(previous: F64, next: F64, interval: F64) {
  claim if previous == next and next.abs() <= 1e300 and interval > 0.0 {
    (next - previous) / interval == 0.0
  }
}
