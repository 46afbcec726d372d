// Analyzes a clock from its time errors, which say how many seconds it's ahead of its reference.
import ./budget { Budget, NoBudget }
import ./curve { Curve }
import ./definition { readings_from }
import ./stability { Analyzer, BadInterval, default_min_differences, max_reading }

// What was out of range: the time error itself, or only the reading that it would make.
pub type Fault = time_error | reading

pub data BadTimeError { time_error: F64, fault: Fault }

pub BadTimeError is Shown {
  fn text(self) -> Text {
    match @fault {
      :time_error => "the time error {@time_error} isn't a number within ±{max_reading}"
      :reading => "the time error {@time_error} would make a reading beyond ±{max_reading}"
    }
  }
}

pub type TimeErrorAnalyzer {
  // Has the readings that the time errors have made, in seconds per second.
  pub readonly frequencies: Analyzer,
  log: Log = Log {},
}
  claim identical(
    @frequencies.readings(),
    @time_errors().map(run => readings_from(run, @frequencies.interval)),
  )
  claim every method { identical(@frequencies.interval, old @frequencies.interval) }

// The time errors so far. Only the latest is really kept, and the rest are for the claims.
type Log {
  // The latest time error, unless there has been a gap since.
  latest: F64? = none,

  // The runs of time errors that have ended, and the current one.
  past_runs: ProofOnly<List<List<F64>>> = proof_only([]),
  run: ProofOnly<List<F64>> = proof_only([]),
}
  claim identical(@latest, @run.last())

fn Log.add(edit self, time_error: F64) {
  @latest = time_error
  @run = proof_only(@run + [time_error])
}

fn Log.end_run(edit self) {
  @latest = none
  @past_runs = proof_only(@past_runs + [@run])
  @run = proof_only([])
}

// Starts a stream whose time errors are `interval` seconds apart.
pub fn TimeErrorAnalyzer.new(interval: F64) -> TimeErrorAnalyzer fails BadInterval {
  claim succeeds == (0.0 < interval <= 1e280)
  claim if succeeds {
    identical(result.time_errors(), [[]]) and result.frequencies.interval == interval
  }

  TimeErrorAnalyzer { frequencies: Analyzer.new(interval) }
}

// Adds the next time error, which makes a reading unless it's the first since a gap. It fails if
// either is NaN, infinite or beyond `max_reading`, and the time error then counts as missing.
pub fn TimeErrorAnalyzer.add(edit self, time_error: F64) fails BadTimeError {
  spec is_in_range = time_error.is_finite() and -1e300 <= time_error <= 1e300
  spec reading = readings_from(old @log.run + [time_error], old @frequencies.interval).last()

  claim never allocates
  claim succeeds == (is_in_range and if reading is some(made) { -1e300 <= made <= 1e300 })
  claim if fails BadTimeError(refusal) {
    identical(refusal.time_error, time_error) and (refusal.fault == :reading) == is_in_range
  }

  claim if fails { @frequencies.has_only_totals_of(old @frequencies) }

  // The time error makes the current run longer, or else ends it.
  claim if succeeds {
    identical(@time_errors(), old @log.past_runs + [old @log.run + [time_error]])
  } else {
    identical(@time_errors(), (old self).time_errors() + [[]])
  }

  if not (time_error.abs() <= max_reading) {
    @mark_gap()
    fail BadTimeError { time_error, fault: :time_error }
  }

  if @log.latest is some(previous) {
    @frequencies.add((time_error - previous) / @frequencies.interval) catch _ {
      @log.end_run()  // The refused reading has already ended the run of frequencies.
      fail BadTimeError { time_error, fault: :reading }
    }
  }

  @log.add(time_error)
}

// Says that one or more time errors are missing here, so the next one makes no reading.
pub fn TimeErrorAnalyzer.mark_gap(edit self) {
  claim never allocates
  claim identical(@time_errors(), (old self).time_errors() + [[]])
  claim @frequencies.has_only_totals_of(old @frequencies)

  @frequencies.mark_gap()
  @log.end_run()
}

// How many readings the time errors since the last gap have made.
pub fn TimeErrorAnalyzer.run_length(self) -> Int {
  claim result == max(@log.run.size - 1, 0)

  @frequencies.run_length()
}

// As `Analyzer.allan`, in seconds per second.
pub fn TimeErrorAnalyzer.allan(self, min_differences: Size = default_min_differences) -> Curve {
  claim identical(result, @frequencies.allan(min_differences))

  @frequencies.allan(min_differences)
}

// As `Analyzer.hadamard`, in seconds per second.
pub fn TimeErrorAnalyzer.hadamard(self, min_differences: Size = default_min_differences) -> Curve {
  claim identical(result, @frequencies.hadamard(min_differences))

  @frequencies.hadamard(min_differences)
}

// As `Analyzer.budget`, where the unit u is seconds per second.
pub fn TimeErrorAnalyzer.budget(
  self,
  min_differences: Size = default_min_differences,
  shortest: F64 = 0.0,
  longest: F64 = F64.infinity(),
) -> Budget fails NoBudget {
  @frequencies.budget(min_differences, shortest, longest)
}

// The rest of this file is only for claims, and is never compiled.

// Each run of time errors so far, ending with the current one.
pub spec fn TimeErrorAnalyzer.time_errors(self) -> [List<F64>] { @log.past_runs + [@log.run] }

pub spec fn TimeErrorAnalyzer.current_run(self) -> [F64] { @log.run }
