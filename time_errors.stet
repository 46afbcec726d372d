// Analyzes a clock from its time errors, which say how many seconds it's ahead of its reference.
import ./budget { Budget, NoBudget }
import ./curve { Curve }
import ./stability { Analyzer, BadInterval, default_min_differences, max_reading }

// What was out of range: the time error itself, or only the reading that it would make.
pub type Fault = time_error | reading

pub data BadTimeError { time_error: F64, fault: Fault }

pub BadTimeError is Shown {
  fn text(self) -> Text {
    match @fault {
      :time_error => "the time error {@time_error} isn't a number within ±{max_reading}"
      :reading => "the time error {@time_error} would make a reading beyond ±{max_reading}"
    }
  }
}

pub type TimeErrorAnalyzer {
  // Has the readings that the time errors have made, in seconds per second.
  pub readonly frequencies: Analyzer,

  // The latest time error, unless there has been a gap since.
  latest: F64? = none,
}

// Starts a stream whose time errors are `interval` seconds apart.
pub fn TimeErrorAnalyzer.new(interval: F64) -> TimeErrorAnalyzer fails BadInterval {
  TimeErrorAnalyzer { frequencies: Analyzer.new(interval) }
}

// Adds the next time error, which makes a reading unless it's the first since a gap. It fails if
// either is NaN, infinite or beyond `max_reading`, and the time error then counts as missing.
pub fn TimeErrorAnalyzer.add(edit self, time_error: F64) fails BadTimeError {
  if not (time_error.abs() <= max_reading) {
    @mark_gap()
    fail BadTimeError { time_error, fault: :time_error }
  }

  if @latest is some(previous) {
    @frequencies.add((time_error - previous) / @frequencies.interval) catch _ {
      @latest = none  // The refused reading has already ended the run of frequencies.
      fail BadTimeError { time_error, fault: :reading }
    }
  }

  @latest = time_error
}

// Says that one or more time errors are missing here, so the next one makes no reading.
pub fn TimeErrorAnalyzer.mark_gap(edit self) {
  @frequencies.mark_gap()
  @latest = none
}

// How many readings the time errors since the last gap have made.
pub fn TimeErrorAnalyzer.run_length(self) -> Int { @frequencies.run_length() }

// As `Analyzer.allan`, in seconds per second.
pub fn TimeErrorAnalyzer.allan(self, min_differences: Size = default_min_differences) -> Curve {
  @frequencies.allan(min_differences)
}

// As `Analyzer.hadamard`, in seconds per second.
pub fn TimeErrorAnalyzer.hadamard(self, min_differences: Size = default_min_differences) -> Curve {
  @frequencies.hadamard(min_differences)
}

// As `Analyzer.budget`, where the unit u is seconds per second.
pub fn TimeErrorAnalyzer.budget(
  self,
  min_differences: Size = default_min_differences,
  shortest: F64 = 0.0,
  longest: F64 = F64.infinity(),
) -> Budget fails NoBudget {
  @frequencies.budget(min_differences, shortest, longest)
}
