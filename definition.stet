// What the deviations are, given every reading. This is only for claims, and is never compiled. Its
// arithmetic rounds as F64s do.
import ./squares { root_mean_square }

pub spec fn allan_deviation(runs: [List<F64>], level: Int) -> F64 {
  root_mean_square(allan_differences(runs, level), 2.0)
}

pub spec fn hadamard_deviation(runs: [List<F64>], level: Int) -> F64 {
  root_mean_square(hadamard_differences(runs, level), 6.0)
}

// The differences between neighboring averages of 2^level readings. Each lies within one run.
pub spec fn allan_differences(runs: [List<F64>], level: Int) -> [F64] {
  runs.flat_map(run => steps(averages(run, level)))
}

// The differences between neighboring Allan differences, again within one run.
pub spec fn hadamard_differences(runs: [List<F64>], level: Int) -> [F64] {
  runs.flat_map(run => steps(steps(averages(run, level))))
}

// The average of each whole window of 2^level readings, measured from the run's first reading.
pub spec fn averages(run: [F64], level: Int) -> [F64] {
  claim if 0 <= level <= 63 { result.size == run.size / (1 << level) }

  if level <= 0 { return range_list(0, run.size).map(at => run[at] - run[0]) }
  pair_means(averages(run, level - 1))
}

pub spec fn pair_means(values: [F64]) -> [F64] {
  range_list(0, values.size / 2).map(at => (values[2 * at] + values[2 * at + 1]) / 2.0)
}

pub spec fn steps(values: [F64]) -> [F64] {
  range_list(0, values.size - 1).map(at => values[at + 1] - values[at])
}

// The readings that a run of time errors makes.
pub spec fn readings_from(time_errors: [F64], interval: F64) -> [F64] {
  steps(time_errors).map(step => step / interval)
}
