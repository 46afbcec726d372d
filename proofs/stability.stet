// The lemmas behind the claims in stability.stet.
part of stability

proof fn differences_fill_the_runs(runs: [List<F64>], level: Int) {
  require 0 <= level < scale_count

  spec lengths = runs.map(run => run.size)

  claim allan_differences(runs, level).size
    == differences_within(lengths, 1 << level, Statistic.allan.order)
  claim hadamard_differences(runs, level).size
    == differences_within(lengths, 1 << level, Statistic.hadamard.order)

  if runs.size > 0 { differences_fill_the_runs(runs[..runs.size - 1], level) }
}

proof fn longer_windows_fit_less(runs: [Int], window: Int, order: Int) {
  require window >= 1, order >= 0

  claim 0 <= differences_within(runs, 2 * window, order) <= differences_within(runs, window, order)
}

proof fn one_more_step(values: [F64], next: F64) {
  claim identical(
    steps(values + [next]),
    if values.size == 0 { [] } else { steps(values) + [next - values[values.size - 1]] },
  )
}

proof fn takes_one_more(
  before: Scale,
  after: Scale,
  values: [F64],
  next: F64,
  allan: [F64],
  hadamard: [F64],
) {
  require before.has_taken(values, allan, hadamard), after.is_after(before, next)

  claim after.has_taken(values + [next], allan, hadamard)

  if values.size > 0 { one_more_step(steps(values), next - values[values.size - 1]) }
}

proof fn one_more_to_pair(values: [F64], next: F64) {
  claim identical(
    pair_means(values + [next]),
    if values.size % 2 == 0 {
      pair_means(values)
    } else {
      pair_means(values) + [(values[values.size - 1] + next) / 2.0]
    },
  )
}

// A reading has turned the run `earlier` into `run`, and has completed an average at this level.
// Either that completes one at the next level too, or no longer average changes.
proof fn passes_on_the_mean(
  before: Scale,
  after: Scale,
  level: Int,
  past_runs: [List<F64>],
  earlier: [F64],
  run: [F64],
  average: F64,
) {
  require level >= 0, identical(averages(run, level), averages(earlier, level) + [average])
  require before.follows(level, past_runs, earlier), after.is_after(before, average)

  claim after.follows(level, past_runs, run)
  claim if after.averages % 2 == 0 {
    identical(
      averages(run, level + 1),
      averages(earlier, level + 1) + [(before.latest.value + average) / 2.0],
    )
  } else {
    every above in level + 1..scale_count {
      identical(averages(run, above), averages(earlier, above))
    }
  }

  allan = allan_differences(past_runs, level)
  hadamard = hadamard_differences(past_runs, level)
  takes_one_more(before, after, averages(earlier, level), average, allan, hadamard)
  one_more_to_pair(averages(earlier, level), average)
}
