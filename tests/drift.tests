// Steady drift doesn't change the Hadamard curve, whatever the offset and wherever the gaps are.
import ./streams { analyze, analyze_runs, white_noise, with_drift, without_resolutions }

// The readings between two gaps, which have their own offset and rate of drift.
data Run { length: u8, seed: u32, offset: i32, rate: i16 }

fn drifting(readings: [F64], offset: F64, rate: F64) -> List<F64> {
  with_drift(readings, rate).map(reading => offset + reading)
}

fn whole_noise(seed: Int, count: Size) -> List<F64> {
  white_noise(seed, count).map(noise => (100.0 * noise).round())
}

test "steady drift raises the Allan curve, and leaves the Hadamard curve alone" {
  rate = each(0.37, -250.0)
  noise = white_noise(3, 1000)
  steady = analyze(noise).hadamard().points
  drifting = analyze(with_drift(noise, rate))

  points = drifting.hadamard().points
  expect points.size == 9
  for at, point in points { expect point.deviation.is_near(steady[at].deviation, 1e-9) }

  longest = drifting.allan().points[8]
  expect longest.deviation.is_near(rate.abs() * longest.tau / F64(2).sqrt(), 0.2)
}

test "where nothing is rounded, drift changes no bit of the Hadamard curve" (runs: List<Run>) {
  steady = runs.map(run => whole_noise(run.seed, run.length))
  moved =
    List.filled_by(runs.size, at => drifting(steady[at], F64(runs[at].offset), F64(runs[at].rate)))
  expect without_resolutions(analyze_runs(moved).hadamard())
    == without_resolutions(analyze_runs(steady).hadamard())
}

test "otherwise it moves each point by no more than its resolution" (runs: List<Run>) {
  steady = runs.map(run => white_noise(run.seed, run.length))
  moved = List.filled_by(runs.size, at => {
    drifting(steady[at], F64(runs[at].offset) / 3.0, F64(runs[at].rate) / 700.0)
  })

  expected = analyze_runs(steady).hadamard().points
  points = analyze_runs(moved).hadamard().points
  expect points.size == expected.size
  for level, point in points {
    expect point.differences == expected[level].differences

    // Both streams' results are rounded.
    expect point.deviation.is_near(
      expected[level].deviation,
      point.resolution + expected[level].resolution,
    )
  }
}

test "drift changes none of the long scales either" {
  steady = whole_noise(0, 100_000)
  points = without_resolutions(analyze(drifting(steady, 1e10, -37.0)).hadamard())
  expect points.size == 16
  expect points == without_resolutions(analyze(steady).hadamard())
}
