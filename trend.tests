import random

fn trend_of(runs: [List<F64>]) -> Trend {
  var trend = Trend.new()
  for run in runs {
    for earlier, reading in run { trend.add(reading, earlier) }
    trend.end_run(run.size)
  }

  trend
}

// The textbook formula, which measures each run's readings and positions from their means.
fn plain_slope(runs: [List<F64>]) -> F64 {
  var products = 0.0, squares = 0.0
  for run in runs {
    mean = run.sum() / F64(run.size)
    for at, reading in run {
      position = F64(at) - F64(run.size - 1) / 2.0
      products += position * (reading - mean)
      squares += position * position
    }
  }

  products / squares
}

test "the slope is the textbook one, in any unit" (lengths: List<u8>, seed: u32) {
  var rng = random.new(seed)
  runs = (lengths + [2]).map(length => {
    offset = 10.0 * rng.normal()
    rate = rng.normal()
    List.filled_by(length, at => offset + rate * F64(at) + rng.normal())
  })

  for unit in [1.0, 1e-300, 1e296] {
    slope = trend_of(runs.map(run => run.map(reading => reading * unit))).slope()
    expect (slope / unit).is_near(plain_slope(runs), 1e-12)
  }
}

test "a longer run counts for more, and a lone reading for nothing" {
  expect trend_of([[0.0, 1.0, 2.0], [], [1e9], [7.0, 3.0]]).slope() == 0.0
}

test "the largest readings don't overflow" {
  expect (trend_of([List.filled_by(100_000, at => 2e295 * F64(at))]).slope() / 2e295).is_near(
    1.0,
    1e-15,
  )
}

test "rounding doesn't build up, over one long run or many short ones" {
  length = each(3, 300_000)
  run = List.filled_by(length, at => 0.1 * F64(at))
  expect trend_of(List.filled(300_000 / length, run)).slope().is_near(0.1, 1e-16)
}
